#!/usr/bin/env python3
"""Checks in Chromium that an option reads the same wherever the built page draws it."""
import random
import sys

sys.dont_write_bytecode = True
from built_server import Person, serving
from cast import Matter, agenda_of
from chromium import browsing


def score(matter, lawyer, verb, red_lines):
    sheet = {
        "points": [[1] * len(clause["options"]) for clause in matter.agenda["clauses"]],
        "minimum": 0,
        "red_lines": [{"clause": i, "option": j} for i, j in red_lines],
    }
    matter.send_sheet(lawyer, verb, sheet)


def show(matter, person):
    tab.visit(person, f"/matters/{matter.id}")


# `readings` has each option's words, and how they should read from left to right.
def check(readings, once_showing, pressing=None):
    tab.reach(once_showing, pressing)
    lines = tab.lines()
    wrong = [
        f"{wording!r} is drawn in {drawn!r}"
        for text, drawn in lines
        for wording, reading in readings.items()
        if drawn.count(reading) < text.count(wording)
    ]
    assert not wrong, "\n".join([f"Beside “{once_showing}”:", *wrong])
    assert any(wording in text for text, _ in lines for wording in readings), lines


def figures_after_hebrew_and_arabic():
    fees = {"Fee to אלביט": ["5 000 000 ILS", "4 000 000 ILS"]}
    readings = {it: it for it in ["5 000 000 ILS", "10-20 days", "2027-03-01"]}
    matter = Matter(people, agenda_of(fees | {"Delivery to أرامكو": ["10-20 days", "2027-03-01"]}, [(0, 10)]))
    show(matter, mia)
    check(readings, "Options that can't go together")
    check(readings, "Save clauses", pressing="Edit clauses")

    matter.open_round()
    score(matter, ann, "save", [(0, 0), (1, 1)])
    show(matter, ann)
    check(readings, "Your red lines are:", pressing="Seal my points")
    assert "• Fee to אלביט: 5 000 000 ILS\n" in tab.copy("dialog p")
    check(readings, "Unseal and revise", pressing="Seal")
    assert "Fee to אלביט: 5 000 000 ILS\n" in tab.copy(".red-lines")

    matter.call_off()
    matter.save_agenda(agenda_of(fees | {"Delivery to أرامكو": ["10-20 days", "1 March 2027"]}, [(0, 10)]))
    matter.open_round()
    show(matter, ann)
    check(readings, "wasn't carried over")


# Words of either direction, figures, and marks that take their direction from what's beside them.
PIECES = ["days", "אלביט", "أرامكو", "ދިވެހި", "ﷲ", "𞤀𞤣", "10-20", "5 000", "7\u00a0500", "١٢ ٣٤", "3/4", "%", "£", "(", ")", "!"]


def phrase(dice, number):
    pieces = dice.choices(PIECES, k=dice.randint(1, 3)) + [str(number)]
    dice.shuffle(pieces)
    return pieces


def any_words_on_every_screen(dice):
    numbers = iter(range(8001, 9000))  # These tell the phrases apart.
    clauses = {
        " ".join(phrase(dice, next(numbers))): [
            dice.choice([" ", " ", "\n", "\r\n", "\t", "\r", "\u2028", "\u2029"]).join(phrase(dice, next(numbers))) for _ in range(5)
        ]
        for _ in range(5)
    }
    conflicts = [(10 * i + j, 10 * i + j + 10) for i in range(4) for j in range(5)]
    matter = Matter(people, agenda_of(clauses, conflicts))

    # The list of clauses gives each option a line to itself.
    show(matter, mia)
    tab.reach("Options that can't go together")
    listed = dict(tab.lines())
    wordings = [" ".join(it.split()) for options in clauses.values() for it in options]
    readings = {it: listed[it] for it in wordings}
    check(readings, "Options that can't go together")
    check(readings, "Save clauses", pressing="Edit clauses")

    matter.open_round()
    red_lines = [(i, j) for i in range(5) for j in range(5) if j != i]
    score(matter, ann, "save", red_lines)
    show(matter, ann)
    check(readings, "Your red lines are:", pressing="Seal my points")
    score(matter, bo, "seal", [])
    check(readings, "Accept this package", pressing="Seal")

    matter.call_off(stage="proposed")
    matter.save_agenda(agenda_of({f"{title}.": options for title, options in clauses.items()}, conflicts))
    matter.open_round()
    show(matter, ann)
    check(readings, "You have no red lines.", pressing="Seal my points")


with serving(), browsing() as tab:
    mia, ann, bo = people = Person("mia"), Person("ann"), Person("bo")
    for seed in range(8):
        any_words_on_every_screen(random.Random(seed))
    figures_after_hebrew_and_arabic()
