#!/usr/bin/env python3
"""Checks in Chromium that an option reads the same wherever the built page draws it."""
import random
import sys

sys.dont_write_bytecode = True
from built_server import Person, serving
from chromium import browsing


def agenda_of(clauses, conflicts):
    return {
        "clauses": [
            {"id": i, "title": title, "options": [{"id": 10 * i + j, "wording": it} for j, it in enumerate(options)]}
            for i, (title, options) in enumerate(clauses.items())
        ],
        "conflicts": [{"id": i, "first": a, "second": b} for i, (a, b) in enumerate(conflicts)],
    }


class Matter:
    def __init__(self, agenda):
        self.id = mia.call(
            "matters/open",
            heading={"title": "Supply deal"},
            first={"party": "Acme", "email": ann.email},
            second={"party": "Bolt", "email": bo.email},
        )
        for lawyer in (ann, bo):
            lawyer.call("invitations/answer", seen=lawyer.call("invitations/list")[0], accepts=True)
        self.agenda, self.round = {}, 0
        self.save_agenda(agenda)

    def save_agenda(self, agenda):
        mia.call("agenda/save", id=self.id, change={"was": self.agenda, "now": agenda})
        self.agenda = agenda

    def open_round(self):
        mia.call("rounds/open", id=self.id, seen=self.agenda, note="")
        self.round += 1

    def call_off(self, stage="scoring"):
        mia.call("rounds/call_off", id=self.id, number=self.round, seen={"stage": stage})

    # `verb` is "save" or "seal".
    def score(self, lawyer, verb, red_lines):
        shown = lawyer.call("sheets/mine", id=self.id, number=self.round)["sheet"]
        sheet = {
            "points": [[1] * len(row) for row in shown["points"]],
            "minimum": 0,
            "red_lines": [{"clause": i, "option": j} for i, j in red_lines],
        }
        lawyer.call(f"sheets/{verb}", id=self.id, number=self.round, change={"was": shown, "now": sheet})

    def show_to(self, person):
        tab.visit(person, f"/matters/{self.id}")


# `readings` has each option's words, and how they should read from left to right.
def check(readings, once_showing, pressing=None):
    tab.reach(once_showing, pressing)
    lines = tab.lines()
    wrong = [
        f"{wording!r} is drawn in {drawn!r}"
        for text, drawn in lines
        for wording, reading in readings.items()
        if drawn.count(reading) < text.count(wording)
    ]
    assert not wrong, "\n".join([f"Beside “{once_showing}”:", *wrong])
    assert any(wording in text for text, _ in lines for wording in readings), lines


def figures_after_hebrew_and_arabic():
    fees = {"Fee to אלביט": ["5 000 000 ILS", "4 000 000 ILS"]}
    readings = {it: it for it in ["5 000 000 ILS", "10-20 days", "2027-03-01"]}
    matter = Matter(agenda_of(fees | {"Delivery to أرامكو": ["10-20 days", "2027-03-01"]}, [(0, 10)]))
    matter.show_to(mia)
    check(readings, "Options that can't go together")
    check(readings, "Save clauses", pressing="Edit clauses")

    matter.open_round()
    matter.score(ann, "save", [(0, 0), (1, 1)])
    matter.show_to(ann)
    check(readings, "Your red lines are:", pressing="Seal my points")
    assert "• Fee to אלביט: 5 000 000 ILS\n" in tab.copy("dialog p")
    check(readings, "Unseal and revise", pressing="Seal")
    assert "Fee to אלביט: 5 000 000 ILS\n" in tab.copy(".red-lines")

    matter.call_off()
    matter.save_agenda(agenda_of(fees | {"Delivery to أرامكو": ["10-20 days", "1 March 2027"]}, [(0, 10)]))
    matter.open_round()
    matter.show_to(ann)
    check(readings, "wasn't carried over")


# Words of either direction, figures, and marks that take their direction from what's beside them.
PIECES = ["days", "אלביט", "أرامكو", "ދިވެހި", "ﷲ", "𞤀𞤣", "10-20", "5 000", "7\u00a0500", "١٢ ٣٤", "3/4", "%", "£", "(", ")", "!"]


def phrase(dice, number):
    pieces = dice.choices(PIECES, k=dice.randint(1, 3)) + [str(number)]
    dice.shuffle(pieces)
    return pieces


def any_words_on_every_screen(dice):
    numbers = iter(range(8001, 9000))  # These tell the phrases apart.
    clauses = {
        " ".join(phrase(dice, next(numbers))): [
            dice.choice([" ", " ", "\n", "\r\n", "\t", "\r", "\u2028", "\u2029"]).join(phrase(dice, next(numbers))) for _ in range(5)
        ]
        for _ in range(5)
    }
    conflicts = [(10 * i + j, 10 * i + j + 10) for i in range(4) for j in range(5)]
    matter = Matter(agenda_of(clauses, conflicts))

    # The list of clauses gives each option a line to itself.
    matter.show_to(mia)
    tab.reach("Options that can't go together")
    listed = dict(tab.lines())
    wordings = [" ".join(it.split()) for options in clauses.values() for it in options]
    readings = {it: listed[it] for it in wordings}
    check(readings, "Options that can't go together")
    check(readings, "Save clauses", pressing="Edit clauses")

    matter.open_round()
    red_lines = [(i, j) for i in range(5) for j in range(5) if j != i]
    matter.score(ann, "save", red_lines)
    matter.show_to(ann)
    check(readings, "Your red lines are:", pressing="Seal my points")
    matter.score(bo, "seal", [])
    check(readings, "Accept this package", pressing="Seal")

    matter.call_off(stage="proposed")
    matter.save_agenda(agenda_of({f"{title}.": options for title, options in clauses.items()}, conflicts))
    matter.open_round()
    matter.show_to(ann)
    check(readings, "You have no red lines.", pressing="Seal my points")


with serving(), browsing() as tab:
    mia, ann, bo = Person("mia"), Person("ann"), Person("bo")
    for seed in range(8):
        any_words_on_every_screen(random.Random(seed))
    figures_after_hebrew_and_arabic()
