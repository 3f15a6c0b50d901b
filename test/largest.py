#!/usr/bin/env python3
"""Takes the largest dispute that's allowed to its last round, on the built server."""
import itertools
import random
import sys

sys.dont_write_bytecode = True
from built_server import Person, serving
from cast import Matter, agenda_of

MAX_ROUNDS = 20
MAX_CONFLICTS = 20
POSITIONS = [{"clause": i, "option": j} for i in range(5) for j in range(5)]


def best_package(sheets, conflicts):
    def is_considered(package):
        ids = {10 * i + j for i, j in enumerate(package)}
        return not any({it["first"], it["second"]} <= ids for it in conflicts) and not any(
            package[line["clause"]] == line["option"] for sheet in sheets for line in sheet["red_lines"]
        )

    def merit(package):
        a, b = (sum(row[i] for row, i in zip(s["points"], package)) - s["minimum"] for s in sheets)
        return (a >= 0 and b >= 0, a * b, a + b)

    return list(max(filter(is_considered, itertools.product(range(5), repeat=5)), key=merit))


def last_activity(person, matter):
    [time] = (entry["last_activity"] for entry in person.call("docket/list") if entry["id"] == matter.id)
    return time


def open_largest():
    clauses = {f"{i}" + "📜" * 79: [f"{j}" + "📜" * 239 for j in range(5)] for i in range(5)}
    ids = [10 * i + j for i in range(5) for j in range(5)]
    pairs = [(a, b) for a, b in itertools.combinations(ids, 2) if a // 10 != b // 10]
    agenda = agenda_of(clauses, random.Random(1).sample(pairs, MAX_CONFLICTS))
    matter = Matter(people, agenda, title="📜" * 120, background="📜" * 1000)
    matter.save_agenda(agenda)  # This request has it twice, as it was and as it's to be.
    return matter, agenda


def settle_largest():
    matter, agenda = open_largest()
    dice = random.Random(1)
    for number in range(1, MAX_ROUNDS + 1):
        matter.open_round(note="📜" * 1000)
        sheets = [{"points": [dice.sample(range(101), 5) for _ in range(5)], "minimum": 250} for _ in range(2)]
        for lawyer, sheet in zip((ann, bo), sheets):
            sheet["red_lines"] = dice.sample(POSITIONS, number % 4)
            matter.send_sheet(lawyer, "seal", sheet)

        outcome = matter.overview()["rounds"][-1]["outcome"]
        assert outcome == {"proposal": best_package(sheets, agenda["conflicts"])}, outcome
        matter.answer(ann, True)
        matter.answer(bo, number == MAX_ROUNDS)

    settled = matter.overview()
    assert settled["status"] == "settled"
    last_answer = settled["rounds"][-1]["sides"]["second"]["answer"]["at"]
    assert [last_activity(person, matter) for person in people] == [last_answer] * 3


def call_off_largest():
    matter, _ = open_largest()
    kept = {"points": [[0] * 5] * 5, "minimum": 0, "red_lines": []}
    for number in range(1, MAX_ROUNDS + 1):
        matter.open_round(note="📜" * 1000)
        assert matter.worksheet(ann)["sheet"] == kept
        matter.call_off()
        assert matter.worksheet(ann)["sheet"] == kept
        kept = {"points": [[80 + number] * 5] * 5, "minimum": 500, "red_lines": POSITIONS}
        called_off = last_activity(mia, matter)
        matter.send_sheet(ann, "keep", kept)
        assert last_activity(mia, matter) == last_activity(bo, matter) == called_off <= last_activity(ann, matter)

    assert matter.overview()["status"] == "out_of_rounds"


def reword_largest():
    matter, agenda = open_largest()
    matter.open_round()
    blank = matter.worksheet(ann)["sheet"]
    matter.send_sheet(ann, "save", blank | {"red_lines": POSITIONS})
    matter.call_off()

    matter.save_agenda(agenda | {"clauses": [it | {"title": it["title"][::-1]} for it in agenda["clauses"]]})
    matter.open_round()
    carried = matter.worksheet(ann)
    assert carried["sheet"] == blank and carried["revision"].get("earlier_best") is None
    assert carried["lost_red_lines"] == [
        {"title": clause["title"], "wording": option["wording"]}
        for clause in agenda["clauses"]
        for option in clause["options"]
    ]


def respace_largest():
    matter, agenda = open_largest()

    def spaced(gap):
        def respace(text):
            return gap.join(text[: len(text) // 2])

        clauses = [
            it | {"title": respace(it["title"]), "options": [o | {"wording": respace(o["wording"])} for o in it["options"]]}
            for it in agenda["clauses"]
        ]
        return agenda | {"clauses": clauses}

    matter.save_agenda(spaced(" "))
    matter.open_round()
    sheet = {"points": [[5 * i + j for j in range(5)] for i in range(5)], "minimum": 50, "red_lines": POSITIONS[::2]}
    matter.send_sheet(ann, "save", sheet)
    matter.call_off()
    matter.save_agenda(spaced("\u00a0"))
    matter.open_round()
    carried = matter.worksheet(ann)
    assert carried["sheet"] == sheet and not any(map(carried.get, ["unscored", "lost_red_lines", "revision"]))


# The most packages that can all be ruled out: 20 conflicts between clauses of four and five options.
def rule_out_largest():
    matter, agenda = open_largest()
    *others, last = agenda["clauses"]
    clauses = others + [last | {"options": last["options"][:4]}]
    conflicts = [{"id": i, "first": 30 + i // 4, "second": 40 + i % 4} for i in range(MAX_CONFLICTS)]
    for listed, move in [(conflicts, "revise_conflicts"), (conflicts[:-1], "open_round")]:
        matter.save_agenda({"clauses": clauses, "conflicts": listed})
        assert mia.call("docket/list")[0]["your_move"] == move


with serving():
    mia, ann, bo = people = Person("mia"), Person("ann"), Person("bo")
    settle_largest()
    call_off_largest()
    reword_largest()
    respace_largest()
    rule_out_largest()
