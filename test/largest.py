#!/usr/bin/env python3
"""Takes the largest dispute that's allowed to its last round, on the built server."""
import itertools
import random
import sys

sys.dont_write_bytecode = True
from built_server import Person, serving

MAX_ROUNDS = 20
MAX_CONFLICTS = 20
POSITIONS = [{"clause": i, "option": j} for i in range(5) for j in range(5)]


def best_package(sheets, conflicts):
    def is_considered(package):
        ids = {10 * i + j for i, j in enumerate(package)}
        return not any({it["first"], it["second"]} <= ids for it in conflicts) and not any(
            package[line["clause"]] == line["option"] for sheet in sheets for line in sheet["red_lines"]
        )

    def merit(package):
        a, b = (sum(row[i] for row, i in zip(s["points"], package)) - s["minimum"] for s in sheets)
        return (a >= 0 and b >= 0, a * b, a + b)

    return list(max(filter(is_considered, itertools.product(range(5), repeat=5)), key=merit))


def last_activity(person, matter):
    [time] = (entry["last_activity"] for entry in person.call("docket/list") if entry["id"] == matter)
    return time


def open_largest(mia, ann, bo):
    matter = mia.call(
        "matters/open",
        heading={"title": "📜" * 120, "background": "📜" * 1000},
        first={"party": "Acme", "email": ann.email},
        second={"party": "Bolt", "email": bo.email},
    )
    for lawyer in (ann, bo):
        lawyer.call("invitations/answer", seen=lawyer.call("invitations/list")[0], accepts=True)

    clauses = [
        {
            "id": i,
            "title": f"{i}" + "📜" * 79,
            "options": [{"id": 10 * i + j, "wording": f"{j}" + "📜" * 239} for j in range(5)],
        }
        for i in range(5)
    ]
    ids = [option["id"] for clause in clauses for option in clause["options"]]
    pairs = [(a, b) for a, b in itertools.combinations(ids, 2) if a // 10 != b // 10]
    chosen = random.Random(1).sample(pairs, MAX_CONFLICTS)
    conflicts = [{"id": i, "first": a, "second": b} for i, (a, b) in enumerate(chosen)]
    agenda = {"clauses": clauses, "conflicts": conflicts}
    mia.call("agenda/save", id=matter, change={"was": {}, "now": agenda})
    mia.call("agenda/save", id=matter, change={"was": agenda, "now": agenda})
    return matter, agenda


def settle_largest(mia, ann, bo):
    matter, agenda = open_largest(mia, ann, bo)
    dice = random.Random(1)
    for number in range(1, MAX_ROUNDS + 1):
        mia.call("rounds/open", id=matter, seen=agenda, note="📜" * 1000)
        sheets = [{"points": [dice.sample(range(101), 5) for _ in range(5)], "minimum": 250} for _ in range(2)]
        for lawyer, sheet in zip((ann, bo), sheets):
            sheet["red_lines"] = dice.sample(POSITIONS, number % 4)
            shown = lawyer.call("sheets/mine", id=matter, number=number)["sheet"]
            lawyer.call("sheets/seal", id=matter, number=number, change={"was": shown, "now": sheet})

        outcome = mia.call("overview/get", id=matter)["rounds"][-1]["outcome"]
        assert outcome == {"proposal": best_package(sheets, agenda["conflicts"])}, outcome
        ann.call("proposals/answer", id=matter, number=number, accepts=True)
        bo.call("proposals/answer", id=matter, number=number, accepts=number == MAX_ROUNDS)

    settled = mia.call("overview/get", id=matter)
    assert settled["status"] == "settled"
    last_answer = settled["rounds"][-1]["sides"]["second"]["answer"]["at"]
    assert [last_activity(person, matter) for person in (mia, ann, bo)] == [last_answer] * 3


def call_off_largest(mia, ann, bo):
    matter, agenda = open_largest(mia, ann, bo)
    kept = {"points": [[0] * 5] * 5, "minimum": 0, "red_lines": []}
    for number in range(1, MAX_ROUNDS + 1):
        mia.call("rounds/open", id=matter, seen=agenda, note="📜" * 1000)
        assert ann.call("sheets/mine", id=matter, number=number)["sheet"] == kept
        mia.call("rounds/call_off", id=matter, number=number, seen={"stage": "scoring"})
        sheet = {"points": [[80 + number] * 5] * 5, "minimum": 500, "red_lines": POSITIONS}
        called_off = last_activity(mia, matter)
        ann.call("sheets/keep", id=matter, number=number, change={"was": kept, "now": sheet})
        assert last_activity(mia, matter) == last_activity(bo, matter) == called_off <= last_activity(ann, matter)
        kept = sheet

    assert mia.call("overview/get", id=matter)["status"] == "out_of_rounds"


def reword_largest(mia, ann, bo):
    matter, agenda = open_largest(mia, ann, bo)
    mia.call("rounds/open", id=matter, seen=agenda, note="")
    blank = ann.call("sheets/mine", id=matter, number=1)["sheet"]
    ann.call("sheets/save", id=matter, number=1, change={"was": blank, "now": blank | {"red_lines": POSITIONS}})
    mia.call("rounds/call_off", id=matter, number=1, seen={"stage": "scoring"})

    renamed = agenda | {"clauses": [it | {"title": it["title"][::-1]} for it in agenda["clauses"]]}
    mia.call("agenda/save", id=matter, change={"was": agenda, "now": renamed})
    mia.call("rounds/open", id=matter, seen=renamed, note="")
    carried = ann.call("sheets/mine", id=matter, number=2)
    assert carried["sheet"] == blank and carried["revision"].get("earlier_best") is None
    assert carried["lost_red_lines"] == [
        {"title": clause["title"], "wording": option["wording"]}
        for clause in agenda["clauses"]
        for option in clause["options"]
    ]


def respace_largest(mia, ann, bo):
    matter, agenda = open_largest(mia, ann, bo)

    def spaced(gap):
        def respace(text):
            return gap.join(text[: len(text) // 2])

        clauses = [
            it | {"title": respace(it["title"]), "options": [o | {"wording": respace(o["wording"])} for o in it["options"]]}
            for it in agenda["clauses"]
        ]
        return agenda | {"clauses": clauses}

    first, second = spaced(" "), spaced("\u00a0")
    mia.call("agenda/save", id=matter, change={"was": agenda, "now": first})
    mia.call("rounds/open", id=matter, seen=first, note="")
    blank = ann.call("sheets/mine", id=matter, number=1)["sheet"]
    sheet = {"points": [[5 * i + j for j in range(5)] for i in range(5)], "minimum": 50, "red_lines": POSITIONS[::2]}
    ann.call("sheets/save", id=matter, number=1, change={"was": blank, "now": sheet})
    mia.call("rounds/call_off", id=matter, number=1, seen={"stage": "scoring"})
    mia.call("agenda/save", id=matter, change={"was": first, "now": second})
    mia.call("rounds/open", id=matter, seen=second, note="")
    carried = ann.call("sheets/mine", id=matter, number=2)
    assert carried["sheet"] == sheet and not any(map(carried.get, ["unscored", "lost_red_lines", "revision"]))


# The most packages that can all be ruled out: 20 conflicts between clauses of four and five options.
def rule_out_largest(mia, ann, bo):
    matter, agenda = open_largest(mia, ann, bo)
    *others, last = agenda["clauses"]
    clauses = others + [last | {"options": last["options"][:4]}]
    conflicts = [{"id": i, "first": 30 + i // 4, "second": 40 + i % 4} for i in range(MAX_CONFLICTS)]
    for listed, move in [(conflicts, "revise_conflicts"), (conflicts[:-1], "open_round")]:
        revised = {"clauses": clauses, "conflicts": listed}
        mia.call("agenda/save", id=matter, change={"was": agenda, "now": revised})
        assert mia.call("docket/list")[0]["your_move"] == move
        agenda = revised


with serving():
    people = Person("mia"), Person("ann"), Person("bo")
    settle_largest(*people)
    call_off_largest(*people)
    reword_largest(*people)
    respace_largest(*people)
    rule_out_largest(*people)
