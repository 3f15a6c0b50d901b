import ../share/words { Filler, Gap }
import ./cast {
  anns_insured_sheet, capped, clause, conflict, days_30, days_45, days_60, insured, insured_clauses,
  uncapped, uninsured,
}

fn scored(red_lines: List<Position> = [days_60, uncapped]) -> Scored {
  Scored {
    number: 1,
    clauses: insured_clauses(),
    conflicts: [conflict(capped, uninsured)],
    sheet: anns_insured_sheet(red_lines: red_lines),
  }
}

test "red lines follow their words through any reordering, which calls for no notice" {
  var clauses = insured_clauses().reversed()
  for edit it in clauses { it.options.reverse() }
  carried = scored().carry_to(clauses)
  expect carried.sheet.red_lines
    == [Position { clause: 1, option: 0 }, Position { clause: 2, option: 0 }]
  expect carried.lost_red_lines.is_empty()
  expect scored().revision_in(clauses, [conflict(uninsured, capped)]) is none
}

test "an option that's removed and typed in again is the same one" {
  var clauses = insured_clauses()
  clauses[0] = clause(9, "Payment", ["30 days", "45 days", "60 days"])
  expect scored().carry_to(clauses).sheet == scored().sheet
  expect scored().revision_in(clauses, scored().conflicts) is none
}

test "a red line is named in its old words if its option or clause is reworded or removed" {
  payments: List<List<Clause>> = [
    [clause(1, "Payment", ["30 days", "45 days", "Two months"])],
    [clause(1, "Payment", ["30 days", "45 days"])],
    [clause(1, "Notice", ["30 days", "45 days", "60 days"])],
    [],
  ]
  for payment in payments {
    carried = scored().carry_to(insured_clauses()[1..] + payment)
    expect carried.sheet.red_lines == [Position { clause: 0, option: 1 }]
    expect carried.lost_red_lines == [Term { title: "Payment", wording: "60 days" }]
  }
}

// With the conflict and the red lines, the best was 30 days, capped and insured.
test "a clause, an option or a conflict that comes or goes calls for a check of the minimum" {
  expected = Revision { earlier_best: 100 }
  payments: List<List<Clause>> = [
    [clause(1, "Payment", ["30 days", "45 days", "60 days", "90 days"])],
    [clause(1, "Payment", ["30 days", "60 days"])],
    [clause(1, "Payment", ["30 days", "50 days", "60 days"])],
    [clause(1, "Terms", ["30 days", "45 days", "60 days"])],
    [insured_clauses()[0], clause(4, "Notice", ["30 days", "45 days"])],
    [],
  ]
  for payment in payments {
    expect scored().revision_in(payment + insured_clauses()[1..], scored().conflicts) == expected
  }

  others: List<List<Conflict>> = [
    [],
    [conflict(capped, insured)],
    [conflict(capped, uninsured), conflict(days_30, insured)],
  ]
  for conflicts in others {
    expect scored().revision_in(insured_clauses(), conflicts) == expected
  }
}

test "the earlier best leaves out that round's red lines, and is none if they left nothing" {
  expect scored(red_lines: [days_30]).revision_in(insured_clauses(), [])
    == Revision { earlier_best: 85 }
  expect scored(red_lines: [uncapped, insured]).revision_in(insured_clauses(), [])
    == Revision { earlier_best: none }
}

// Ways to change a text that leave its words as they were.
type Slip = before(Gap) | after(Gap) | between(Gap) | inside(Filler) | at_end(Filler)

// The text has to begin with an ASCII character.
fn Slip.applied_to(self, text: Str) -> Text {
  match self {
    :before(gap) => gap.text + text
    :after(gap) => text + gap.text
    :between(gap) => text.replace(" ", gap.text)
    :inside(filler) => text[..1] + filler.text + text[1..]
    :at_end(filler) => text + filler.text
  }
}

// Each title and option gets the next of the slips.
fn with_slips(take clauses: List<Clause>, slips: [Slip; 5]) -> List<Clause> {
  var count = 0
  for edit it in clauses {
    it.title = slips[count % 5].applied_to(it.title)
    count += 1
    for edit option in it.options {
      option.wording = slips[count % 5].applied_to(option.wording)
      count += 1
    }
  }

  clauses
}

test "no slip in either round's spacing or invisible characters changes what's carried" (
  earlier_slips: [Slip; 5],
  later_slips: [Slip; 5],
) {
  earlier = Scored { ..scored(), clauses: with_slips(insured_clauses(), earlier_slips) }
  later = with_slips(insured_clauses(), later_slips)
  expect earlier.carry_to(later)
    == Carried { sheet: earlier.sheet, unscored: [], lost_red_lines: [] }
  expect earlier.revision_in(later, earlier.conflicts) is none
}

// The last two are a ligature, and an accent that's typed as a character of its own.
const rewordings: List<Text> = [
  "10 Days fixé",
  "10days fixé",
  "10\u{200b}days fixé",
  "10\u{feff}days fixé",
  "1 0 days fixé",
  "10 da\nys fixé",
  "10-days fixé",
  "10 days fixé.",
  "10 days fixe",
  "10 days \u{fb01}xé",
  "10 days fixe\u{301}",
]

test "any other change to a title or an option is rewording, whatever slips come with it" (
  slips: [Slip; 5],
) {
  words = "10 days fixé"
  listed = with_slips([clause(1, words, [words, "None"])], slips)
  sheet = Sheet { points: [[70, 20]], minimum: 0, red_lines: [days_30] }
  earlier = Scored { number: 1, clauses: listed, conflicts: [], sheet }
  for reworded in rewordings {
    for (title, wording, points) in [(words, reworded[..], 20), (reworded[..], words, 0)] {
      later = with_slips([clause(1, title, [wording, "None"])], slips)
      carried = earlier.carry_to(later)
      expect carried.sheet == Sheet { points: [[0, points]], minimum: 0 }
      expect carried.unscored.has((0, 0)) and carried.lost_red_lines == [days_30.term(listed)]
      expect earlier.revision_in(later, []) == Revision { earlier_best: 20 }
    }
  }
}

test "of two options with the same words in an early release's round, each keeps its own points" {
  twins = [clause(1, "Payment", ["30 days", "30  days"])]
  earlier = Scored {
    number: 1,
    clauses: twins,
    conflicts: [],
    sheet: Sheet { points: [[70, 20]], minimum: 0 },
  }

  expect earlier.carry_to([clause(1, "Payment", ["30  days", "None"])]).sheet.points == [[20, 0]]
}

test "a red line on either of two such options follows their words" {
  twins = [clause(1, "Payment", ["30 days", "30  days"])]
  sheet = Sheet { points: [[70, 20]], minimum: 0, red_lines: [each(days_30, days_45)] }
  earlier = Scored { number: 1, clauses: twins, conflicts: [], sheet }
  (wording, points) = each(("30 days", 70), ("30  days", 20), ("30\tdays", 70))
  expect earlier.carry_to([clause(1, "Payment", ["None", wording])]) == Carried {
    sheet: Sheet { points: [[0, points]], minimum: 0, red_lines: [days_45] },
    unscored: [(0, 0)],
    lost_red_lines: [],
  }
}
