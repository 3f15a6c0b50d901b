import ./cast {
  acmes_sheet, capped, clause, conflict, days_30, days_60, insured, insured_clauses, uncapped,
  uninsured,
}

fn scored(red_lines: List<Position> = [days_60, uncapped]) -> Scored {
  Scored {
    number: 1,
    clauses: insured_clauses(),
    conflicts: [conflict(capped, uninsured)],
    sheet: acmes_sheet(red_lines: red_lines),
  }
}

test "red lines follow their words through any reordering, which calls for no notice" {
  var clauses = insured_clauses().reversed()
  for edit it in clauses { it.options.reverse() }
  carried = scored().carry_to(clauses)
  expect carried.sheet.red_lines
    == [Position { clause: 1, option: 0 }, Position { clause: 2, option: 0 }]
  expect carried.lost_red_lines.is_empty()
  expect scored().revision_in(clauses, [conflict(uninsured, capped)]) is none
}

test "an option that's removed and typed in again is the same one" {
  var clauses = insured_clauses()
  clauses[0] = clause(9, "Payment", ["30 days", "45 days", "60 days"])
  expect scored().carry_to(clauses).sheet == scored().sheet
  expect scored().revision_in(clauses, scored().conflicts) is none
}

test "a red line is named in its old words if its option or clause is reworded or removed" {
  payments: List<List<Clause>> = [
    [clause(1, "Payment", ["30 days", "45 days", "Two months"])],
    [clause(1, "Payment", ["30 days", "45 days"])],
    [clause(1, "Notice", ["30 days", "45 days", "60 days"])],
    [],
  ]
  for payment in payments {
    carried = scored().carry_to(insured_clauses()[1..] + payment)
    expect carried.sheet.red_lines == [Position { clause: 0, option: 1 }]
    expect carried.lost_red_lines == [Term { title: "Payment", wording: "60 days" }]
  }
}

// With the conflict and the red lines, the best was 30 days, capped and insured.
test "a clause, an option or a conflict that comes or goes calls for a check of the minimum" {
  expected = Revision { earlier_best: 100 }
  payments: List<List<Clause>> = [
    [clause(1, "Payment", ["30 days", "45 days", "60 days", "90 days"])],
    [clause(1, "Payment", ["30 days", "60 days"])],
    [clause(1, "Payment", ["30 days", "50 days", "60 days"])],
    [clause(1, "Terms", ["30 days", "45 days", "60 days"])],
    [insured_clauses()[0], clause(4, "Notice", ["30 days", "45 days"])],
    [],
  ]
  for payment in payments {
    expect scored().revision_in(payment + insured_clauses()[1..], scored().conflicts) == expected
  }

  others: List<List<Conflict>> = [
    [],
    [conflict(capped, insured)],
    [conflict(capped, uninsured), conflict(days_30, insured)],
  ]
  for conflicts in others {
    expect scored().revision_in(insured_clauses(), conflicts) == expected
  }
}

test "the earlier best leaves out that round's red lines, and is none if they left nothing" {
  expect scored(red_lines: [days_30]).revision_in(insured_clauses(), [])
    == Revision { earlier_best: 85 }
  expect scored(red_lines: [uncapped, insured]).revision_in(insured_clauses(), [])
    == Revision { earlier_best: none }
}
