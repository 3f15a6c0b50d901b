// What a lawyer is told of the sheet that's carried into a new round.
import test_tabs { BrowserTab, css }
import server/scenarios
import ../../share/clauses { Clauses }
import ../../share/conflicts { Conflicts }
import ../../share/scoring { Sheet }
import ../cast {
  Cast, anns_insured_sheet, bos_insured_sheet, capped, clause, conflict, days_30, days_60,
  in_insured_round, in_round_on, insured, insured_clauses, sample_clauses, uncapped, uninsured,
}
import ../main { play }
import ./page { confirmation, figures, printout, reach }

with scenarios, test_tabs

// Ann sealed two red lines in round 1, whose proposal Bo declined.
fn in_round_after_decline(listed: Clauses) -> Cast {
  cast = in_insured_round()
  cast.seal(cast.ann, anns_insured_sheet(red_lines: [days_60, uncapped]))
  cast.seal(cast.bo, bos_insured_sheet())
  cast.bo.send(cast.answering(false))
  cast.open_round_on(listed)
  cast
}

fn revised_clauses() -> Clauses {
  [insured_clauses()[0], clause(2, "Liability", ["Capped at the insured sum", "No limit"])]
}

fn notices(tab: BrowserTab) -> List<Text> { tab.texts(css(".lost, .revision")) }

const loss =
  "Your red line on “Liability: Uncapped” wasn't carried over, since it was reworded or removed."

const request = "The options or conflicts have changed since round 1, so check your minimum of 45. Your best in round 1 was worth 130."

test "a lawyer is told of a lost red line and asked to check their minimum, until they save" {
  play(() => {
    cast = in_round_after_decline(revised_clauses())
    tab = cast.open_tab(cast.ann)
    expect tab.is_checked("Never Payment: 60 days") and tab.count(css(":checked")) == 1
    expect tab.is_visible("No limit New") and tab.value("Liability: No limit") == "0"
    expect notices(tab) == [loss, request]
    expect reach(tab) == "You'd accept 2 of 6 packages. Your best is worth 100."
    expect notices(cast.open_tab(cast.bo)) == [request.replace("45", "30")]

    tab.click("Seal my points")
    expect confirmation(tab).contains("Your red lines are: • Payment: 60 days {loss} Check that")
    for control in ["Cancel", "Save draft"] { tab.click(control) }
    expect notices(tab).is_empty()
    tab.click("Seal my points")
    expect confirmation(tab).contains("Your red lines are: • Payment: 60 days Check that")
  })
}

test "the notices outlast a round in which the lawyer saved nothing, and stay off a printout" {
  play(() => {
    cast = in_round_after_decline(revised_clauses())
    cast.call_off(2)
    cast.mia.send(cast.opening_round())
    tab = cast.open_tab(cast.ann)
    expect notices(tab) == [loss, request]
    expect ["Uncapped", "red line", "130"].all(words => not printout(tab).contains(words))
  })
}

test "if the clauses are only reordered, both red lines are carried with no notice" {
  play(() => {
    cast = in_round_after_decline(insured_clauses().reversed())
    tab = cast.open_tab(cast.ann)
    expect tab.is_checked("Never Payment: 60 days") and tab.is_checked("Never Liability: Uncapped")
    expect tab.count(css(":checked")) == 2 and notices(tab).is_empty()
  })
}

test "a conflict that has gone calls for a check too, even of a draft that accepted nothing" {
  play(() => {
    cast = in_insured_round(conflicts: [conflict(capped, uninsured)])
    cast.save(cast.ann, anns_insured_sheet(red_lines: [uncapped, insured]))
    cast.call_off()
    cast.open_round_on(insured_clauses())
    expect notices(cast.open_tab(cast.ann)) == [
      "The options or conflicts have changed since round 1, so check your minimum of 45. Your red lines left no possible package in round 1.",
    ]
  })
}

// Ann saved her points with a red line on "Uncapped", and Mia called the round off.
fn after_editing(title: Str, payments: [Str], liability: Str) -> BrowserTab {
  conflicts: Conflicts = [conflict(days_30, uncapped)]
  cast = in_round_on(sample_clauses(), conflicts: conflicts)
  cast.save(cast.ann, Sheet { points: [[40, 25, 0], [60, 10]], minimum: 45, red_lines: [uncapped] })
  cast.call_off()
  edited: Clauses = [clause(1, "Payment", payments), clause(2, title, ["Capped", liability])]
  cast.open_round_on(edited, conflicts: conflicts)
  cast.open_tab(cast.ann)
}

test "a stray space, a line break or a soft hyphen changes nothing for a lawyer" {
  play(() => {
    tab = after_editing("Liability ", ["30 days\n", "45\u{a0}days", "60 days"], "Un\u{ad}capped")
    expect figures(tab) == "40 25 0 60 10 45"
    expect tab.count(css(":checked")) == 1
    expect tab.has_text(css(".score:has(:checked)"), "Un\u{ad}capped")
    expect reach(tab) == "You'd accept 3 of 5 packages. Your best is worth 100."
    expect tab.count(css(".score .badge")) == 0 and notices(tab).is_empty()
  })
}

test "a change of case, or a space that joins words, is rewording" {
  play(() => {
    tab = after_editing("Liability", ["30 days", "45days", "60 days"], "uncapped")
    expect figures(tab) == "40 0 0 60 0 45" and tab.count(css(":checked")) == 0
    expect tab.texts(css(".score > span:has(.badge)")) == ["45days New", "uncapped New"]
    expect notices(tab) == [loss, request.replace("130", "100")]
  })
}
