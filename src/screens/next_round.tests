// What a lawyer is told of the sheet that's carried into a new round.
import test_tabs { BrowserTab, css }
import server/scenarios
import ../../share/clauses { Clauses }
import ../cast {
  Cast, acmes_sheet, bolts_sheet, capped, clause, conflict, days_60, in_insured_round, insured,
  insured_clauses, uncapped, uninsured,
}
import ../main { play }
import ./red_lines { confirmation, printout, reach }

with scenarios, test_tabs

// Ann sealed two red lines in round 1, whose proposal Bo declined.
fn in_second_round(listed: Clauses) -> Cast {
  cast = in_insured_round()
  cast.seal(cast.ann, acmes_sheet(red_lines: [days_60, uncapped]))
  cast.seal(cast.bo, bolts_sheet())
  cast.bo.send(cast.answering(false))
  cast.set_agenda(listed)
  cast.mia.send(cast.opening_round())
  cast
}

fn revised_clauses() -> Clauses {
  [insured_clauses()[0], clause(2, "Liability", ["Capped at the insured sum", "No limit"])]
}

fn notices(tab: BrowserTab) -> List<Text> { tab.texts(css(".lost, .revision")) }

const loss =
  "Your red line on “Liability: Uncapped” wasn't carried over, since it was reworded or removed."

const request = "The options or conflicts have changed since round 1, so check your minimum of 45. Your best in round 1 was worth 130."

test "a lawyer is told of a lost red line and asked to check their minimum, until they save" {
  play(() => {
    cast = in_second_round(revised_clauses())
    tab = cast.open_tab(cast.ann)
    expect tab.is_checked("Never Payment: 60 days") and tab.count(css(":checked")) == 1
    expect tab.is_visible("No limit New") and tab.value("Liability: No limit") == "0"
    expect notices(tab) == [loss, request]
    expect reach(tab) == "You'd accept 2 of 6 packages. Your best is worth 100."
    expect notices(cast.open_tab(cast.bo)) == [request.replace("45", "30")]

    tab.click("Seal my points")
    expect confirmation(tab).contains("Your red lines are: • Payment: 60 days {loss} Check that")
    for control in ["Cancel", "Save draft"] { tab.click(control) }
    expect notices(tab).is_empty()
    tab.click("Seal my points")
    expect confirmation(tab).contains("Your red lines are: • Payment: 60 days Check that")
  })
}

test "the notices outlast a round in which the lawyer saved nothing, and stay off a printout" {
  play(() => {
    cast = in_second_round(revised_clauses())
    cast.call_off(2)
    cast.mia.send(cast.opening_round())
    tab = cast.open_tab(cast.ann)
    expect notices(tab) == [loss, request]
    expect ["Uncapped", "red line", "130"].all(words => not printout(tab).contains(words))
  })
}

test "if the clauses are only reordered, both red lines are carried with no notice" {
  play(() => {
    cast = in_second_round(insured_clauses().reversed())
    tab = cast.open_tab(cast.ann)
    expect tab.is_checked("Never Payment: 60 days") and tab.is_checked("Never Liability: Uncapped")
    expect tab.count(css(":checked")) == 2 and notices(tab).is_empty()
  })
}

test "a conflict that has gone calls for a check too, even of a draft that accepted nothing" {
  play(() => {
    cast = in_insured_round(conflicts: [conflict(capped, uninsured)])
    cast.save(cast.ann, acmes_sheet(red_lines: [uncapped, insured]))
    cast.call_off()
    cast.set_agenda(insured_clauses())
    cast.mia.send(cast.opening_round())
    expect notices(cast.open_tab(cast.ann)) == [
      "The options or conflicts have changed since round 1, so check your minimum of 45. Your red lines left no possible package in round 1.",
    ]
  })
}
