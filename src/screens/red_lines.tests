import test_tabs { css }
import server/scenarios { wait }
import ../cast {
  anns_insured_sheet, bos_insured_sheet, capped, clause, days_60, in_insured_round, in_round_on,
  uncapped,
}
import ../main { play }
import ../sheets
import ./page { confirmation, printout, reach }

with scenarios, test_tabs

test "a lawyer marks a red line, which their figures, confirmation and sealed sheet all follow" {
  play(() => {
    cast = in_insured_round()
    cast.save(cast.ann, anns_insured_sheet())
    cast.seal(cast.bo, bos_insured_sheet())
    tab = cast.open_tab(cast.ann)
    expect reach(tab) == "You'd accept 8 of 12 packages. Your best is worth 130."
    tab.click("Never Payment: 60 days")
    expect reach(tab) == "You'd accept 6 of 12 packages. Your best is worth 130."

    tab.click("Seal my points")
    expect tab.has_text(css("dialog"), "you'd accept 6 of 12 packages.")
    expect confirmation(tab).contains("Your red lines are: • Payment: 60 days Check that")
    tab.click("Seal")
    expect tab.texts(css(".package dd")) == ["45 days", "Capped at the insured sum", "Required"]
    expect tab.texts(css(".totals dd")) == ["45", "85", "+40", "130"]
    expect tab.texts(css(".red-lines li")) == ["Payment: 60 days"]
    bo = cast.open_tab(cast.bo)
    expect bo.texts(css(".totals dd")) == ["30", "75", "+45", "130"]
    expect bo.texts(css(".red-lines")) == ["You have no red lines."]
  })
}

test "an option of several lines takes just one in a confirmation" {
  play(() => {
    cast = in_round_on([clause(1, "Term", ["A year\r\n\r\nYou have no red lines.", "Two years"])])
    tab = cast.open_tab(cast.ann)
    tab.click(css(".score:nth-of-type(1) [type=checkbox]"))
    tab.click("Seal my points")
    expect tab.has_text(css("dialog"), "• Term: A year You have no red lines.")
  })
}

test "the best total, the worst package and the chart leave out what red lines rule out" {
  play(() => {
    cast = in_insured_round()
    cast.save(cast.ann, anns_insured_sheet(minimum: 0))
    tab = cast.open_tab(cast.ann)
    for option in ["Payment: 30 days", "Payment: 60 days", "Liability: Uncapped"] {
      tab.click("Never {option}")
    }

    // That leaves totals of 85 and 115, and 24 bars cover 0 to 115.
    expect reach(tab) == "You'd accept 2 of 12 packages. Your best is worth 115."
    expect tab.is_visible("The worst you'd accept is worth 85")
    expect tab.count(css("rect")) == 2 and tab.count(css("rect[x='17'], rect[x='23']")) == 2
    expect tab.value("Payment: 30 days") == "40"

    tab.click("Never Payment: 45 days")
    expect reach(tab) == "You'd accept 0 of 12 packages." and tab.count(css("rect")) == 0
    expect tab.is_visible("Your red lines leave no possible package.")
    for control in ["Never Payment: 45 days", "Seal my points", "Seal"] { tab.click(control) }
    expect tab.texts(css(".totals div")) == ["Your minimum 0", "Your best package 115"]
  })
}

test "everyone reads the same of no deal, whether red lines or minimums were in the way" {
  has_red_lines = each(true, false)
  play(() => {
    cast = in_insured_round()
    if has_red_lines {
      cast.seal(cast.ann, anns_insured_sheet(red_lines: [uncapped]))
      cast.seal(cast.bo, bos_insured_sheet(red_lines: [capped]))
    } else {
      cast.seal(cast.ann, anns_insured_sheet(minimum: 130))
      cast.seal(cast.bo, bos_insured_sheet(minimum: 100))
    }

    for person in [cast.mia, cast.ann, cast.bo] {
      expect cast.open_tab(person).texts(css(".verdict p")) == [
        "No possible package meets both minimums and respects any red lines. Nobody is told what was in the way or how close the sides came, and that includes the mediator.",
      ]
    }
  })
}

test "a window that shows no red line can't seal over one, and an unsaved one can be kept" {
  play(() => {
    cast = in_insured_round()
    cast.save(cast.ann, anns_insured_sheet())
    (tab, other) = (cast.open_tab(cast.ann), cast.open_tab(cast.ann))
    other.click("Seal my points")
    tab.click("Never Payment: 60 days")
    tab.click("Save draft")
    wait(5s)
    expect other.has_text(css("dialog"), "You have no red lines.")
    other.click("Seal")
    expect other.has_text(css("#scoring-1"), "this has changed since you saw it")
    expect other.is_checked("Never Payment: 60 days")
    expect cast.round(1).sides.first.sealed_at is none

    tab.click("Never Liability: Uncapped")
    cast.call_off()
    wait(5s)
    tab.click("Keep for the next round")
    expect cast.ann.send(Server.sheets.mine(cast.id, 1)).sheet
      == anns_insured_sheet(red_lines: [days_60, uncapped])
    cast.mia.send(cast.opening_round())
    wait(5s)
    expect tab.texts(css("[role=tab][aria-selected=true]")) == ["Round 2"]
    expect tab.is_checked("Never Payment: 60 days") and tab.is_checked("Never Liability: Uncapped")
  })
}

test "a red line that's cleared and marked again leaves nothing to keep" {
  play(() => {
    cast = in_insured_round()
    cast.save(cast.ann, anns_insured_sheet(red_lines: [days_60, uncapped]))
    tab = cast.open_tab(cast.ann)
    for _ in 0..2 { tab.click("Never Payment: 60 days") }
    cast.call_off()
    wait(5s)
    expect tab.is_visible("The mediator ended it before anything was agreed.")
  })
}

test "a red line is kept on the server, and not on the device" {
  play(() => {
    cast = in_insured_round()
    tab = cast.open_tab(cast.ann)
    tab.click("Never Payment: 60 days")
    tab.set_allowed(:dialogs, true)
    tab.reload()
    expect not tab.is_checked("Never Payment: 60 days")
    for control in ["Never Payment: 60 days", "Save draft"] { tab.click(control) }
    tab.reload()
    expect tab.is_checked("Never Payment: 60 days")
  })
}

test "a printout of the form, a confirmation, a refusal or a result shows no red line" {
  play(() => {
    cast = in_insured_round()
    cast.save(cast.ann, anns_insured_sheet(minimum: 116))
    cast.seal(cast.bo, bos_insured_sheet())
    tab = cast.open_tab(cast.ann)
    unmarked = printout(tab)
    tab.click("Never Payment: 30 days")
    expect printout(tab) == unmarked and unmarked.contains("30 days")

    tab.click("Seal my points")
    expect tab.screen().contains("red line") and not printout(tab).contains("red line")
    tab.click("Seal")
    expect tab.screen().contains("worth 115, so none") and printout(tab) == unmarked

    tab.type("Minimum total", "115")
    for control in ["Seal my points", "Seal"] { tab.click(control) }
    expect tab.screen().contains("30 days") and not printout(tab).contains("30 days")
  })
}

test "nor does a printout show the question of which window's red lines to keep" {
  play(() => {
    cast = in_insured_round()
    tab = cast.open_tab(cast.ann)
    tab.click("Never Payment: 30 days")
    cast.save(cast.ann, anns_insured_sheet(red_lines: [uncapped]))
    wait(5s)
    tab.click("Save draft")
    expect tab.screen().contains("Red lines") and not printout(tab).contains("Red lines")
  })
}
