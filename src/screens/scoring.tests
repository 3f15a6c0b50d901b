import test_tabs { BrowserTab, css }
import server/scenarios { becomes_true, wait }
import ../cast {
  anns_sheet, at, bos_sheet, clause, in_round, in_round_on, sample_clauses, seated, wait_until,
  with_proposal,
}
import ../main { play }
import ../sheets
import ./page { confirmation, enter_anns_sheet, printout, reach }

with scenarios, test_tabs

test "a lawyer scores and seals, whatever the network does, and sees their own gain" {
  play(() => {
    cast = in_round()
    cast.seal(cast.bo, bos_sheet())
    tab = cast.open_tab(cast.ann)
    expect tab.is_visible("Bolt has sealed, so the result comes as soon as you do.")
    enter_anns_sheet(tab)
    expect reach(tab) == "You'd accept 3 of 6 packages. Your best is worth 100."

    tab.click("Seal my points")
    expect tab.has_text(css("dialog"), "With a minimum of 45, you'd accept 3 of 6 packages.")
    tab.set_network(each(:ok, :lost_request(1), :lost_reply(1)))
    tab.click("Seal")
    wait(45s)
    expect tab.texts(css(".totals div"))
      == ["Your minimum 45", "This package 85", "Your gain +40", "Your best package 100"]
    expect cast.open_tab(cast.bo).texts(css(".totals dd")) == ["30", "55", "+25", "110"]
    expect cast.open_tab(cast.mia).count(css(".private")) == 0
  })
}

test "every seal's confirmation has the other two addresses, and says what a seal risks" {
  (other, is_resealing) = (each("bo", "ann"), each(false, true))
  play(() => {
    cast = in_round()
    tab = cast.open_tab(if other == "bo" { cast.ann } else { cast.bo })
    enter_anns_sheet(tab)
    if is_resealing {
      for control in ["Seal my points", "Seal", "Unseal and revise"] { tab.click(control) }
    }

    tab.click("Seal my points")
    paragraphs: List<Text> = [
      "With a minimum of 45, you'd accept 3 of 6 packages. You can unseal only until the other side has sealed.",
      "You have no red lines.",
      "Check that the other side's lawyer is {other}@example.com, and that the mediator is mia@example.com.",
      "A proposal can reveal which options you prefer, and the other side may still decline it.",
    ]
    expect confirmation(tab) == paragraphs.join(" ")
  })
}

// The totals are 0, 25, 40, 60, 85 and 100, and 24 bars cover 0 to 100.
test "the chart and the worst acceptable package follow the minimum" {
  play(() => {
    cast = in_round()
    tab = cast.open_tab(cast.ann)
    enter_anns_sheet(tab)
    expect bars(tab, "short") == [0, 5, 9] and bars(tab, "enough") == [14, 20, 23]
    expect tab.is_visible("The worst you'd accept is worth 60")
    expect tab.texts(css(".worst dd")) == ["60 days", "Capped"]

    tab.type("Minimum total", "40")
    expect bars(tab, "enough") == [9, 14, 20, 23]
    expect tab.texts(css(".worst dd")) == ["30 days", "Uncapped"]
    tab.type("Minimum total", "101")
    expect tab.is_visible("No package can meet this minimum.")

    // The totals are now 0, 0, 40, 60, 60 and 100.
    tab.type("Payment: 45 days", "0")
    tab.type("Minimum total", "45")
    expect bars(tab, "short", height: 2) == [0] and bars(tab, "enough", height: 2) == [14]
  })
}

// Returns the positions of the bars of this kind that stand for `height` packages.
fn bars(tab: BrowserTab, kind: Str, height: Int = 1) -> List<Int> {
  List
    .filled_by(24, i => Int(i))
    .filter(i => tab.count(css("rect.{kind}[x='{i}'][height='{height}']")) == 1)
}

test "a draft is kept on the server, and not on the device" {
  play(() => {
    cast = in_round()
    tab = cast.open_tab(cast.ann)
    enter_anns_sheet(tab)
    tab.set_allowed(:dialogs, true)
    tab.reload()
    expect tab.value("Liability: Capped") == "0"

    enter_anns_sheet(tab)
    tab.press_in("Minimum total", "enter")
    tab.reload()
    expect tab.value("Liability: Capped") == "60" and tab.value("Slider for your minimum") == "45"
    expect cast.round(1).sides.first.sealed_at is none
  })
}

// A browser writes each field's value to its files, to restore the tab, unless it's told not to.
test "the browser is told not to remember any field that a lawyer scores in" {
  play(() => {
    cast = in_round()
    tab = cast.open_tab(cast.ann)
    expect tab.count(css("input")) == 17
    for tag in ["input", "textarea", "select"] {
      unremembered =
        css("{tag}[autocomplete=off], form[autocomplete=off] {tag}:not([autocomplete])")
      expect tab.count(unremembered) == tab.count(css(tag))
    }
  })
}

test "nothing is sealed if another window saves a draft while this one is asking" {
  play(() => {
    cast = in_round()
    cast.save(cast.ann, anns_sheet())
    tab = cast.open_tab(cast.ann)
    if each(false, true) { tab.type("Minimum total", "10") }
    tab.click("Seal my points")
    cast.save(cast.ann, anns_sheet(minimum: 86))
    wait(5s)
    tab.click("Seal")
    wait(5s)
    expect cast.round(1).sides.first.sealed_at is none
    expect cast.ann.send(Server.sheets.mine(cast.id, 1)).sheet == anns_sheet(minimum: 86)
    expect tab.has_text(css("#scoring-1"), "this has changed since you saw it")
  })
}

test "mistakes are explained, and what was typed stays" {
  play(() => {
    cast = in_round()
    tab = cast.open_tab(cast.ann)
    tab.type("Payment: 30 days", "101")
    tab.click("Seal my points")
    expect tab.is_visible("Give from 0 to 100 points.")
    enter_anns_sheet(tab)
    tab.type("Minimum total", "120")
    tab.click("Seal my points")
    tab.click("Seal")
    expect tab.is_visible("Your best package is worth 100, so none can meet this minimum.")
    expect tab.value("Payment: 45 days") == "25"
  })
}

test "a lawyer reads their sealed points, and unseals them" {
  play(() => {
    cast = in_round()
    cast.seal(cast.bo, bos_sheet())
    tab = cast.open_tab(cast.bo)
    tab.click("Your points")
    expect tab.texts(css("details dd")) == ["0", "50", "80", "5", "30"]
    tab.click("Unseal and revise")
    expect tab.value("Payment: 60 days") == "80"
  })
}

test "a second round marks new options, and typing outlasts a look back and the other side's seal" {
  play(() => {
    cast = with_proposal()
    cast.bo.send(cast.answering(false))
    tab = cast.open_tab(cast.ann)
    cast.open_round_on([
      clause(1, "Payment", ["30 days", "50 days", "45 days"]),
      clause(2, "Liability", ["Capped", "Uncapped"]),
    ])
    expect becomes_true(5s, () => tab.is_visible("These start from your points in round 1."))
    expect tab.is_visible("50 days New") and tab.count(css(".score .badge")) == 1
    expect tab.value("Payment: 45 days") == "25"

    wait(1s)
    tab.type("Payment: 50 days", "17")
    tab.click("Round 1")
    cast.seal(cast.bo, bos_sheet(), number: 2)
    wait(5s)
    tab.click("Round 2")
    expect tab.value("Payment: 50 days") == "17"
  })
}

test "a printout has the package, and not the lawyer's points" {
  play(() => {
    cast = with_proposal()
    tab = cast.open_tab(cast.ann)
    expect tab.is_visible("Your minimum")
    printed = printout(tab)
    expect ["1. Payment", "45 days", "2. Liability", "Capped"].all(words => printed.contains(words))
    expect not printed.contains("Your minimum") and not printed.contains("60 days")
  })
}

test "a lawyer waits for the first round, and is given the form when it opens" {
  play(() => {
    cast = seated()
    tab = cast.open_tab(cast.ann)
    expect tab.is_visible("Waiting for the first round")
    cast.set_agenda(sample_clauses())
    wait(5s)
    expect tab.is_visible("Waiting for the first round") and not tab.screen().contains("Payment")
    cast.mia.send(cast.opening_round())
    wait(5s)
    expect tab.value("Payment: 30 days") == "0" and tab.is_visible("Bolt hasn't sealed yet.")
  })
}

test "a lawyer is asked before leaving unsaved points, and not once they're saved" {
  play(() => {
    cast = in_round()
    tab = cast.open_tab(cast.ann)
    tab.type("Payment: 30 days", "40")
    tab.set_allowed(:dialogs, false)
    tab.click("Matters")
    expect tab.browser_messages() == ["Leave without saving your points?"]
    expect tab.address() == "/matters/{cast.id}" and tab.value("Payment: 30 days") == "40"

    tab.set_allowed(:dialogs, true)
    for control in ["Matters", "Supply deal"] { tab.click(control) }
    expect tab.value("Payment: 30 days") == "0"

    asked = tab.browser_messages()
    tab.type("Payment: 30 days", "40")
    for control in ["Save draft", "Matters"] { tab.click(control) }
    expect tab.address() == "/" and tab.browser_messages() == asked
  })
}

test "once the deadline has passed, what was typed can still be saved, but not sealed" {
  play(() => {
    cast = in_round(deadline: at(10))
    tab = cast.open_tab(cast.ann)
    tab.type("Payment: 30 days", "40")
    wait_until(at(10, minute: 1))
    expect tab.is_visible(
      "The deadline was Mar 1, 2027, 10:00 AM. Nobody can seal until the mediator extends it."
    )
    tab.click("Save draft")
    expect cast.ann.send(Server.sheets.mine(cast.id, 1)).sheet.points == [[40, 0, 0], [0, 0]]
    for control in ["Seal my points", "Seal"] { tab.click(control) }
    expect tab.is_visible("The deadline has passed. Ask the mediator to extend it.")
    expect cast.round(1).sides.first.sealed_at is none
  })
}

test "an option's three controls are named in its words as they are, with no marks" {
  (title, wording) = ("Fee  to אלביט", "5\u{a0}000\nILS")
  play(() => {
    cast = in_round_on([clause(1, title, [wording, "None"])])
    tab = cast.open_tab(cast.ann)
    controls = [("[type=range]", "Slider for "), ("[inputmode]", ""), ("[type=checkbox]", "Never ")]
    for (control, start) in controls {
      expect tab.attribute(css(".score:nth-of-type(1) {control}"), "aria-label")
        == "{start}{title}: {wording}"
    }
  })
}
