import test_tabs { BrowserTab, css }
import server/scenarios { becomes_true, wait }
import ../../share/clauses { Clauses }
import ../../share/scoring { Sheet }
import ../../share/words { Gap }
import ../cast {
  anns_sheet, bos_sheet, clause, in_round, in_round_on, sample_clauses, with_proposal,
}
import ../main { play }
import ../matters
import ./page { confirmation, printout }

with scenarios, test_tabs

test "the mediator watches a round fail, opens another, and can look back" {
  play(() => {
    cast = in_round()
    cast.seal(cast.bo, bos_sheet())
    tab = cast.open_tab(cast.mia)
    expect tab.texts(css(".progress .badge")) == ["Not sealed", "Sealed"]
    cast.seal(cast.ann, anns_sheet(minimum: 86))
    expect becomes_true(5s, () => tab.is_visible("No deal in this round"))

    wait(1s)
    tab.click("Prepare another round")
    tab.type("Note to both sides (optional)", "Please think again.")
    tab.click("Open round 2")
    expect tab.is_visible("Waiting for both seals") and tab.is_visible("Please think again.")
    tab.click("Round 1")
    expect tab.is_visible("No deal in this round") and not tab.is_visible("Prepare another round")
  })
}

test "everyone sees the same package, and the lawyers accept it" {
  play(() => {
    cast = with_proposal()
    (mia, ann, bo) = (cast.open_tab(cast.mia), cast.open_tab(cast.ann), cast.open_tab(cast.bo))
    for tab in [mia, ann, bo] {
      expect tab.texts(css(".package > div")) == ["1. Payment 45 days", "2. Liability Capped"]
    }

    expect not mia.is_visible("Accept this package")

    ann.click("Accept this package")
    ann.click("Accept")
    expect ann.texts(css(".progress .badge")) == ["Accepted", "Deciding"]
    expect not ann.is_visible("Decline it")
    bo.click("Accept this package")
    expect bo.is_visible("Accept this package for Bolt?")
    bo.click("Accept")
    expect becomes_true(5s, () => mia.is_visible("Agreed terms"))
    bo.click("Copy")
    expect bo.copied() == "Payment: 45 days\nLiability: Capped"
  })
}

// Returns Ann's tab, on a proposal of each clause's first option.
fn proposing(listed: Clauses, note: Str = "") -> BrowserTab {
  cast = in_round_on(listed, note: note)
  for lawyer in [cast.ann, cast.bo] { cast.seal(lawyer, Sheet.blank(listed)) }
  cast.open_tab(cast.ann)
}

test "the mediator's note isn't printed or copied with the terms" {
  play(() => {
    tab = proposing(sample_clauses(), note: "All amounts exclude VAT.")
    expect tab.screen().contains("VAT")
    printed = printout(tab)
    expect printed.contains("30 days") and not printed.contains("VAT")
    tab.click("Copy")
    expect tab.copied() == "Payment: 30 days\nLiability: Capped"
  })
}

test "an option's second line can't pass for a clause in the copied terms" {
  fee = "£5,000 a month" + each("\n", "\n\n", "\u{2028}") + "Liability: Uncapped"
  play(() => {
    tab = proposing([
      clause(1, "Fees", [fee, "£4,000 a month"]),
      clause(2, "Liability", ["Capped", "Uncapped"]),
    ])
    tab.click("Copy")
    expect tab.copied() == "Fees: £5,000 a month Liability: Uncapped\nLiability: Capped"
  })
}

test "a lawyer is asked before declining, and the package then stays, but not to copy or print" {
  play(() => {
    cast = with_proposal()
    tab = cast.open_tab(cast.ann)
    tab.click("Copy")
    expect tab.is_visible("The terms are copied.") and tab.is_visible("Print")
    tab.click("Decline it")
    expect tab.is_visible("Decline this package for Acme?")
    tab.click("Cancel")
    expect cast.round(1).stage is :proposed

    for control in ["Decline it", "Decline"] { tab.click(control) }
    expect tab.is_visible("This proposal was declined") and tab.is_visible("Nobody is held to it.")
    expect tab.texts(css(".package dd")) == ["45 days", "Capped"]
    expect not tab.is_visible("Copy") and not tab.is_visible("Print")
  })
}

test "a lawyer who accepts just after the other has declined is told so" {
  play(() => {
    cast = with_proposal()
    (ann, bo) = (cast.open_tab(cast.ann), cast.open_tab(cast.bo))
    ann.click("Accept this package")
    ann.set_network(:late_request(2s))
    ann.click("Accept")
    bo.click("Decline it")
    bo.click("Decline")
    expect becomes_true(10s, () => ann.is_visible("This proposal has been declined."))
    expect bo.texts(css(".progress .badge")) == ["Sealed", "Declined"]
  })
}

test "the mediator sets a deadline, sees it pass, and calls the round off" {
  play(() => {
    cast = in_round()
    tab = cast.open_tab(cast.mia)
    tab.click("Change deadline")
    tab.type("New deadline", "2027-03-02T17:00")
    tab.click("Save")
    expect tab.has_text(css("aside"), "Seals are due by Mar 2, 2027")
    wait(48h)
    expect becomes_true(1m, () => tab.has_text(css("aside"), "The deadline was Mar 2, 2027"))
    wait(1s)
    tab.click("Call off")
    tab.click("Call it off")
    expect tab.is_visible("This round was called off")
  })
}

test "closing a matter while preparing another round goes back to the last one" {
  play(() => {
    cast = with_proposal()
    cast.bo.send(cast.answering(false))
    tab = cast.open_tab(cast.mia)
    tab.click("Prepare another round")
    tab.click("More")
    tab.click("Close the matter")
    tab.click("Close it")
    expect tab.is_visible("This proposal was declined")
  })
}

test "whichever tab is open as the tabs change, one stays selected and shows its round" {
  play(() => {
    cast = with_proposal()
    cast.bo.send(cast.answering(false))
    tab = cast.open_tab(cast.mia)
    tab.click(each("Round 1", "Next round"))
    changes = [(Server.matters.close(cast.id), "Round 1"), (cast.opening_round(), "Round 2")]
    (change, expected) = changes[each(0, 1)]
    cast.mia.send(change)
    wait(5s)
    expect tab.texts(css("[role=tab][aria-selected=true]")) == [expected]
    expect tab.has_text(css("[role=tabpanel]"), "{expected} opened")
  })
}

test "a call-off's confirmation says whether there's a proposal" {
  sequel = "The round ends with nothing agreed, and you can then open another."
  play(() => {
    cast = in_round()
    tab = cast.open_tab(cast.mia)
    tab.click("Call off")
    expect confirmation(tab) == "There's no result yet. {sequel}"
    tab.click("Cancel")
    cast.seal(cast.ann, anns_sheet())
    cast.seal(cast.bo, bos_sheet())
    wait(5s)
    tab.click("Call off")
    expect confirmation(tab) == "There's a proposal, which nobody has answered. {sequel}"
  })
}

test "a call-off undoes an acceptance only once the mediator has been asked about that one" {
  (party, is_before_asking, is_heard) = (each("Acme", "Bolt"), each(false, true), each(true, false))
  play(() => {
    cast = with_proposal()
    lawyer = if party == "Acme" { cast.ann } else { cast.bo }
    tab = cast.open_tab(cast.mia)
    if not is_heard { tab.set_network(:offline) }
    if not is_before_asking { tab.click("Call off") }
    lawyer.send(cast.answering(true))
    wait(2s)
    if is_before_asking { tab.click("Call off") }

    if not (is_before_asking and is_heard) {
      expect not tab.has_text(css("dialog"), "has accepted")
      tab.set_network(:ok)
      tab.click("Call it off")
      expect cast.round(1).stage is :proposed
      expect tab.screen().contains("changed since you saw it")
      wait(1s)
      tab.click("Call off")
    }

    expect tab.has_text(css("dialog"), "{party} has accepted the proposal.")
    tab.click("Call it off")
    expect cast.round(1).stage is :called_off
  })
}

// A copy keeps what's invisible, so a gap with a joiner in it doesn't become just one space.
type PlainGap = Gap where it is not :split_by_joiner

type Run = List<PlainGap> where it.size <= 3

// What comes before, between and after two words. The one between has at least its first part.
data Layout { before: Run, first: PlainGap, between: Run, after: Run }

// A title takes a tab in place of a break.
fn Layout.of(self, words: [Str; 2], is_title: Bool = false) -> Text {
  runs: List<List<PlainGap>> = [@before, [@first] + @between, @after]
  drawn =
    runs.map(run => run.map(it => if is_title and it.is_break { "\t" } else { it.text }).join(""))
  "{drawn[0]}{words[0]}{drawn[1]}{words[1]}{drawn[2]}"
}

type Layouts = List<(Layout, Layout)> where 1 <= it.size <= 5

test "the copied terms have one line for each clause, in its words, however they're spaced" (
  layouts: Layouts,
) {
  // These aren't drawn, so they mustn't turn into a space.
  word = "in\u{ad}dem\u{feff}ni\u{200b}ty"
  play(() => {
    tab = proposing(
      List.filled_by(
        layouts.size,
        i => clause(i + 1, layouts[i].0.of(["Clause", "{i}"], is_title: true), [
          layouts[i].1.of(["Full", word]),
          "None",
        ]),
      )
    )
    tab.click("Copy")
    expect tab.copied()
      == List.filled_by(layouts.size, i => Text("Clause {i}: Full {word}")).join("\n")
  })
}
