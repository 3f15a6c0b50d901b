import test_tabs { css }
import server/scenarios
import ../account { joined }
import ../cast { opening, sample_clauses, seated, with_proposal }
import ../main { play }

with scenarios, test_tabs

test "a mediator writes one clause, adapts another, and opens a round" {
  play(() => {
    cast = seated()
    tab = cast.open_tab(cast.mia)
    tab.click("Add a clause")
    tab.type("Clause 1", "Term")
    tab.type("Clause 1, option 1", "One year")
    tab.click("Save clauses")
    expect tab.is_visible("Word the option, in up to 240 characters.")
    tab.type("Clause 1, option 2", "Two years")
    tab.click("Add an option to clause 1")
    tab.type("Clause 1, option 3", "Five years")
    tab.click("Warranty period")
    tab.click("Remove option 2 of clause 2")
    expect tab.is_disabled("Remove option 1 of clause 2")
    tab.click("Save clauses")
    expect tab.texts(css(".terms dt")) == ["1. Term", "2. Warranty period"]
    expect tab.texts(css(".terms li"))
      == ["One year", "Two years", "Five years", "90 days", "24 months"]

    tab.type("Deadline (optional)", "2027-02-01T12:00")
    tab.click("Open round 1")
    expect tab.is_visible("That time has already passed.")
    tab.type("Deadline (optional)", "2027-03-05T17:00")
    tab.click("Open round 1")
    expect cast.round(1).clauses.size == 2 and cast.round(1).deadline is not none
  })
}

test "clauses can be reordered and removed, and a sixth isn't offered" {
  play(() => {
    cast = seated()
    cast.set_agenda(sample_clauses())
    tab = cast.open_tab(cast.mia)
    tab.click("Edit clauses")
    for title in ["Disputes", "Warranty period", "Termination notice"] { tab.click(title) }
    expect not tab.is_visible("Add a clause")
    tab.click("Remove clause 4")
    tab.press_in("Move Liability", "space")
    tab.press("arrowup")
    tab.press("space")
    tab.click("Save clauses")
    expect tab.texts(css(".terms dt"))
      == ["1. Liability", "2. Payment", "3. Disputes", "4. Termination notice"]
  })
}

test "an edit of the clauses that's canceled is gone from the list and from the editor" {
  play(() => {
    cast = seated()
    cast.set_agenda(sample_clauses())
    tab = cast.open_tab(cast.mia)
    tab.click("Edit clauses")
    tab.type("Clause 1", "Late fees")
    tab.click("Cancel")
    expect tab.texts(css(".terms dt")) == ["1. Payment", "2. Liability"]
    tab.click("Edit clauses")
    expect tab.value("Clause 1") == "Payment"
  })
}

test "clauses can be listed before the lawyers accept, but a round waits for them" {
  play(() => {
    mia = joined("mia")
    tab = mia.open_tab("/matters/{mia.send(opening())}")
    tab.click("Payment time")
    tab.click("Save clauses")
    expect tab.is_disabled("Open round 1") and tab.is_visible("Both lawyers have to accept first.")
  })
}

// Each way that the mediator can turn from the form that opens a round, and come back.
const detours: List<List<Text>> = [
  ["Edit clauses", "Cancel"],
  ["Edit clauses", "Disputes", "Save clauses"],
  [
    "Edit clauses", "Remove clause 2", "Remove clause 1", "Save clauses", "Disputes",
    "Save clauses",
  ],
  ["Round 1", "Next round"],
  ["More", "Close the matter", "Cancel"],
]

test "a round opens with the note and the deadline that were typed before any detour" {
  play(() => {
    cast = with_proposal()
    cast.bo.send(cast.answering(false))
    tab = cast.open_tab(cast.mia)
    tab.click("Next round")
    tab.type("Note to both sides (optional)", "Please think again.")
    tab.type("Deadline (optional)", "2027-03-05T17:00")
    for control in each(detours) { tab.click(control) }
    tab.click("Open round 2")
    expect cast.round(2).note == "Please think again."
    expect cast.round(2).deadline is not none
  })
}

test "the form that opens a round is out of sight in another tab, and while clauses are edited" {
  play(() => {
    cast = with_proposal()
    cast.bo.send(cast.answering(false))
    tab = cast.open_tab(cast.mia)
    expect not tab.is_visible("Open round 2")
    tab.click("Next round")
    expect tab.is_visible("Open round 2")
    tab.click("Edit clauses")
    expect not tab.is_visible("Open round 2")
  })
}
