import test_tabs { BrowserTab, css }
import server/scenarios { wait }
import ../cast {
  Cast, anns_insured_sheet, bos_insured_sheet, capped, clause, conflict, days_30, in_insured_round,
  insured, insured_clauses, seated, uncapped, uninsured,
}
import ../main { play }
import ../../share/clauses { Clauses, Position }
import ../../share/conflicts { Conflicts }
import ../../share/scoring { Sheet }
import ./page { reach }

with scenarios, test_tabs

const capped_with_none = "“Liability: Capped at the insured sum” with “Insurance: None”"

fn listed(tab: BrowserTab) -> List<Text> { tab.texts(css(".conflicts li")) }

fn add_conflict(tab: BrowserTab, number: Int, first: Str, second: Str) {
  tab.click("Add a conflict")
  tab.type("Conflict {number}, first option", first)
  tab.type("Conflict {number}, second option", second)
}

fn editor(cast: Cast, conflicts: Conflicts = []) -> BrowserTab {
  cast.set_agenda(insured_clauses(), conflicts: conflicts)
  tab = cast.open_tab(cast.mia)
  tab.click("Edit clauses")
  tab
}

test "the mediator lists a conflict, which everyone reads from the round's opening to its result" {
  play(() => {
    cast = seated()
    (mia, ann, bo) = (editor(cast), cast.open_tab(cast.ann), cast.open_tab(cast.bo))
    add_conflict(mia, 1, "Liability: Capped at the insured sum", "Insurance: None")
    mia.click("Save clauses")
    wait(5s)
    expect listed(mia) == [capped_with_none] and listed(ann).is_empty() and listed(bo).is_empty()

    mia.click("Open round 1")
    wait(5s)
    for tab in [mia, ann, bo] { expect listed(tab) == [capped_with_none] }
    cast.seal(cast.ann, anns_insured_sheet())
    cast.seal(cast.bo, bos_insured_sheet())
    wait(5s)
    for tab in [mia, ann, bo] { expect listed(tab) == [capped_with_none] }
    expect ann.texts(css(".totals dd")) == ["45", "85", "+40", "100"]
  })
}

test "a lawyer's figures count the possible packages, and only their own red lines" {
  play(() => {
    cast = in_insured_round(conflicts: [conflict(capped, uninsured)])
    cast.save(cast.ann, anns_insured_sheet())
    cast.save(cast.bo, bos_insured_sheet())
    (ann, bo) = (cast.open_tab(cast.ann), cast.open_tab(cast.bo))
    expect reach(ann) == "You'd accept 5 of 9 packages. Your best is worth 100."
    expect reach(bo) == "You'd accept 8 of 9 packages. Your best is worth 130."

    bos_screen = bo.screen()
    for control in ["Never Payment: 45 days", "Save draft"] { ann.click(control) }
    wait(5s)
    expect reach(ann) == "You'd accept 3 of 9 packages. Your best is worth 100."
    expect ann.is_visible("The worst you'd accept is worth 60") and bo.screen() == bos_screen

    for option in ["Liability: Uncapped", "Insurance: Required"] { ann.click("Never {option}") }
    expect ann.is_visible("Your red lines leave no possible package.")
  })
}

test "a conflict follows its options as they're moved and reworded, and goes with their clause" {
  play(() => {
    tab = editor(seated(), conflicts: [conflict(capped, uninsured)])
    tab.press_in("Move Insurance", "space")
    for key in ["arrowup", "arrowup", "space"] { tab.press(key) }
    tab.type("Clause 1, option 2", "No cover")
    tab.click("Save clauses")
    expect tab.texts(css(".terms dt")) == ["1. Insurance", "2. Payment", "3. Liability"]
    expect listed(tab) == ["“Liability: Capped at the insured sum” with “Insurance: No cover”"]

    for control in ["Edit clauses", "Remove clause 1", "Save clauses"] { tab.click(control) }
    expect tab.texts(css(".terms dt")) == ["1. Payment", "2. Liability"] and listed(tab).is_empty()
  })
}

test "removing an option or a conflict leaves the other conflicts" {
  removal = each("Remove option 1 of clause 1", "Remove conflict 1")
  play(() => {
    tab = editor(seated(), conflicts: [conflict(insured, days_30), conflict(capped, uninsured)])
    for control in [removal, "Save clauses"] { tab.click(control) }
    expect listed(tab) == [capped_with_none]
  })
}

test "a conflict also goes if one window adds it as another removes its clause" {
  is_adding_here = each(true, false)
  play(() => {
    cast = seated()
    tab = editor(cast)
    if is_adding_here {
      add_conflict(tab, 1, "Liability: Capped at the insured sum", "Insurance: None")
      cast.set_agenda(insured_clauses()[..2])
    } else {
      tab.click("Remove clause 3")
      cast.set_agenda(insured_clauses(), conflicts: [conflict(capped, uninsured)])
    }

    wait(5s)
    expect tab.count(css("select")) == 0
    tab.click("Save clauses")
    expect tab.screen().contains("this has changed since you opened it")
    if not is_adding_here { tab.click(each("Keep mine", "Use theirs")) }
    wait(1s)
    tab.click("Save clauses")
    expect tab.texts(css(".terms dt")) == ["1. Payment", "2. Liability"] and listed(tab).is_empty()
  })
}

test "a conflict that's unfinished or wrong is explained, and what was chosen stays" {
  play(() => {
    tab = editor(seated())
    for control in ["Add a conflict", "Save clauses"] { tab.click(control) }
    expect tab.count(css(".conflict .field-error")) == 2
    tab.type("Conflict 1, first option", "Payment: 30 days")
    tab.type("Conflict 1, second option", "Payment: 45 days")
    tab.click("Save clauses")
    expect tab.is_visible("Conflict 1 needs options from two different clauses.")
    tab.type("Conflict 1, second option", "Insurance: None")
    tab.click("Save clauses")
    expect listed(tab) == ["“Payment: 30 days” with “Insurance: None”"]
  })
}

test "a 21st conflict isn't offered" {
  play(() => {
    cast = seated()
    larger = [1, 2].map(id => clause(id, "Clause {id}", ["a", "b", "c", "d", "e"]))
    pairs = List.filled_by(
      19,
      i => conflict(Position { clause: 0, option: i / 5 }, Position { clause: 1, option: i % 5 }),
    )
    cast.set_agenda(larger, conflicts: pairs)
    tab = cast.open_tab(cast.mia)
    for control in ["Edit clauses", "Add a conflict"] { tab.click(control) }
    expect not tab.is_visible("Add a conflict")
  })
}

test "the mediator is told if no package is possible, and can't open the round" {
  play(() => {
    pairs = [conflict(capped, insured), conflict(capped, uninsured), conflict(uncapped, insured)]
    tab = editor(seated(), conflicts: pairs)
    add_conflict(tab, 4, "Insurance: None", "Liability: Uncapped")
    tab.click("Save clauses")
    expect listed(tab).size == 4 and tab.is_disabled("Open round 1")
    expect tab.is_visible("These conflicts leave no possible package.")
  })
}

// test/reading_order.py measures how these are drawn.
test "the marks that keep a choice's figures in order aren't saved, listed or copied" {
  (fee, delivery) = ("Fee to אלביט", "Delivery to أرامكو")
  saved_clauses: Clauses = [
    clause(1, fee, ["5 000 000 ILS", "4 000 000 ILS"]),
    clause(2, delivery, ["10-20 days", "2027-03-01"]),
  ]
  play(() => {
    cast = seated()
    cast.set_agenda(saved_clauses)
    tab = cast.open_tab(cast.mia)
    tab.click("Edit clauses")
    add_conflict(
      tab,
      1,
      "{fee}: \u{2066}5 000 000 ILS\u{2069}",
      "{delivery}: \u{2066}10-20 days\u{2069}",
    )
    for control in ["Save clauses", "Open round 1"] { tab.click(control) }
    expect cast.round(1).clauses == saved_clauses
    expect listed(tab) == ["“{fee}: 5 000 000 ILS” with “{delivery}: 10-20 days”"]

    for lawyer in [cast.ann, cast.bo] { cast.seal(lawyer, Sheet.blank(saved_clauses)) }
    wait(5s)
    tab.click("Copy")
    expect tab.copied() == "{fee}: 5 000 000 ILS\n{delivery}: 2027-03-01"
  })
}
