import test_tabs
import server/scenarios
import ../cast { sample_clauses, seated }
import ../legible { hidden, welcome }
import ../main { play }
import ../overview

with scenarios, test_tabs

test "an option that's pasted with a direction mark saves at the first try" {
  play(() => {
    cast = seated()
    cast.set_agenda(sample_clauses())
    tab = cast.open_tab(cast.mia)
    tab.click("Edit clauses")
    tab.type("Clause 2, option 1", "")
    tab.paste("Clause 2, option 1", "Capped at 12\u{200e} months' fees")
    expect tab.value("Clause 2, option 1") == "Capped at 12 months' fees"
    tab.click("Save clauses")
    expect cast.mia.send(Server.overview.get(cast.id)).agenda.clauses[1].options[0].wording
      == "Capped at 12 months' fees"
  })
}

// The way to each field that takes wording, and its label.
const fields: List<(List<Text>, Text)> = [
  (["Edit clauses"], "Clause 1"),
  (["Edit clauses"], "Clause 1, option 2"),
  ([], "Note to both sides (optional)"),
  (["More", "Edit title and background"], "Background"),
  (["Matters", "Mediate a matter"], "Background (optional)"),
]

test "a paste loses each character that the server refuses, and nothing else" {
  (way, field) = each(fields)
  play(() => {
    cast = seated()
    cast.set_agenda(sample_clauses())
    tab = cast.open_tab(cast.mia)
    for control in way { tab.click(control) }
    pastes: List<(Text, Text)> = [
      ("{hidden}{welcome}{hidden}", welcome),
      (welcome, welcome),
      (hidden, ""),
    ]
    for (pasted, kept) in pastes {
      tab.type(field, "§ ")
      tab.paste(field, pasted)
      expect tab.value(field) == "§ {kept}"
    }
  })
}

test "a cleaned paste goes in at the caret, with its lines, just as a clean one does" {
  field = each("Clause 1", "Clause 1, option 2")
  play(() => {
    cast = seated()
    cast.set_agenda(sample_clauses())
    tab = cast.open_tab(cast.mia)
    tab.click("Edit clauses")
    for mark in ["", "\u{200e}"] {
      tab.type(field, "()")
      tab.press("arrowleft")
      tab.paste(field, "a{mark}\r\nb")
      tab.paste(field, "c")
      expect tab.value(field) == if field == "Clause 1" { "(a bc)" } else { "(a\nbc)" }
    }
  })
}
