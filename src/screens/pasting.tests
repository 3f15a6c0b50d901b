import test_tabs { BrowserTab, css }
import server/scenarios
import ../../share/words { hidden, is_hidden, welcome }
import ../cast { Cast, clause, refusal, sample_clauses, seated }
import ../main { play }
import ../overview

with scenarios, test_tabs

test "an option that's pasted with a direction mark saves at the first try" {
  play(() => {
    cast = seated()
    cast.set_agenda(sample_clauses())
    tab = cast.open_tab(cast.mia)
    tab.click("Edit clauses")
    tab.type("Clause 2, option 1", "")
    tab.paste("Clause 2, option 1", "Capped at 12\u{200e} months' fees")
    expect tab.value("Clause 2, option 1") == "Capped at 12 months' fees"
    tab.click("Save clauses")
    expect cast.mia.send(Server.overview.get(cast.id)).agenda.clauses[1].options[0].wording
      == "Capped at 12 months' fees"
  })
}

// The way to each field that takes wording, and its label.
const fields: List<(List<Text>, Text)> = [
  (["Edit clauses"], "Clause 1"),
  (["Edit clauses"], "Clause 1, option 2"),
  ([], "Note to both sides (optional)"),
  (["More", "Edit title and background"], "Background"),
  (["Matters", "Mediate a matter"], "Background (optional)"),
]

test "a paste loses each character that the server refuses, and nothing else" {
  (way, field) = each(fields)
  play(() => {
    cast = seated()
    cast.set_agenda(sample_clauses())
    tab = cast.open_tab(cast.mia)
    for control in way { tab.click(control) }
    spaces = " ".repeat(4)  // One for each control code.
    pastes: List<(Text, Text)> = [
      ("{hidden}{welcome}{hidden}", "{spaces}{welcome}{spaces}"),
      (welcome, welcome),
      (hidden, spaces),
    ]
    for (pasted, kept) in pastes {
      tab.type(field, "§ ")
      tab.paste(field, pasted)
      expect tab.value(field) == "§ {kept}"
    }
  })
}

test "a cleaned paste goes in at the caret, with its lines, just as a clean one does" {
  field = each("Clause 1", "Clause 1, option 2")
  play(() => {
    cast = seated()
    cast.set_agenda(sample_clauses())
    tab = cast.open_tab(cast.mia)
    tab.click("Edit clauses")
    for mark in ["", "\u{200e}"] {
      tab.type(field, "()")
      tab.press("arrowleft")
      tab.paste(field, "a{mark}\r\nb")
      tab.paste(field, "c")
      expect tab.value(field) == if field == "Clause 1" { "(a bc)" } else { "(a\nbc)" }
    }
  })
}

fn after_clicking(cast: Cast, controls: [Text]) -> BrowserTab {
  cast.set_agenda(sample_clauses())
  tab = cast.open_tab(cast.mia)
  for control in controls { tab.click(control) }
  tab
}

// Pastes into an empty field, and returns what it then holds.
fn pasted_into(tab: BrowserTab, field: Str, text: Str) -> Text {
  tab.type(field, "")
  tab.paste(field, text)
  tab.value(field)
}

test "a soft line break or a page break starts a new line, or is a space in a title" {
  pasted = "As in Schedule 2" + each("\u{b}", "\u{c}", "\u{85}") + "30 days after delivery"
  one_line = "As in Schedule 2 30 days after delivery"
  two_lines = "As in Schedule 2\n30 days after delivery"
  play(() => {
    cast = seated()
    tab = after_clicking(cast, ["More", "Edit title and background"])
    expect pasted_into(tab, "Background", pasted) == two_lines
    for control in ["Save", "Edit clauses"] { tab.click(control) }
    expect pasted_into(tab, "Clause 1, option 1", pasted) == two_lines
    expect pasted_into(tab, "Clause 2", pasted) == one_line
    tab.click("Save clauses")
    expect pasted_into(tab, "Note to both sides (optional)", pasted) == two_lines
    tab.click("Open round 1")
    expect cast.round(1).clauses[0].options[0].wording == two_lines
    ann = cast.open_tab(cast.ann)
    expect ann.texts(css(".score > span"))[0] == one_line and ann.is_visible("2. {one_line}")
  })
}

test "a pasted hyphen or control code keeps figures apart, and the server still refuses it" {
  pastes: List<(Text, Text)> = [
    ("10\u{1e}20 days", "10-20 days"),
    ("in\u{1f}demnity", "indemnity"),
    ("5\u{7}6", "5 6"),
    ("12\u{200e} months", "12 months"),
  ]
  play(() => {
    cast = seated()
    tab = after_clicking(cast, [])
    for (pasted, kept) in pastes {
      tab.click("Edit clauses")
      expect pasted_into(tab, "Clause 1, option 1", pasted) == kept
      tab.click("Save clauses")
      expect cast.mia.send(Server.overview.get(cast.id)).agenda.clauses[0].options[0].wording
        == kept
      expect refusal(cast.mia, cast.saving_agenda([clause(1, "Payment", [pasted, "Never"])]))
        == "Option 1 of clause 1 has a hidden character. Please type it again."
    }
  })
}

// Everything that can stand for a break or a hyphen: each control code but the optional hyphen,
// and Unicode's own separators.
fn separators() -> List<Text> {
  codes = List.filled_by(0x1f, i => i) + List.filled_by(0x21, i => 0x7f + i) + [0x2028, 0x2029]
  codes.map(code => Text("{Char(code)}"))
}

test "no paste joins figures that were kept apart, or parts those that weren't" {
  (way, field) = each(fields)
  mark = each("", "\u{1f}", "\u{200e}")
  play(() => {
    tab = after_clicking(seated(), way)
    for separator in separators() {
      kept = pasted_into(tab, field, "1{mark}0{separator}{mark}20")
      expect kept.starts_with("10") and kept.ends_with("20") and kept.char_count() == 5
      expect not kept.chars.any(is_hidden)
    }
  })
}

test "a hidden break or hyphen at either end of a paste still parts it from what's there" {
  (way, field) = each(fields)
  play(() => {
    tab = after_clicking(seated(), way)
    for separator in separators().filter(it => it.chars.any(is_hidden)) {
      tab.type(field, "13")
      tab.press("arrowleft")
      tab.paste(field, "{separator}2{separator}")
      expect tab.value(field).char_count() == 5
    }
  })
}
