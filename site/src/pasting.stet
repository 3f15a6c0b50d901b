// Wording is often pasted from a document, along with characters that nobody can see to delete.
import browser
import unicode
import ../../share/characters { is_hidden }

// For a field's `on.paste`.
pub fn clean_paste(paste: TextEvent, is_one_line: Bool = false) {
  var visible = ""
  for character in paste.text.chars {
    if is_hidden(character) {
      visible.add(stand_in_for(character, is_one_line))
    } else {
      visible.push_char(character)
    }
  }

  if visible == paste.text { return }

  // A browser's own paste does this too.
  if is_one_line { visible = visible.lines().join(" ").replace("\r", " ") }

  // The browser enters this as if it were typed, so the selection and Undo work as usual.
  paste.prevent_default()
  _ = document.exec_command(:insert_text, visible)
}

// A control code may be all that keeps two words or figures apart.
fn stand_in_for(hidden: Char, is_one_line: Bool) -> Str {
  match hidden {
    '\u{b}' | '\u{c}' | '\u{85}' => if is_one_line { " " } else { "\n" }
    '\u{1e}' => "-"  // Word's non-breaking hyphen
    '\u{1f}' => ""   // and its optional one
    else => if unicode.category(hidden) is :control { " " } else { "" }
  }
}
