// Wording is often pasted from a document, along with characters that nobody can see to delete.
import browser
import ../../share/characters { is_hidden }

// For a field's `on.paste`.
pub fn drop_hidden(paste: TextEvent, is_one_line: Bool = false) {
  var visible = ""
  for character in paste.text.chars {
    if not is_hidden(character) { visible.push_char(character) }
  }

  if visible == paste.text { return }
  if is_one_line { visible = visible.lines().join(" ") }  // as a browser's own paste does

  // The browser enters this as if it were typed, so the selection and Undo work as usual.
  paste.prevent_default()
  _ = document.exec_command(:insert_text, visible)
}
