// Wording is often pasted from a document, along with characters that nobody can see to delete.
import browser
import ../../share/words { cleaned_paste }

// For a field's `on.paste`.
pub fn clean_paste(paste: TextEvent, is_one_line: Bool = false) {
  visible = cleaned_paste(paste.text, is_one_line) else return

  // The browser enters this as if it were typed, so the selection and Undo work as usual.
  paste.prevent_default()
  _ = document.exec_command(:insert_text, visible)
}
