// Text that one person writes for others has to read as what it says. This is checked as it comes
// in, and not by its type, so that rows which are already saved can always be read.
import calls
import ../share/words { is_hidden, is_line_break }

// `what` names the text in the refusal, as in "The note".
pub fn check_prose(text: Str, what: Str) {
  for character in text.chars {
    if is_hidden(character) {
      fail calls.invalid("{what} has a hidden character. Please type it again.")
    }
  }
}

// Names and titles go in the middle of sentences, including those in mail.
pub fn check_line(text: Str, what: Str) {
  for character in text.chars {
    if is_line_break(character) { fail calls.invalid("{what} has to be on one line.") }
  }

  check_prose(text, what)
}
