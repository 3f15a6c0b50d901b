// Text that one person writes for others has to read as what it says. This is checked as it comes
// in, and not by its type, so that rows which are already saved can always be read.
import calls
import unicode
import ../share/characters { is_hidden }

// `what` names the text in the refusal, as in "The note".
pub fn check_prose(text: Str, what: Str) {
  for character in text.chars {
    if is_hidden(character) {
      fail calls.invalid("{what} has a hidden character. Please type it again.")
    }
  }
}

// Names and titles go in the middle of sentences, including those in mail.
pub fn check_line(text: Str, what: Str) {
  for character in text.chars {
    if character is '\n'..='\r' | '\u{85}' | '\u{2028}' | '\u{2029}' {
      fail calls.invalid("{what} has to be on one line.")
    }
  }

  check_prose(text, what)
}

// This is the same for texts that differ only in case, in spacing or in what's invisible.
pub fn look_of(text: Str) -> Text { unicode.name_key(words_of(text)) }

// The words without what's invisible, and with one space between each two.
pub fn words_of(text: Str) -> Text {
  var visible = ""
  for character in text.chars {
    if not unicode.is_default_ignorable(character) { visible.push_char(character) }
  }

  unicode.words(visible).join(" ")
}
