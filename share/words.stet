// How the words that people write are checked, cleaned, compared and shown. These look alike, but
// differ on purpose, so choose by the job.
//
// To take text in:
// - `is_hidden` and `is_line_break` say what the server refuses, in src/legible.stet. They cover
//   all that any program may draw as a break, since names and titles also go into mail.
// - `cleaned_paste` makes a paste acceptable, without joining what a hidden character kept apart.
//
// To compare two texts, and never to show or save:
// - `words_of` is for carrying points and red lines. It ignores only spacing and what's invisible,
//   since any other change could change what a lawyer meant.
// - `look_of` is for refusing a repeat. It also ignores case and how an accent was typed, since two
//   options that differ only in those would be taken for each other.
//
// To put a text on one line:
// - `single_spaced` is for the copied terms. Any program may draw those, so it evens out every kind
//   of spacing. It keeps what's invisible, which some scripts need.
// - `without_newlines` is for plain text on the page, where only a newline starts a line. It leaves
//   the other spacing as it was typed.
//
// To put an option after its clause's title, use site/src/term_label.stet:
// - `TermLabel` is for markup. It keeps the option's figures in order after any title.
// - `plain_label` does that for a select or a confirmation, which take only plain text. It may add
//   hidden marks, so it's never to be saved or copied.
// - `copied_label` is for the copied terms, which have one line for each clause and no marks.
// - `spoken_label` is for an `aria-label`. That isn't drawn, so it has the words just as they are.
import unicode

// ## Taking text in

// Such a character can reorder the digits of an amount, or carry words that nobody sees.
pub fn is_hidden(character: Char) -> Bool {
  match unicode.category(character) {
    :control => character is not '\t' | '\n' | '\r'
    :nonspacing_mark => false  // The invisible ones choose a letter's or an emoji's form.
    else => unicode.is_default_ignorable(character) and not joins_or_breaks(character)
  }
}

// Many scripts need these, and word processors add them.
fn joins_or_breaks(character: Char) -> Bool {
  character is '\u{ad}' | '\u{180e}' | '\u{200b}'..='\u{200d}' | '\u{2060}' | '\u{feff}'
}

pub fn is_line_break(character: Char) -> Bool {
  character is '\n'..='\r' | '\u{85}' | '\u{2028}' | '\u{2029}'
}

// Returns none if it has no hidden character, so that the browser can paste it as usual.
pub fn cleaned_paste(pasted: Str, is_one_line: Bool) -> Text? {
  var visible = ""
  for character in pasted.chars {
    if is_hidden(character) {
      visible.add(stand_in_for(character, is_one_line))
    } else {
      visible.push_char(character)
    }
  }

  if visible == pasted { return none }

  // A browser's own paste does this too, down to dropping a newline at the very end.
  if is_one_line { without_newlines(visible).replace("\r", " ") } else { visible }
}

// A control code may be all that keeps two words or figures apart.
fn stand_in_for(hidden: Char, is_one_line: Bool) -> Str {
  if is_line_break(hidden) {
    return if is_one_line { " " } else { "\n" }
  }

  match hidden {
    '\u{1e}' => "-"  // Word's non-breaking hyphen
    '\u{1f}' => ""   // and its optional one
    else => if unicode.category(hidden) is :control { " " } else { "" }
  }
}

// ## Comparing

// The words without what's invisible, and with one space between each two.
pub fn words_of(text: Str) -> Text {
  var visible = ""
  for character in text.chars {
    if not unicode.is_default_ignorable(character) { visible.push_char(character) }
  }

  unicode.words(visible).join(" ")
}

pub fn look_of(text: Str) -> Text { unicode.name_key(words_of(text)) }

// ## Putting on one line

// `unicode.words` would also split a word at U+FEFF, which the proposal doesn't draw.
pub fn single_spaced(text: Str) -> Text {
  unicode.split_where(text, it => it.is_space()).filter(word => not word.is_empty()).join(" ")
}

// A round that an early release saved may have these breaks, which are now refused.
expect single_spaced("a\u{b}b\u{c}c\u{85}d") == "a b c d"

pub fn without_newlines(text: Str) -> Text { text.lines().join(" ") }
