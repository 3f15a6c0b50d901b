// The odd characters that any test of words draws on.

// Each of these is drawn as one space. A title can't have those that are breaks.
pub table Gap     | text: Str    | is_break: Bool {
  space           | " "          | false
  two_spaces      | "  "         | false
  three_spaces    | "   "        | false
  tab             | "\t"         | false
  no_break        | "\u{a0}"     | false
  narrow          | "\u{202f}"   | false
  wide            | "\u{3000}"   | false
  split_by_joiner | " \u{200d} " | false
  line_feed       | "\n"         | true
  return_only     | "\r"         | true
  return_and_feed | "\r\n"       | true
  line            | "\u{2028}"   | true
  paragraph       | "\u{2029}"   | true
}

// And these aren't drawn at all.
pub table Filler | text: Str {
  empty          | ""
  soft_hyphen    | "\u{ad}"
  zero_width     | "\u{200b}"
  word_joiner    | "\u{2060}"
  order_mark     | "\u{feff}"
  variant_form   | "\u{fe0f}"
}

// All of Unicode's direction controls, an invisible tag letter, a filler, and some control codes.
pub const hidden = "\u{61c}\u{200e}\u{200f}\u{202a}\u{202b}\u{202c}\u{202d}\u{202e}\u{2066}\u{2067}\u{2068}\u{2069}\u{e0041}\u{3164}\u{0}\u{8}\u{1b}\u{7f}"

// Text with invisible characters that have to be let through.
pub const welcome = "Ver\u{ad}trag 5\u{a0}€ שלום می\u{200c}شود 葛\u{e0100} 👩\u{200d}⚖\u{fe0f}"

test "the ways to compare a text, or to put it on one line, keep their differences" {
  text = " Net\u{a0}30\r\nda\u{ad}ys\u{2028}EOM\n"
  expect words_of(text) == "Net 30 days EOM"
  expect look_of(text) == "net 30 days eom"
  expect single_spaced(text) == "Net 30 da\u{ad}ys EOM"
  expect without_newlines(text) == " Net\u{a0}30 da\u{ad}ys\u{2028}EOM"
}

test "a paste is left to the browser unless it has a hidden character" {
  expect cleaned_paste("a\nb\u{2028}c\n", each(false, true)) is none
  expect cleaned_paste("a\u{b}b\rc\u{2028}d\n", false) == "a\nb\rc\u{2028}d\n"
  expect cleaned_paste("a\u{b}b\rc\u{2028}d\n", true) == "a b c\u{2028}d"
}
