test "the ways to compare a text, or to put it on one line, keep their differences" {
  text = " Net\u{a0}30\r\nda\u{ad}ys\u{2028}EOM\n"
  expect words_of(text) == "Net 30 days EOM"
  expect look_of(text) == "net 30 days eom"
  expect single_spaced(text) == "Net 30 da\u{ad}ys EOM"
  expect without_newlines(text) == " Net\u{a0}30 da\u{ad}ys\u{2028}EOM"
}

test "a paste is left to the browser unless it has a hidden character" {
  expect cleaned_paste("a\nb\u{2028}c\n", each(false, true)) is none
  expect cleaned_paste("a\u{b}b\rc\u{2028}d\n", false) == "a\nb\rc\u{2028}d\n"
  expect cleaned_paste("a\u{b}b\rc\u{2028}d\n", true) == "a b c\u{2028}d"
}
