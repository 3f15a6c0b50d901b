// Each of these is drawn as one space.
table Gap         | text: Str {
  space           | " "
  two_spaces      | "  "
  tab             | "\t"
  line_break      | "\r\n"
  no_break        | "\u{a0}"
  split_by_joiner | " \u{200d} "
}

// And these aren't drawn at all.
table Filler   | text: Str {
  empty        | ""
  soft_hyphen  | "\u{ad}"
  zero_width   | "\u{200b}"
  word_joiner  | "\u{2060}"
  variant_form | "\u{fe0f}"
}

test "words are repeated if they look the same, and not otherwise" (
  gap: Gap,
  fillers: [Filler; 3],
) {
  twin: Text = "{fillers[0].text}30{gap.text}da{fillers[1].text}ys{fillers[2].text}"
  expect first_repeat(["30 days", "45 days", twin]) == twin
  expect first_repeat(["3 0 days", "30days", "300 days", twin]) is none
}
