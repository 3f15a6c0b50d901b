import ../share/words { Filler, Gap }

test "words are repeated if they look the same, and not otherwise" (
  gap: Gap,
  fillers: [Filler; 3],
) {
  twin: Text = "{fillers[0].text}30{gap.text}da{fillers[1].text}ys{fillers[2].text}"
  expect first_repeat(["30 days", "45 days", twin]) == twin
  expect first_repeat(["3 0 days", "30days", "300 days", twin]) is none
}
