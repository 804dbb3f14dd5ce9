import ./pasting { is_clear, pasted, reading, unused }

test "words that weren't understood are shown as unused, and count as a guess" {
  text = "Postdoc, $80,000 a year including benefits"
  expect unused(text) == ["including benefits"] and not is_clear(text)
  expect pasted(text).doubts == ["I didn't use “including benefits”."]
}

test "a date that's turned round by the words before it isn't clear" {
  text = "Postdoc, $60,000 a year, all but the first year"
  expect unused(text) == ["all but"] and not is_clear(text)
}

const plain_lines: List<(Text, Text)> = [
  ("Lab manager 25% FTE $70,000/yr", "$54,361.20"),
  ("Co-PI at 10% of $150k a year", "$46,595.32"),
  ("a postdoc at $62k/yr, years 1-2", "$126,489.30"),
  ("conference trips, 2 at $2,400 each per year", "$14,400.00"),
  ("We need a postdoc, at about $62k/yr (years 1–2).", "$126,489.30"),
  ("$62k/yr for a postdoc - years 1-2", "$126,489.30"),
]

test "small words and punctuation are no guess" {
  (text, amount) = plain_lines[each(0..plain_lines.size)]
  expect is_clear(text) and reading(text).ends_with(amount)
}
