import ./pasting { is_clear, pasted, reading }

test "a whole number and a half is one quantity" {
  expect reading("one and a half technicians at $50,000 a year")
    == "1.5 × $50,000 a year | Sep 2027 – Aug 2030 | $232,976.59"
  expect reading("two and a half technicians at $50,000 a year")
    == "2.5 × $50,000 a year | Sep 2027 – Aug 2030 | $388,294.31"
}

test "two half-time people are still one person's pay" {
  text = "{each("two half-time", "2 1/2-time", "2 x 0.5 FTE")} technicians at $50,000 a year"
  expect pasted(text).quantity == quantity.one and is_clear(text)
}
