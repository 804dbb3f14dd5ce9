import ./pasting { is_clear, pasted, reading }

test "a whole number and a half is one quantity" {
  expect reading("one and a half technicians at $50,000 a year")
    == "1.5 × $50,000 a year | Sep 2027 – Aug 2030 | $232,976.59"
  expect reading("two and a half technicians at $50,000 a year")
    == "2.5 × $50,000 a year | Sep 2027 – Aug 2030 | $388,294.31"
}

test "two half-time people are still one person's pay" {
  text = "{each("two half-time", "2 1/2-time", "2 x 0.5 FTE")} technicians at $50,000 a year"
  expect pasted(text).quantity == quantity.one and is_clear(text)
}

const wholes: List<(Text, Int)> = [("one", 1), ("2", 2), ("twelve", 12), ("twenty-one", 21)]

const fractions: List<(Text, Int, Int)> = [
  (" and a half", 1, 2),
  ("-and-a-half", 1, 2),
  (" and one half", 1, 2),
  (" and a quarter", 1, 4),
  (" and two thirds", 2, 3),
  (" and three-quarters", 3, 4),
  (" 1/2", 1, 2),
  (" 3/4", 3, 4),
  (" ½", 1, 2),
  (" and ¼", 1, 4),
]

test "any whole number with a fraction is their sum" {
  (whole, count) = wholes[each(0..wholes.size)]
  (part, top, bottom) = fractions[each(0..fractions.size)]
  text = each("# technicians at $50,000 a year", "technicians, # FTE, $50,000 a year")
    .replace("#", whole + part)
  expect pasted(text).quantity == quantity.fraction(count * bottom + top, bottom) and is_clear(text)
}

test "a fraction that's added to something else isn't a share of it" {
  text =
    each("a technician and a half at $50,000 a year", "technician, $50k/yr, 2 years and a half")
  expect pasted(text).quantity == quantity.one and not is_clear(text)
}
