// A price by the year that isn't a salary.
import ./pasting { doubts, is_clear, reading, unused }

test "months in each year don't scale a yearly price that isn't pay" {
  (text, months, cost) = each(
    ("Fieldwork, one month a year, $6,000 per year", "one month a year", "$18,000.00"),
    ("Tuition $12,000 per year for 9 months each year", "9 months each year", "$36,000.00"),
  )
  expect reading(text).ends_with(cost) and unused(text) == [months] and not is_clear(text)
}

test "they still count a monthly price, and scale what's called a salary" {
  (text, cost) = each(
    ("Fieldwork, 2 months a year at $3,000 a month", "$18,000.00"),
    ("Consultant, 2 months a year, 12-month salary $120,000", "$60,000.00"),
  )
  expect reading(text).ends_with(cost) and is_clear(text)
}

test "a year's hours that are cut down to a few months say so, even under pay" {
  (text, months) = each(
    ("Undergrad, 10 hrs/week at $18/hr for 30 weeks a year, Sep 2027 - May 2028", 9),
    ("Undergrad, 400 hours a year at $18/hr in summer 2028", 3),
    ("Nurse, 10 days a year at $400/day in fall 2028", 4),
  )
  expect doubts(text) == ["This is {months} months' share of a year's price."]
}
