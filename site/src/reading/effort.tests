import ./pasting { is_clear, pasted, reading }

test "hours a week for some weeks are that many hours in all" {
  text = "Undergrad 10 hrs/week for 30 weeks at $15/hr, year 1"
  expect reading(text) == "300 × $15 in total | Sep 2027 – Aug 2028 | $4,500.00" and is_clear(text)
}

test "hours for each of several people are multiplied" {
  text = "2 undergrads, 400 hours each at $15/hr in year 1"
  expect reading(text) == "800 × $15 in total | Sep 2027 – Aug 2028 | $12,000.00" and is_clear(text)
}
