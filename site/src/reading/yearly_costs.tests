// A price by the year that isn't a salary.
import random
import ../rules/ledger
import ./drawn_lines { drawn_time, pick }
import ./pasting { doubts, is_clear, office, pasted, reading, unused }

test "months in each year don't scale a yearly price that isn't pay" {
  (text, months, cost) = each(
    ("Fieldwork, one month a year, $6,000 per year", "one month a year", "$18,000.00"),
    ("Tuition $12,000 per year for 9 months each year", "9 months each year", "$36,000.00"),
  )
  expect reading(text).ends_with(cost) and unused(text) == [months] and not is_clear(text)
}

test "they still count a monthly price, and scale what's called a salary" {
  (text, cost) = each(
    ("Fieldwork, 2 months a year at $3,000 a month", "$18,000.00"),
    ("Consultant, 2 months a year, 12-month salary $120,000", "$60,000.00"),
  )
  expect reading(text).ends_with(cost) and is_clear(text)
}

test "a year's hours that are cut down to a few months say so, even under pay" {
  (text, months) = each(
    ("Undergrad, 10 hrs/week at $18/hr for 30 weeks a year, Sep 2027 - May 2028", 9),
    ("Undergrad, 400 hours a year at $18/hr in summer 2028", 3),
    ("Nurse, 10 days a year at $400/day in fall 2028", 4),
  )
  expect doubts(text) == ["This is {months} months' share of a year's price."]
}

// Each is $6,000 a year. Some are filed under pay, and the boat fits no category.
const yearly_costs = "Fieldwork~$6,000 per year|Tuition~$6k/yr|annual software license~$6,000|"
  + "2 conference trips~at $3,000 each per year|Subaward to Yale~6,000 annually|"
  + "Consultant~$6,000 a year|Boat rental~$6,000 a year|Undergrad~400 hours a year at $15/hr|"
  + "Nurse~15 days a year at $400/day|Undergrad~10 hrs/week at $15/hr for 40 weeks a year|"
  + "Student~$3,000 per semester"

const months_a_year = "||one month a year|# months each year|# months/yr|2 summer months|"
  + "a month each summer|# academic months|3 person-months|half a month per year"

fn is_cut_in_silence(text: Str) -> Bool {
  // The officer files a line that has no category.
  var line = pasted(text)
  if line.category_id is none { line.category_id = office.categories[4].id }
  outlays = ledger.outlays_of(line, office) catch _ { return false }
  line.doubts.is_empty()
    and outlays.sum(outlay => outlay.unraised) < 600_000 * max(outlays.size / 12, 1)
}

test "a yearly cost that isn't a salary has a year's price for each year, or a guess" (seed: u16) {
  var rng = random.new(seed)
  texts = List.filled_by(20, _ => {
    when = if rng.below(3) > 0 { drawn_time(edit rng) } else { "" }
    pick(yearly_costs, edit rng).replace("~", ", {pick(months_a_year, edit rng)}, {when}, ")
  })

  expect texts.filter(text => is_cut_in_silence(text)) == []
}

test "a price that fits no category is only a salary as a guess" {
  text = "Boat rental, one month a year, $6,000 per year"
  expect doubts(text) == ["I took the price as a salary, so only its months of effort are charged."]
  expect doubts("Dr. Chen, 1 calendar month, 12-month salary $120,000") == []
}

expect reading("Fieldwork, 3 months a year at $500 a week").ends_with("$19,500.00")
