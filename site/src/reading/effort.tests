import ../example
import ../rules/ledger
import ../rules/months { month }
import ../rules/quantity
import ./pasting { doubts, is_clear, pasted, reading }

test "hours a week for some weeks are that many hours in all" {
  text = "Undergrad 10 hrs/week for 30 weeks at $15/hr, year 1"
  expect reading(text) == "300 × $15 in total | Sep 2027 – Aug 2028 | $4,500.00" and is_clear(text)
}

test "hours for each of several people are multiplied" {
  text = "2 undergrads, 400 hours each at $15/hr in year 1"
  expect reading(text) == "800 × $15 in total | Sep 2027 – Aug 2028 | $12,000.00" and is_clear(text)
}

type People = Int where 2 <= it <= 9
type Few = Int where 1 <= it <= 52

// Each of these is P people at H hours a week for W weeks, or T hours each in all.
const hourly_lines: List<Text> = [
  "P undergrads, H hrs/week each for W weeks at $15/hr, year 1",
  "P undergrads at $15 an hour, H hours a week for W weeks each in year 1",
  "P undergrads, W weeks at H hours per week each, year 1, $15/hour",
  "P undergrads, H hrs/wk each, W-week, $15/hr, year 1",
  "P undergrads, T hours each at $15/hr in year 1",
  "P undergrads at $15/hr, T hours each in year 1",
  "year 1: P undergrads x T hours x $15/hr",
  "P undergrads, each T hours at $15/hr in year 1",
]

test "the hours are the people times each one's hours" (
  people: People,
  hours: Few,
  weeks: Few,
  wording: u8,
) {
  text = hourly_lines[wording % hourly_lines.size]
    .replace("P", "{people}")
    .replace("H", "{hours}")
    .replace("W", "{weeks}")
    .replace("T", "{hours * weeks}")
  expect reading(text).starts_with("{people * hours * weeks} × $15 in total | Sep 2027 – Aug 2028")
  expect is_clear(text)
}

test "where the hours may or may not be for each person or year, that's the guess" {
  expect doubts("2 undergrads, 400 hours at $15/hr in year 1")
    == ["I took 400 hours as the total for all 2.", "I didn't use “2”."]
  expect doubts("2 undergrads, 10 hrs/week for 30 weeks at $15/hr in year 1")
    == ["I took the hours as for each of the 2."]
  expect doubts("Undergrad, 10 hrs/week for 30 weeks at $15/hr in years 1-2")
    == ["I took the amount as the total for all this time, and not for each year."]
}

expect reading("Undergrad, 10 hrs/week, 30 weeks a year at $15/hr").starts_with("300 × $15 a year")
expect reading("Undergrad, 10 hrs/week, 30 weeks at $150/week, year 1").ends_with("$4,500.00")
expect reading("Undergrad, 10 hrs/week at $15/hr, after 6 weeks").starts_with("520 × $15 a year")
expect reading("technician, 10 hours a week").starts_with("$52,000 a year")
expect reading("2 undergrads, each 2028 hours at $15/hr, year 1").starts_with("4056 × $15 in total")

test "a count that comes after a date is still a count" (people: People) {
  when = each("Year 1", "Y2", "month 3", "years 1-2", "March 2028")
  what = "{people} undergrads, 400 hours each at $15/hr"
  expect reading("{when}, {what}") == reading("{what}, {when}")
}

expect doubts("Undergrads, 400 hours each at $15/hr in year 1")
  == ["The price is for each, so check how many there are."]

expect is_clear(each("Undergrad, $15/hr x 400 hours, Y1", "Undergrad, 400 hours x $15/hr, Y1"))

test "a number that may not say how many is a guess" {
  expect not is_clear(
    each(
      "Tech grade 7 at $50,000 a year",
      "Sequencer model 3 at $250,000 in month 2",
      "500 mL reagent at $300 in year 1",
      "2.1 Postdoc at $60,000 a year",
      "Postdoc 12 x $5,000/month",
      "2028 conference trips at $3,000 in year 1",
    )
  )
}

test "a year isn't how many" {
  text = "Postdoc at $60,000 a year for 2028"
  expect reading(text).starts_with("$60,000 a year") and not is_clear(text)
}

type Figure = Int where 2 <= it <= 2100

// In these a # is a grade, a model, a size, a year, a place in a list or a number of payments.
const numbered_things: List<Text> = [
  "Technician grade #", "Postdoc #", "Sequencer model #", "Laptop #\"", "# mL reagent",
  "# GB laptops", "# well plate kits", "Conference (#)", "Reagents for #", "(#) Postdoc",
  "#.1 Supplies", "#x microscope lens", "Postdoc, # salary",
]

test "a number that only describes a thing never multiplies its price in silence" (
  figure: Figure,
  thing: u8,
  price: u8,
) {
  prices: List<Text> = ["at $900", "at $900 each", "@ $900 a year", "$900 each per month", "$900"]
  text = numbered_things[thing % numbered_things.size].replace("#", "{figure}")
    + " {prices[price % prices.size]} in year 1"
  expect pasted(text).quantity == quantity.one or not is_clear(text)
}

// In these a # is how many.
const counted_things: List<Text> = [
  "# laptops at $900", "# new field laptops at $900 each", "laptops, # at $900 each",
  "laptop x# at $900", "laptop, # x $900", "laptop $900 x #", "# x laptops at $900",
  "# postdocs at $900 a year", "# staff at $900 a year", "trips, # at $900 each per year",
]

test "a number that plainly counts things is no guess" (figure: Figure, thing: u8) {
  text = "Year 1: " + counted_things[thing % counted_things.size].replace("#", "{figure}")
  expect pasted(text).quantity == quantity.fraction(figure, 1)
  expect is_clear(text) or 2000 <= figure <= 2099  // That may be a year.
}

test "months of effort in one summer are paid in full" {
  expect reading("PI, 2 summer months in summer 2029, 12-month salary $120,000")
    == "2 summer months at $120,000 a year | Jun – Aug 2029 | $21,012.00"
}

test "a half-timer's hours aren't halved again" {
  expect reading("Half-time undergrad, 20 hrs/week for 30 weeks at $15/hr, year 1")
    == "600 × $15 in total | Sep 2027 – Aug 2028 | $9,000.00"
}

type Months = Int where 1 <= it <= 12

// No raise comes before July 2028, so every month here is worth $10,000.
test "months of effort cost that many months' pay, as far as they fit where they're put" (
  worked: Months,
  within: Months,
) {
  kind = each("summer", "academic", "calendar", "person")
  pay = each("12-month salary $120,000", "9-month salary $90,000", "$10,000 a month")
  size = min(within, 10)
  when = each("in months 1-{size}", "for {size} months")

  // Of the months from September to June, only the last is in the summer.
  room = match kind {
    "summer" => size / 10
    "academic" => min(size, 9)
    else => size
  }

  line = pasted("PI, {worked} {kind} months {when} at {pay}")
  outlays = ledger.outlays_of(line, example.budget())
  expect outlays.filter(outlay => outlay.month < month(2028, 7)).sum(outlay => outlay.amount)
    == min(worked, room) * 1_000_000
}

test "a year's effort all falls in a shorter line, as a guess" {
  text = "PI, 2 months a year for 6 months at $120,000 a year"
  expect reading(text).ends_with("$20,000.00")
  expect doubts(text) == ["I put all of a year's effort in Sep 2027 – Feb 2028."]
}

test "hours that are counted are all paid, whatever share of a person works them" (hours: Few) {
  share = each("half-time", "half a", "25% FTE", "0.2 FTE", "30%", "2 summer months,", "full-time")
  work = each("{hours * 10} hours", "{hours} hrs/week for 10 weeks")
  expect reading("{share} undergrad, {work} at $15/hr, year 1")
    == reading("undergrad, {work} at $15/hr, year 1")
}

expect reading("Undergrad, 50% of $15/hr, 400 hours, year 1").ends_with("$3,000.00")
