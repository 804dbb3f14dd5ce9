// A salary that's wanted each summer, or in some other month of each year.
import random
import ../rules/ledger
import ./drawn_lines { drawn_time, pick }
import ./pasting { doubts, is_clear, office, pasted, reading, unused }

test "a salary for each summer is a share of three summer months" {
  text = "PI, 50% effort {each("each", "every")} summer 2028-2030"
  expect reading("{text} at $300,000 a year")
    == "1.5 summer months at a nine-month salary of $300,000 | Jun 2028 – Aug 2030 | $157,635.90"
  expect doubts("{text} at $300,000 a year")
    == ["I took the salary as for nine months, so a month's pay is a ninth of it."]
  expect reading("{text}, 12-month salary $300,000").ends_with("$118,226.93")
  expect is_clear("{text}, 12-month salary $300,000")
}

test "so is a monthly one, which runs for the project if no summers are named" {
  expect reading("Grad student, $2,800 a month each summer")
    == "3 summer months at $2,800 a month | Sep 2027 – Aug 2030 | $26,482.84"
}

test "a sum for each summer is paid in full each time" {
  text = "Undergrad, $5,000 each summer 2028-2030"
  expect reading(text) == "$5,000 once a year | Jun 2028 – Dec 2030 | $15,454.50" and is_clear(text)
}

test "a salary in a month with no year is that one month" {
  text = "PI, 100% effort in July at $300,000 a year"
  expect reading(text) == "$300,000 a year | Jul 2028 | $25,750.00"
  expect doubts(text).has("No year is given, so I took July 2028, as a fixed date.")
}

test "a salary for every July is just the first, and says so" {
  text = "PI, 100% effort every July 2028-2030 at $120,000 a year"
  expect reading(text) == "$120,000 a year | Jul 2028 | $10,300.00"
  expect doubts(text)
    .has("It repeats every July, but I only took the first. The later ones aren't costed.")
}

test "however two summers are named, just those are paid" {
  when = each(
    "each summer 2028-29",
    "each summer 2028 to 2029",
    "each summer of 2028 and 2029",
    "each summer (2028-2029)",
    "each summer through 2029",
    "each summer for 2 years",
    "each summer in years 1-2",
    "years 1-2, every summer",
    "every June-August until 2029",
  )
  text = "PI, 50% effort, {when}, 9-month salary $300,000"
  expect reading(text).ends_with("$103,530.00") and is_clear(text)
}

type Percentage = Int where 1 <= it <= 100

test "any share of each summer costs what so many summer months do" (share: Percentage) {
  who = each("PI", "2 co-PIs", "technician", "Consultant")
  pay = each("at a salary of $90,000 a year", "12-month salary $90,000", "salary $9,000 a month")
  expect reading("{who}, {share}% effort each summer, {pay}")
    == reading("{who}, {3 * share}/100 summer months, {pay}")
}

expect reading("Students, 2 FTE each summer at $2,800 a month").starts_with("2 × 3 summer months")
expect reading("half a technician each summer").starts_with("1.5 summer months at $52,000 a year")

test "any other repeat of a salary costs what its first does" {
  (repeat, first) = each(
    ("every July", "July 2028"),
    ("each July in years 2-3", "July 2029"),
    ("every fall", "fall 2027"),
    ("each spring 2029 and 2030", "spring 2029"),
    ("every November to February", "November 2027 to February 2028"),
  )
  who =
    "PI, 50% effort at {each("$90,000 a year", "$9,000 a month", "a 9-month salary of $90,000")}"
  expect reading("{who}, {repeat}") == reading("{who}, in {first}")
  expect doubts("{who}, {repeat}").any(doubt => doubt.ends_with("The later ones aren't costed."))
}

test "an amount that repeats may be a sum or a salary, so beside a share it's a guess" {
  (salary, sum) = (
    "PI, 50% effort each summer 2028-2030 at $300,000",
    "PI, 50% effort, $30,000 each summer 2028-2030",
  )
  expect reading(salary).ends_with("$157,635.90") and not is_clear(salary)
  expect reading(sum).starts_with("0.5 × $30,000 once a year") and not is_clear(sum)
  expect pasted("PI, each summer, summer salary $20,000").basis == :repeated
}

test "weeks don't multiply a year's pay, though hours multiply a rate" {
  expect unused("PI, 6 weeks each summer at $150,000 a year") == ["6 weeks"]
  expect reading("Undergrad, 400 hours at $18 a year").starts_with("400 × $18 a year")
}

// Each is one person, who is paid at most $10,000 a month before raises.
const earners = "PI, 50% effort~at $90,000 a year|Postdoc~$90,000/yr|half a technician~hire|"
  + "Co-PI, 2 summer months~9-month salary $90,000|Grad student~$10,000 a month|"
  + "Nurse, full-time~annual salary 90,000|PI, 100% effort~at $90,000|"
  + "Dr. Chen, 80% effort~$90k a year|Analyst~12-month salary $120,000|"
  + "PI, # weeks~at $90,000 a year|Professor, # days~$90,000 per year|"
  + "PI, # weeks~annual salary $90,000"

fn is_paid_by_the_month(text: Str) -> Bool {
  // The officer files a line that has no category.
  var line = pasted(text)
  if line.category_id is none { line.category_id = office.categories[0].id }
  outlays = ledger.outlays_of(line, office) catch _ { return line.basis.is_paid_monthly() }

  // A stray number in the dates may be taken for so many people, but only as a guess.
  people = if line.doubts.is_empty() {
    1
  } else {
    Int(line.quantity.top).ceil_div(line.quantity.bottom)
  }

  office.is_pay(line) and outlays.all(outlay => outlay.unraised <= people * 1_000_000)
}

test "whenever a salary is wanted, it's a line of pay, and no month has more than a month's" (
  seed: u16,
) {
  var rng = random.new(seed)
  texts = List.filled_by(20, _ => {
    when = List.filled_by(rng.below(2) + 1, _ => drawn_time(edit rng)).join(", ")
    pick(earners, edit rng).replace("~", ", {when}, ")
  })

  expect texts.filter(text => not is_paid_by_the_month(text)) == []
}
