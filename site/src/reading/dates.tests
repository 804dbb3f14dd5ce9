import ../rules/months { Span }
import ../rules/samples
import ./pasting { is_clear, pasted, reading }
import ../rules/quantity

// The sample project runs for two years from September 2027, and its fiscal years begin in July.
fn read(text: Str) -> Text? {
  (words, budget) = (Words(text), samples.budget_of([]))
  found = try stretch_at(words, 0, budget)
  rest = if found.end < words.size() { " + {words.original(found.end, words.size())}" } else { "" }
  match found.value {
    :named(first, size) => "{size} from any {months.names[first - 1]}{rest}"
    :known(first, last) => {
      span = Span { from: first.month(budget.calendar()), to: last.month(budget.calendar()) + 1 }
      if first.is_fixed() and last.is_fixed() { return span.text() + rest }
      "months {span.from - budget.project.start + 1}-{span.to - budget.project.start}{rest}"
    }
  }
}

expect read(each("year 2", "Y2", "yr two", "second year", "2nd-year", "final year"))
  == "months 13-24"

expect read(each("years 1-3", "years 1, 2 and 3", "first three years")) == "months 1-36"
expect read("months 7 to 18") == "months 7-18" and read("last six months") == "months 19-24"
expect read("years 1 and 3") == "months 1-12 + and 3"
expect read("years 1, 2, 3 travel") == "months 1-36 + travel"
expect read("year 1, 2 months") == "months 1-12 + , 2 months"
expect read(each("March 2028", "Mar. '28", "1 March 2028", "March 15th, 2028")) == "Mar 2028"
expect read(each("2028-03", "2028-03-15", "3/2028", "3/15/2028")) == "Mar 2028"
expect read("Sept") == "1 from any September" and read("summer") == "3 from any June"
expect read("March 18 months") == "1 from any March + 18 months"
expect read("fall 2027") == "Sep – Dec 2027" and read("2028") == "Jan – Dec 2028"
expect read(each("FY29", "fiscal year 2029")) == "Jul 2028 – Jun 2029"

expect read(each("year 0", "year 11", "years 3-1", "2000", "FY 3000", "marching", "13/2028"))
  is none

fn length(text: Str) -> Int? { length_at(Words(text), 0).map(found => Int(found.value)) }

expect length(each("eighteen months", "18-month", "18mo", "1.5 years", "one and a half yrs")) == 18
expect length(each("1.5 months", "11 years", "3 weeks")) is none

test "a quarter or a half of a year says when, and not how much" {
  (first, second) = (
    "Microscope, $250,000, in the first quarter of year 1",
    "Microscope, $250,000, in the second half of year 1",
  )
  expect reading(first) == "$250,000 in total | Sep – Nov 2027 | $250,000.00"
  expect reading(second) == "$250,000 in total | Mar – Aug 2028 | $250,000.00"
  text = each(first, second)
  expect is_clear(text) and pasted(text).timing.anchoring() == :relative
}

// Each has its first month, counted from the project's, and its length.
const wholes: List<(Text, Int, Int)> = [
  ("year 1", 0, 12),
  ("Y3", 24, 12),
  ("the second year", 12, 12),
  ("the final year", 24, 12),
  ("years 2-3", 12, 24),
  ("the project", 0, 36),
  ("2028", 4, 12),
  ("FY29", 10, 12),
]

// Each begins and ends so many twelfths of the way through.
const parts: List<(Text, Int, Int)> = [
  ("first half", 0, 6),
  ("2nd half", 6, 12),
  ("latter half", 6, 12),
  ("first quarter", 0, 3),
  ("third quarter", 6, 9),
  ("fourth quarter", 9, 12),
  ("last quarter", 9, 12),
  ("first two quarters", 0, 6),
  ("last three quarters", 3, 12),
  ("final third", 8, 12),
]

test "any part of any stretch is those months, at the whole price" {
  (whole, offset, size) = wholes[each(0..wholes.size)]
  (part, from, to) = parts[each(0..parts.size)]
  line = pasted("Microscope at $250,000 {each("in the ", "")}{part} of {whole}")
  start = months.month(2027, 9)
  expect line.quantity == quantity.one and line.quote.all(piece => piece.role != :unused)
  expect line.timing.span(Calendar {
    project: timing.Project { start, months: 36 },
    fiscal_year_start: 7,
  }) == Span { from: start + offset + size * from / 12, to: start + offset + size * to / 12 }

  expect (line.timing.anchoring() == :fixed) == (whole is "2028" | "FY29")
}

const unread_times: List<Text> = [
  "in the first quarter", "in the third quarter", "second half", "in year 1, second half",
  "in the first half of each year", "in the first half of a year", "in quarter 2 of year 1",
  "in the fall quarter", "for two quarters", "every quarter", "for half of year 1",
  "half way through year 1", "two thirds of the way in", "a third of the way through the project",
  "in the fifth quarter of year 1", "in the first half of month 3", "in week 3", "in semester 2",
  "half a year from now",
]

test "a part of a year that isn't understood is a guess, and never scales the price" {
  when = unread_times[each(0..unread_times.size)]
  text = each("Microscope at $250,000, {when}", "Microscope, {when}, at $250,000")
  expect pasted(text).quantity == quantity.one and not is_clear(text)
}

expect reading("Tuition, three quarters at $5,000 per quarter, year 1").ends_with("$15,000.00")

expect reading("{each("a quarter", "a quarter of a", "quarter-time")} nurse, $40,000 a year")
  .starts_with("0.25 × ")

test "a date may have just two digits for its year" {
  text = "Postdoc, $60,000 a year, starting 3/1/28"
  expect reading(text) == "$60,000 a year | Mar 2028 – Aug 2030 | $156,381.27" and is_clear(text)
  expect pasted(text).timing.anchoring() == :fixed_start
}

type Day = Int where 1 <= it <= 31
type ShortYear = Int where 0 <= it <= 99

test "any date reads the same with a short year" (month: MonthOfYear, day: Day, year: ShortYear) {
  lead = "Postdoc, $60,000 a year, {each("starting ", "until ", "")}{month}/{day}/"
  (short, long) = (pasted(lead + year.zero_pad(2)), pasted("{lead}{2000 + year}"))
  expect (short.timing, short.quantity, short.doubts) == (long.timing, quantity.one, long.doubts)
}

test "no date in figures is a quantity, whether or not it's read" (first: Day, second: Day) {
  date =
    each("{first}/{second}/28", "{first}-{second}-28", "{first}/{second}", "{first}/{second}/8")
  text = "Postdoc at $60,000 a year, {each("starting", "until")} {date}"
  expect pasted(text).quantity == quantity.one
  expect not is_clear(text) or pasted(text).timing != timing.whole_project
}
