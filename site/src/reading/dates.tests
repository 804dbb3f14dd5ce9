import ../rules/months { Span }
import ../rules/samples
import ./pasting { is_clear, pasted, reading }

// The sample project runs for two years from September 2027, and its fiscal years begin in July.
fn read(text: Str) -> Text? {
  (words, budget) = (Words(text), samples.budget_of([]))
  found = try stretch_at(words, 0, budget)
  rest = if found.end < words.size() { " + {words.original(found.end, words.size())}" } else { "" }
  match found.value {
    :named(first, size) => "{size} from any {months.names[first - 1]}{rest}"
    :known(:project_month(first), :project_month(last)) => "months {first}-{last}{rest}"
    :known(first, last) =>
      Span { from: first.month(budget.project), to: last.month(budget.project) + 1 }.text() + rest
  }
}

expect read(each("year 2", "Y2", "yr two", "second year", "2nd-year", "final year"))
  == "months 13-24"

expect read(each("years 1-3", "years 1, 2 and 3", "first three years")) == "months 1-36"
expect read("months 7 to 18") == "months 7-18" and read("last six months") == "months 19-24"
expect read("years 1 and 3") == "months 1-12 + and 3"
expect read("year 1, 2 months") == "months 1-12 + , 2 months"
expect read(each("March 2028", "Mar. '28", "1 March 2028", "March 15th, 2028")) == "Mar 2028"
expect read(each("2028-03", "2028-03-15", "3/2028", "3/15/2028")) == "Mar 2028"
expect read("Sept") == "1 from any September" and read("summer") == "3 from any June"
expect read("March 18 months") == "1 from any March + 18 months"
expect read("fall 2027") == "Sep – Dec 2027" and read("2028") == "Jan – Dec 2028"
expect read(each("FY29", "fiscal year 2029")) == "Jul 2028 – Jun 2029"

expect read(each("year 0", "year 11", "years 3-1", "2000", "FY 3000", "marching", "13/2028"))
  is none

fn length(text: Str) -> Int? { length_at(Words(text), 0).map(found => Int(found.value)) }

expect length(each("eighteen months", "18-month", "18mo", "1.5 years", "one and a half yrs")) == 18
expect length(each("1.5 months", "11 years", "3 weeks")) is none

test "a quarter or a half of a year says when, and not how much" {
  (first, second) = (
    "Microscope, $250,000, in the first quarter of year 1",
    "Microscope, $250,000, in the second half of year 1",
  )
  expect reading(first) == "$250,000 in total | Sep – Nov 2027 | $250,000.00"
  expect reading(second) == "$250,000 in total | Mar – Aug 2028 | $250,000.00"
  text = each(first, second)
  expect is_clear(text) and pasted(text).timing.anchoring() == :relative
}
