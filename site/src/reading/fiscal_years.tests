// Ranges of years after one "FY", in a project of five years.
import ../rules/budget { Budget }
import ../rules/ledger
import ../rules/money
import ../rules/months
import ../rules/timing { Project }
import ./pasting { office }
import ./reader

const five_years = Budget { ..office, project: Project { ..office.project, months: 60 } }

fn postdoc(when: Str) -> Text {
  line = reader.read_line("Postdoc, $60,000 a year in {when}", five_years)
  parts = [
    line.timing.span(five_years.calendar()).text(),
    money.text(ledger.charged_amount(line, five_years)),
  ]
  (parts + line.doubts).join(" | ")
}

test "two years in a row are the one fiscal year that ends in the second, as a guess" {
  years = each("2029-2030", "2029-30", "2029/30")
  expect postdoc("{each("FY", "fiscal year")} {years}")
    == "Jul 2029 – Jun 2030 | $63,654.00 | I took “{years}” as the one fiscal year that ends in 2030."
}

test "any other range is whole fiscal years" {
  expect postdoc("FY 2029-2031") == "Jul 2028 – Jun 2031 | $191,017.62"
  expect postdoc(each("FY 2029 to 2030", "FY2029-FY2030")) == "Jul 2028 – Jun 2030 | $125,454.00"
}

type Year = Int where 2026 <= it <= 2036
type Gap = Int where 1 <= it <= 5

const namings: List<Text> = ["FY ", "FY", "fiscal year ", "FY '"]
const joiners: List<Text> = ["-", "/", " – ", " / ", " to ", " through ", " until ", " and "]

test "any range after one FY begins and ends with a fiscal year, whenever that begins" (
  first: Year,
  gap: Gap,
  starts_in: months.MonthOfYear,
  naming: u8,
  joining: u8,
  are_short: (Bool, Bool),
  is_led: Bool,
) {
  (named, joiner) = (namings[naming % namings.size], joiners[joining % joiners.size])
  last = first + gap
  years = "{if are_short.0 or named.ends_with("'") { first % 100 } else { first }}{joiner}"
    + "{if are_short.1 { last % 100 } else { last }}"
  is_one_year = gap == 1 and joiner.trim() is "-" | "–" | "/"
  lead = if joiner == " and " {
    "between"
  } else if is_led and not is_one_year {
    "from"
  } else {
    "in"
  }

  text =
    each("Postdoc, $60,000 a year {lead} {named}{years}", "{lead} {named}{years}: postdoc, $60k/yr")
  budget = Budget { ..five_years, fiscal_year_start: starts_in }
  line = reader.read_line(text, budget)

  // A fiscal year is named for the year that its last month is in.
  after_2000 = months.month(2000, starts_in) + if starts_in == 1 { 12 } else { 0 }
  to = after_2000 + 12 * (last - 2000)
  expect line.timing.span(budget.calendar())
    == months.Span { from: to - 12 * if is_one_year { 1 } else { gap + 1 }, to }
  expect line.doubts.size == if is_one_year { 1 } else { 0 }
}
