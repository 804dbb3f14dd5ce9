// Ranges of years after one "FY", in a project of five years.
import ../rules/budget { Budget }
import ../rules/ledger
import ../rules/money
import ../rules/months
import ../rules/timing { Project }
import ./pasting { office, reading }
import ./reader

const five_years = Budget { ..office, project: Project { ..office.project, months: 60 } }

fn postdoc(when: Str) -> Text {
  line = reader.read_line("Postdoc, $60,000 a year in {when}", five_years)
  parts = [
    line.timing.span(five_years.calendar()).text(),
    money.text(ledger.charged_amount(line, five_years)),
  ]
  (parts + line.doubts).join(" | ")
}

test "two years in a row are the one fiscal year that ends in the second, as a guess" {
  years = each("2029-2030", "2029-30", "2029/30")
  expect postdoc("{each("FY", "fiscal year")} {years}")
    == "Jul 2029 – Jun 2030 | $63,654.00 | I took “{years}” as the one fiscal year that ends in 2030."
}

test "any other range is whole fiscal years" {
  expect postdoc("FY 2029-2031") == "Jul 2028 – Jun 2031 | $191,017.62"
  expect postdoc(each("FY 2029 to 2030", "FY2029-FY2030")) == "Jul 2028 – Jun 2030 | $125,454.00"
}

type Year = Int where 2026 <= it <= 2036
type Gap = Int where 1 <= it <= 5

const namings: List<Text> = ["FY ", "FY", "fiscal year ", "FY '"]
const joiners: List<Text> = ["-", "/", " – ", " / ", " to ", " through ", " until ", " and "]

test "any range after one FY begins and ends with a fiscal year, whenever that begins" (
  first: Year,
  gap: Gap,
  starts_in: months.MonthOfYear,
  naming: u8,
  joining: u8,
  are_short: (Bool, Bool),
  is_led: Bool,
) {
  (named, joiner) = (namings[naming % namings.size], joiners[joining % joiners.size])
  last = first + gap
  years = "{if are_short.0 or named.ends_with("'") { first % 100 } else { first }}{joiner}"
    + "{if are_short.1 { last % 100 } else { last }}"
  is_one_year = gap == 1 and joiner.trim() is "-" | "–" | "/"
  lead = if joiner == " and " {
    "between"
  } else if is_led and not is_one_year {
    "from"
  } else {
    "in"
  }

  text =
    each("Postdoc, $60,000 a year {lead} {named}{years}", "{lead} {named}{years}: postdoc, $60k/yr")
  budget = Budget { ..five_years, fiscal_year_start: starts_in }
  line = reader.read_line(text, budget)

  // A fiscal year is named for the year that its last month is in.
  after_2000 = months.month(2000, starts_in) + if starts_in == 1 { 12 } else { 0 }
  to = after_2000 + 12 * (last - 2000)
  expect line.timing.span(budget.calendar())
    == months.Span { from: to - 12 * if is_one_year { 1 } else { gap + 1 }, to }
  expect line.doubts.size == if is_one_year { 1 } else { 0 }
}

test "such a year is a guess wherever it stands" {
  (when, span) = each(
    ("the second half of FY 2029-30", "Jan – Jun 2030"),
    ("FY 2028-29 to 2030-31", "Jul 2028 – Jun 2031"),
    ("FY29 - FY 2030/31", "Jul 2028 – Jun 2031"),
    ("FY 2029-30 onward", "Jul 2029 – Aug 2032"),
    ("March 2028 until FY 2029-2030", "Mar 2028 – Jun 2030"),
  )
  expect postdoc(when).starts_with(span) and postdoc(when).contains("as the one fiscal year")
}

test "a count, a share or a date after a fiscal year isn't another" {
  expect reading("FY29 - 30 laptops at $900")
    .starts_with("30 × $900 in total | Jul 2028 – Jun 2029")
  expect reading("FY29 - 30% effort, PI, $90,000 a year")
    .starts_with("0.3 × $90,000 a year | Jul 2028 – Jun 2029")
  expect postdoc("FY29 to {each("2030-03", "31 March 2030", "3/2030")}")
    .starts_with("Jul 2028 – Mar 2030")
}
