// Ranges of years after one "FY", in a project of five years.
import ../rules/budget { Budget }
import ../rules/ledger
import ../rules/money
import ../rules/months
import ../rules/timing { Project }
import ./pasting { office }
import ./reader

const five_years = Budget { ..office, project: Project { ..office.project, months: 60 } }

fn postdoc(when: Str) -> Text {
  line = reader.read_line("Postdoc, $60,000 a year in {when}", five_years)
  parts = [
    line.timing.span(five_years.calendar()).text(),
    money.text(ledger.charged_amount(line, five_years)),
  ]
  (parts + line.doubts).join(" | ")
}

test "two years in a row are the one fiscal year that ends in the second, as a guess" {
  years = each("2029-2030", "2029-30", "2029/30")
  expect postdoc("{each("FY", "fiscal year")} {years}")
    == "Jul 2029 – Jun 2030 | $63,654.00 | I took “{years}” as the one fiscal year that ends in 2030."
}

test "any other range is whole fiscal years" {
  expect postdoc("FY 2029-2031") == "Jul 2028 – Jun 2031 | $191,017.62"
  expect postdoc(each("FY 2029 to 2030", "FY2029-FY2030")) == "Jul 2028 – Jun 2030 | $125,454.00"
}
