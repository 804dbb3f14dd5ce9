// A line for a year, or for the project's last months, is pasted under one length and fiscal year,
// and then costed under others.
import ../rules/budget { Budget }
import ../rules/edits
import ../rules/ledger
import ../rules/months { MonthOfYear, Span }
import ../rules/periods { Cut }
import ../rules/timing { MonthCount }
import ./pasting { office }
import ./reader

type Year = Int where 1 <= it <= 5
data Rules { months: MonthCount, fiscal_year_start: MonthOfYear }

fn Rules.apply(self, edit budget: Budget) {
  budget.project.months = @months
  budget.fiscal_year_start = @fiscal_year_start
}

fn freezer(when: Str, pasted_under: Rules, costed_under: Rules) -> Budget {
  var budget = office
  pasted_under.apply(edit budget)
  budget.lines = reader.read_lines("freezer $20,000 {when}", budget, 1)
  edits.confirm(edit budget, 1)
  costed_under.apply(edit budget)
  budget
}

// Every month of the line, whether or not it's inside the project.
fn months_of(budget: Budget) -> Span {
  outlays = ledger.outlays_of(budget.lines[0], budget)
  Span { from: outlays[0].month, to: outlays[0].month + outlays.size }
}

fn charged_in(span: Span, budget: Budget) -> Int {
  ledger.recut(budget)
    .filter(charge => span.has(charge.entry.outlay.month))
    .sum(charge => charge.entry.outlay.amount)
}

const ordinals: List<Text> = ["first", "second", "3rd", "fourth", "fifth"]

test "a sum for a project year is all in that column, whenever the project reaches it" (
  year: Year,
  before: Rules,
  after: Rules,
) {
  name = each("year {year}", "Y{year}", "the {ordinals[year - 1]} year", "the final year")
  lead = each("in", "by", "throughout", "at the end of", "for 12 months in")
  budget = freezer("{lead} {name}", before, after)
  columns = Cut.project_years.periods(budget)
  column = if name == "the final year" { columns.last() } else { columns.get(year - 1) }
  if column is some(reached) {
    expect charged_in(reached.span, budget) == 2_000_000
    expect months_of(budget).to == reached.span.to
    if lead != "at the end of" { expect months_of(budget) == reached.span }
  } else {
    expect ledger.omission(budget.lines[0], budget) == :outside(0, 2_000_000)
    expect months_of(budget).to == budget.project.start + 12 * year
    if lead != "at the end of" { expect months_of(budget).size() == 12 }
  }
}

test "several years, or the last months, are those of the project as it is now" (
  count: Year,
  before: Rules,
  after: Rules,
) {
  (size, years) = (Int(after.months), Int(after.months).ceil_div(12))
  end_of_year = if count <= years { min(12 * count, size) } else { 12 * count }
  (when, from, to) = each(
    ("in years 1-{count}", 0, end_of_year),
    ("from Y1 to Y{count}", 0, end_of_year),
    ("until the end of year {count}", 0, end_of_year),
    ("in the first {count} years", 0, end_of_year),
    ("in the last {count} years", 12 * max(years - count, 0), size),
    ("from the final year", 12 * (years - 1), size),
    ("in the last {count * 6} months", max(size - count * 6, 0), size),
    ("in the final month", size - 1, size),
    ("in months 1-{12 * count}", 0, 12 * count),
    ("for {count} years", 0, 12 * count),
  )
  start = office.project.start
  expect months_of(freezer(when, before, after)) == Span { from: start + from, to: start + to }
}

test "a part of a year or of the project stays inside it, and is charged in full" (after: Rules) {
  name = each("year 3", "the final year", "the project")
  (part, from, to) = each(("first half", 0, 6), ("last quarter", 9, 12), ("second third", 4, 8))
  three_years = Rules { months: 36, fiscal_year_start: 7 }
  budget = freezer("in the {part} of {name}", three_years, after)
  columns = Cut.project_years.periods(budget)
  whole = match name {
    "year 3" => columns.get(2)?.span else return
    "the final year" => columns[columns.size - 1].span
    else => budget.project.span()
  }

  // It has each month that the part touches.
  expect charged_in(whole, budget) == 2_000_000
  expect months_of(budget) == Span {
    from: whole.from + whole.size() * from / 12,
    to: whole.from + (whole.size() * to).ceil_div(12),
  }
}

test "a fiscal year is that column of the table, whenever it begins" (
  before: MonthOfYear,
  after: MonthOfYear,
) {
  (when, from, to) = each(
    ("in FY29", 0, 12),
    ("in fiscal year 2029", 0, 12),
    ("in the second half of FY29", 6, 12),
    ("at the end of FY29", 11, 12),
    ("for 3 months after FY29", 12, 15),
    ("FY29 - FY30", 0, 24),
  )
  budget = freezer(
    when,
    Rules { months: 36, fiscal_year_start: before },
    Rules { months: 36, fiscal_year_start: after },
  )
  column = Cut.fiscal_years.periods(budget).first_where(period => period.name == "FY 2029")
    else panic("the project has all of it")
  expect months_of(budget) == Span { from: column.span.from + from, to: column.span.from + to }
  expect months_of(budget.starting(budget.project.start + 5)) == months_of(budget)
}
