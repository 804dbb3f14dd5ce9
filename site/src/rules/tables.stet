// The two tables, which are the same charges added up over different years.
import ./budget { Budget }
import ./columns
import ./ledger
import ./money { Precision }
import ./months { Span }
import ./overhead { Charge }
import ./periods { Cut, Period }

// What a row adds up. A line or a category is given by its position, and leaves out benefits.
// `months_of` is the person-months of one line of pay, and `person_months` is those of them all.
pub type Heading =
  | line(Size)
  | category(Size)
  | benefits
  | direct
  | eligible
  | overhead
  | total
  | above_cap
  | months_of(Size)
  | person_months

// A figure is in hundredths of one of these.
pub type Unit = dollars | person_months

// Person-months keep their hundredths, whatever money is worked out to.
pub fn Unit.trimmed(self, figure: Str, precision: Precision) -> Text {
  if self == :dollars { precision.trimmed(figure) } else { figure }
}

pub fn Heading.unit(self) -> Unit {
  if self is :months_of(_) | :person_months { :person_months } else { :dollars }
}

pub fn Heading.part_of(self, charge: Charge) -> Int {
  outlay = charge.entry.outlay
  match self {
    :line(position) => if charge.entry.line == position { outlay.amount } else { 0 }
    :category(position) => if charge.entry.category == position { outlay.amount } else { 0 }
    :benefits => outlay.benefits
    :direct => outlay.direct()
    :eligible => charge.eligible
    :overhead => charge.overhead
    :total => outlay.direct() + charge.overhead
    :above_cap => outlay.above_cap
    :months_of(position) => if charge.entry.line == position { outlay.person_months } else { 0 }
    :person_months => outlay.person_months
  }
}

// What some charges come to under a heading.
pub fn sum(charges: [Charge], heading: Heading) -> Int {
  charges.sum(charge => heading.part_of(charge))
}

pub spec fn exact_part(heading: Heading, charge: Charge) -> Int {
  outlay = charge.entry.outlay
  match heading {
    :line(position) => if charge.entry.line == position { outlay.amount } else { 0 }
    :category(position) => if charge.entry.category == position { outlay.amount } else { 0 }
    :benefits => outlay.benefits
    :direct => outlay.amount + outlay.benefits
    :eligible => charge.eligible
    :overhead => charge.overhead
    :total => outlay.amount + outlay.benefits + charge.overhead
    :above_cap => outlay.above_cap
    :months_of(position) => if charge.entry.line == position { outlay.person_months } else { 0 }
    :person_months => outlay.person_months
  }
}

// What should stand in a row, in the column for these months.
pub spec fn figure(charges: [Charge], heading: Heading, span: Span) -> Int {
  charges.sum(charge => {
    if span.from <= charge.entry.outlay.month < span.to { exact_part(heading, charge) } else { 0 }
  })
}

pub data Row { heading: Heading, cells: List<Int>, total: Int }

pub data Table { periods: List<Period>, rows: List<Row> }

pub data Tables { charges: List<Charge>, by_project_year: Table, by_fiscal_year: Table }

pub fn Tables.by(self, cut: Cut) -> read Table {
  match cut {
    :project_years => @by_project_year
    :fiscal_years => @by_fiscal_year
  }
}

pub fn Table.total_row(self) -> read Row {
  @rows.first_where(row => row.heading is :total) else panic("every table has a total")
}

// With no line of pay, there are no person-months to show, and so no total of them.
pub fn Table.rows_in(self, unit: Unit) -> List<Row> {
  if unit == :person_months and not @rows.any(row => row.heading is :months_of(_)) { return [] }
  @rows.filter(row => row.heading.unit() == unit)
}

// Each cell is what was charged in its months, and a row's cells add up to all that was charged.
pub spec fn is_true_to(table: Table, charges: [Charge]) -> Bool {
  every row in table.rows {
    row.total == row.cells.sum()
      and row.total == charges.sum(charge => exact_part(row.heading, charge))
      and row.cells.size == table.periods.size
      and every at in 0..row.cells.size {
        row.cells[at] == figure(charges, row.heading, table.periods[at].span)
      }
  }
}

pub fn tables_of(budget: Budget) -> Tables {
  spec project_rows = result.by_project_year.rows
  spec fiscal_rows = result.by_fiscal_year.rows

  // Both tables add up to the same total, to the cent, and so does each of their other rows,
  // of money and of person-months.
  claim project_rows.size == fiscal_rows.size
  claim project_rows.any(row => row.heading == :total)
  claim project_rows.any(row => row.heading == :person_months)
  claim every at in 0..project_rows.size {
    project_rows[at].heading == fiscal_rows[at].heading
      and project_rows[at].cells.sum() == fiscal_rows[at].cells.sum()
  }

  claim result.charges == ledger.recut(budget)
  claim is_true_to(result.by_project_year, result.charges)
  claim is_true_to(result.by_fiscal_year, result.charges)

  claim periods.are_years_from(
    budget.project.start % 12 + 1,
    result.by_project_year.periods,
    budget.project,
  )
  claim periods.are_years_from(
    budget.fiscal_year_start, result.by_fiscal_year.periods, budget.project,
  )
  claim columns.has_every_row(project_rows.map(row => row.heading), budget)
  claim columns.all_add_up(result.by_project_year, budget)
  claim columns.all_add_up(result.by_fiscal_year, budget)

  charges = ledger.recut(budget)
  headings = headings_of(budget)
  by_project_year = table_of(charges, headings, budget, :project_years)
  by_fiscal_year = table_of(charges, headings, budget, :fiscal_years)
  proof columns.every_column_adds_up(by_project_year, charges, budget)

  // The other table has the same rows, so the same argument holds.
  proof columns.every_column_adds_up(by_fiscal_year, charges, budget)
  Tables { charges, by_project_year, by_fiscal_year }
}

// Every category has a row, even an empty one, since a funder's form asks for them all.
fn headings_of(budget: Budget) -> List<Heading> {
  claim result.has(:total) and result.has(:person_months) and columns.has_every_row(result, budget)

  var headings = List<Heading>()
  for position in 0..budget.categories.size {
    invariant columns.has_rows_so_far(headings, position, budget.lines.size, budget)

    headings.push(:category(position))
    for at, line in budget.lines {
      invariant columns.has_rows_so_far(headings, position + 1, at, budget)

      if line.is_confirmed and budget.category_position(line) == some(position) {
        headings.push(:line(at))
      }
    }
  }

  above_cap: List<Heading> = if budget.salary_cap is none { [] } else { [:above_cap] }
  headings
    + [:benefits, :direct, :eligible, :overhead, :total]
    + above_cap
    + lines_of_pay(budget)
    + [:person_months]
}

fn lines_of_pay(budget: Budget) -> List<Heading> {
  claim columns.are_lines_of_pay(result, budget)

  var headings = List<Heading>()
  for at, line in budget.lines {
    if line.is_confirmed and budget.is_pay(line) { headings.push(:months_of(at)) }
  }

  headings
}

fn table_of(charges: [Charge], headings: [Heading], budget: Budget, cut: Cut) -> Table {
  proved require every charge in charges { overhead.belongs_to(charge.entry, budget) }
  claim result.rows.size == headings.size and is_true_to(result, charges)
  claim periods.are_years_from(cut.first_month(budget), result.periods, budget.project)
  claim every at in 0..headings.size { result.rows[at].heading == headings[at] }

  Table {
    periods: cut.periods(budget),
    rows: headings.map(heading => row_of(charges, heading, budget, cut)),
  }
}

fn row_of(charges: [Charge], heading: Heading, budget: Budget, cut: Cut) -> Row {
  proved require every charge in charges { overhead.belongs_to(charge.entry, budget) }
  claim result.heading == heading and result.cells.size == cut.year_count(budget)
  claim result.total == result.cells.sum()
  claim result.total == charges.sum(charge => exact_part(heading, charge))
  claim every year in 0..result.cells.size {
    result.cells[year] == figure(charges, heading, cut.year_span(budget, year))
  }

  origin = cut.origin(budget)
  var cells = List.filled(cut.year_count(budget), 0)
  for at, charge in charges {
    invariant cells.sum() == charges[..at].sum(done => exact_part(heading, done))
    invariant every year in 0..cells.size {
      cells[year] == figure(charges[..at], heading, cut.year_span(budget, year))
    }

    // Most rows are for one line, and have no part of most charges.
    part = heading.part_of(charge)
    if part != 0 { cells[(charge.entry.outlay.month - origin) / 12] += part }
  }

  Row { heading, total: cells.sum(), cells }
}
