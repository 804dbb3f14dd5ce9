import ./model
import ./months { month }
import ./samples { Sketch, budget_of, equipment, line, staff, subawards }
import ./money
import ./timing

fn example() -> Budget {
  budget_of([
    line("Technician", staff, 12_000, :yearly),
    line("Freezer", equipment, 9_000, :total, :date(month(2028, 8)), :after(1)),
    line("State", subawards, 24_000, :yearly),
  ])
}

fn Table.cells(self, heading: Heading) -> List<Int> {
  @rows.first_where(row => row.heading == heading)?.cells else panic("there's no such row")
}

fn Table.dollars(self, heading: Heading) -> List<Text> {
  @cells(heading).map(cents => money.short_text(cents))
}

fn columns(budget: Budget, cut: Cut) -> List<Text> {
  cut.periods(budget).map(period => "{period.name}: {period.span.text()}")
}

test "the table by project year has the figures that were worked out by hand" {
  table = tables_of(example()).by_project_year
  expect table.dollars(:category(0)) == ["$12,200", "$13,420"]
  expect table.dollars(:line(1)) == ["$9,000", "$0"]
  expect table.dollars(:benefits) == ["$3,050", "$3,355"]
  expect table.dollars(:direct) == ["$48,250", "$40,775"]
  expect table.dollars(:eligible) == ["$39,250", "$17,775"]
  expect table.dollars(:overhead) == ["$19,625", "$8,887.50"]
  expect table.dollars(:total) == ["$67,875", "$49,662.50"]
}

test "the table by fiscal year cuts the same costs at each July" {
  table = tables_of(example()).by_fiscal_year
  expect table.dollars(:category(0)) == ["$10,000", "$13,200", "$2,420"]
  expect table.dollars(:line(1)) == ["$0", "$9,000", "$0"]
  expect table.dollars(:eligible) == ["$32,500", "$21,500", "$3,025"]
  expect table.dollars(:total) == ["$48,750", "$60,250", "$8,537.50"]
}

test "the first and last periods are cut short to fit the project" {
  budget = Budget { ..example(), project: timing.Project { start: month(2027, 9), months: 14 } }
  expect columns(budget, :project_years)
    == ["Year 1: Sep 2027 – Aug 2028", "Year 2: Sep – Oct 2028"]
  expect columns(budget, :fiscal_years)
    == ["FY 2028: Sep 2027 – Jun 2028", "FY 2029: Jul – Oct 2028"]
}

test "a fiscal year is named for the year that it ends in" {
  expect columns(Budget { ..example(), fiscal_year_start: 1 }, :fiscal_years)[0]
    == "FY 2027: Sep – Dec 2027"
  expect columns(Budget { ..example(), fiscal_year_start: 9 }, :fiscal_years)
    == ["FY 2028: Sep 2027 – Aug 2028", "FY 2029: Sep 2028 – Aug 2029"]
  expect columns(Budget { ..example(), fiscal_year_start: 10 }, :fiscal_years)[0]
    == "FY 2027: Sep 2027"
}

test "every column adds up from top to bottom" (sketch: Sketch) {
  budget = sketch.budget()
  tables = tables_of(budget)
  for cut in Cut.all {
    table = tables.by(cut)
    for at in 0..table.periods.size {
      lines = table.rows.filter(row => row.heading is :line(_)).sum(row => row.cells[at])
      categories = table.rows.filter(row => row.heading is :category(_)).sum(row => row.cells[at])
      expect lines == categories
      expect categories + table.cells(:benefits)[at] == table.cells(:direct)[at]
      expect table.cells(:direct)[at] + table.cells(:overhead)[at] == table.cells(:total)[at]
    }
  }
}

test "every cell of both tables is the model's, to the cent" (sketch: Sketch) {
  set_time_limit(120s)
  budget = sketch.budget()
  tables = tables_of(budget)
  expect tables.by_project_year.rows.map(row => row.cells) == model.by_project_year(budget)
  expect tables.by_fiscal_year.rows.map(row => row.cells) == model.by_fiscal_year(budget)
}

test "in whole dollars, a line's raises and its pay above the cap move by under a dollar" (
  sketch: Sketch,
) {
  set_time_limit(120s)
  budget = sketch.budget()
  for item in budget.lines {
    exact = ledger.outlays_of(item, Budget { ..budget, precision: :cents }) catch _ { continue }
    whole = ledger.outlays_of(item, Budget { ..budget, precision: :dollars })

    // If no two running differences are a dollar apart, then no run of months is a dollar out.
    var above: List<Int> = [0], raises: List<Int> = [0]
    for at, outlay in whole {
      above.push(above[at] + outlay.above_cap - exact[at].above_cap)
      raises.push(
        raises[at] + outlay.amount - outlay.unraised - exact[at].amount + exact[at].unraised
      )
    }

    for drift in [above.sorted(), raises.sorted()] { expect drift[whole.size] - drift[0] < 100 }
  }
}

test "in whole dollars no cost has cents, no line moves by a dollar, and no person-month moves" (
  sketch: Sketch,
) {
  set_time_limit(120s)
  exact = tables_of(Budget { ..sketch.budget(), precision: :cents })
  whole = tables_of(Budget { ..sketch.budget(), precision: :dollars })
  for cut in Cut.all {
    for at, row in whole.by(cut).rows {
      was = exact.by(cut).rows[at].cells + [exact.by(cut).rows[at].total]
      for column, amount in row.cells + [row.total] {
        expect if row.heading.unit() == :dollars {
          amount % 100 == 0
        } else {
          amount == was[column]
        }

        if row.heading is :line(_) { expect (amount - was[column]).abs() < 100 }
      }
    }
  }
}
