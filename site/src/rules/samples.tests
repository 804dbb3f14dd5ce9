// Budgets for the other tests to use.
import ./budget { Budget, Category, Line }
import ./costing { Basis, Raise }
import ./money { Dollars, Percent }
import ./months { MonthOfYear, month }
import ./quantity
import ./timing { Ending, MonthCount, Point, Project, Timing }

pub const staff = 1
pub const equipment = 2
pub const subawards = 3

// Two years from September 2027, with 50% overhead and a 10% raise each July from 2028.
pub fn budget_of(lines: [Line]) -> Budget {
  Budget {
    project: Project { start: month(2027, 9), months: 24 },
    planned_start: month(2027, 9),
    overhead_rate: 50,
    categories: [
      Category { id: staff, name: "Staff", benefits: 25, gets_raises: true },
      Category { id: equipment, name: "Equipment", overhead: :excluded },
      Category { id: subawards, name: "Subawards", overhead: :capped(25_000) },
    ],
    raises: [Raise { id: 1, from: month(2028, 7), rate: 10, is_yearly: true }],
    lines: List.filled_by(lines.size, at => Line { ..lines[at], id: at + 1 }),
  }
}

pub fn line(
  name: Str,
  category_id: Int,
  price: Dollars,
  basis: Basis,
  start: Point = :project_month(1),
  end: Ending = :with_project,
) -> Line {
  Line { id: 0, name, category_id, price, basis, timing: Timing { start, end }, is_confirmed: true }
}

// A generated Budget's lines seldom name one of its categories, or fall inside its project. So
// tests generate a Sketch, whose few choices make them overlap.
pub type Few = Int where 0 <= it <= 2
pub type Offset = Int where -18 <= it <= 60
pub type Cents = Int where 0 <= it <= 9_999_999

pub data LineSketch {
  name: Few,
  category: Few,
  thirds: Few,
  cents: Cents,
  basis: Basis,
  start: Offset,
  is_fixed: Bool,
  months: MonthCount?,
}

pub data Sketch {
  start: Offset,
  months: MonthCount,
  fiscal_year_start: MonthOfYear,
  overhead_rate: Percent,
  lines: [LineSketch; 5],
}

pub fn Sketch.budget(self) -> Budget {
  Budget {
    ..budget_of(@lines.map(sketch => sketch.line())),
    project: Project { start: month(2027, 9) + @start, months: @months },
    fiscal_year_start: @fiscal_year_start,
    overhead_rate: @overhead_rate,
  }
}

fn LineSketch.line(self) -> Line {
  price = money.dollars_of(@cents) else panic("the price is in range")
  start: Point = if @is_fixed {
    :date(month(2027, 9) + @start)
  } else {
    :project_month(@start.abs() + 1)
  }

  end: Ending = if @months is some(count) { :after(count) } else { :with_project }
  Line {
    ..line("Line {@name}", @category + 1, price, @basis, start, end),
    quantity: quantity.fraction(@thirds + 1, 3) else panic("the quantity is in range"),
  }
}
