// Budgets for the other tests to use.
import ./budget { Budget, Category, Line }
import ./costing { Basis, Raise }
import ./money { Dollars, Percent, Precision }
import ./months { MonthOfYear, month }
import ./quantity
import ./seasons { Appointment, Effort, Season }
import ./terms { Portion, Term }
import ./timing { Ending, MonthCount, Point, Project, Timing }

pub const staff = 1
pub const equipment = 2
pub const subawards = 3

// Two years from September 2027, with 50% overhead and a 10% raise each July from 2028.
pub fn budget_of(lines: [Line]) -> Budget {
  Budget {
    project: Project { start: month(2027, 9), months: 24 },
    planned_start: month(2027, 9),
    overhead_rate: 50,
    categories: [
      Category { id: staff, name: "Staff", benefits: 25, gets_raises: true, is_pay: true },
      Category { id: equipment, name: "Equipment", overhead: :excluded },
      Category { id: subawards, name: "Subawards", overhead: :capped(25_000) },
    ],
    raises: [Raise { id: 1, from: month(2028, 7), rate: 10, is_yearly: true }],
    lines: List.filled_by(lines.size, at => Line { ..lines[at], id: at + 1 }),
  }
}

pub fn line(
  name: Str,
  category_id: Int,
  price: Dollars,
  basis: Basis,
  start: Point = :project_month(1),
  end: Ending = :with_project,
) -> Line {
  Line { id: 0, name, category_id, price, basis, timing: Timing { start, end }, is_confirmed: true }
}

// A generated Budget's lines seldom name one of its categories, or fall inside its project. So
// tests generate a Sketch, whose few choices make them overlap.
pub type Few = Int where 0 <= it <= 2
pub type Offset = Int where -18 <= it <= 60
pub type Cents = Int where 0 <= it <= 9_999_999
pub type Count = Int where 1 <= it <= 12
pub type RaiseRate = Percent where it <= 15

pub type EndSketch = with_project | after(MonthCount) | through_month(Offset) | through_date(Offset)

// A line that has one runs for a part of it, in place of its start and its end.
pub type TermSketch = years(Few, Few) | last_years(Few) | last_months(Count) | project | fiscal(Few)

// Most lines are confirmed, and have all that they need.
pub type Flaw = Int where 0 <= it <= 15

pub data EffortSketch { season: Season, top: Count, bottom: Few }

pub data LineSketch {
  name: Few,
  payee: Few?,
  category: Few,
  top: Count,
  bottom: Count,
  cents: Cents,
  basis: Basis,
  appointment: Appointment,
  effort: EffortSketch?,
  start: Offset,
  is_fixed: Bool,
  end: EndSketch,
  term: TermSketch?,
  flaw: Flaw,
}

pub data RaiseSketch { from: Offset, rate: RaiseRate, is_yearly: Bool }

pub data Sketch {
  start: Offset,
  months: MonthCount,
  fiscal_year_start: MonthOfYear,
  overhead_rate: Percent,
  benefits: [Percent; 3],
  are_pay: [Bool; 3],
  cap: Cents,
  // Whether the prices and the cap are ten thousand times as large, which nears their limit.
  is_huge: Bool,
  raises: [RaiseSketch?; 4],
  pay_quoted_as_of: Offset?,
  salary_cap: Cents?,
  precision: Precision,
  lines: [LineSketch; 5],
}

pub fn Sketch.budget(self) -> Budget {
  scale = if @is_huge { 10_000 } else { 1 }
  var budget = Budget {
    ..budget_of(@lines.map(sketch => sketch.line(scale))),
    project: Project { start: month(2027, 9) + @start, months: @months },
    fiscal_year_start: @fiscal_year_start,
    overhead_rate: @overhead_rate,
    raises: [],
    pay_quoted_as_of: @pay_quoted_as_of.map(offset => month(2027, 9) + offset),
    salary_cap: @salary_cap.map(cents => dollars(cents * scale)),
    precision: @precision,
  }

  for at, rate in @benefits { budget.categories[at].benefits = rate }
  for at, is_pay in @are_pay { budget.categories[at].is_pay = is_pay }
  budget.categories[2].overhead = :capped(dollars(@cap * scale))
  for at, sketch in @raises {
    raise = sketch else continue
    budget.raises.push(Raise {
      id: at + 1,
      from: month(2027, 9) + raise.from,
      rate: raise.rate,
      is_yearly: raise.is_yearly,
    })
  }

  budget
}

fn dollars(cents: Int) -> Dollars { money.dollars_of(cents) else panic("the amount is in range") }

fn point(offset: Offset, is_fixed: Bool) -> Point {
  if is_fixed { :date(month(2027, 9) + offset) } else { :project_month(offset.abs() + 1) }
}

fn TermSketch.term(self) -> Term {
  match self {
    :years(before, more) => :years(before + 1, before + 1 + more)
    :last_years(more) => :last_years(more + 1)
    :last_months(count) => :last_months(count)
    :project => :project
    :fiscal(later) => :fiscal_year(2028 + later)
  }
}

fn LineSketch.line(self, scale: Int) -> Line {
  end: Ending = match @end {
    :with_project => :with_project
    :after(count) => :after(count)
    :through_month(offset) => :through(point(offset, false))
    :through_date(offset) => :through(point(offset, true))
  }

  var made = line(
    "Line {@name}",
    @category + 1,
    dollars(@cents * scale),
    @basis,
    point(@start, @is_fixed),
    end,
  )
  if @term is some(term) {
    portion = Portion { term: term.term(), from: @top % 3 * 3, to: 12 - @bottom % 2 * 4 }
    made.timing = Timing { start: :first_of(portion, 0), end: :through(:last_of(portion, 0)) }
  }

  made.chosen_payee = @payee.map(number => "line {number}")
  made.quantity = quantity.fraction(@top, @bottom) else panic("the quantity is in range")
  made.appointment = @appointment
  made.effort = @effort.map(effort => Effort {
    season: effort.season,
    months: quantity.fraction(effort.top, effort.bottom + 1) else panic("the effort is in range"),
  })

  match @flaw {
    6 => made.is_confirmed = false
    7 => made.price = none
    8 => made.category_id = none
    else => {}
  }

  made
}
