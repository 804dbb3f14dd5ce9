// Runs the stages over a whole budget. The result has a charge for each line in each month, and
// every figure on the page is a sum of some of those.
import ./budget { Budget, Category, Line }
import ./costing { Cost, Outlay }
import ./exact_cost
import ./money { Dollars }
import ./months { Month, Span }
import ./overhead { Charge, Entry }
import ./terms { Portion }
import ./timing { Project, Timing }

// Why a line has no cost yet.
pub type Obstacle = no_price | no_category | no_months | too_large

// What keeps a line from being costed. Nothing else does.
pub spec fn obstacle_to(line: Line, budget: Budget) -> Obstacle? {
  position = budget.category_position(line) else return :no_category
  price = line.price else return :no_price
  span = line.timing.span(budget.calendar())
  if span.to <= span.from { return :no_months }
  cost = cost_of(line, price, budget)
  last_price =
    exact_cost.price_in(span.to - 1, cost, raises_for(budget.categories[position], budget))
  if exact_cost.is_too_large(last_price, cost) { :too_large } else { none }
}

pub spec fn cost_of(line: Line, price: Dollars, budget: Budget) -> Cost {
  Cost {
    quantity: line.quantity,
    price,
    basis: line.basis,
    quoted_as_of: budget.pay_quoted_as_of,
    appointment: line.appointment,
    effort: line.effort,
    is_pay: budget.is_pay(line),
    salary_cap: if budget.is_pay(line) { budget.salary_cap } else { none },
    precision: budget.precision,
  }
}

pub spec fn raises_for(category: Category, budget: Budget) -> [costing.Raise] {
  if category.gets_raises { budget.raises } else { [] }
}

// An outlay is what the line costs in that month, with its own category's raises and benefits.
pub spec fn is_its_cost(outlay: Outlay, line: Line, budget: Budget) -> Bool {
  position = budget.category_position(line) else return false
  price = line.price else return false
  category = budget.categories[position]
  exact_cost.is_right(
    outlay,
    cost_of(line, price, budget),
    line.timing.span(budget.calendar()),
    raises_for(category, budget),
    category.benefits,
  )
}

// Every month of a line, even those that fall outside the project.
pub fn outlays_of(line: Line, budget: Budget) -> List<Outlay> {
  spec span = line.timing.span(budget.calendar())
  claim fails == (obstacle_to(line, budget) is not none)
  claim if fails found { obstacle_to(line, budget) == some(found) }
  claim if succeeds {
    result.size == span.to - span.from and every at, outlay in result {
      outlay.month == span.from + at and is_its_cost(outlay, line, budget)
    }
  }

  claim if succeeds {
    every outlay in result { outlay.amount >= 0 and outlay.benefits >= 0 }
  }

  position = budget.category_position(line) else fail Obstacle.no_category
  outlays_in(line.timing.span(budget.calendar()), line, budget.categories[position], budget)
}

// What the stages need to know of a line, or none if it has no price.
pub fn cost_for(line: Line, budget: Budget) -> Cost? {
  is_pay = budget.is_pay(line)
  Cost {
    quantity: line.quantity,
    price: try line.price,
    basis: line.basis,
    quoted_as_of: budget.pay_quoted_as_of,
    appointment: line.appointment,
    effort: line.effort,
    is_pay,
    salary_cap: if is_pay { budget.salary_cap } else { none },
    precision: budget.precision,
  }
}

fn outlays_in(span: Span, line: Line, category: Category, budget: Budget) -> List<Outlay> {
  cost = cost_for(line, budget) else fail Obstacle.no_price
  if span.is_empty() { fail Obstacle.no_months }
  costing.spread(
    cost,
    span,
    if category.gets_raises { budget.raises } else { [] },
    category.benefits,
  ) catch _ {
    fail Obstacle.too_large
  }
}

// An entry is for a confirmed line, in that line's category, and for just what the line costs in
// one of its months.
pub spec fn comes_from_its_line(entry: Entry, budget: Budget) -> Bool {
  entry.line < budget.lines.size
    and budget.lines[entry.line].is_confirmed
    and budget.lines[entry.line].category_id == budget.categories[entry.category].id
    and budget.category_position(budget.lines[entry.line]) == some(entry.category)
    and entry.payee == budget.lines[entry.line].payee()
    and budget.lines[entry.line].timing.span(budget.calendar()).has(entry.outlay.month)
    and is_its_cost(entry.outlay, budget.lines[entry.line], budget)
}

// What's entered for a confirmed line is all that it costs inside the project, and no more.
pub spec fn is_charged_in_full(position: Size, entries: [Entry], budget: Budget) -> Bool {
  line = budget.lines[position]
  if line.is_confirmed and outlays_of(line, budget) returns outlays {
    entered_for(position, entries) == inside(budget.project, outlays)
  }
}

// A confirmed line that can be costed has one entry for each of its months inside the project, and
// has no others.
pub spec fn is_charged_monthly(position: Size, entries: [Entry], budget: Budget) -> Bool {
  line = budget.lines[position]
  span = line.timing.span(budget.calendar())
  every month: Int {
    is_owed = line.is_confirmed
      and obstacle_to(line, budget) is none
      and span.from <= month < span.to
      and 0 <= month - budget.project.start < budget.project.months
    entries.count(entry => entry.line == position and entry.outlay.month == month)
      == if is_owed { 1 } else { 0 }
  }
}

pub spec fn entered_for(position: Size, entries: [Entry]) -> Int {
  entries.sum(entry => {
    if entry.line == position { entry.outlay.amount + entry.outlay.benefits } else { 0 }
  })
}

pub spec fn inside(project: Project, outlays: [Outlay]) -> Int {
  outlays.sum(outlay => {
    if 0 <= outlay.month - project.start < project.months {
      outlay.amount + outlay.benefits
    } else {
      0
    }
  })
}

pub fn recut(budget: Budget) -> List<Charge> {
  claim every charge in result { overhead.belongs_to(charge.entry, budget) }
  claim every charge in result { comes_from_its_line(charge.entry, budget) }
  claim every charge in result { overhead.is_rightly_charged(charge, budget) }
  claim every position in 0..budget.lines.size {
    is_charged_in_full(position, result.map(charge => charge.entry), budget)
  }

  claim every position in 0..budget.lines.size {
    is_charged_monthly(position, result.map(charge => charge.entry), budget)
  }

  claim overhead.stays_whole(result, budget)
  claim overhead.keeps_caps(result, budget)
  claim overhead.is_exact_each_year(result, budget)
  claim overhead.holds_at_each_months_end(result, budget)

  overhead.add_overhead(entries_by_date(budget), budget)
}

fn entries_by_date(budget: Budget) -> List<Entry> {
  claim overhead.are_in_date_order(result)
  claim every entry in result {
    overhead.belongs_to(entry, budget) and comes_from_its_line(entry, budget)
  }

  claim every position in 0..budget.lines.size { is_charged_in_full(position, result, budget) }
  claim every position in 0..budget.lines.size { is_charged_monthly(position, result, budget) }

  var entries = List<Entry>()
  for position in 0..budget.lines.size {
    invariant every entry in entries {
      entry.line < position
        and overhead.belongs_to(entry, budget)
        and comes_from_its_line(entry, budget)
    }

    invariant every done in 0..position { is_charged_in_full(done, entries, budget) }
    invariant every done in 0..position { is_charged_monthly(done, entries, budget) }

    entries.append(entries_of(position, budget))
  }

  entries.sort_by(entry => entry.outlay.month)
  entries
}

// A grant can't pay for a month before it starts or after it ends, so those are left out.
fn entries_of(position: Size, budget: Budget) -> List<Entry> {
  proved require position < budget.lines.size
  claim is_charged_in_full(position, result, budget)
  claim is_charged_monthly(position, result, budget)
  claim every entry in result { entry.line == position }
  claim every entry in result {
    overhead.belongs_to(entry, budget) and comes_from_its_line(entry, budget)
  }

  line = budget.lines[position]
  if not line.is_confirmed { return [] }
  category = budget.category_position(line) else return []
  outlays = outlays_of(line, budget) catch _ { return [] }
  payee = line.payee()
  prove every month: Int {
    outlays.count(outlay => outlay.month == month)
      == if line.timing.span(budget.calendar()).has(month) { 1 } else { 0 }
  } by {
    each_month_once(outlays, line.timing.span(budget.calendar()).from, month)
  }

  outlays
    .filter(outlay => budget.project.span().has(outlay.month))
    .map(outlay => Entry { line: position, category, payee, outlay })
}

proof fn each_month_once(outlays: [Outlay], first: Int, month: Int) {
  require every at, outlay in outlays { outlay.month == first + at }
  claim outlays.count(outlay => outlay.month == month)
    == if first <= month < first + outlays.size { 1 } else { 0 }

  if outlays.size > 0 { each_month_once(outlays[..outlays.size - 1], first, month) }
}

// What a line costs inside the project before benefits and overhead, or would if it were confirmed.
pub fn charged_amount(line: Line, budget: Budget) -> Int {
  outlays = outlays_of(line, budget) catch _ { return 0 }
  outlays.filter(outlay => budget.project.span().has(outlay.month)).sum(outlay => outlay.amount)
}

// The person-months that fall before or after the project, in hundredths.
pub fn effort_outside(line: Line, budget: Budget) -> Int {
  claim if outlays_of(line, budget) returns outlays {
    result
      == outlays.sum(outlay => if 0 <= outlay.month - budget.project.start < budget.project.months {
        0
      } else {
        outlay.person_months
      })
  }

  outlays = outlays_of(line, budget) catch _ { return 0 }
  outlays
    .filter(outlay => not budget.project.span().has(outlay.month))
    .sum(outlay => outlay.person_months)
}

// What keeps some or all of a confirmed line out of the tables.
pub type Omission = blocked(Obstacle) | outside(before: Int, after: Int)

pub fn omission(line: Line, budget: Budget) -> Omission? {
  claim if obstacle_to(line, budget) is some(found) { result == some(:blocked(found)) }

  // Every cent that isn't inside the project is reported, on the side that it falls.
  claim if outlays_of(line, budget) returns outlays {
    early = outlays.sum(outlay => if outlay.month < budget.project.start {
      outlay.amount + outlay.benefits
    } else {
      0
    })

    late = outlays.sum(outlay => outlay.amount + outlay.benefits)
      - early
      - inside(budget.project, outlays)
    match result {
      none => early == 0 and late == 0
      some(:outside(before, after)) => before == early and after == late and early + late > 0
      some(:blocked(_)) => false
    }
  }

  outlays = outlays_of(line, budget) catch obstacle { return :blocked(obstacle) }
  project = budget.project.span()
  before = outlays.filter(outlay => outlay.month < project.from).sum(outlay => outlay.direct())
  after = outlays.filter(outlay => outlay.month >= project.to).sum(outlay => outlay.direct())
  prove before >= 0 and after >= 0
  prove before == outlays.sum(outlay => if outlay.month < budget.project.start {
    outlay.amount + outlay.benefits
  } else {
    0
  })

  prove before + inside(budget.project, outlays) + after
    == outlays.sum(outlay => outlay.amount + outlay.benefits)
  if before + after == 0 { return none }
  :outside(before, after)
}

// A line with fixed dates costs the same in each of its months, whenever the project starts.
pub proof fn a_slip_leaves_a_fixed_cost_alone(line: Line, budget: Budget, moved: Budget) {
  require line.timing.anchoring() == :fixed and moved.is_only_moved_from(budget)

  claim obstacle_to(line, moved) == obstacle_to(line, budget)
  claim if obstacle_to(line, budget) is none {
    every outlay: Outlay {
      is_its_cost(outlay, line, moved) == is_its_cost(outlay, line, budget)
    }
  }

  claim if outlays_of(line, budget) returns before {
    if outlays_of(line, moved) returns after { after == before }
  }

  prove identical(line.timing.span(moved.calendar()), line.timing.span(budget.calendar()))
  prove moved.category_position(line) == budget.category_position(line)

  if line.price is some(price) {
    prove identical(cost_of(line, price, moved), cost_of(line, price, budget))
  }
}

// A sum for some project years, or for a part of them, is charged in full whenever the project
// reaches the last of them. So is one for the project's last years or months.
pub proof fn a_sum_for_a_year_is_charged_in_full(line: Line, portion: Portion, budget: Budget) {
  require line.timing
    == Timing { start: :first_of(portion, 0), end: :through(:last_of(portion, 0)) }
  require line.basis == :total and portion.from < portion.to
  require match portion.term {
    :years(first, last) => first <= last and budget.project.months > 12 * (last - 1)
    :last_years(_) | :last_months(_) | :project => true
    :fiscal_year(_) => false
  }

  claim obstacle_to(line, budget) != some(:no_months)
  claim if outlays_of(line, budget) returns outlays {
    every outlay in outlays {
      0 <= outlay.month - budget.project.start < budget.project.months
    }
  }

  claim if outlays_of(line, budget) returns outlays {
    line.price is some(price)
      and outlays.sum(outlay => outlay.amount) == exact_cost.rounded_to(
        budget.precision,
        exact_cost.nearest(price.units * line.quantity.top, line.quantity.bottom),
        50,
      )
  }

  if outlays_of(line, budget) returns outlays {
    if line.price is some(price) and budget.category_position(line) is some(position) {
      exact_cost.no_cent_is_lost(
        outlays,
        cost_of(line, price, budget),
        line.timing.span(budget.calendar()),
        raises_for(budget.categories[position], budget),
        budget.categories[position].benefits,
      )
    }
  }
}

// No raise in or before the month that pay is quoted as of changes what a line costs. The other
// budget may have had any raises until then, so long as it has the same ones afterwards.
pub proof fn earlier_raises_change_no_cost(
  line: Line,
  quoted: Month,
  budget: Budget,
  other: Budget,
) {
  require budget.pay_quoted_as_of == some(quoted)
  require identical(other, Budget { ..budget, raises: other.raises })
  require every month: Int {
    if month > quoted {
      exact_cost.rates_in(month, budget.raises) == exact_cost.rates_in(month, other.raises)
    }
  }

  claim obstacle_to(line, other) == obstacle_to(line, budget)
  claim if outlays_of(line, budget) returns outlays {
    if outlays_of(line, other) returns others { others == outlays }
  }

  if line.price is some(price) {
    spec cost = cost_of(line, price, budget)
    prove every month: Int {
      exact_cost.raised_by(month, cost, budget.raises)
        == exact_cost.raised_by(month, cost, other.raises)
    } by {
      exact_cost.earlier_raises_change_no_price(month, cost, quoted, budget.raises, other.raises)
    }

    spec span = line.timing.span(budget.calendar())
    prove identical(
      exact_cost.prices_over(span, cost, budget.raises),
      exact_cost.prices_over(span, cost, other.raises),
    )
  }
}
