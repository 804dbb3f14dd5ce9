// A slow, plain model of both tables, written from the README. It's exact, and calls none of the
// code that it checks.
import ./budget { Budget, Line }
import ./costing { Raise }
import ./seasons { Season }
import ./terms { Portion, Term }
import ./timing { Point }

pub data Paid { month: Int, amount: Int, benefits: Int, above_cap: Int, person_months: Int }

fn nearest(top: i128, bottom: Int) -> Int {
  Int(top / bottom + if top % bottom * 2 >= bottom { 1 } else { 0 })
}

// The cents in the smallest cost that there can be.
fn step_of(budget: Budget) -> Int {
  if budget.precision == :dollars { 100 } else { 1 }
}

fn percentage(cents: Int, hundredths: Int, budget: Budget) -> Int {
  nearest(i128(cents) * hundredths, 10_000 * step_of(budget)) * step_of(budget)
}

// A line's running totals at the end of a month. `allowed` is the most that the salary cap allows.
data SoFar { month: Int, pay: Int, above_cap: Int, allowed: Int?, person_months: Int }

fn in_whole_dollars(totals: [SoFar]) -> List<SoFar> {
  would_pass_cap = totals.any(it => it.allowed is some(most) and nearest(it.pay, 100) * 100 > most)
  totals.map(it => {
    (pay, above_cap) = if would_pass_cap {
      (it.pay / 100, it.above_cap.ceil_div(100))
    } else {
      (nearest(it.pay, 100), it.above_cap / 100 + if it.above_cap % 100 > 50 { 1 } else { 0 })
    }

    SoFar { ..it, pay: 100 * pay, above_cap: 100 * above_cap }
  })
}

// The months of one project year. The last is cut short, and those after it aren't.
fn year_months(year: Int, budget: Budget) -> List<Int> {
  twelve = List.filled_by(12, at => budget.project.start + 12 * (year - 1) + at)
  inside = twelve.filter(month => month <= last_month(budget))
  if inside.is_empty() { twelve } else { inside }
}

fn term_months(term: Term, budget: Budget) -> List<Int> {
  project = List.filled_by(budget.project.months, at => budget.project.start + at)
  match term {
    :years(first, last) => {
      (from, to) = (year_months(first, budget)[0], year_months(last, budget).max() else 0)
      List.filled_by(to - from + 1, at => from + at)
    }
    :last_years(count) => project.filter(month => {
      (last_month(budget) - project[0]) / 12 - (month - project[0]) / 12 < count
    })
    :last_months(count) => project.filter(month => last_month(budget) - month < count)
    :project => project
    :fiscal_year(year) => {
      last = year * 12 + (budget.fiscal_year_start + 10) % 12
      List.filled_by(12, at => last - 11 + at)
    }
  }
}

// The months of a term that a portion has any part of.
fn portion_months(portion: Portion, budget: Budget) -> List<Int> {
  all = term_months(portion.term, budget)
  all.filter(month => {
    at = month - all[0]
    12 * (at + 1) > all.size * portion.from and 12 * at < all.size * portion.to
  })
}

fn month_of(point: Point, budget: Budget) -> Int {
  match point {
    :date(date) => date
    :project_month(number) => budget.project.start + number - 1
    :first_of(portion, shift) => portion_months(portion, budget)[0] + shift
    :last_of(portion, shift) => portion_months(portion, budget).reversed()[0] + shift
  }
}

fn last_month(budget: Budget) -> Int { budget.project.start + budget.project.months - 1 }

// A line's first month and its last.
pub fn months_of(line: Line, budget: Budget) -> (Int, Int) {
  first = month_of(line.timing.start, budget)
  match line.timing.end {
    :after(count) => (first, first + count - 1)
    :through(point) => (first, month_of(point, budget))
    :with_project => (first, last_month(budget))
  }
}

// Each raise that has come by then, and since pay was quoted, in date order. A yearly one is there
// once for each year.
pub fn raises_until(month: Int, budget: Budget) -> List<Raise> {
  var come = List<(Int, Raise)>()
  for raise in budget.raises {
    for date in Int(raise.from)..=month by 12 {
      if budget.pay_quoted_as_of is some(quoted) and date <= quoted { continue }
      if raise.is_yearly or date == raise.from { come.push((date, raise)) }
    }
  }

  come.sorted_by(it => it.0).map(it => it.1)
}

fn is_in(season: Season, month: Int) -> Bool {
  season == :calendar or (season == :summer) == [6, 7, 8].has(month % 12 + 1)
}

// How much of one of a line's months each person works, as a fraction whose bottom never changes.
pub fn worked_in(month: Int, line: Line, budget: Budget) -> (Int, Int) {
  if line.basis is :total | :repeated { return (1, 1) }
  effort = line.effort
    else return (if line.appointment == :nine_months and is_in(:summer, month) { 0 } else { 1 }, 1)

  (first, last) = months_of(line, budget)
  year = List.filled_by(min(last - first + 1, 12), at => first + at)
  bottom = effort.months.bottom * max(year.count(it => is_in(effort.season, it)), 1)
  (if is_in(effort.season, month) { min(Int(effort.months.top), bottom) } else { 0 }, bottom)
}

pub fn is_pay(line: Line, budget: Budget) -> Bool {
  line.is_confirmed
    and line.basis is :yearly | :monthly
    and line.appointment != :no_salary
    and budget.categories.any(it => line.category_id == it.id and it.is_pay)
}

// What's paid for a line in each of its months that's inside the project.
pub fn costs_of(line: Line, budget: Budget) -> List<Paid> {
  category = budget.categories.first_where(it => line.category_id == it.id) else return []
  quoted = line.price else return []
  if not line.is_confirmed { return [] }

  (first, last) = months_of(line, budget)
  (top, bottom) = (Int(line.quantity.top), Int(line.quantity.bottom))
  cap = if is_pay(line, budget) { budget.salary_cap } else { none }
  var totals: List<SoFar> = [
    SoFar { month: first - 1, pay: 0, above_cap: 0, allowed: none, person_months: 0 },
  ]

  var owed: i128 = 0, time: i128 = 0, uncapped: i128 = 0
  for month in first..=last {
    var price = quoted.units
    if category.gets_raises and line.basis != :total {
      for raise in raises_until(month, budget) {
        price = nearest(i128(price) * (10_000 + raise.rate.units), 10_000)
      }
    }

    if price > 100_000_000_000 or i128(price) * top > 100_000_000_000 * bottom { return [] }
    (worked, whole) = worked_in(month, line, budget)
    sharing = if line.basis == :yearly {
      if line.appointment == :nine_months { 9 } else { 12 }
    } else if line.basis == :total {
      last - first + 1
    } else {
      1
    }

    // A month's pay is `price / sharing`, and the cap on it is a twelfth of the year's.
    var allowed = 12 * price
    if cap is some(most) { allowed = min(allowed, most.units * sharing) }

    if line.basis != :repeated or (month - first) % 12 == 0 {
      owed += i128(allowed) * top * worked
      uncapped += i128(price) * top * worked
    }

    if is_pay(line, budget) { time += top * worked }
    pay = nearest(owed, bottom * whole * sharing * 12)
    totals.push(SoFar {
      month,
      pay,
      above_cap: nearest(uncapped, bottom * whole * sharing) - pay,
      allowed: cap.map(most => nearest(time * most.units, bottom * whole * 12)),
      person_months: nearest(100 * time, bottom * whole),
    })
  }

  if budget.precision == :dollars { totals = in_whole_dollars(totals) }
  rate = category.benefits.units
  List
    .filled_by(totals.size - 1, at => {
      (was, now) = (totals[at], totals[at + 1])
      Paid {
        month: now.month,
        amount: now.pay - was.pay,
        benefits: percentage(now.pay, rate, budget) - percentage(was.pay, rate, budget),
        above_cap: now.above_cap - was.above_cap,
        person_months: now.person_months - was.person_months,
      }
    })
    .filter(paid => budget.project.start <= paid.month <= last_month(budget))
}

fn sum_until(month: Int, costs: [Paid], part: fn(Paid) -> Int) -> Int {
  costs.filter(paid => paid.month <= month).sum(part)
}

// What's eligible from the project's start to the end of a month. `costs` has each line's.
fn eligible_until(month: Int, costs: [List<Paid>], budget: Budget) -> Int {
  budget.categories.sum(category => {
    var by_payee = Map<Text, Int>()
    for at, line in budget.lines {
      if line.category_id != category.id { continue }
      payee = line.chosen_payee else line.name
      by_payee.get_or_insert(payee.lower_ascii(), 0) += sum_until(
        month,
        costs[at],
        paid => paid.amount + paid.benefits,
      )
    }

    by_payee.values().sum(spent => match category.overhead {
      :charged => spent
      :excluded => 0
      :capped(cap) => min(spent, cap.units - cap.units % step_of(budget))
    })
  })
}

// Overhead is rounded afresh in each project year.
fn overhead_until(month: Int, costs: [List<Paid>], budget: Budget) -> Int {
  var overhead = 0
  for first in Int(budget.project.start)..=month by 12 {
    eligible = eligible_until(min(first + 11, month), costs, budget)
      - eligible_until(first - 1, costs, budget)
    overhead += percentage(eligible, budget.overhead_rate.units, budget)
  }

  overhead
}

// Each row's running total at the end of a month, from the top row down.
fn column_until(month: Int, costs: [List<Paid>], budget: Budget) -> List<Int> {
  var column = List<Int>()
  for category in budget.categories {
    var own = List<Int>()
    for at, line in budget.lines {
      if line.is_confirmed and line.category_id == category.id {
        own.push(sum_until(month, costs[at], paid => paid.amount))
      }
    }

    column.append([own.sum()] + own)
  }

  benefits = costs.sum(own => sum_until(month, own, paid => paid.benefits))
  direct = costs.sum(own => sum_until(month, own, paid => paid.amount)) + benefits
  overhead = overhead_until(month, costs, budget)
  column.append([
    benefits,
    direct,
    eligible_until(month, costs, budget),
    overhead,
    direct + overhead,
  ])

  if budget.salary_cap is not none {
    column.push(costs.sum(own => sum_until(month, own, paid => paid.above_cap)))
  }

  var person_months = List<Int>()
  for at, line in budget.lines {
    if is_pay(line, budget) {
      person_months.push(sum_until(month, costs[at], paid => paid.person_months))
    }
  }

  column + person_months + [person_months.sum()]
}

// The rows of a table whose years each begin in this month of the year, counted from 0.
fn rows(first_of_year: Int, budget: Budget) -> List<List<Int>> {
  costs = budget.lines.map(line => costs_of(line, budget))
  var totals: List<List<Int>> = [column_until(budget.project.start - 1, costs, budget)]
  for month in Int(budget.project.start)..=last_month(budget) {
    if month == last_month(budget) or (month + 1) % 12 == first_of_year {
      totals.push(column_until(month, costs, budget))
    }
  }

  List.filled_by(
    totals[0].size,
    row => List.filled_by(totals.size - 1, year => totals[year + 1][row] - totals[year][row]),
  )
}

pub fn by_project_year(budget: Budget) -> List<List<Int>> {
  rows(budget.project.start % 12, budget)
}

pub fn by_fiscal_year(budget: Budget) -> List<List<Int>> {
  rows(budget.fiscal_year_start - 1, budget)
}
