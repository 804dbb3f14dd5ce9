// What must never happen to a salary or to someone's effort. It's only for claims.
import ./budget { Budget, Line }
import ./costing { Cost, Outlay }
import ./exact_cost {
  cost_of_first, counted, months_in, nearest, parts_to_a_month, parts_worked, prices_over,
  season_of,
}
import ./fitting
import ./ledger { cost_of, raises_for, outlays_of }
import ./money { Dollars }
import ./months { Span }
import ./seasons { Effort, Season }

// By the end of any month, a line of pay has been charged no more than a twelfth of the cap for
// each person-month that's been worked, to the nearest cent. That's so in whole dollars too. Its
// benefits are on just what was charged, and `recut` claims the same of overhead.
pub proof fn nothing_is_charged_above_the_cap(
  line: Line,
  cap: Dollars,
  count: Int,
  budget: Budget,
) {
  require budget.is_pay(line) and budget.salary_cap == some(cap)

  spec span = line.timing.span(budget.calendar())
  spec work = line.workload(budget.calendar())
  claim if outlays_of(line, budget) returns outlays {
    if 0 <= count <= outlays.size and budget.category_position(line) is some(position) {
      paid = outlays[..count].sum(outlay => outlay.amount)
      worked = months_in(work.season, span.from, count) * line.quantity.top * work.top
      paid <= nearest(cap.units * worked, 12 * line.quantity.bottom * work.bottom)
        and outlays[..count].sum(outlay => outlay.benefits)
          == exact_cost.percentage(paid, budget.categories[position].benefits, budget.precision)
    }
  }

  if outlays_of(line, budget) returns outlays {
    if 0 <= count <= outlays.size
        and line.price is some(price)
        and budget.category_position(line) is some(position) {
      spec category = budget.categories[position]
      spec cost = cost_of(line, price, budget)
      exact_cost.outlays_add_up(
        outlays,
        count,
        cost,
        span,
        raises_for(category, budget),
        category.benefits,
      )
      spec prices = prices_over(span, cost, raises_for(category, budget))
      the_cap_bounds_what_is_paid(count, cost, cap, span, prices)
    }
  }
}

// Summer effort is only paid from June to August, and academic effort or a share of a nine-month
// salary never is. That's so for every budget, and so wherever its start is moved.
pub proof fn effort_is_only_paid_in_season(outlay: Outlay, line: Line, budget: Budget) {
  require ledger.is_its_cost(outlay, line, budget) and line.basis is :yearly | :monthly
  require line.timing.span(budget.calendar()).has(outlay.month)

  spec is_summer = 6 <= outlay.month.floor_mod(12) + 1 <= 8
  spec is_out_of_season = match line.effort {
    some(effort) => if is_summer { effort.season == :academic } else { effort.season == :summer }
    none => is_summer and line.appointment == :nine_months
  }

  claim if is_out_of_season {
    outlay.amount == 0 and outlay.benefits == 0 and outlay.person_months == 0
  }
}

// Each person-month that a line of pay asks for is in one of its months, or else in the warning
// that it doesn't fit. `effort_outside` then reports those months that aren't in the project.
pub proof fn no_effort_is_lost(line: Line, effort: Effort, budget: Budget) {
  require budget.is_pay(line) and line.effort == some(effort)

  spec span = line.timing.span(budget.calendar())
  spec asked = months_asked(effort, span)
  spec unfit = if fitting.misfit(line, budget.calendar()) is some(:unfit(hundredths)) {
    hundredths
  } else {
    0
  }

  claim if outlays_of(line, budget) returns outlays {
    outlays.sum(outlay => outlay.person_months) + unfit
      == nearest(100 * line.quantity.top * asked.0, line.quantity.bottom * asked.1)
  }

  if outlays_of(line, budget) returns outlays {
    if line.price is some(price) and budget.category_position(line) is some(position) {
      spec category = budget.categories[position]
      spec cost = cost_of(line, price, budget)
      exact_cost.outlays_add_up(
        outlays,
        outlays.size,
        cost,
        span,
        raises_for(category, budget),
        category.benefits,
      )
      spec room = months_in(effort.season, span.from, span.to - span.from)
      spec bottom = line.quantity.bottom * parts_to_a_month(cost, span)
      spec wanted = effort.months.top * if span.size() < 12 { max(room, 1) } else { room }
      exact_cost.a_half_rounds_up(wanted * line.quantity.top * 100, bottom)
      exact_cost.a_half_rounds_up(parts_worked(cost, span) * room * line.quantity.top * 100, bottom)
      prove outlays.sum(outlay => outlay.person_months) + unfit
        == nearest(wanted * line.quantity.top * 100, bottom)
      exact_cost.a_common_factor_cancels(
        100 * line.quantity.top * effort.months.top,
        line.quantity.bottom * effort.months.bottom,
        max(room, 1),
      )
    }
  }
}

// The months that one person is asked for, as a top and a bottom. A line under a year asks for all
// its effort, and a longer one asks for it each time that it has a whole season's months.
spec fn months_asked(effort: Effort, span: Span) -> (Int, Int) {
  if span.to - span.from < 12 { return (Int(effort.months.top), Int(effort.months.bottom)) }
  (
    effort.months.top * months_in(effort.season, span.from, span.to - span.from),
    effort.months.bottom * effort.season.size,
  )
}

// Any twelve months in a row have a whole season, so no start date takes effort from a full year.
pub proof fn every_year_has_a_whole_season(season: Season, from: Int) {
  claim months_in(season, from, 12) == season.size
}

// The rest is only for the proofs above.

proof fn the_cap_bounds_what_is_paid(
  count: Int,
  cost: Cost,
  cap: Dollars,
  span: Span,
  prices: [Int],
) {
  require cost.salary_cap == some(cap) and cost.basis is :yearly | :monthly and span.from < span.to
  require 0 <= count <= prices.size and every price in prices { price >= 0 }

  spec months = months_in(season_of(cost), span.from, count)
  spec top = cost.quantity.top * parts_worked(cost, span)
  spec bottom = 12 * cost.quantity.bottom * parts_to_a_month(cost, span)
  claim exact_cost.paid_for_first(count, cost, span, prices)
    <= nearest(cap.units * months * top, bottom)

  the_cap_bounds_the_cost(count, cost, cap, span, prices)
  the_cap_bounds_the_cost(count, cost, cap, span, prices.map(_ => cap.units))
  prove exact_cost.lift_of(cost, span, prices) == 0
    or not exact_cost.passes_cap(count, cost, span, prices)
}

proof fn the_cap_bounds_the_cost(count: Int, cost: Cost, cap: Dollars, span: Span, prices: [Int]) {
  require cost.salary_cap == some(cap) and cost.basis is :yearly | :monthly
  require 0 <= count <= prices.size and every price in prices { price >= 0 }

  spec months = months_in(season_of(cost), span.from, count)
  spec top = cost.quantity.top * parts_worked(cost, span)
  spec bottom = 12 * cost.quantity.bottom * parts_to_a_month(cost, span)
  claim cost_of_first(count, cost, span, prices) <= nearest(cap.units * months * top, bottom)

  spec sharing = exact_cost.months_to_a_price(cost, span)
  the_cap_bounds_the_prices(count, cost, cap, span, prices)
  prove counted(count, cost, span, prices) * top <= cap.units * months * top * sharing
  exact_cost.a_common_factor_cancels(cap.units * months * top, bottom, sharing)
}

proof fn the_cap_bounds_the_prices(
  count: Int,
  cost: Cost,
  cap: Dollars,
  span: Span,
  prices: [Int],
) {
  require cost.salary_cap == some(cap) and cost.basis is :yearly | :monthly
  require 0 <= count <= prices.size and every price in prices { price >= 0 }
  claim 0
    <= counted(count, cost, span, prices)
    <= cap.units * exact_cost.months_to_a_price(cost, span)
      * months_in(season_of(cost), span.from, count)

  if count > 0 {
    the_cap_bounds_the_prices(count - 1, cost, cap, span, prices)
  }
}
