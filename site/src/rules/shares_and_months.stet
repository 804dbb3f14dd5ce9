// A share of someone's time and their months of effort say the same thing. Edit turns one into the
// other, lest both scale the price.
import ./budget { Budget, Line }
import ./costing { Cost, Raise }
import ./dollar_rules
import ./exact_cost {
  cost_of_first, counted, effort_of_first, is_in, months_in, nearest, paid_for_first,
  parts_to_a_month, parts_worked, passes_cap, prices_over, season_of, raised_by,
}
import ./ledger { cost_of, raises_for, outlays_of }
import ./months { Span }
import ./quantity { Quantity }
import ./seasons { Appointment, Effort, Season }

// How many people there are, and each one's effort. It's none if whole people have more months than
// the season, since only the officer knows how many are meant.
pub fn as_months(
  share: Quantity,
  chosen: Season,
  appointment: Appointment,
  span: Span,
) -> (Quantity, Effort)? {
  // Calendar months would move some of a nine-month salary into the summer, past a raise.
  season = if chosen == :calendar
      and appointment == :nine_months
      and Season.summer.months_in(span) > 0 {
    Season.academic
  } else {
    chosen
  }

  full = full_time(season, appointment, span)
  if share.top < share.bottom {
    return (
      quantity.one,
      Effort { season, months: try quantity.fraction(share.top * full, share.bottom) },
    )
  }

  if full > season.room_in(span) { return none }
  (share, Effort { season, months: try quantity.fraction(full, 1) })
}

pub fn as_share(
  people: Quantity,
  effort: Effort,
  appointment: Appointment,
  span: Span,
) -> Quantity? {
  quantity.fraction(
    people.top * effort.months.top,
    people.bottom * effort.months.bottom * full_time(effort.season, appointment, span),
  )
}

// The effort of one whole person, which is for a year, or for the line if that's shorter.
fn full_time(season: Season, appointment: Appointment, span: Span) -> Int {
  if span.is_empty() { return appointment.months }
  paid = if appointment == :nine_months { Season.academic } else { Season.calendar }

  // A nine-month salary may be wanted for just a summer.
  if paid.months_in(span) == 0 { season.room_in(span) } else { paid.room_in(span) }
}

// Turning a share into calendar months, or into academic months for a nine-month salary, changes
// neither the pay nor the person-months of any month. That's so under any raises, cap or precision.
pub proof fn choosing_a_season_changes_no_cost(line: Line, chosen: Season, budget: Budget) {
  require line.effort is none and line.basis is :yearly | :monthly
  require chosen == :calendar or (chosen == :academic and line.appointment == :nine_months)

  spec span = line.timing.span(budget.calendar())
  claim if outlays_of(line, budget) returns before {
    as_months(line.quantity, chosen, line.appointment, span) is some((people, effort))
      and outlays_of(Line { ..line, quantity: people, effort }, budget) returns after
      and after.size == before.size
      and every at, outlay in before {
        after[at].amount == outlay.amount and after[at].person_months == outlay.person_months
      }
  }

  if outlays_of(line, budget) returns _ {
    if as_months(line.quantity, chosen, line.appointment, span) is some((people, effort))
        and line.price is some(price)
        and budget.category_position(line) is some(position) {
      spec edited = Line { ..line, quantity: people, effort }
      spec cost = cost_of(line, price, budget)
      spec other = cost_of(edited, price, budget)
      spec raises = raises_for(budget.categories[position], budget)
      prove budget.category_position(edited) == some(position)
      prove identical(other, Cost { ..cost, quantity: people, effort })
      the_months_are_the_share(cost, other, chosen, span)
      the_same_time_costs_the_same(cost, other, span, raises)
      prove ledger.obstacle_to(edited, budget) is none
      spec prices = prices_over(span, cost, raises)
      prove every at in 0..span.to - span.from {
        exact_cost.amount_at(at, cost, span, prices)
          == exact_cost.amount_at(at, other, span, prices)
      }
    }
  }
}

// The rest is only for the proof above.

// They differ only in how the time is written. It's in the same months, and is as much of each.
spec fn is_same_time(cost: Cost, other: Cost, span: Span) -> Bool {
  identical(other, Cost { ..cost, quantity: other.quantity, effort: other.effort })
    and cost.basis is :yearly | :monthly
    and span.from < span.to
    and cost.quantity.top * parts_worked(cost, span)
        * (other.quantity.bottom * parts_to_a_month(other, span))
      == other.quantity.top * parts_worked(other, span)
        * (cost.quantity.bottom * parts_to_a_month(cost, span))
    and every month in span.from..span.to {
      is_in(season_of(cost), month) == is_in(season_of(other), month)
    }
}

proof fn the_months_are_the_share(cost: Cost, other: Cost, chosen: Season, span: Span) {
  require cost.effort is none and cost.basis is :yearly | :monthly and span.from < span.to
  require chosen == :calendar or (chosen == :academic and cost.appointment == :nine_months)
  require as_months(cost.quantity, chosen, cost.appointment, span) is some((people, effort))
    and identical(other, Cost { ..cost, quantity: people, effort })
  claim is_same_time(cost, other, span)

  spec size = span.to - span.from
  prove months_in(:academic, span.from, size) + months_in(:summer, span.from, size) == size
  prove every month in span.from..span.to {
    if is_in(:summer, month) { months_in(:summer, span.from, size) > 0 }
  } by {
    a_month_is_counted(:summer, span.from, month - span.from, size)
  }

  if size >= 12 { a_year_has_both_seasons(span.from, size) }
  if other.effort is some(effort) {
    spec room = if size < 12 {
      max(months_in(effort.season, span.from, size), 1)
    } else {
      effort.season.size
    }

    prove parts_to_a_month(other, span) == effort.months.bottom * room
    prove if cost.quantity.top < cost.quantity.bottom {
      other.quantity == quantity.one
        and effort.months.top * cost.quantity.bottom
          == cost.quantity.top * room * effort.months.bottom
    } else {
      other.quantity == cost.quantity and effort.months.top == room * effort.months.bottom
    }

    prove parts_worked(other, span) == effort.months.top
  }
}

proof fn a_month_is_counted(season: Season, from: Int, at: Int, count: Int) {
  require 0 <= at < count
  claim if is_in(season, from + at) { months_in(season, from, count) > 0 }

  if at < count - 1 { a_month_is_counted(season, from, at, count - 1) }
}

proof fn a_year_has_both_seasons(from: Int, count: Int) {
  require count >= 12
  claim months_in(:academic, from, count) > 0 and months_in(:summer, from, count) > 0

  a_month_is_counted(:academic, from, (0 - from).floor_mod(12), count)
  a_month_is_counted(:summer, from, (5 - from).floor_mod(12), count)
}

proof fn the_same_time_costs_the_same(cost: Cost, other: Cost, span: Span, raises: [Raise]) {
  require is_same_time(cost, other, span)

  spec prices = prices_over(span, cost, raises)
  claim identical(prices_over(span, other, raises), prices)
  claim every count in 0..=span.to - span.from {
    paid_for_first(count, cost, span, prices) == paid_for_first(count, other, span, prices)
      and effort_of_first(count, cost, span) == effort_of_first(count, other, span)
  }

  prove every month: Int {
    raised_by(month, cost, raises) == raised_by(month, other, raises)
  } by {
    dollar_rules.prices_are_not_rounded(month, cost, other, raises)
  }

  prove every count in 0..=span.to - span.from {
    cost_of_first(count, cost, span, prices) == cost_of_first(count, other, span, prices)
      and effort_of_first(count, cost, span) == effort_of_first(count, other, span)
  } by {
    the_first_months_are_the_same(count, cost, other, span, prices)
  }

  prove every count in 0..=span.to - span.from {
    passes_cap(count, cost, span, prices) == passes_cap(count, other, span, prices)
  } by {
    if cost.salary_cap is some(cap) {
      the_first_months_are_the_same(count, cost, other, span, prices.map(_ => cap.units))
    }
  }
}

proof fn the_first_months_are_the_same(
  count: Int,
  cost: Cost,
  other: Cost,
  span: Span,
  prices: [Int],
) {
  require is_same_time(cost, other, span) and 0 <= count <= span.to - span.from
  require every price in prices { price >= 0 }
  claim cost_of_first(count, cost, span, prices) == cost_of_first(count, other, span, prices)
  claim effort_of_first(count, cost, span) == effort_of_first(count, other, span)

  spec top = cost.quantity.top * parts_worked(cost, span)
  spec bottom = cost.quantity.bottom * parts_to_a_month(cost, span)
  spec other_top = other.quantity.top * parts_worked(other, span)
  spec other_bottom = other.quantity.bottom * parts_to_a_month(other, span)
  spec due = counted(count, cost, span, prices)
  spec worked = months_in(season_of(cost), span.from, count)
  prove due >= 0 and counted(count, other, span, prices) == due
  prove months_in(season_of(other), span.from, count) == worked
  equal_fractions_round_alike(
    due,
    12 * exact_cost.months_to_a_price(cost, span),
    top,
    bottom,
    other_top,
    other_bottom,
  )
  equal_fractions_round_alike(100 * worked, 1, top, bottom, other_top, other_bottom)
}

proof fn equal_fractions_round_alike(
  amount: Int,
  parts: Int,
  top: Int,
  bottom: Int,
  other_top: Int,
  other_bottom: Int,
) {
  require amount >= 0
    and parts > 0
    and top >= 0
    and bottom > 0
    and other_top >= 0
    and other_bottom > 0
  require top * other_bottom == other_top * bottom
  claim nearest(amount * top, bottom * parts) == nearest(amount * other_top, other_bottom * parts)

  exact_cost.a_common_factor_cancels(amount * top, bottom * parts, other_bottom)
  exact_cost.a_common_factor_cancels(amount * other_top, other_bottom * parts, bottom)
}
