// What a line should cost in each of its months, in cents, said the slow and obvious way. It's only
// for claims, and calls none of the code that it judges.
import ./costing { Cost, Raise, Outlay }
import ./money { Percent, Precision }
import ./months { Month, Span }
import ./seasons { Effort, Season }

// A half goes upward.
pub spec fn nearest(top: Int, bottom: Int) -> Int { (2 * top + bottom) / (2 * bottom) }

// The cents in the smallest cost that there can be.
pub spec fn step_of(precision: Precision) -> Int {
  if precision == :dollars { 100 } else { 1 }
}

// In whole dollars, `lift` is added and the cents are dropped. So 50 gives the nearest dollar.
pub spec fn rounded_to(precision: Precision, cents: Int, lift: Int) -> Int {
  if precision == :dollars { (cents + lift).floor_div(100) * 100 } else { cents }
}

pub spec fn percentage(cents: Int, rate: Percent, precision: Precision) -> Int {
  match precision {
    :cents => nearest(cents * rate.units, 10_000)
    :dollars => nearest(cents * rate.units, 1_000_000) * 100
  }
}

pub spec fn is_due(raise: Raise, month: Int, quoted_as_of: Month?) -> Bool {
  if quoted_as_of is some(quoted) and month <= quoted { return false }
  if raise.is_yearly {
    month >= raise.from and month % 12 == raise.from % 12
  } else {
    month == raise.from
  }
}

// A price after one month's raises. They compound in the order that they're listed, and each is
// rounded to the cent.
pub spec fn raised(price: Int, raises: [Raise], month: Int, quoted_as_of: Month?) -> Int {
  claim if price >= 0 { result >= price }
  claim if every raise in raises { month < raise.from } { result == price }

  last = raises.last() else return price
  before = raised(price, raises[..raises.size - 1], month, quoted_as_of)
  if is_due(last, month, quoted_as_of) {
    before + nearest(before * last.rate.units, 10_000)
  } else {
    before
  }
}

// No raise comes before January 2000.
pub spec fn raised_by(month: Int, cost: Cost, raises: [Raise]) -> Int {
  decreases month
  claim result >= cost.price.units
  claim if every raise in raises { month < raise.from } { result == cost.price.units }

  if month < 2000 * 12 { return cost.price.units }
  raised(raised_by(month - 1, cost, raises), raises, month, cost.quoted_as_of)
}

pub spec fn price_in(month: Int, cost: Cost, raises: [Raise]) -> Int {
  if cost.basis == :total { cost.price.units } else { raised_by(month, cost, raises) }
}

pub spec fn prices_over(span: Span, cost: Cost, raises: [Raise]) -> [Int] {
  range_list(span.from, span.to).map(month => price_in(month, cost, raises))
}

pub spec fn is_too_large(price: Int, cost: Cost) -> Bool {
  billion = 1_000_000_000 * 100
  price > billion or price * cost.quantity.top > billion * cost.quantity.bottom
}

// Months count from 0 for January, so 5 is June.
pub spec fn is_in(season: Season, month: Int) -> Bool {
  match season {
    :calendar => true
    :academic => month.floor_mod(12) < 5 or month.floor_mod(12) > 7
    :summer => month.floor_mod(12) is 5 | 6 | 7
  }
}

pub spec fn months_in(season: Season, from: Int, count: Int) -> Int {
  range_list(0, count).count(at => is_in(season, from + at))
}

pub spec fn effort_of(cost: Cost) -> Effort? {
  if cost.basis is :yearly | :monthly { cost.effort } else { none }
}

pub spec fn season_of(cost: Cost) -> Season {
  if effort_of(cost) is some(effort) { return effort.season }
  if cost.basis is :yearly | :monthly and cost.appointment == :nine_months {
    :academic
  } else {
    :calendar
  }
}

// Effort falls evenly on the season's months in a year, or in the line if that's shorter. So a
// month is cut into this many parts, of which a whole number are worked.
pub spec fn parts_to_a_month(cost: Cost, span: Span) -> Int {
  effort = effort_of(cost) else return 1
  if span.to - span.from < 12 {
    return effort.months.bottom * max(months_in(effort.season, span.from, span.to - span.from), 1)
  }

  effort.months.bottom * match effort.season {
    :calendar => 12
    :academic => 9
    :summer => 3
  }
}

pub spec fn parts_worked(cost: Cost, span: Span) -> Int {
  effort = effort_of(cost) else return 1
  min(Int(effort.months.top), parts_to_a_month(cost, span))
}

// A price that's paid once a year only counts in a line's first month, and every twelfth after it.
pub spec fn is_paid(at: Int, cost: Cost, span: Span) -> Bool {
  if cost.basis == :repeated { at % 12 == 0 } else { is_in(season_of(cost), span.from + at) }
}

// How much of a price is charged, in twelfths of a cent. Under a cap, each of the months that
// it's for is charged up to a twelfth of the cap.
pub spec fn charged(price: Int, cost: Cost, span: Span) -> Int {
  if cost.salary_cap is some(cap) {
    min(12 * price, cap.units * months_to_a_price(cost, span))
  } else {
    12 * price
  }
}

pub spec fn counted(count: Int, cost: Cost, span: Span, prices: [Int]) -> Int {
  range_list(0, count)
    .sum(at => if is_paid(at, cost, span) { charged(prices.get(at) else 0, cost, span) } else { 0 })
}

pub spec fn months_to_a_price(cost: Cost, span: Span) -> Int {
  match cost.basis {
    :yearly => if cost.appointment == :nine_months { 9 } else { 12 }
    :monthly | :repeated => 1
    :total => span.to - span.from
  }
}

// What a line's first `count` months cost, given the price in each of its months. It's this running
// total that's rounded, so no cent is lost.
pub spec fn cost_of_first(count: Int, cost: Cost, span: Span, prices: [Int]) -> Int {
  nearest(
    counted(count, cost, span, prices) * (cost.quantity.top * parts_worked(cost, span)),
    cost.quantity.bottom * parts_to_a_month(cost, span) * months_to_a_price(cost, span) * 12,
  )
}

// Whether the nearest dollar is more than a line's first months would cost at the salary cap.
pub spec fn passes_cap(count: Int, cost: Cost, span: Span, prices: [Int]) -> Bool {
  opaque

  require span.from < span.to

  cost.salary_cap is some(cap)
    and rounded_to(:dollars, cost_of_first(count, cost, span, prices), 50)
      > cost_of_first(count, cost, span, prices.map(_ => cap.units))
}

// A line goes to the nearest dollar, or is rounded down throughout if that would ever pass the cap.
pub spec fn lift_of(cost: Cost, span: Span, prices: [Int]) -> Int {
  opaque

  require span.from < span.to

  claim result == 50 or (result == 0 and cost.salary_cap is not none)

  if any count in 0..=prices.size { passes_cap(count, cost, span, prices) } { 0 } else { 50 }
}

pub spec fn paid_for_first(count: Int, cost: Cost, span: Span, prices: [Int]) -> Int {
  rounded_to(cost.precision, cost_of_first(count, cost, span, prices), lift_of(cost, span, prices))
}

pub spec fn raises_in_first(count: Int, cost: Cost, span: Span, prices: [Int]) -> Int {
  unraised = cost_of_first(count, cost, span, prices_over(span, cost, []))
  cents = cost_of_first(count, cost, span, prices) - unraised
  rounded_to(cost.precision, cents, lift_of(cost, span, prices))
}

// It's rounded the opposite way to the pay.
pub spec fn above_cap_in_first(count: Int, cost: Cost, span: Span, prices: [Int]) -> Int {
  uncapped = cost_of_first(count, Cost { ..cost, salary_cap: none }, span, prices)
  cents = uncapped - cost_of_first(count, cost, span, prices)
  rounded_to(cost.precision, cents, 99 - lift_of(cost, span, prices))
}

pub spec fn amount_at(at: Int, cost: Cost, span: Span, prices: [Int]) -> Int {
  paid_for_first(at + 1, cost, span, prices) - paid_for_first(at, cost, span, prices)
}

pub spec fn benefits_at(at: Int, cost: Cost, span: Span, prices: [Int], rate: Percent) -> Int {
  percentage(paid_for_first(at + 1, cost, span, prices), rate, cost.precision)
    - percentage(paid_for_first(at, cost, span, prices), rate, cost.precision)
}

// The person-months in a line's first `count` months, in hundredths.
pub spec fn effort_of_first(count: Int, cost: Cost, span: Span) -> Int {
  if not cost.is_pay { return 0 }
  nearest(
    months_in(season_of(cost), span.from, count)
      * (100 * cost.quantity.top * parts_worked(cost, span)),
    cost.quantity.bottom * parts_to_a_month(cost, span),
  )
}

pub spec fn is_right(
  outlay: Outlay,
  cost: Cost,
  span: Span,
  raises: [Raise],
  rate: Percent,
) -> Bool {
  at = outlay.month - span.from
  prices = prices_over(span, cost, raises)
  outlay.price == price_in(outlay.month, cost, raises)
    and outlay.amount == amount_at(at, cost, span, prices)
    and outlay.amount - outlay.unraised
      == raises_in_first(at + 1, cost, span, prices) - raises_in_first(at, cost, span, prices)
    and outlay.above_cap
      == above_cap_in_first(at + 1, cost, span, prices) - above_cap_in_first(at, cost, span, prices)
    and outlay.benefits == benefits_at(at, cost, span, prices, rate)
    and outlay.person_months
      == effort_of_first(at + 1, cost, span) - effort_of_first(at, cost, span)
}

// There's an outlay for each month of the span, in order, and each is right to the cent.
pub spec fn is_spread(
  outlays: [Outlay],
  cost: Cost,
  span: Span,
  raises: [Raise],
  rate: Percent,
) -> Bool {
  outlays.size == span.to - span.from and every at, outlay in outlays {
    outlay.month == span.from + at and is_right(outlay, cost, span, raises, rate)
  }
}

// These lemmas are only steps in other proofs.

pub proof fn prices_never_fall(earlier: Int, later: Int, cost: Cost, raises: [Raise]) {
  require earlier <= later
  decreases later - earlier
  claim raised_by(earlier, cost, raises) <= raised_by(later, cost, raises)

  if earlier < later { prices_never_fall(earlier, later - 1, cost, raises) }
}

pub proof fn more_raises_are_no_less(
  price: Int,
  raises: [Raise],
  count: Int,
  month: Int,
  quoted_as_of: Month?,
) {
  require price >= 0 and 0 <= count <= raises.size
  claim raised(price, raises[..count], month, quoted_as_of)
    <= raised(price, raises, month, quoted_as_of)

  if count < raises.size {
    more_raises_are_no_less(price, raises[..raises.size - 1], count, month, quoted_as_of)
  }
}

pub proof fn outlays_add_up(
  outlays: [Outlay],
  count: Int,
  cost: Cost,
  span: Span,
  raises: [Raise],
  rate: Percent,
) {
  require span.from < span.to and is_spread(outlays, cost, span, raises, rate)
  require 0 <= count <= outlays.size

  spec prices = prices_over(span, cost, raises)
  claim outlays[..count].sum(outlay => outlay.amount) == paid_for_first(count, cost, span, prices)
  claim outlays[..count].sum(outlay => outlay.benefits)
    == percentage(paid_for_first(count, cost, span, prices), rate, cost.precision)
  claim outlays[..count].sum(outlay => outlay.person_months) == effort_of_first(count, cost, span)

  if count > 0 { outlays_add_up(outlays, count - 1, cost, span, raises, rate) }
}

proof fn one_price_adds_up(count: Int, cost: Cost, span: Span, prices: [Int]) {
  require 0 <= count <= prices.size and every price in prices { price == cost.price.units }
  claim counted(count, cost, span, prices)
    == charged(cost.price.units, cost, span)
      * if cost.basis == :repeated {
        (count + 11) / 12
      } else {
        months_in(season_of(cost), span.from, count)
      }

  if count > 0 { one_price_adds_up(count - 1, cost, span, prices) }
}

pub proof fn a_half_rounds_up(top: Int, bottom: Int) {
  require top >= 0 and bottom > 0
  claim (top + bottom / 2) / bottom == nearest(top, bottom)
}

pub proof fn a_common_factor_cancels(top: Int, bottom: Int, factor: Int) {
  require top >= 0 and bottom > 0 and factor > 0
  claim nearest(top * factor, bottom * factor) == nearest(top, bottom)
}

// The rest says what must never happen to those who are paid, without the arithmetic above.

// Rounding month by month never costs anyone a cent. With no raise, a line comes to what a
// calculator gives for the whole of it, and a total does so whatever the raises. That's unless
// its price is above a cap. In whole dollars, it's that figure which is rounded.
pub proof fn no_cent_is_lost(
  outlays: [Outlay],
  cost: Cost,
  span: Span,
  raises: [Raise],
  rate: Percent,
) {
  require span.from < span.to and is_spread(outlays, cost, span, raises, rate)

  spec prices = prices_over(span, cost, raises)
  spec paid = outlays.sum(outlay => outlay.amount)
  spec worth = cost.price.units * cost.quantity.top
  spec bottom = cost.quantity.bottom
  spec worked = months_in(season_of(cost), span.from, outlays.size) * parts_worked(cost, span)
  spec parts = parts_to_a_month(cost, span)
  spec is_within_cap = charged(cost.price.units, cost, span) == 12 * cost.price.units
  claim outlays.sum(outlay => outlay.benefits) == percentage(paid, rate, cost.precision)
  claim if is_within_cap and (cost.basis == :total or raises.is_empty()) {
    in_cents = match cost.basis {
      :total => nearest(worth, bottom)
      :yearly => nearest(worth * worked, bottom * parts * months_to_a_price(cost, span))
      :monthly => nearest(worth * worked, bottom * parts)
      :repeated => nearest(worth * ((outlays.size + 11) / 12), bottom)
    }

    paid == rounded_to(cost.precision, in_cents, lift_of(cost, span, prices))
  }

  outlays_add_up(outlays, outlays.size, cost, span, raises, rate)
  a_common_factor_cancels(worth, bottom, outlays.size)
  if is_within_cap and (cost.basis == :total or raises.is_empty()) {
    one_price_adds_up(outlays.size, cost, span, prices)
    spec times = if cost.basis == :repeated { (outlays.size + 11) / 12 } else { worked }
    spec divisor = bottom * parts * months_to_a_price(cost, span)
    prove cost_of_first(outlays.size, cost, span, prices)
      == nearest(worth * times * 12, divisor * 12)
    a_common_factor_cancels(worth * times, divisor, 12)
  }
}

// Nobody's rate of pay is below what was quoted, or goes down from one month to the next.
pub proof fn pay_never_falls(
  outlays: [Outlay],
  cost: Cost,
  span: Span,
  raises: [Raise],
  rate: Percent,
) {
  require is_spread(outlays, cost, span, raises, rate)
  claim every outlay in outlays { outlay.price >= cost.price.units }
  claim every at in 1..outlays.size { outlays[at - 1].price <= outlays[at].price }
}

// The rates of the raises that are listed for a month, in their order.
pub spec fn rates_in(month: Int, raises: [Raise]) -> [Percent] {
  raises.filter(raise => is_due(raise, month, none)).map(raise => raise.rate)
}

spec fn compounded(price: Int, rates: [Percent]) -> Int {
  rate = rates.last() else return price
  before = compounded(price, rates[..rates.size - 1])
  before + nearest(before * rate.units, 10_000)
}

proof fn only_the_rates_count(price: Int, raises: [Raise], month: Int, quoted: Month) {
  claim raised(price, raises, month, quoted)
    == if month <= quoted { price } else { compounded(price, rates_in(month, raises)) }

  if raises.size > 0 {
    only_the_rates_count(price, raises[..raises.size - 1], month, quoted)
  }
}

// Two lists of raises that only differ in or before the month of the quote give the same price.
pub proof fn earlier_raises_change_no_price(
  month: Int,
  cost: Cost,
  quoted: Month,
  raises: [Raise],
  others: [Raise],
) {
  require cost.quoted_as_of == some(quoted)
  require every later: Int {
    if later > quoted { rates_in(later, raises) == rates_in(later, others) }
  }

  decreases month
  claim raised_by(month, cost, raises) == raised_by(month, cost, others)

  if month >= 2000 * 12 {
    earlier_raises_change_no_price(month - 1, cost, quoted, raises, others)
    only_the_rates_count(raised_by(month - 1, cost, raises), raises, month, quoted)
    only_the_rates_count(raised_by(month - 1, cost, raises), others, month, quoted)
  }
}
