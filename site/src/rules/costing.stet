// The first stages, which cost one line: apply the raises, spread it across its months, and add
// benefits. Nothing here knows when the project starts, only which months the line covers.
import ./exact_cost { cost_of_first, is_too_large, nearest, prices_over, raised, raised_by }
import ./money { Dollars, Percent, Precision, Rounding }
import ./months { Month, Span }
import ./quantity { Quantity }
import ./seasons { Appointment, Effort, PaidMonths, Season, Workload }

// What a price pays for. A `yearly` price is paid a month at a time, while a `repeated` one is
// paid in full in the line's first month, and again every twelve months.
pub table Basis | label: Str {
  yearly        | "a year"
  monthly       | "a month"
  total         | "in total"
  repeated      | "once a year"
}

// Only such a price can be a salary, or have effort.
pub fn Basis.is_paid_monthly(self) -> Bool { self is :yearly | :monthly }

pub fn Basis.paid_months(self, season: Season, span: Span) -> PaidMonths {
  PaidMonths { span, season, is_once_a_year: self == :repeated }
}

// The price already has any raise in or before the month that it's quoted as of. With no such
// month, it's from before them all.
pub data Cost {
  quantity: Quantity,
  price: Dollars,
  basis: Basis,
  quoted_as_of: Month?,
  appointment: Appointment = :twelve_months,
  effort: Effort? = none,
  // Only a line of pay has person-months, or is given a cap.
  is_pay: Bool = false,
  salary_cap: Dollars? = none,
  precision: Precision = :cents,
}

// With no months of effort, it's all of each month that the price is for.
pub fn workload(basis: Basis, appointment: Appointment, effort: Effort?, span: Span) -> Workload {
  if not basis.is_paid_monthly() { return seasons.every_month_of(:calendar) }
  if effort is some(given) { return given.workload(span) }
  seasons.every_month_of(if appointment == :nine_months { :academic } else { :calendar })
}

pub data Raise { key id: Int, from: Month, rate: Percent, is_yearly: Bool }

// The first month in which it changes pay that's quoted as of then, if it ever does.
pub fn Raise.first_month(self, quoted_as_of: Month?) -> Int? {
  quoted = quoted_as_of else return Int(@from)
  if @from > quoted { return Int(@from) }
  if @is_yearly { months.next_named(months.month_of_year(@from), quoted + 1) } else { none }
}

pub fn Raise.applies_in(self, month: Int, quoted_as_of: Month?) -> Bool {
  claim result == exact_cost.is_due(self, month, quoted_as_of)

  first = @first_month(quoted_as_of) else return false
  month == first or (@is_yearly and month > first and (month - first) % 12 == 0)
}

// A price would pass a billion dollars, which only a slip of the keys can cause.
pub data TooLarge {}

// What one line costs in one month, in cents. `price` is the line's price with the raises so far,
// `amount` is what's due this month at that price, and `unraised` is what would be with no raises.
// `above_cap` is how much more it would be with no salary cap, and `person_months` is in
// hundredths. The costs are in steps of the line's precision, but the price isn't.
pub data Outlay {
  month: Int,
  price: Int,
  amount: Int,
  unraised: Int,
  benefits: Int,
  above_cap: Int,
  person_months: Int,
}

pub fn Outlay.direct(self) -> Int { @amount + @benefits }

// An outlay for each month of the span. Each stage gives a list, with one figure for each month.
pub fn spread(cost: Cost, span: Span, raises: [Raise], benefits_rate: Percent) -> List<Outlay> {
  proved require span.from < span.to
  claim if succeeds {
    exact_cost.is_spread(result, cost, span, raises, benefits_rate)
  }

  claim if succeeds {
    every outlay in result { outlay.amount >= 0 and outlay.benefits >= 0 }
  }

  // Nothing else is refused. Prices only rise, so the last month has the highest.
  claim fails == is_too_large(exact_cost.price_in(span.to - 1, cost, raises), cost)

  // A total is a sum that's already settled, so no raise changes it.
  prices = raised_prices(cost, span, if cost.basis == :total { [] } else { raises })
  pay = pay_in_cents(cost, span, prices).rounded(cost.precision, rounding_for(cost, span, prices))
  benefits = monthly_benefits(pay.amounts, benefits_rate, cost.precision)
  person_months = monthly_effort(cost, span)
  prove prices == prices_over(span, cost, raises)
  proof totals_give_each_month(pay, benefits, cost, span, prices, benefits_rate)

  List.filled_by(prices.size, at => Outlay {
    month: span.from + at,
    price: prices[at],
    amount: pay.amounts[at],
    unraised: pay.amounts[at] - pay.from_raises[at],
    benefits: benefits[at],
    above_cap: pay.above_cap[at],
    person_months: person_months[at],
  })
}

// The price in each month of the span. A raise that comes after the price was quoted counts even if
// it's before the line begins. Each compounds, and is rounded to the cent as payroll does.
fn raised_prices(cost: Cost, span: Span, raises: [Raise]) -> List<Int> {
  proved require span.from < span.to
  claim if succeeds {
    result.size == span.to - span.from
      and every at, price in result { price == raised_by(span.from + at, cost, raises) }
  }

  claim fails == is_too_large(raised_by(span.to - 1, cost, raises), cost)

  earliest: Int = raises.map(raise => raise.from).min() else span.from
  var prices = List<Int>(), price = within_limit(cost.price.units, cost.quantity)
  for month in min(earliest, span.from)..span.to {
    invariant price == raised_by(month - 1, cost, raises) and not is_too_large(price, cost)
    invariant prices.size == max(month - span.from, 0)

    // Each price that's been kept is that of its own month.
    invariant every at in 0..prices.size { prices[at] == raised_by(span.from + at, cost, raises) }

    proof exact_cost.prices_never_fall(month, span.to - 1, cost, raises)
    spec before = price
    for at, raise in raises {
      invariant price == raised(before, raises[..at], month, cost.quoted_as_of)
        and not is_too_large(price, cost)

      proof exact_cost.more_raises_are_no_less(before, raises, at + 1, month, cost.quoted_as_of)
      if raise.applies_in(month, cost.quoted_as_of) {
        price = within_limit(price + money.percent_of(price, raise.rate, :cents), cost.quantity)
      }
    }

    if month >= span.from { prices.push(price) }
  }

  prices
}

fn within_limit(price: Int, quantity: Quantity) -> Int {
  if price > money.max_cents or price * quantity.top > money.max_cents * quantity.bottom {
    fail TooLarge {}
  }

  price
}

// What's charged in each month, how much of that comes from raises, and how much more there would
// be with no salary cap.
data Pay { amounts: List<Int>, from_raises: List<Int>, above_cap: List<Int> }

fn pay_in_cents(cost: Cost, span: Span, prices: [Int]) -> Pay {
  proved require span.from < span.to and prices.size == span.to - span.from
  proved require every price in prices { price >= 0 }
  claim result.has_size(prices.size) and every amount in result.amounts { amount >= 0 }
  claim every count in 0..=prices.size {
    charged = cost_of_first(count, cost, span, prices)
    unraised = cost_of_first(count, cost, span, prices_over(span, cost, []))
    uncapped = cost_of_first(count, Cost { ..cost, salary_cap: none }, span, prices)
    result.amounts[..count].sum() == charged
      and result.from_raises[..count].sum() == charged - unraised
      and result.above_cap[..count].sum() == uncapped - charged
  }

  amounts = monthly_amounts(cost, span, prices)
  quoted = List.filled(prices.size, cost.price.units)
  prove quoted == prices_over(span, cost, [])
  from_raises = differences(amounts, monthly_amounts(cost, span, quoted))
  above_cap = if cost.salary_cap is none {
    List.filled(prices.size, 0)
  } else {
    differences(monthly_amounts(Cost { ..cost, salary_cap: none }, span, prices), amounts)
  }

  Pay { amounts, from_raises, above_cap }
}

// The two differences are rounded by themselves, so that rounding alone never makes one. What's
// above the cap goes the opposite way to the pay, so that their sum stays near the salary.
fn Pay.rounded(self, precision: Precision, rounding: Rounding) -> Pay {
  Pay {
    amounts: precision.carried(@amounts, rounding),
    from_raises: precision.carried(@from_raises, rounding),
    above_cap: precision.carried(@above_cap, rounding.opposite()),
  }
}

fn Cost.workload(self, span: Span) -> Workload {
  proved require span.from < span.to
  claim result.season == exact_cost.season_of(self)
  claim result.top == exact_cost.parts_worked(self, span) and result.top > 0
  claim result.bottom == exact_cost.parts_to_a_month(self, span) and result.bottom > 0

  workload(@basis, @appointment, @effort, span)
}

fn Cost.months_per_price(self, span: Span) -> Int {
  match @basis {
    :yearly => @appointment.months
    :monthly | :repeated => 1
    :total => span.size()
  }
}

// How much of a price is charged. It's in twelfths of a cent, since a month's cap is a twelfth of
// the year's.
fn Cost.within_cap(self, price: Int, months_per_price: Int) -> Int {
  if @salary_cap is some(cap) { min(12 * price, cap.units * months_per_price) } else { 12 * price }
}

// Whether the salary cap holds back any of this price, which is the line's after some raises.
pub fn Cost.is_above_cap(self, price: Int, span: Span) -> Bool {
  @within_cap(price, @months_per_price(span)) < 12 * price
}

fn monthly_amounts(cost: Cost, span: Span, prices: [Int]) -> List<Int> {
  proved require span.from < span.to and prices.size == span.to - span.from
  proved require every price in prices { price >= 0 }
  claim result.size == prices.size and every amount in result { amount >= 0 }
  claim every count in 0..=prices.size {
    result[..count].sum() == cost_of_first(count, cost, span, prices)
  }

  months_per_price = cost.months_per_price(span)
  work = cost.workload(span)
  paid = cost.basis.paid_months(work.season, span)
  charged = List.filled_by(prices.size, at => {
    if paid.has(span.from + at) { cost.within_cap(prices[at], months_per_price) } else { 0 }
  })

  prove every count in 0..=prices.size {
    charged[..count].sum() == exact_cost.counted(count, cost, span, prices)
  }

  scaled(
    charged,
    cost.quantity.top * work.top,
    cost.quantity.bottom * work.bottom * months_per_price * 12,
  )
}

// A line goes to the nearest step, unless that would charge more than the salary cap allows by the
// end of some month. Then it's rounded down throughout, since a change of method partway could put
// a year's figure more than a step out.
fn rounding_for(cost: Cost, span: Span, prices: [Int]) -> Rounding {
  proved require span.from < span.to and prices.size == span.to - span.from
  proved require every price in prices { price >= 0 }
  claim if cost.precision == :dollars { result.lift == exact_cost.lift_of(cost, span, prices) }

  if cost.precision == :cents { return :nearest_half_up }
  cap = cost.salary_cap else return :nearest_half_up

  // A price of the whole cap is charged at the cap, whether it's for a year or a month.
  allowed = monthly_amounts(cost, span, prices.map(_ => cap.units))
  amounts = cost.precision.carried(monthly_amounts(cost, span, prices), :nearest_half_up)
  prove every count in 0..=prices.size {
    exact_cost.passes_cap(count, cost, span, prices)
      == (amounts[..count].sum() > allowed[..count].sum())
  }

  var room = 0
  for at, amount in amounts {
    invariant room == allowed[..at].sum() - amounts[..at].sum()
    invariant every count in 0..=at { not exact_cost.passes_cap(count, cost, span, prices) }

    room += allowed[at] - amount
    prove exact_cost.passes_cap(at + 1, cost, span, prices) == (room < 0)
    if room < 0 { return :down }
  }

  :nearest_half_up
}

fn differences(amounts: [Int], others: [Int]) -> List<Int> {
  proved require others.size == amounts.size
  claim result.size == amounts.size and every count in 0..=amounts.size {
    result[..count].sum() == amounts[..count].sum() - others[..count].sum()
  }

  List.filled_by(amounts.size, at => amounts[at] - others[at])
}

fn monthly_effort(cost: Cost, span: Span) -> List<Int> {
  proved require span.from < span.to
  claim result.size == span.to - span.from
  claim every count in 0..=result.size {
    result[..count].sum() == exact_cost.effort_of_first(count, cost, span)
  }

  if not cost.is_pay { return List.filled(span.size(), 0) }
  work = cost.workload(span)
  worked = List.filled_by(span.size(), at => if work.season.has(span.from + at) { 1 } else { 0 })
  prove every count in 0..=worked.size {
    worked[..count].sum() == exact_cost.months_in(work.season, span.from, count)
  }

  scaled(worked, 100 * cost.quantity.top * work.top, cost.quantity.bottom * work.bottom)
}

// Multiplies each part by a fraction, and rounds the running total.
fn scaled(parts: [Int], top: Int, bottom: Int) -> List<Int> {
  proved require top >= 0 and bottom > 0 and every part in parts { part >= 0 }
  claim result.size == parts.size and every part in result { part >= 0 }
  claim every count in 0..=parts.size {
    result[..count].sum() == nearest(parts[..count].sum() * top, bottom)
  }

  due = parts.map(part => i128(part) * top)
  prove every count in 0..=parts.size {
    (due[..count].sum() + bottom / 2) / bottom == nearest(parts[..count].sum() * top, bottom)
  }

  money.divided(due, bottom)
}

fn monthly_benefits(amounts: [Int], rate: Percent, precision: Precision) -> List<Int> {
  proved require every amount in amounts { amount >= 0 }
  claim result.size == amounts.size and every benefits in result { benefits >= 0 }
  claim every count in 0..=amounts.size {
    result[..count].sum() == exact_cost.percentage(amounts[..count].sum(), rate, precision)
  }

  scaled(amounts, rate.units, money.hundred_percent * precision.step)
    .map(steps => steps * precision.step)
}

// The rest is only for the proof of `spread`.

spec fn Pay.has_size(self, size: Int) -> Bool {
  @amounts.size == size and @from_raises.size == size and @above_cap.size == size
}

// The stages get each running total right, and a month's figure is the step from one to the next.
proof fn totals_give_each_month(
  pay: Pay,
  benefits: [Int],
  cost: Cost,
  span: Span,
  prices: [Int],
  rate: Percent,
) {
  require span.from < span.to and pay.has_size(prices.size) and benefits.size == prices.size
  require every count in 0..=prices.size {
    pay.amounts[..count].sum() == exact_cost.paid_for_first(count, cost, span, prices)
  }

  require every count in 0..=prices.size {
    pay.from_raises[..count].sum() == exact_cost.raises_in_first(count, cost, span, prices)
  }

  require every count in 0..=prices.size {
    pay.above_cap[..count].sum() == exact_cost.above_cap_in_first(count, cost, span, prices)
  }

  require every count in 0..=prices.size {
    benefits[..count].sum()
      == exact_cost.percentage(pay.amounts[..count].sum(), rate, cost.precision)
  }

  claim every at in 0..prices.size {
    pay.amounts[at] == exact_cost.amount_at(at, cost, span, prices)
  }

  claim every at in 0..prices.size {
    pay.from_raises[at]
      == exact_cost.raises_in_first(at + 1, cost, span, prices)
        - exact_cost.raises_in_first(at, cost, span, prices)
  }

  claim every at in 0..prices.size {
    pay.above_cap[at]
      == exact_cost.above_cap_in_first(at + 1, cost, span, prices)
        - exact_cost.above_cap_in_first(at, cost, span, prices)
  }

  claim every at in 0..prices.size {
    benefits[at] == exact_cost.benefits_at(at, cost, span, prices, rate)
  }
}
