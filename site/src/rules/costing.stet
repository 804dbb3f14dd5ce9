// The first stages, which cost one line: apply the raises, spread it across its months, and add
// benefits. Nothing here knows when the project starts, only which months the line covers.
import ./money { Dollars, Percent }
import ./months { Month, Span }
import ./quantity { Quantity }

// What a price pays for. A `yearly` price is paid a twelfth at a time, while a `repeated` one is
// paid in full in the line's first month, and again every twelve months.
pub table Basis | label: Str {
  yearly        | "a year"
  monthly       | "a month"
  total         | "in total"
  repeated      | "once a year"
}

pub data Cost { quantity: Quantity, price: Dollars, basis: Basis }

pub data Raise { key id: Int, from: Month, rate: Percent, is_yearly: Bool }

pub fn Raise.falls_in(self, month: Int) -> Bool {
  month == @from or (@is_yearly and month > @from and (month - @from) % 12 == 0)
}

// A price would pass a billion dollars, which only a slip of the keys can cause.
pub data TooLarge {}

// One month of one line, in cents. `price` is the line's price with the raises so far, `amount` is
// this month's share at that price, and `unraised` is what the share would be with no raises.
pub data Share { month: Int, price: Int, amount: Int, unraised: Int, benefits: Int }

pub fn Share.direct(self) -> Int { @amount + @benefits }

pub fn spread(cost: Cost, span: Span, raises: [Raise], benefits_rate: Percent) -> List<Share> {
  proved require span.from < span.to
  claim if succeeds { result.size == span.size() }
  claim if succeeds {
    every at in 0..result.size { result[at].month == span.from + at }
  }

  claim if succeeds {
    every share in result { share.amount >= 0 and share.benefits >= 0 }
  }

  // A total is a sum that's already settled, so no raise changes it.
  prices = raised_prices(cost, span, if cost.basis == :total { [] } else { raises })
  amounts = monthly_amounts(cost, prices)
  unraised = monthly_amounts(cost, List.filled(prices.size, cost.price.units))
  benefits = money.shares(amounts.map(amount => amount * benefits_rate.units), money.whole)

  List.filled_by(prices.size, at => Share {
    month: span.from + at,
    price: prices[at],
    amount: amounts[at],
    unraised: unraised[at],
    benefits: benefits[at],
  })
}

// The price in each month of the span. A price is quoted before any of the raises, so one that
// comes before the line begins counts too. Each compounds, and is rounded to the cent as payroll
// does.
fn raised_prices(cost: Cost, span: Span, raises: [Raise]) -> List<Int> {
  proved require span.from < span.to
  claim if succeeds {
    result.size == span.size() and every price in result { price >= 0 }
  }

  earliest: Int = raises.map(raise => raise.from).min() else span.from
  var prices = List<Int>(), price = within_limit(cost.price.units, cost.quantity)
  for month in min(earliest, span.from)..span.to {
    for raise in raises {
      if raise.falls_in(month) {
        price = within_limit(price + money.percent_of(price, raise.rate), cost.quantity)
      }
    }

    if month >= span.from { prices.push(price) }
  }

  prices
}

fn within_limit(price: Int, quantity: Quantity) -> Int {
  if price > money.max_cents or price * quantity.top > money.max_cents * quantity.bottom {
    fail TooLarge {}
  }

  price
}

fn monthly_amounts(cost: Cost, prices: [Int]) -> List<Int> {
  proved require prices.size > 0 and every price in prices { price >= 0 }
  claim result.size == prices.size and every amount in result { amount >= 0 }

  months_per_price = match cost.basis {
    :yearly => 12
    :monthly | :repeated => 1
    :total => prices.size
  }

  due = List.filled_by(prices.size, at => {
    if cost.basis == :repeated and at % 12 != 0 { 0 } else { prices[at] * cost.quantity.top }
  })

  money.shares(due, cost.quantity.bottom * months_per_price)
}
