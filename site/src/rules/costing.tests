import ./months { month }
import ./quantity
import ./seasons { Season }
import ./timing { MonthCount }

const july_raise = Raise { id: 1, from: month(2027, 7), rate: 3, is_yearly: true }

fn cost(how_many: Str, price: Dollars, basis: Basis) -> Cost {
  Cost {
    quantity: Quantity.read(how_many) else panic("not a quantity"),
    price,
    basis,
    quoted_as_of: none,
  }
}

fn from_march(count: Int) -> Span { Span { from: month(2028, 3), to: month(2028, 3) + count } }

fn amounts(outlays: [Outlay]) -> List<Int> { outlays.map(outlay => outlay.amount) }

test "half a technician for eighteen months gets three raises, one of them before starting" {
  outlays = spread(cost("0.5", 52_000, :yearly), from_march(18), [july_raise], 32)
  expect outlays.map(outlay => outlay.price)
    == List.filled(4, 5_356_000) + List.filled(12, 5_516_680) + List.filled(2, 5_682_180)

  // 8,926.67 + 27,583.40 + 4,735.15, and 32% of that.
  expect amounts(outlays).sum() == 4_124_522
  expect outlays.sum(outlay => outlay.benefits) == 1_319_847
  expect outlays.sum(outlay => outlay.unraised) == 3_900_000
}

test "a raise that isn't yearly comes once, and raises apply in date order" {
  once = Raise { id: 2, from: month(2028, 4), rate: 10, is_yearly: false }
  outlays = spread(cost("1", 100, :monthly), from_march(15), [once, july_raise], 0)
  expect amounts(outlays) == [10_300] + List.filled(3, 11_330) + List.filled(11, 11_670)
}

test "a total is spread evenly, and gets no raise" {
  expect amounts(spread(cost("2", 50, :total), from_march(3), [july_raise], 0))
    == [3_333, 3_334, 3_333]
}

test "a repeated cost is paid in full every twelfth month" {
  outlays = spread(cost("1", 2_500, :repeated), from_march(25), [], 0)
  expect outlays.filter(outlay => outlay.amount > 0).map(outlay => (outlay.month, outlay.amount))
    == [2028, 2029, 2030].map(year => (Int(month(year, 3)), 250_000))
}

test "a third of a salary is exact" {
  expect amounts(spread(cost("1/3", 60_000, :yearly), from_march(12), [], 0)).sum() == 2_000_000
}

test "an absurd price is refused rather than overflowing" {
  runaway = Raise { id: 1, from: month(2000, 1), rate: 200, is_yearly: true }
  expect spread(cost("1", 52_000, :yearly), from_march(1), [runaway], 0) fails TooLarge {}
  expect spread(cost("1000000", 1_000_000_000, :total), from_march(1), [], 0) fails TooLarge {}
  expect spread(cost("1", 1_000_000_000, :monthly), from_march(120), [], 200).size == 120
}

test "spreading a total loses no cent" (price: Dollars, count: MonthCount) {
  expect amounts(spread(cost("1", price, :total), from_march(count), [], 0)).sum() == price.units
}

test "any twelve months in a row pay exactly a year's salary" (price: Dollars) {
  paid = amounts(spread(cost("1", price, :yearly), from_march(30), [], 0))
  for first in 0..=18 { expect paid[first..first + 12].sum() == price.units }
}

fn effort_at(price: Dollars, count: Str, season: Season) -> Cost {
  Cost {
    ..cost("1", price, :yearly),
    appointment: :nine_months,
    effort: Effort { season, months: Quantity.read(count) else panic("not a quantity") },
  }
}

test "summer months of a nine-month salary are ninths, and are paid each summer" {
  // The line ends in June, so its short last year has one of the three.
  expect amounts(spread(effort_at(90_000, "1.5", :summer), from_march(16), [], 0))
    == [0, 0, 0] + List.filled(3, 500_000) + List.filled(9, 0) + [500_000]
}

test "a line that's under a year has all its effort in the months that it has, if that fits" {
  (count, july) = each(("1.5", 750_000), ("2", 1_000_000), ("3", 1_000_000))
  expect amounts(spread(effort_at(90_000, count, :summer), from_march(5), [], 0))
    == [0, 0, 0, july, july]
  expect amounts(spread(effort_at(90_000, count, :summer), from_march(3), [], 0)) == [0, 0, 0]
}

test "a share of a nine-month salary is that share of each academic month" {
  share = Cost { ..cost("0.25", 108_000, :yearly), appointment: :nine_months }
  paid = amounts(spread(share, from_march(12), [], 0))
  expect paid == List.filled(3, 300_000) + [0, 0, 0] + List.filled(6, 300_000)
  expect paid == amounts(spread(effort_at(108_000, "2.25", :academic), from_march(12), [], 0))
}

test "the finest effort at the largest price doesn't overflow" {
  finest = Cost {
    ..effort_at(1_000_000_000, "11.9999", :calendar),
    quantity: cost("0.9999", 1, :total).quantity,
  }

  expect amounts(spread(finest, from_march(12), [], 0)).sum() == 133_318_889_000
}

// A line's figures in whole dollars, twelve months at a time.
fn dollars_a_year(base: Cost, raises: [Raise], part: fn(Outlay) -> Int) -> List<Text> {
  outlays = spread(Cost { ..base, precision: :dollars }, from_march(36), raises, 28) catch _ {
    panic("the price is in range")
  }

  outlays.chunks(12).map(year => money.short_text(year.sum(part)))
}

test "in whole dollars, a single purchase goes to the nearest, and a half goes up" (
  price: Dollars,
) {
  bought = Cost { ..cost("1", price, :total), precision: :dollars }
  (dollars, cents) = (price.units / 100, price.units % 100)
  expect amounts(spread(bought, from_march(1), [], 0))
    == [100 * if cents < 50 { dollars } else { dollars + 1 }]
}

test "in whole dollars, halves don't pile up from year to year" {
  expect dollars_a_year(cost("1", 2_499.50, :repeated), [], outlay => outlay.amount)
    == ["$2,500", "$2,499", "$2,500"]
}

test "pay is rounded down if the nearest dollar would pass the salary cap" {
  // A month at the cap is $18,491.67, and a month's pay is $25,000.
  capped = Cost { ..effort_at(225_000, "1", :summer), is_pay: true, salary_cap: 221_900 }
  expect dollars_a_year(capped, [], outlay => outlay.amount) == ["$18,491", "$18,492", "$18,492"]
  expect dollars_a_year(capped, [], outlay => outlay.above_cap) == ["$6,509", "$6,508", "$6,508"]
  expect dollars_a_year(capped, [july_raise], outlay => outlay.amount - outlay.unraised)
    == ["$0", "$0", "$0"]
}

test "so is pay that's at the cap or just under it, and none of that is said to be above it" {
  near = Cost {
    ..effort_at(each(221_900, 221_899), "1", :summer),
    appointment: :twelve_months,
    is_pay: true,
    salary_cap: 221_900,
  }

  expect dollars_a_year(near, [], outlay => outlay.amount)[0] == "$18,491"
  expect dollars_a_year(near, [], outlay => outlay.above_cap) == ["$0", "$0", "$0"]
}

test "pay that's well under the cap goes to the nearest dollar" {
  under = Cost { ..effort_at(96_000, "1", :summer), is_pay: true, salary_cap: 221_900 }
  expect dollars_a_year(under, [], outlay => outlay.amount) == ["$10,667", "$10,666", "$10,667"]
}
