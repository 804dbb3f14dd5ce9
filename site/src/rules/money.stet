// Amounts and percentages, and the rounding that keeps every cent. What people enter is a Decimal,
// and what's worked out from it is a whole number of cents.
import ./exact_cost { rounded_to }

pub type TwoPlaces = Decimal(2)

pub type Dollars = TwoPlaces where 0 <= it <= 1_000_000_000, "Enter from $0 to $1,000,000,000."
pub type Percent = TwoPlaces where 0 <= it <= 200, "Enter a percentage from 0 to 200."

pub const max_cents = 100_000_000_000

// A Percent's units are hundredths of a percent, so it takes this many to make 100%.
pub const hundred_percent = 10_000

// What costs are worked out to. They're counted in cents either way, and go up in steps of so many.
pub table Precision | step: Int {
  cents             | 1
  dollars           | 100
}

pub fn dollars_of(cents: Int) -> Dollars? { Dollars.of(TwoPlaces.units(cents)) }

// Rounds to the nearest whole number, and a half upward.
pub fn rounded(top: Int, bottom: Int) -> Int {
  require top >= 0 and bottom > 0

  (top + bottom / 2) / bottom
}

pub fn percent_of(cents: Int, rate: Percent, precision: Precision) -> Int {
  require cents >= 0

  rounded(cents * rate.units, hundred_percent * precision.step) * precision.step
}

// Divides each of `tops` by `bottom`, and carries what's left of a cent on to the next. Rounding
// each by itself would make twelve months of a $52,000 salary come to $51,999.96.
pub fn divided(tops: [i128], bottom: Int) -> List<Int> {
  proved require bottom > 0 and every top in tops { top >= 0 }
  claim result.size == tops.size
  claim result.sum() == (tops.sum() + bottom / 2) / bottom
  claim every count in 0..=tops.size {
    result[..count].sum() == (tops[..count].sum() + bottom / 2) / bottom
  }

  claim every at in 0..tops.size { result[at] >= 0 }
  claim every at in 0..tops.size { tops[at] - bottom < result[at] * bottom < tops[at] + bottom }

  var parts = List<Int>(), carry = bottom / 2
  for at, top in tops {
    invariant 0 <= carry < bottom and parts.sum() * bottom + carry == tops[..at].sum() + bottom / 2
    invariant every count in 0..=at {
      parts[..count].sum() == (tops[..count].sum() + bottom / 2) / bottom
    }

    due = top + carry
    parts.push(Int(due / bottom))
    carry = Int(due % bottom)
  }

  parts
}

// A way to get to a whole dollar. `lift` is the cents that are added before the odd ones are
// dropped.
pub table Rounding  | lift: Int {
  down              | 0
  nearest_half_down | 49
  nearest_half_up   | 50
  up                | 99
}

pub fn Rounding.opposite(self) -> Rounding {
  match self {
    :down => :up
    :nearest_half_down => :nearest_half_up
    :nearest_half_up => :nearest_half_down
    :up => :down
  }
}

// Rounds the running total of some amounts, so any run of them adds up to less than a step from
// what it did. In cents, there's nothing to round.
pub fn Precision.carried(self, amounts: [Int], rounding: Rounding) -> List<Int> {
  claim result.size == amounts.size
  claim every count in 0..=amounts.size {
    result[..count].sum() == rounded_to(self, amounts[..count].sum(), rounding.lift)
  }

  claim every at in 0..amounts.size {
    if amounts[at] >= 0 { result[at] >= 0 }
  }

  if self == :cents { return amounts }
  lift = rounding.lift
  var parts = List<Int>(), carry = lift
  for at, amount in amounts {
    invariant 0 <= carry < @step and parts.sum() + carry == amounts[..at].sum() + lift
    invariant every count in 0..=at {
      parts[..count].sum() == rounded_to(self, amounts[..count].sum(), lift)
    }

    due = amount + carry
    carry = due.floor_mod(@step)
    parts.push(due - carry)
  }

  parts
}

// As in 1,234.50, for a table.
pub fn plain_text(cents: Int) -> Text {
  sign = if cents < 0 { "−" } else { "" }
  "{sign}{(cents.abs() / 100).with_commas()}.{(cents.abs() % 100).zero_pad(2)}"
}

// As in $1,234.50.
pub fn text(cents: Int) -> Text {
  if cents < 0 { "−${plain_text(-cents)}" } else { "${plain_text(cents)}" }
}

// As in $52,000, for a price, whose cents are only shown if it has some.
pub fn short_text(cents: Int) -> Text { text(cents).trim_suffix(".00") }

// Nothing is rounded as it's written, so a cost that had cents by mistake would show them.
pub fn Precision.trimmed(self, figure: Str) -> Text {
  if self == :dollars { figure.trim_suffix(".00") } else { figure }
}

// As in $1,234.00 or $1,234, for a cost.
pub fn Precision.cost_text(self, cents: Int) -> Text { @trimmed(text(cents)) }

// As in +$12.00 or +$12, for a difference.
pub fn Precision.signed_text(self, cents: Int) -> Text {
  if cents > 0 { "+{@cost_text(cents)}" } else { @cost_text(cents) }
}

pub fn percent_text(rate: Percent) -> Text { "{rate.text().without_trailing_zeros()}%" }

expect divided([100, 100, 100], 3) == [33, 34, 33]
expect divided(List.filled(12, i128(5_200_000)), 12).sum() == 5_200_000
expect Precision.dollars.carried([250, 250, 0, 249], :nearest_half_up) == [300, 200, 0, 200]
expect Precision.dollars.carried([199, 1], :down) == [100, 100]
expect percent_of(1_001, 50, :cents) == 501 and percent_of(10_100, 50, :dollars) == 5_100
expect text(123_456_705) == "$1,234,567.05" and text(-5) == "−$0.05"
expect short_text(5_200_000) == "$52,000" and short_text(1_850) == "$18.50"
expect Precision.cents.signed_text(1) == "+$0.01" and Precision.cents.signed_text(0) == "$0.00"
expect Precision.dollars.signed_text(100_000) == "+$1,000"
expect Precision.dollars.signed_text(0) == "$0" and Precision.dollars.signed_text(-100) == "−$1"
expect percent_text(52.5) == "52.5%" and percent_text(10) == "10%" and percent_text(0) == "0%"
