// How many of a thing, or how much of a person. It's a fraction, so that a third of $60,000 is
// exactly $20,000.

const max_top = 1_000_000
const max_bottom = 10_000

type Top = Int where 1 <= it <= max_top
type Bottom = Int where 1 <= it <= max_bottom
type FourPlaces = Decimal(4)

pub type Quantity { pub readonly top: Top, pub readonly bottom: Bottom }

pub const one = Quantity { top: 1, bottom: 1 }

// Gives the fraction in its lowest terms, or none if it's zero, or too large or too fine to hold.
pub fn fraction(top: Int, bottom: Int) -> Quantity? {
  claim if result is some(found) { found.top * bottom == top * found.bottom }
  claim if 1 <= top <= max_top and 1 <= bottom <= max_bottom { result is not none }

  if top <= 0 or bottom <= 0 { return none }
  common = greatest_common_divisor(top, bottom)
  Quantity { top: try Top.of(top / common), bottom: try Bottom.of(bottom / common) }
}

fn greatest_common_divisor(a: Int, b: Int) -> Int {
  proved require a > 0 and b >= 0
  claim result > 0 and a % result == 0 and b % result == 0

  if b == 0 { a } else { greatest_common_divisor(b, a % b) }
}

pub fn Quantity.times(self, other: Quantity) -> Quantity? {
  fraction(@top * other.top, @bottom * other.bottom)
}

pub Quantity is Shown, FromText {
  misfit = "must be a number above zero, such as 2, 0.5 or 1/3"

  fn text(self) -> Text {
    if max_bottom % @bottom != 0 { return "{@top}/{@bottom}" }
    FourPlaces.units(@top * (max_bottom / @bottom)).text().without_trailing_zeros()
  }

  fn read(text: Str) -> Quantity? {
    (top, bottom) = text.cut('/')
    if bottom is some(below) {
      return fraction(try top.trim().to_int(), try below.trim().to_int())
    }

    fraction((try FourPlaces.read(top)).units, max_bottom)
  }
}

fn respelled(text: Str) -> Text? { Quantity.read(text).map(quantity => "{quantity}") }

expect respelled("2/4") == "0.5" and respelled("2 / 6") == "1/3" and respelled("20.0") == "20"
expect respelled(each("0", "-1", "1/0", "", "half", "1000001", "0.00001")) is none

test "a quantity reads back as it's written" (top: Top, bottom: Bottom) {
  quantity = fraction(top, bottom) else panic("both parts are in range")
  expect Quantity.read("{quantity}") == quantity
}
