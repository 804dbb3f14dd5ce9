// Numbers as people write them: 18, eighteen, 1.5, 1/2, two and a half.
import ../rules/quantity { Quantity }
import ./words { Words, is_numeral }

// Something that was read, and the position of the word after it.
pub data Found<T> { value: T, end: Int }

const small: List<Text> = [
  "one", "two", "three", "four", "five", "six", "seven", "eight", "nine", "ten", "eleven", "twelve",
  "thirteen", "fourteen", "fifteen", "sixteen", "seventeen", "eighteen", "nineteen",
]

const tens: List<Text> = [
  "twenty", "thirty", "forty", "fifty", "sixty", "seventy", "eighty", "ninety",
]

table written_fraction(word: Str) -> (Int, Int)? {
  "half" or "½"                  => (1, 2)
  "third" or "thirds" or "⅓"     => (1, 3)
  "⅔"                            => (2, 3)
  "quarter" or "quarters" or "¼" => (1, 4)
  "¾"                            => (3, 4)
  "fifth" or "fifths"            => (1, 5)
  "tenth" or "tenths"            => (1, 10)
  else                           => none
}

pub fn whole_at(words: Words, at: Int) -> Found<Int>? {
  word = words.at(at)
  if small.find_where(name => name == word) is some(index) {
    return Found { value: Int(index) + 1, end: at + 1 }
  }

  if tens.find_where(name => name == word) is some(index) {
    next = words.past_hyphen(at + 1)
    units = small[..9].find_where(name => name == words.at(next))
      else return Found { value: 20 + 10 * index, end: at + 1 }
    return Found { value: 21 + 10 * index + units, end: next + 1 }
  }

  digits = word.replace(",", "")
  if digits.size > 9 { return none }
  Found { value: try digits.parse_digits(10).map(number => Int(number)), end: at + 1 }
}

// A fraction of something, as in "half", "a third", "two thirds" or "1/2".
pub fn fraction_at(words: Words, at: Int) -> Found<Quantity>? {
  count = whole_at(words, at)
  if count is some(top) and words.at(top.end) == "/" {
    bottom = try whole_at(words, top.end + 1)
    return Found { value: try quantity.fraction(top.value, bottom.value), end: bottom.end }
  }

  lead_end = count?.end else words.past(at, "a")
  name_at = if lead_end > at { words.past_hyphen(lead_end) } else { at }

  // "Two half-time aides" are two people, and are read as a count and then a fraction.
  name = words.at(name_at)
  if count is some(top) and top.value > 1 and not name.ends_with("s") and name != "quarter" {
    return none
  }

  (top, bottom) = try written_fraction(name)
  Found { value: try quantity.fraction(top * (count?.value else 1), bottom), end: name_at + 1 }
}

// A whole number or a decimal, perhaps with a fraction, as in "two and a half" or "1 1/2".
pub fn number_at(words: Words, at: Int) -> Found<Quantity>? {
  whole = whole_at(words, at) else {
    if not words.at(at).has('.') { return none }
    return Found { value: try Quantity.read("0" + words.at(at).replace(",", "")), end: at + 1 }
  }

  if added_fraction_at(words, whole.end) is some(part) {
    top = whole.value * part.value.bottom + part.value.top
    return Found { value: try quantity.fraction(top, part.value.bottom), end: part.end }
  }

  Found { value: try quantity.fraction(whole.value, 1), end: whole.end }
}

// With no "and", a fraction has to be in figures, and "2 1/2-time aides" are two people.
fn added_fraction_at(words: Words, at: Int) -> Found<Quantity>? {
  if words.phrase(words.past_hyphen(at), "and") is some(next) {
    return fraction_at(words, words.past_hyphen(next))
  }

  if not words.is_one_of(at, "½|⅓|⅔|¼|¾") and words.at(at + 1) != "/" { return none }
  found = try fraction_at(words, at)
  if words.is_one_of(found.end, "- time|time") { none } else { found }
}

pub const percent = "%|percent|per cent|pct"

// Where a percentage ends, even one that's no quantity, as "0%" and "3-5%" aren't.
pub fn percentage_end(words: Words, at: Int) -> Int? {
  end = try figure_end(words, at)
  is_range = words.at(end) == "to" or (words.at(end) == "-" and words.is_joined(end))
  words.phrase(if is_range { try figure_end(words, end + 1) } else { end }, percent)
}

fn figure_end(words: Words, at: Int) -> Int? {
  if number_at(words, at) is some(found) { return found.end }
  if is_numeral(words.at(at)) { at + 1 } else { none }
}

fn number(text: Str) -> Text? { number_at(Words(text), 0).map(found => "{found.value}") }

fn fraction(text: Str) -> Text? { fraction_at(Words(text), 0).map(found => "{found.value}") }

expect number("eighteen") == "18"
  and number("twenty-four") == "24"
  and number("thirty days") == "30"

expect number("1,200") == "1200" and number(".5") == "0.5" and number("two and a half") == "2.5"
expect number(each("0", "1.2.3", "99999999999999999999", "many")) is none

expect fraction("half") == "0.5"
  and fraction("a third") == "1/3"
  and fraction("two-thirds") == "2/3"

expect fraction("3/4") == "0.75" and fraction("three-quarter time") == "0.75"
expect fraction(each("two half-time aides", "1/0", "2")) is none
