// A line's price, and the words round it that say what it's the price of.
import ../rules/costing { Basis }
import ../rules/money { Dollars }
import ./numbers { Found }
import ./words { Words, is_numeral }

// Whether a price is for each of several things, or for all of them. "At $900" only implies
// that it's for each.
pub type Scope = for_each | implied_each | for_all | unsaid

pub data Price {
  amount: Dollars,
  scope: Scope = :unsaid,
  basis: Basis? = none,
  unit: Text? = none,
  // Whether "total" or "subtotal" comes anywhere before it.
  follows_total: Bool = false,
}

const per = "per|/|a|an|each|every"

// Reads the first amount that's plainly money, as $52,000, 52k and 300 dollars are.
pub fn read_price(edit words: Words) -> Price? {
  for at in 0..words.size() {
    if money_at(words, at) is some(found) { return take_price(edit words, at, found) }
  }

  none
}

// Reads a number with no dollar sign, once the dates and the percentages have been taken.
pub fn read_bare_price(edit words: Words) -> Price? {
  for at in reverse 0..words.size() {
    found = amount_at(words, at) else continue
    is_clear = words.at(at).has(',') or words.is_one_of(at - 1, "at|@|x|:")
    if is_clear or (at > 0 and found.value >= 100) { return take_price(edit words, at, found) }
  }

  none
}

// Finds a basis anywhere in the line, as in "annual license, $900".
pub fn read_basis(edit words: Words) -> Basis? {
  for at in 0..words.size() {
    found = basis_at(words, at) else continue
    words.mark(at, found.end, :price)
    return found.value
  }

  none
}

fn money_at(words: Words, at: Int) -> Found<Dollars>? {
  if words.phrase(at, "us $|$|usd") is some(next) { return amount_at(words, next) }

  // The price in "year 2 grand total $9,000" isn't two grand.
  if words.is_one_of(at + 1, "grand total")
      and any later in at..words.size() { words.is_one_of(later, "$|usd") } {
    return none
  }

  found = try amount_at(words, at)
  if words.phrase(found.end, "dollars|usd") is some(end) { return Found { ..found, end } }
  if found.end > at + 1 and words.at(at + 1) != "m" { found } else { none }
}

fn amount_at(words: Words, at: Int) -> Found<Dollars>? {
  if not is_numeral(words.at(at)) { return none }
  (places, end) = if words.phrase(at + 1, "k|thousand|grand") is some(next) {
    (5, next)
  } else if words.phrase(at + 1, "m|million") is some(next) {
    (8, next)
  } else {
    (2, at + 1)
  }

  // Moving the decimal point in the text keeps the amount exact.
  digits = words.at(at).replace(",", "")
  (whole, decimals) = digits.cut('.')
  fraction = decimals else ""
  if fraction.size > places { return none }
  Found { value: try money.dollars_of(try "{whole}{fraction.pad_end(places, '0')}".to_int()), end }
}

fn take_price(edit words: Words, from: Int, amount: Found<Dollars>) -> Price {
  var price = Price { amount: amount.value }, end = amount.end
  if words.is_one_of(from - 1, "at|@") { price.scope = :implied_each }
  if words.at(from - 1) == "x" or words.at(end) == "x" { price.scope = :for_each }
  if words.is_one_of(from - 1, "totaling|totalling|total") { price.scope = :for_all }
  price.follows_total = any at in 0..from { singular(words.spelling(at)) is "total" | "subtotal" }
  while price.take_qualifier(words, end) is some(next) { end = next }

  // A budget has no credits, and dropping a minus sign would turn one into a cost.
  is_negative =
    words.at(from - 1) == "-" and words.is_joined(from) and not words.is_joined(from - 1)
  if is_negative { words.mark(from - 1, from, :unused) }
  mark_currency(edit words, from, end)
  words.mark(if words.at(from - 1) == "x" { from - 1 } else { from }, end, :price)
  price
}

const currencies = "cad|aud|nzd|sgd|hkd|mxn|brl|chf|sek|nok|dkk|jpy|cny|rmb|inr|krw|zar|ils|"
  + "canadian|australian|yen|yuan|rupees|pesos|francs"

// Beside the name, another currency would pass for a part of it. So would the "NZ" of "NZ$".
fn mark_currency(edit words: Words, from: Int, end: Int) {
  is_prefix =
    words.is_joined(from) and words.is_unread_word(from - 1) and words.at(from - 1).size <= 3
  if (is_prefix and not words.is_one_of(from - 1, "at|x"))
      or words.is_one_of(from - 1, currencies) {
    words.mark(from - 1, from, :unused)
  }

  if words.is_one_of(end, currencies) { words.mark(end, end + 1, :unused) }
}

// Takes one of the phrases after an amount, as in "$900 each per year".
fn Price.take_qualifier(edit self, words: Words, at: Int) -> Int? {
  if @basis is none and basis_at(words, at) is some(found) {
    @basis = found.value
    if found.value == :total and @scope == :unsaid { @scope = :for_all }
    return found.end
  }

  if words.phrase(at, per) is some(next) and is_unit(words, at, next) {
    @scope = :for_each
    if @unit is not none { return none }
    @unit = singular(words.at(next))
    return next + 1
  }

  if words.at(at) == "each" and words.is_one_of(at + 1, months_and_seasons) { return none }
  end = try words.phrase(at, "each|apiece|ea")
  @scope = :for_each
  end
}

pub const months_and_seasons =
  "january|february|march|april|may|june|july|august|september|october|"
    + "november|december|jan|feb|mar|apr|jun|jul|aug|sep|sept|oct|nov|dec|spring|summer|fall|autumn"

// Anything can follow "per", but "a" and "each" have too many other uses.
fn is_unit(words: Words, per_at: Int, at: Int) -> Bool {
  word = singular(words.at(at))
  if times_a_year(word) is not none or word == "hour" or word == "day" { return true }
  words.is_one_of(per_at, "per|/") and not word.is_empty() and word[0] is 'a'..='z'
}

pub fn singular(word: Str) -> Text {
  match word {
    "hr" | "hrs" | "h" => "hour"
    "wk" | "wks" => "week"
    "people" => "person"
    else => word.trim_suffix("s")
  }
}

// How often a price is paid, if it's by one of these.
pub table times_a_year(unit: Str) -> Int? {
  "week"               => 52
  "quarter"            => 4
  "semester" or "term" => 2
  else                 => none
}

fn basis_at(words: Words, at: Int) -> Found<Basis>? {
  if words.phrase(at, per) is some(next) {
    if words.phrase(next, "year|yr|y|annum") is some(end) { return Found { value: :yearly, end } }
    if words.phrase(next, "month|mo") is some(end) { return Found { value: :monthly, end } }
  }

  if words.phrase(at, "once a year") is some(end) { return Found { value: :repeated, end } }
  if words.phrase(at, "annually|annual|yearly") is some(end) {
    return Found { value: :yearly, end }
  }

  if words.phrase(at, "monthly") is some(end) { return Found { value: :monthly, end } }
  Found {
    value: :total,
    end: try words.phrase(at, "in total|total|in all|altogether|one time|one off"),
  }
}

fn price(text: Str) -> Price? {
  var words = Words(text)
  read_price(edit words)
}

expect price(each("$52,000", "52k", "$52K.", "USD 52000", "$0.052 million", "52,000 dollars"))
  == Price { amount: 52_000 }

expect price("$18.5")?.amount == some(18.50) and price("$1.2M")?.amount == some(1_200_000)

expect price(each("$900/yr", "$900 a year", "$900 annually", "$900 each year"))
  == Price { amount: 900, basis: :yearly }

expect price("$900 each per month") == Price { amount: 900, scope: :for_each, basis: :monthly }
expect price("$18 an hour") == Price { amount: 18, scope: :for_each, unit: "hour" }

expect price("year 2 grand total $900")
  == Price { amount: 900, scope: :for_all, follows_total: true }

expect price("2 grand total")?.amount == some(2_000)
expect price("$900 each October") == Price { amount: 900 }
expect price(each("$1.005", "$2,000,000,000", "$99999999999999999999", "$", "a 5m cable")) is none
