// Percentages and fractions. Some are the share of a cost that's asked for, as in "half a nurse".
// Others are rates, as in "fringe 30%", or say when, as in "the third quarter", and never scale a
// price.
import ../rules/quantity { Quantity }
import ./numbers { Found }
import ./prices
import ./words { Words, is_numeral }

// Some of a person's time or of a price, and any guess that it took to read it.
pub data Share { value: Quantity, kind: ShareKind, from: Int, to: Int, doubt: Text? }

pub type ShareKind = of_time | of_price

// Reads "half a", "50%", "0.25 FTE" or "full-time", once the rates have been marked.
pub fn read_share(edit words: Words, price_unit: Text? = none) -> Share? {
  var at = 0
  while at < words.size() {
    found = share_at(words, at) else {
      // This passes over the whole of "one and a half", which is a count.
      at = numbers.number_at(words, at)?.end else (at + 1)
      continue
    }

    // With a price by the quarter, "three quarters" is a count.
    if price_unit == prices.singular(words.at(found.end - 1))
        and not words.is_one_of(found.end, of_a_person) {
      at = found.end
      continue
    }

    if is_other_fraction(words, at, found.end) {
      words.mark(at, found.end, :unused)
      continue
    }

    doubt: Text? = if is_settled(words, found.end) {
      none
    } else {
      "I took “{words.original(at, found.end)}” as the share of the cost that the grant pays."
    }

    kind: ShareKind = if is_of_price(words, found.end) { :of_price } else { :of_time }
    to = words.past(words.past(found.end, of_a_person), "of an|of a|an|a")
    words.mark(at, to, :quantity)
    return Share { value: found.value, kind, from: at, to, doubt }
  }

  none
}

const of_a_person = "- time|time|fte|effort"

// What's found stops short of "time" or "FTE".
fn share_at(words: Words, at: Int) -> Found<Quantity>? {
  if words.is_one_of(at, "full time|fulltime") { return Found { value: quantity.one, end: at + 1 } }
  fraction = numbers.fraction_at(words, at)
  number = numbers.number_at(words, at) else return fraction
  if words.at(number.end) == "fte" { return number }
  if words.phrase(number.end, numbers.percent) is some(end) {
    return Found { value: try quantity.fraction(number.value.top, 100 * number.value.bottom), end }
  }

  // "1½" is more than one, and isn't one half.
  if number.value.bottom == 1 { fraction } else { none }
}

// Whether the words after a share say what it's a share of.
fn is_settled(words: Words, end: Int) -> Bool {
  words.spelling(end - 1) == "fulltime"
    or words.is_one_of(end, of_a_person)
    or words.is_one_of(end, "of an|of a")
    or (words.spelling(end - 1) == "half" and words.is_one_of(end, "an|a"))
    or is_of_price(words, end)
}

fn is_of_price(words: Words, end: Int) -> Bool {
  words.at(end) == "of" and (words.role(end + 1) == some(:price) or is_numeral(words.at(end + 1)))
}

const places = "first|second|third|fourth|fifth|1st|2nd|3rd|4th|last|final|latter|later|early|next"
const times = "way|day|week|month|quarter|semester|year|the way|the project|the grant"

// Whether a fraction is of a time, as in "the second half", or is added or taken off, as in "and a
// half" or "a third off".
fn is_other_fraction(words: Words, from: Int, to: Int) -> Bool {
  if words.is_one_of(to, of_a_person) or numbers.percentage_end(words, from) is not none {
    return false
  }

  is_of = words.at(to) == "of"
  next = words.past(words.past_hyphen(words.past(to, "of")), "a")
  if words.is_one_of(from - 1, places)
      or words.is_one_of(next, times)
      or (is_of and words.role(to + 1) == some(:timing)) {
    return true
  }

  if is_settled(words, to) { return false }
  is_of_something = is_of or (words.is_one_of(from, "a|one") and words.is_unread_word(to))
  words.at(from - 1) == "and"
    or is_called_a_rate(words, from, to)
    or (words.is_one_of(to - 1, "quarter|quarters") and not is_of_something)
}

// Marks the rates as unused, so that none is taken for a share, a count or a price.
pub fn mark_rates(edit words: Words) {
  var at = 0, has_name = false, follows_price = false
  while at < words.size() {
    // In "$60,000 for a 50% postdoc", the name is still to come.
    if words.is_unread_word(at) { has_name = true }
    if words.role(at) == some(:price) and has_name { follows_price = true }
    if numbers.percentage_end(words, at) is some(end) {
      if is_rate(words, at, end, follows_price) { mark_rate(edit words, at, end) }
      at = end
    } else {
      if is_bare_rate(words, at) { words.mark(at, at + 1, :unused) }
      at += 1
    }
  }
}

// In "rising 5% a year" or "annual raise of 3%", it isn't the price that's for a year.
fn mark_rate(edit words: Words, from: Int, to: Int) {
  for at in label_start(words, from)..from {
    if words.is_one_of(at, "annual|yearly") and words.is_one_of(at + 1, rate_words) {
      words.mark(at, at + 1, :unused)
    }
  }

  words.mark(from, words.past(to, yearly), :unused)
}

const rate_words = "fringe|fringes|benefits|benefit|fica|retirement|overhead|indirect|indirects|"
  + "idc|f & a|raise|raises|rise|rises|rising|climbing|increase|increases|increasing|growth|"
  + "growing|inflation|cola|escalation|escalator|escalating|uplift|merit|bump|bonus|discount|"
  + "discounted|rebate|reduction|off|tax|taxes|vat|surcharge|markup|contingency|extra|more|higher"

const yearly = "annually|annual|yearly|a year|per year|each year|every year|per annum|/ year|/ yr"
const rate_leads = "plus|+|less|minus|up|down"

// There's no end to the names for rates. So after the price, a percentage is only a share if a word
// beside it says so, or it has none beside it but small ones.
const share_words = "share|portion|appointment|position|effort|time|fte|commitment|committed|"
  + "dedicated|devoted|allocated|charged|paid|funded|covered|supported|requested|working|works|"
  + "we pay"

const small_words = "salary|base|stipend|pay|cost|this|the|her|his|their|my|our|only|is|at|x|of|on|"
  + "to|by|for|from|about|around|roughly|grant|project|award"

fn is_rate(words: Words, from: Int, to: Int, follows_price: Bool) -> Bool {
  // A range of percentages is no one share either.
  if share_at(words, from)?.end != to { return true }
  if is_settled(words, to) { return false }
  if is_called_a_rate(words, from, to) { return true }

  (first, last) = (clause_start(words, from), clause_end(words, to))
  follows_price
    and not has_one_of(words, first, last, share_words)
    and any at in first..last { not (from <= at < to or words.is_one_of(at, small_words)) }
}

fn is_called_a_rate(words: Words, from: Int, to: Int) -> Bool {
  words.is_one_of(if words.at(from - 1) == "by" { from - 2 } else { from - 1 }, rate_leads)
    or has_one_of(words, label_start(words, from), clause_end(words, to), rate_words)
}

fn has_one_of(words: Words, from: Int, to: Int, phrases: Str) -> Bool {
  any at in from..to { words.is_one_of(at, phrases) }
}

// Where the words before a figure begin, as in "fringe rate of 30%" or "fringe: 30%".
fn label_start(words: Words, position: Int) -> Int {
  clause_start(
    words,
    if words.is_one_of(position - 1, ":|=|(|,") { position - 1 } else { position },
  )
}

// As in "fringe 0.3" or "overhead 54.5".
fn is_bare_rate(words: Words, at: Int) -> Bool {
  number = numbers.number_at(words, at)?.value else return false
  words.is_one_of(at - 1, rate_words) and number.bottom > 1 and number.top < 100 * number.bottom
}

fn clause_start(words: Words, position: Int) -> Int {
  var at = position
  while is_in_clause(words, at - 1) { at -= 1 }
  at
}

fn clause_end(words: Words, position: Int) -> Int {
  var at = position
  while is_in_clause(words, at) { at += 1 }
  at
}

fn is_in_clause(words: Words, at: Int) -> Bool {
  words.at(at) == "&"
    or (words.is_unread_word(at) and not words.is_one_of(at, "plus|with|and|including"))
}
