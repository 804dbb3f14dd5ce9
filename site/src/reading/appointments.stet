// The words that say how many months a salary is for. They're read before the dates, which would
// take "nine-month" for a length of time.
import ../rules/costing { Basis }
import ../rules/seasons { Appointment }
import ./dates
import ./numbers { Found }
import ./prices { Price }
import ./words { Words, is_numeral }

// "12-month contract" could be about the job and not its pay, unless the line has months of effort.
// A bare "9 month" could be in any case.
pub type Certainty = sure | sure_beside_effort | unsure

pub data FoundAppointment { value: Appointment, from: Int, to: Int, certainty: Certainty }

const nine = "nine month|9 month|9 mo|academic year"
const twelve = "twelve month|12 month|12 mo"

const salary = "salary|salaries"
const pay = "base|pay|stipend|stipends"
const post = "appointment|appointments|contract|basis"

// It may be said twice, as in "academic-year (9-month) salary", and neither is a length of time.
// `basis` is what the price is for, once the line is known to be a salary.
pub fn read_appointment(
  edit words: Words,
  edit price: Price?,
  is_for_people: Bool,
  basis: Basis?,
) -> FoundAppointment? {
  if is_for_people and edit price is some(given) {
    if read_academic_year(edit words, edit given) is some(by_the_year) { return by_the_year }
  }

  found = try take_appointment(edit words, is_for_people, basis)
  while take_appointment(edit words, is_for_people, basis) is some(other) {
    if other.value != found.value { words.mark(other.from, other.to, :unused) }
  }

  found
}

// Unless the line is for people, it has to say "salary", since a lease has months too.
fn take_appointment(edit words: Words, is_for_people: Bool, basis: Basis?) -> FoundAppointment? {
  for at in 0..words.size() {
    found = months_at(words, at) else continue
    from = lead_start(words, at)
    noun = noun_after(words, found.end, salary)
      else if is_for_people { noun_after(words, found.end, pay) } else { none }
    if noun is some((noun_at, noun_end)) {
      words.mark(from, found.end, :price)
      words.mark(noun_at, noun_end, :price)
      return FoundAppointment { value: found.value, from, to: found.end, certainty: :sure }
    }

    to = words.past(found.end, post)
    is_plain = is_for_people and (to > found.end or stands_alone(words, at, to))
    is_bare = is_singular(words, at)
      and follows_name_or_price(words, at, basis)
      and not has_a_noun(words, to)
    if not is_plain and not is_bare { continue }
    certainty: Certainty = if take_salary_word(edit words) and is_plain {
      :sure
    } else if is_plain and (to > found.end or not is_bare) {
      :sure_beside_effort
    } else {
      :unsure
    }

    words.mark(from, to, :price)
    return FoundAppointment { value: found.value, from, to, certainty }
  }

  none
}

// In "$117,000 per academic year", it's not a price for each academic.
fn read_academic_year(edit words: Words, edit price: Price) -> FoundAppointment? {
  if price.unit != some("academic") or price.basis is not none { return none }
  for at in 2..=words.size() {
    if words.role(at - 1) != some(:price) or words.spelling(at - 1) != "academic" { continue }
    to = try words.phrase(words.past_hyphen(at), "year|yr")
    words.mark(at, to, :price)
    _ = take_salary_word(edit words)
    (price.unit, price.scope) = (none, :unsaid)
    return FoundAppointment { value: :nine_months, from: at - 2, to, certainty: :sure }
  }

  none
}

pub fn months_at(words: Words, at: Int) -> Found<Appointment>? {
  if words.phrase(at, nine) is some(end) {
    return Found { value: :nine_months, end: words.past(end, "academic year|academic") }
  }

  end = try words.phrase(at, twelve)
  Found { value: :twelve_months, end: words.past(end, "calendar year|calendar") }
}

// Where "on a nine-month salary" begins.
fn lead_start(words: Words, position: Int) -> Int {
  for at in position - 3..position {
    if words.phrase(at, "based on an|based on a|based on|on an|on a|on") == position { return at }
  }

  position
}

// The place of the noun, which may be a word or two on, as in "9-month faculty salary".
fn noun_after(words: Words, from: Int, nouns: Str) -> (Int, Int)? {
  var at = from
  for _ in 0..3 {
    end = words.past(words.past(at, "institutional"), "base")
    if (words.phrase(end, nouns) else words.phrase(at, nouns)) is some(to) { return (at, to) }
    if not words.is_unread_word(at) or words.is_one_of(at, "at|on|with|for|of|in|and|to") { break }
    at = words.past_hyphen(at + 1)
  }

  none
}

// As in "$117,000 (9-month)", but not "for a 12-month term" or "the first academic year".
fn stands_alone(words: Words, from: Int, to: Int) -> Bool {
  is_an_adjective = words.at(from) == "academic" or words.at(from + 1) == "-"
  is_led = words.is_unread_word(from - 1) and not words.is_one_of(from - 1, salary)
  is_an_adjective and not is_led and (not words.is_unread_word(to) or words.is_one_of(to, "at|in"))
}

// Whether a length of time could have been meant as the appointment, as in "$60,000/yr, 9 months".
pub fn may_be_an_appointment(words: Words, at: Int, basis: Basis?) -> Bool {
  length = dates.length_at(words, at) else return false
  basis is not none
    and length.value is 9 | 12
    and words.at(length.end - 1).starts_with("mo")
    and (is_singular(words, at) or follows_name_or_price(words, at, basis))
}

// As "9-month" and "9 month" are, but not "9 months", or "9 mo", which may be short for that.
fn is_singular(words: Words, at: Int) -> Bool {
  months_at(words, at) is not none and words.is_one_of(at + 1, "-|month")
}

// After one of these, months say when or for how long.
const time_leads = "for|over|lasting|a|an|the|of|in|at|about|around|roughly|approx|only|just|first|"
  + "last|final|next|another|further|every|each|after|within|until|till|to|through|by|from|"
  + "starting|starts|beginning|begins"

// Whether some months come after a salary's name or its yearly price, and nothing leads up to them.
fn follows_name_or_price(words: Words, at: Int, basis: Basis?) -> Bool {
  before = if words.at(at - 1) == "-" and words.is_joined(at) { at - 2 } else { at - 1 }
  is_led = words.is_one_of(before, time_leads) or numbers.whole_at(words, before) is not none
  has_price = any earlier in 0..at { words.role(earlier) == some(:price) }
  at > 0 and not is_led and (basis is some(:yearly) or (basis is not none and not has_price))
}

const not_nouns = "at|for|in|on|with|and|plus|from|starting|starts|beginning|begins|until|through|"
  + "throughout|each|every|year|years|yr|y|fy|full|half|quarter"

// As in "a 12-month postdoc", but not "co-PI 9-month half-time".
fn has_a_noun(words: Words, at: Int) -> Bool {
  words.is_unread_word(at) and not is_numeral(words.at(at)) and not words.is_one_of(at, not_nouns)
}

fn take_salary_word(edit words: Words) -> Bool {
  for at in 0..words.size() {
    if words.is_one_of(at, salary) and words.at(at - 1) != "summer" {
      words.mark(at, at + 1, :price)
      return true
    }
  }

  false
}
