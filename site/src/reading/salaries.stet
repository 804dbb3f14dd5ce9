// The words that say how many months a salary is for. They're read before the dates, which would
// take "nine-month" for a length of time.
import ../rules/money { Dollars }
import ../rules/seasons { Appointment }
import ./numbers { Found }
import ./prices { Price }
import ./words { Words }

// `is_sure` is false if the words could be about the job and not its pay, as "12-month contract"
// is.
pub data FoundAppointment { value: Appointment, from: Int, to: Int, is_sure: Bool }

const nine = "nine month|9 month|9 mo|academic year"
const twelve = "twelve month|12 month|12 mo"

const salary = "salary|salaries"
const pay = "base|pay|stipend|stipends"
const post = "appointment|appointments|contract|basis"

// Nobody's salary is under $100 a month.
pub const least_yearly_salary: Dollars = 1_200

// Where the line says "salary", whatever that word was taken for.
pub fn mention(words: Words) -> Int? {
  for at in 0..words.size() {
    if words.spelling(at) is "salary" | "salaries" { return at }
  }

  none
}

// It may be said twice, as in "academic-year (9-month) salary", and neither is a length of time.
pub fn read_appointment(edit words: Words, is_for_a_person: Bool) -> FoundAppointment? {
  found = try take_appointment(edit words, is_for_a_person)
  while take_appointment(edit words, is_for_a_person) is some(other) {
    if other.value != found.value { words.mark(other.from, other.to, :unused) }
  }

  found
}

// Unless the line is for a person, it has to say "salary", since a lease has months too.
fn take_appointment(edit words: Words, is_for_a_person: Bool) -> FoundAppointment? {
  for at in 0..words.size() {
    found = months_at(words, at) else continue
    from = lead_start(words, at)
    noun = noun_after(words, found.end, salary)
      else if is_for_a_person { noun_after(words, found.end, pay) } else { none }
    if noun is some((noun_at, noun_end)) {
      words.mark(from, found.end, :price)
      words.mark(noun_at, noun_end, :price)
      return FoundAppointment { value: found.value, from, to: found.end, is_sure: true }
    }

    if not is_for_a_person { continue }
    to = words.past(found.end, post)
    if to == found.end and not stands_alone(words, at, to) { continue }
    is_sure = take_salary_word(edit words)
    words.mark(from, to, :price)
    return FoundAppointment { value: found.value, from, to, is_sure }
  }

  none
}

// In "$117,000 per academic year", it's not a price for each academic.
pub fn read_academic_year(edit words: Words, edit price: Price) -> FoundAppointment? {
  if price.unit != some("academic") or price.basis is not none { return none }
  for at in 2..=words.size() {
    if words.role(at - 1) != some(:price) or words.spelling(at - 1) != "academic" { continue }
    to = try words.phrase(words.past_hyphen(at), "year|yr")
    words.mark(at, to, :price)
    _ = take_salary_word(edit words)
    (price.unit, price.scope) = (none, :unsaid)
    return FoundAppointment { value: :nine_months, from: at - 2, to, is_sure: true }
  }

  none
}

pub fn months_at(words: Words, at: Int) -> Found<Appointment>? {
  if words.phrase(at, nine) is some(end) {
    return Found { value: :nine_months, end: words.past(end, "academic year|academic") }
  }

  end = try words.phrase(at, twelve)
  Found { value: :twelve_months, end: words.past(end, "calendar year|calendar") }
}

// Where "on a nine-month salary" begins.
fn lead_start(words: Words, position: Int) -> Int {
  for at in position - 3..position {
    if words.phrase(at, "based on an|based on a|based on|on an|on a|on") == position { return at }
  }

  position
}

// The place of the noun, which may be a word or two on, as in "9-month faculty salary".
fn noun_after(words: Words, from: Int, nouns: Str) -> (Int, Int)? {
  var at = from
  for _ in 0..3 {
    end = words.past(words.past(at, "institutional"), "base")
    if (words.phrase(end, nouns) else words.phrase(at, nouns)) is some(to) { return (at, to) }
    if not words.is_unread_word(at) or words.is_one_of(at, "at|on|with|for|of|in|and|to") { break }
    at = words.past_hyphen(at + 1)
  }

  none
}

// As in "$117,000 (9-month)", but not "for a 12-month term" or "the first academic year".
fn stands_alone(words: Words, from: Int, to: Int) -> Bool {
  is_an_adjective = words.at(from) == "academic" or words.at(from + 1) == "-"
  is_led = words.is_unread_word(from - 1) and not words.is_one_of(from - 1, salary)
  is_an_adjective and not is_led and (not words.is_unread_word(to) or words.is_one_of(to, "at|in"))
}

fn take_salary_word(edit words: Words) -> Bool {
  for at in 0..words.size() {
    if words.is_one_of(at, salary) and words.at(at - 1) != "summer" {
      words.mark(at, at + 1, :price)
      return true
    }
  }

  false
}
