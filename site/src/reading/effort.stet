// How many of a thing a line asks for, and how much of a person's time.
import ../rules/months { Span }
import ../rules/quantity { Quantity }
import ./numbers
import ./prices { Price }
import ./shares
import ./words { Words }

// Some of a person's time or of a price, and any guess that it took to read it.
pub data Part { value: Quantity, kind: PartKind, from: Int, to: Int, doubt: Text? }

// Months of effort are a part of a year, and `is_each_year` is true if the words say "a year".
pub type PartKind = of_time | of_price | months(count: Quantity, is_each_year: Bool)

// Reads "2 summer months" or "1 month a year" as a part of the year. This comes before the dates
// are read, which would take it for a length of time.
pub fn read_months_of_effort(edit words: Words) -> Part? {
  for at in 0..words.size() {
    count = numbers.number_at(words, at) else continue
    end = effort_unit_at(words, words.past_hyphen(count.end)) else continue
    if count.value.top > 12 * count.value.bottom { continue }
    share = quantity.fraction(count.value.top, 12 * count.value.bottom) else continue
    is_each_year = any next in at..end { words.is_one_of(next, each_year) }
    words.mark(at, end, :quantity)
    return Part {
      value: share,
      kind: :months(count.value, is_each_year),
      from: at,
      to: end,
      doubt: "I took each month as a twelfth of a year's pay, and spread it evenly over the year.",
    }
  }

  none
}

// Puts months of effort into a line that lasts less than a year, and so has no whole year to be a
// part of.
pub fn Part.within(self, span: Span) -> Part {
  :months(count, false) = @kind else return self
  if span.size() >= 12 { return self }
  Part {
    ..self,
    value: quantity.fraction(count.top, count.bottom * span.size()) else return self,
    doubt: "I took each month as a twelfth of a year's pay, and spread it evenly over {span.text()}.",
  }
}

const each_year = "a year|per year|each year|/ year|/ yr"

fn effort_unit_at(words: Words, at: Int) -> Int? {
  unit = "months|month|mos|mo"
  if words.phrase(at, "summer|calendar|person|academic") is some(next) {
    return words.past(try words.phrase(words.past_hyphen(next), unit), each_year)
  }

  end = try words.phrase(at, unit)
  if words.phrase(end, each_year) is some(next) { return next }
  if words.is_one_of(end, "of summer|summer|of effort|effort") { end } else { none }
}

// Reads the 10 in "10 hours a week".
pub fn read_weekly_hours(edit words: Words) -> Count? {
  for at in 0..words.size() {
    count = numbers.number_at(words, at) else continue
    next = words.phrase(count.end, "hours|hour|hrs|hr") else continue
    end = words.phrase(next, "a week|per week|each week|/ week|/ wk|weekly") else continue
    words.mark(at, end, :quantity)
    return Count { value: count.value, from: at, to: end, noun: "hour" }
  }

  none
}

// How many of the hours, nights or samples that a price is for. With `weeks`, it's that many in
// each of them. `is_for_each` is true of "400 hours each", which are one person's.
pub data Units { count: Quantity, weeks: Weeks?, is_for_each: Bool }

pub type Weeks = all_year | just(Quantity)

// Reads "400 hours", or else the weeks that some weekly hours are worked for.
pub fn read_units(edit words: Words, unit: Str, weekly_hours: Count?) -> Units? {
  if find_count(words, noun: unit) is some(count) {
    words.mark(count.from, count.to + 1, :quantity)
    multiplies_a_count = words.spelling(count.from) == "x" and find_count(words) is not none
    is_for_each = take_each(edit words) or multiplies_a_count
    return Units { count: count.value, weeks: none, is_for_each }
  }

  hours = try weekly_hours
  if unit != "hour" { return none }
  weeks = read_weeks(edit words)
  Units { count: hours.value, weeks, is_for_each: take_each(edit words) }
}

fn read_weeks(edit words: Words) -> Weeks {
  count = find_count(words, noun: "week") else return :all_year
  words.mark(count.from, count.to + 1, :quantity)
  :just(count.value)
}

// Takes an "each" that's beside a quantity.
fn take_each(edit words: Words) -> Bool {
  for at in 0..words.size() {
    end = words.phrase(at, "each|apiece|per person") else continue
    if words.role(at - 1) != some(:quantity) and words.role(end) != some(:quantity) { continue }
    words.mark(at, end, :quantity)
    return true
  }

  false
}

// A number of things, such as the 3 in "3 laptops" or "laptops x3". `noun` is what it counts.
pub data Count { value: Quantity, from: Int, to: Int, noun: Text }

// The first count, or the first of that noun.
pub fn find_count(words: Words, noun: Str? = none) -> Count? {
  for at in 0..words.size() {
    number = numbers.number_at(words, at) else continue
    if words.at(at - 1) == "-" and words.is_joined(at) { continue }
    from = if words.at(at - 1) == "x" { at - 1 } else { at }
    to = words.past(number.end, if noun is none { "x" } else { "x|-" })
    count = Count { value: number.value, from, to, noun: prices.singular(words.at(to)) }
    if noun is none or noun == count.noun { return count }
  }

  none
}

// Whether the words leave no doubt that it says how many, and isn't a grade, a model or a size.
pub fn Count.is_plain(self, words: Words, price: Price?) -> Bool {
  // A line's first number may be its place in a list, as in "2.1 Supplies".
  if @from == 0 and words.spelling(0).has('.') { return false }
  if names_several(words, @to) { return true }
  if words.is_unread_word(@to) and words.at(@to) != "at" { return false }

  // "12 x $500 a month" may well be twelve months.
  has_x = any at in @from..=@to { words.spelling(at) == "x" }
  if has_x { return price?.basis is not some(:yearly | :monthly) }

  // As in "trips, 2 at $900 each".
  not words.is_unread_word(@from - 1)
    and words.is_one_of(@to, "at|@")
    and price?.scope is some(:for_each)
}

const measures = "ml|ul|µl|l|liter|liters|mg|g|kg|mm|cm|m|inch|inches|ft|gb|tb|mhz|ghz|w|kw|bit|"
  + "core|channel|port|well"

// Whether a plural comes next, as in "new laptops" or "half-time nurses".
fn names_several(words: Words, from: Int) -> Bool {
  var at = from
  while words.role(at) == some(:quantity) { at += 1 }
  if words.is_one_of(at, measures) { return false }
  while words.is_unread_word(at) and not words.is_one_of(at, "at|for|in|on|of|to|with|and|plus") {
    if is_plural(words.at(at)) { return true }
    at = words.past_hyphen(at + 1)
  }

  false
}

// "Glass", "apparatus", "analysis", "optics" and "lens" only look it.
fn is_plural(word: Str) -> Bool {
  if word is "people" | "staff" | "faculty" | "mice" { return true }
  word.ends_with("s") and not ["ss", "us", "is", "ics", "lens"].any(end => word.ends_with(end))
}

pub fn Count.may_be_a_year(self, words: Words) -> Bool {
  months.first_year <= (words.spelling(@from).to_int() else 0) <= months.last_year
}

fn effort(text: Str) -> Text? {
  var words = Words(text)
  shares.mark_rates(edit words)
  found = read_months_of_effort(edit words)?.value
    else read_weekly_hours(edit words)?.value
    else try shares.read_share(edit words)?.value
  "{found}"
}

expect effort(each("half a nurse", "half-time nurse", "nurse, 50%", "0.5 FTE", "6 months a year"))
  == "0.5"

expect effort(each("two summer months", "2 person-months", "2 months of summer salary")) == "1/6"
expect effort("10 hrs/week") == "10" and effort("33.3 percent") == "0.333"
expect effort(each("for 6 months", "plus 30% fringe", "0%", "18 calendar months")) is none
expect find_count(Words("a -80 freezer")) is none
expect find_count(Words("about 200 hours"))?.noun == "hour"
