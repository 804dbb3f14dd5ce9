// How many of a thing a line asks for, and how much of a person's time.
import ../rules/months
import ../rules/quantity { Quantity }
import ../rules/seasons { Effort, Season }
import ./numbers { Found }
import ./prices { Price }
import ./appointments
import ./shares { Share }
import ./words { Words, is_numeral }

// `is_each_year` is true if the words say "a year", and `is_overall` if they go on with "over".
pub data FoundEffort { value: Effort, from: Int, to: Int, is_each_year: Bool, is_overall: Bool }

// Reads "2 summer months" or "1 month a year". This comes before the dates are read, which would
// take it for a length of time.
pub fn read_months_of_effort(edit words: Words) -> FoundEffort? {
  found = try find_effort(words)
  words.mark(found.from, found.to, :quantity)

  // A line has one effort, and it's the season that says which months of each year that's in.
  while find_effort(words) is some(other) { words.mark(other.from, other.to, :unused) }
  for at in 0..words.size() {
    if words.is_one_of(at, "each|every") and words.is_one_of(at + 1, prices.months_and_seasons) {
      is_its_season = found.value.season == :summer and words.at(at + 1) == "summer"
      words.mark(at, at + 2, if is_its_season { :quantity } else { :unused })
    }
  }

  found
}

// A share of each summer is that share of three months. It's taken out of the line's `share`,
// unless it's more than one person's time.
pub fn of_each_summer(edit share: Share?, at: Int) -> FoundEffort {
  var of_summer = quantity.one
  if edit share is some(given) and given.value.top < given.value.bottom {
    of_summer = replace(edit given.value, quantity.one)
  }

  worked = quantity.fraction(of_summer.top * Season.summer.size, of_summer.bottom)
    else panic("it's at most three")
  FoundEffort {
    value: Effort { season: :summer, months: worked },
    from: at,
    to: at + 2,
    is_each_year: true,
    is_overall: false,
  }
}

fn find_effort(words: Words) -> FoundEffort? {
  for at in 0..words.size() {
    if words.at(at + 1) == "-" and appointments.months_at(words, at) is not none { continue }
    count = months_count_at(words, at) else continue
    unit_at = words.past_hyphen(count.end)
    unit =
      seasonal_months_at(words, unit_at) else plain_months_at(words, unit_at, count) else continue
    end = words.past(unit.end, each_year)
    return FoundEffort {
      value: Effort { season: unit.value, months: count.value },
      from: at,
      to: end,
      is_each_year: end > unit.end,
      is_overall: words.is_one_of(end, "over|across"),
    }
  }

  none
}

// "2", "1.5", "1/2", "half a" or "a", but not "the third month" or "40 hours a month".
fn months_count_at(words: Words, at: Int) -> Found<Quantity>? {
  if numbers.fraction_at(words, at) is some(found) {
    end = words.past(found.end, "of an|of a|an|a")
    if end > found.end or words.at(at + 1) == "/" { return Found { ..found, end } }
  }

  if numbers.number_at(words, at) is some(found) { return found }
  says_how_often = is_numeral(words.at(at - 1))
    or (words.is_unread_word(at - 1) and numbers.number_at(words, at - 2) is not none)
  if says_how_often {
    none
  } else {
    Found { value: quantity.one, end: try words.phrase(at, "an|a") }
  }
}

const each_year = "a year|per year|each year|every year|/ year|/ yr"
const month_words = "person months|person month|months|month|mos|mo"
const of_pay = "salary|pay|effort|support"

fn season_at(words: Words, at: Int) -> Found<Season>? {
  if words.phrase(at, "summer") is some(end) { return Found { value: :summer, end } }
  if words.phrase(at, "academic year|academic") is some(end) {
    return Found { value: :academic, end }
  }

  Found { value: :calendar, end: try words.phrase(at, "calendar year|calendar") }
}

// "Summer months" or "person-months".
fn seasonal_months_at(words: Words, at: Int) -> Found<Season>? {
  season = season_at(words, at)
  if season is none and words.at(at) != "person" { return none }
  end = try words.phrase(words.past_hyphen(season?.end else at), month_words)
  Found {
    value: season?.value else :calendar,
    end: words.past(end, "of effort|effort|of salary|salary"),
  }
}

// Plain months are a length of time, unless the words after them say otherwise.
fn plain_months_at(words: Words, at: Int, count: Found<Quantity>) -> Found<Season>? {
  end = try words.phrase(at, month_words)
  if count.value.top > 12 * count.value.bottom { return none }
  if words.phrase(end, "each summer|every summer|per summer|a summer|/ summer") is some(next) {
    return Found { value: :summer, end: next }
  }

  if season_at(words, words.past(end, "of")) is some(season) {
    // "Academic-year salary" gives the appointment too.
    if words.is_one_of(words.past(end, "of"), "academic year salary") {
      return Found { ..season, end }
    }

    if words.phrase(season.end, of_pay) is some(next) { return Found { ..season, end: next } }

    // In "2 months of summer 2028", that's when the line runs too.
    if season.value == :summer {
      return Found {
        value: :summer,
        end: if is_numeral(words.at(season.end)) { end } else { season.end },
      }
    }
  }

  if words.is_one_of(end, each_year) { return Found { value: :calendar, end } }
  Found { value: :calendar, end: try words.phrase(end, "of effort|effort") }
}

// Reads the 10 in "10 hours a week".
pub fn read_weekly_hours(edit words: Words) -> Count? {
  for at in 0..words.size() {
    count = numbers.number_at(words, at) else continue
    next = words.phrase(count.end, "hours|hour|hrs|hr") else continue
    end = words.phrase(next, "a week|per week|each week|/ week|/ wk|weekly") else continue
    words.mark(at, end, :quantity)
    return Count { value: count.value, from: at, to: end, noun: "hour" }
  }

  none
}

// How many of the hours, nights or samples that a price is for. With `weeks`, it's that many in
// each of them. `is_for_each` is true of "400 hours each", which are one person's.
pub data Units { count: Quantity, weeks: Weeks?, is_for_each: Bool }

pub type Weeks = all_year | just(Quantity)

// Reads "400 hours", or else the weeks that some weekly hours are worked for.
pub fn read_units(edit words: Words, unit: Str, weekly_hours: Count?) -> Units? {
  if find_count(words, noun: unit) is some(count) {
    words.mark(count.from, count.to + 1, :quantity)
    multiplies_a_count = words.spelling(count.from) == "x" and find_count(words) is not none
    is_for_each = take_each(edit words) or multiplies_a_count
    return Units { count: count.value, weeks: none, is_for_each }
  }

  hours = try weekly_hours
  if unit != "hour" { return none }
  weeks = read_weeks(edit words)
  Units { count: hours.value, weeks, is_for_each: take_each(edit words) }
}

fn read_weeks(edit words: Words) -> Weeks {
  count = find_count(words, noun: "week") else return :all_year
  words.mark(count.from, count.to + 1, :quantity)
  :just(count.value)
}

// Takes an "each" that's beside a quantity.
pub fn take_each(edit words: Words) -> Bool {
  for at in 0..words.size() {
    end = words.phrase(at, "each|apiece|per person") else continue
    if words.role(at - 1) != some(:quantity) and words.role(end) != some(:quantity) { continue }
    words.mark(at, end, :quantity)
    return true
  }

  false
}

// A number of things, such as the 3 in "3 laptops" or "laptops x3". `noun` is what it counts.
pub data Count { value: Quantity, from: Int, to: Int, noun: Text }

// The first count, or the first of that noun.
pub fn find_count(words: Words, noun: Str? = none) -> Count? {
  for at in 0..words.size() {
    number = numbers.number_at(words, at) else continue
    if words.at(at - 1) == "-" and words.is_joined(at) { continue }
    from = if words.at(at - 1) == "x" { at - 1 } else { at }
    to = words.past(number.end, if noun is none { "x" } else { "x|-" })
    count = Count { value: number.value, from, to, noun: prices.singular(words.at(to)) }
    if noun is none or noun == count.noun { return count }
  }

  none
}

// Whether the words leave no doubt that it says how many, and isn't a grade, a model or a size.
pub fn Count.is_plain(self, words: Words, price: Price?) -> Bool {
  // A line's first number may be its place in a list, as in "2.1 Supplies".
  if @from == 0 and words.spelling(0).has('.') { return false }
  if names_several(words, @to) { return true }
  if words.is_unread_word(@to) and words.at(@to) != "at" { return false }

  // "12 x $500 a month" may well be twelve months.
  has_x = any at in @from..=@to { words.spelling(at) == "x" }
  if has_x { return price?.basis is not some(:yearly | :monthly) }

  // As in "trips, 2 at $900 each".
  not words.is_unread_word(@from - 1)
    and words.is_one_of(@to, "at|@")
    and price?.scope is some(:for_each)
}

const measures = "ml|ul|µl|l|liter|liters|mg|g|kg|mm|cm|m|inch|inches|ft|gb|tb|mhz|ghz|w|kw|bit|"
  + "core|channel|port|well"

// Whether a plural comes next, as in "new laptops" or "half-time nurses".
fn names_several(words: Words, from: Int) -> Bool {
  var at = from
  while words.role(at) == some(:quantity) { at += 1 }
  if words.is_one_of(at, measures) { return false }
  while words.is_unread_word(at) and not words.is_one_of(at, "at|for|in|on|of|to|with|and|plus") {
    if is_plural(words.at(at)) { return true }
    at = words.past_hyphen(at + 1)
  }

  false
}

// "Glass", "apparatus", "analysis", "optics" and "lens" only look it.
fn is_plural(word: Str) -> Bool {
  if word is "people" | "staff" | "faculty" | "mice" | "pis" { return true }
  word.ends_with("s") and not ["ss", "us", "is", "ics", "lens"].any(end => word.ends_with(end))
}

pub fn Count.is_of_time(self) -> Bool {
  @noun is "hour" | "day" | "week" | "night" | "shift" | "session" | "visit"
}

pub fn Count.may_be_a_year(self, words: Words) -> Bool {
  months.first_year <= (words.spelling(@from).to_int() else 0) <= months.last_year
}

fn effort(text: Str) -> Text? {
  var words = Words(text)
  shares.mark_rates(edit words)
  if read_months_of_effort(edit words)?.value is some(effort) {
    return "{effort.months} {effort.season.name}"
  }

  found = read_weekly_hours(edit words)?.value else try shares.read_share(edit words)?.value
  "{found}"
}

expect effort(each("half a nurse", "half-time nurse", "nurse, 50%", "0.5 FTE")) == "0.5"

expect effort(each("two summer months", "2 months of summer salary")) == "2 summer"
expect effort(each("6 person-months", "6 months a year")) == "6 calendar"
expect effort("18 calendar months") == "18 calendar"
expect effort("10 hrs/week") == "10" and effort("33.3 percent") == "0.333"
expect effort(each("for 6 months", "plus 30% fringe", "0%", "18 months of effort")) is none
expect find_count(Words("a -80 freezer")) is none
expect find_count(Words("about 200 hours"))?.noun == "hour"
