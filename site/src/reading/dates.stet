// The ways to name a stretch of time: March, fall 2027, FY29, years 2-3, the last six months,
// the first half of year 1.
import ../rules/budget { Budget }
import ../rules/months { Month, MonthOfYear }
import ../rules/terms { FiscalYear, Portion, Term, YearCount }
import ../rules/timing { Calendar, MonthCount, Point, Shift }
import ./numbers { Found }
import ./words { Words }

// Some months in a row. A `named` stretch has no year yet, as with "March" or "the summer".
pub type Stretch = known(first: Point, last: Point) | named(first: MonthOfYear, size: Int)

pub fn Stretch.is_one_month(self) -> Bool {
  match self {
    :known(first, last) => first == last
    :named(_, size) => size == 1
  }
}

pub fn Stretch.size(self, calendar: Calendar) -> Int {
  match self {
    :known(first, last) => last.month(calendar) - first.month(calendar) + 1
    :named(_, size) => size
  }
}

pub fn Stretch.is_a_summer(self) -> Bool {
  match self {
    :known(:date(first), :date(last)) => months.month_of_year(first) == 6 and last == first + 2
    else => self is :named(6, 3)
  }
}

// A stretch, the position of the word after it, any day of the month that was given, and any guess
// that it took to read it.
pub data FoundStretch { value: Stretch, end: Int, day: Int? = none, doubt: Text? = none }

pub fn FoundStretch.opens_its_month(self) -> Bool { (@day else 1) == 1 }

pub fn FoundStretch.closes_its_month(self) -> Bool {
  day = @day else return true
  match @value {
    :known(:date(month), _) =>
      day >= days_in(months.month_of_year(month), is_leap: months.year_of(month) % 4 == 0)
    :named(name, _) => day >= days_in(name, is_leap: false)
    else => panic("only a month of the calendar has days")
  }
}

fn days_in(month: MonthOfYear, is_leap: Bool) -> Int {
  match month {
    2 => if is_leap { 29 } else { 28 }
    4 | 6 | 9 | 11 => 30
    else => 31
  }
}

pub fn stretch_at(words: Words, at: Int, budget: Budget) -> FoundStretch? {
  if part_at(words, at, budget) is some(found) { return found }
  whole_stretch_at(words, at, budget)
}

fn whole_stretch_at(words: Words, at: Int, budget: Budget) -> FoundStretch? {
  if numbered_at(words, at) is some(found) { return found }
  if ordinal_at(words, at) is some(found) { return found }
  if fiscal_year_at(words, at, budget) is some(found) { return found }
  if named_at(words, at) is some(found) { return found }
  digits_at(words, at, budget)
}

// A length of time in months, as in "eighteen months", "2.5 years" or "18-month".
pub fn length_at(words: Words, at: Int) -> Found<MonthCount>? {
  count = try numbers.number_at(words, at)
  unit_at = words.past_hyphen(count.end)
  unit = try months_in(words.at(unit_at))
  if count.value.top * unit % count.value.bottom != 0 { return none }
  Found { value: try MonthCount.of(count.value.top * unit / count.value.bottom), end: unit_at + 1 }
}

// The same, or one that has no number.
pub fn any_length_at(words: Words, at: Int) -> Found<MonthCount>? {
  if words.phrase(at, "a year and a half") is some(end) { return Found { value: 18, end } }
  if words.phrase(at, "half a year") is some(end) { return Found { value: 6, end } }
  if words.phrase(at, "a year") is some(end) { return Found { value: 12, end } }
  if words.phrase(at, "a month") is some(end) { return Found { value: 1, end } }
  length_at(words, at)
}

table months_in(unit: Str) -> Int? {
  "month" or "months" or "mo" or "mos"      => 1
  "year" or "years" or "yr" or "yrs" or "y" => 12
  else                                      => none
}

fn project_months(first: Int, last: Int, end: Int) -> FoundStretch? {
  if last < first { return none }
  FoundStretch {
    value: :known(
      :project_month(try MonthCount.of(first)),
      :project_month(try MonthCount.of(last)),
    ),
    end,
  }
}

fn months_of(portion: Portion, end: Int) -> FoundStretch {
  last = Point.last_of(portion, 0)
  first: Point = if portion.term is :last_months(1) { last } else { :first_of(portion, 0) }
  FoundStretch { value: :known(first, last), end }
}

fn all_of(term: Term, end: Int) -> FoundStretch { months_of(Portion { term }, end) }

fn project_years(first: Int, last: Int, end: Int) -> FoundStretch? {
  if last < first { return none }
  all_of(:years(try YearCount.of(first), try YearCount.of(last)), end)
}

pub fn calendar_months(first: Int, size: Int) -> Stretch? {
  :known(:date(try Month.of(first)), :date(try Month.of(first + size - 1)))
}

const numbered_leads = "project|grant|budget"

// "Year 2", "Y1-3", "years 1, 2 and 3" or "months 7 to 18". A list is only taken if it has no gap.
fn numbered_at(words: Words, at: Int) -> FoundStretch? {
  unit_at = words.past(at, numbered_leads)
  unit = try months_in(words.at(unit_at))
  first = try numbers.whole_at(words, unit_at + 1)
  var last = first, is_open_list = words.at(unit_at).ends_with("s")
  loop {
    if words.phrase(last.end, "-|to|through|thru") is some(next) {
      if numbers.percentage_end(words, next) is not none { break }
      last = numbers.whole_at(words, next) else break
      is_open_list = false
    } else {
      following =
        numbers.whole_at(words, words.phrase(last.end, ", and|,|and|&") else break) else break
      if following.value != last.value + 1 or counts_something(words, following.end - 1) { break }

      // The last number in "year 1, 2 postdocs" or "years 1-2, 3 postdocs" is a count.
      has_noun =
        words.is_unread_word(following.end) and not words.is_one_of(following.end, "and|at|for")
      follows_comma = words.at(following.end - 2) == ","
      if follows_comma and has_noun and not is_open_list { break }
      is_open_list = follows_comma
      last = following
    }
  }

  if unit == 12 { return project_years(first.value, last.value, last.end) }
  project_months(first.value, last.value, last.end)
}

// Whether it's several numbered months or years, and not just one.
pub fn is_range_at(words: Words, at: Int) -> Bool {
  found = numbered_at(words, at) else return false
  numbers.whole_at(words, words.past(at, numbered_leads) + 1)?.end != found.end
}

table ordinal(word: Str) -> Int? {
  "first" or "1st"  => 1
  "second" or "2nd" => 2
  "third" or "3rd"  => 3
  "fourth" or "4th" => 4
  "fifth" or "5th"  => 5
  else              => none
}

// "Second year", "first six months" or "final year".
fn ordinal_at(words: Words, at: Int) -> FoundStretch? {
  next = words.past_hyphen(at + 1)
  (size, end) = if length_at(words, next) is some(length) {
    (Int(length.value), length.end)
  } else {
    (try months_in(words.at(next)), next + 1)
  }

  // "The last twelve months" needn't be the last year.
  is_in_years = months_in(words.at(end - 1)) == 12 and size % 12 == 0
  years = size / 12
  if words.is_one_of(at, "last|final") {
    return all_of(if is_in_years { :last_years(years) } else { :last_months(size) }, end)
  }

  place = try ordinal(words.at(at))
  if is_in_years {
    return project_years((place - 1) * years + 1, place * years, end)
  }

  project_months((place - 1) * size + 1, place * size, end)
}

table parts_to_a_whole(word: Str) -> Int? {
  "half"                  => 2
  "third" or "thirds"     => 3
  "quarter" or "quarters" => 4
  else                    => none
}

pub const the_project = "the project|the grant|the award|project|grant|award"

// "First quarter of year 1" or "last two thirds of the project", if that's a whole number of
// months, or would be in a year that isn't short.
fn part_at(words: Words, at: Int, budget: Budget) -> FoundStretch? {
  place = ordinal(words.at(at))
  if place is none and not words.is_one_of(at, "last|final|latter") { return none }
  next = words.past_hyphen(at + 1)
  count = numbers.whole_at(words, next) else Found { value: 1, end: next }
  parts = try parts_to_a_whole(words.at(count.end))
  whole_at = try words.phrase(count.end + 1, "of")
  whole = whole_stretch_at(words, words.past(whole_at, "the"), budget)
    else all_of(:project, try words.phrase(whole_at, the_project))
  :known(first, last) = whole.value else return none

  calendar = budget.calendar()
  term: Term? = if first is :first_of(portion, _) { portion.term } else { none }
  whole_size = term?.full_size() else (last.month(calendar) - first.month(calendar) + 1)
  size = whole_size / parts * count.value
  before = if place is some(number) { (number - 1) * size } else { whole_size - size }
  if whole_size % parts != 0 or size == 0 or not (0 <= before <= whole_size - size) { return none }
  if term is some(parted) {
    (from, to) = (12 * before / whole_size, 12 * (before + size) / whole_size)
    return FoundStretch {
      ..months_of(Portion { term: parted, from, to }, whole.end),
      doubt: whole.doubt,
    }
  }

  FoundStretch {
    value: :known(
      try moved(first, before, calendar),
      try moved(first, before + size - 1, calendar),
    ),
    end: whole.end,
    doubt: whole.doubt,
  }
}

// This is none if it's then a month that couldn't be entered.
pub fn moved(point: Point, by: Int, calendar: Calendar) -> Point? {
  found: Point = match point {
    :project_month(number) => :project_month(try MonthCount.of(number + by))
    :date(month) => :date(try Month.of(month + by))
    :first_of(portion, shift) => :first_of(portion, try Shift.of(shift + by))
    :last_of(portion, shift) => :last_of(portion, try Shift.of(shift + by))
  }

  if found.pinned(calendar).month(calendar) == found.month(calendar) { found } else { none }
}

fn fiscal_year_at(words: Words, at: Int, budget: Budget) -> FoundStretch? {
  from = try words.phrase(at, "fy|fiscal year")
  number = try numbers.whole_at(words, words.past(from, "'|’"))
  year = if number.value < 100 { 2000 + number.value } else { number.value }
  fiscal_year(words, from, Found { ..number, value: year }, budget)
}

// The fiscal year of a number that's been read, or of the next, if it goes on as "2029-30" does.
fn fiscal_year(words: Words, from: Int, number: Found<Int>, budget: Budget) -> FoundStretch? {
  var year = number, doubt: Text? = none
  if words.phrase(number.end, "-|/") is some(next)
      and last_year_at(words, next, number.value, budget) is some(second)
      and second.value == number.value + 1 {
    year = second
    doubt =
      "I took “{words.original(from, year.end)}” as the one fiscal year that ends in {year.value}."
  }

  first_month = months.next_named(budget.fiscal_year_start, year.value * 12 - 11)
  if calendar_months(first_month, 12) is none { return none }
  FoundStretch { ..all_of(:fiscal_year(try FiscalYear.of(year.value)), year.end), doubt }
}

// The year that ends a range is fiscal if the first is, as in "FY 2029 to 2031". `joiner` is any
// other word that may come between them.
pub fn last_fiscal_year(
  words: Words,
  first: FoundStretch,
  joiner: Str,
  budget: Budget,
) -> FoundStretch? {
  :known(:first_of(Portion { term: :fiscal_year(year), .. }, _), _) = first.value else return none
  from = try words.phrase(first.end, "{range_joiners}|{joiner}")
  fiscal_year(words, from, try last_year_at(words, from, year, budget), budget)
}

table season(word: Str) -> (MonthOfYear, Int)? {
  "spring"           => (1, 5)
  "summer"           => (6, 3)
  "fall" or "autumn" => (9, 4)
  else               => none
}

fn month_name(word: Str) -> MonthOfYear? {
  if word.size < 3 { return none }
  MonthOfYear.of(try months.names.find_where(name => name.lower_ascii().starts_with(word)) + 1)
}

// "March", "1 Mar. 2028", "March 15th, 2028" or "summer of 2028".
fn named_at(words: Words, at: Int) -> FoundStretch? {
  name_at = if day_of(words.at(at)) is none { at } else { at + 1 }
  name = words.at(name_at)
  (first, size) = if month_name(name) is some(found) { (found, 1) } else { try season(name) }
  if name_at > at and size > 1 { return none }

  after_name = words.past(name_at + 1, ".")
  day_after = if counts_something(words, after_name) { none } else { day_of(words.at(after_name)) }
  end = if day_after is none { name_at + 1 } else { after_name + 1 }
  day = if name_at > at { day_of(words.at(at)) } else { day_after }
  year = year_at(words, words.past(max(end, after_name), ",|of|-"))
    else return FoundStretch { value: :named(first, size), end, day }
  FoundStretch {
    value: try calendar_months(months.month(year.value, first), size),
    end: year.end,
    day,
  }
}

// The 18 in "March 18 months" isn't a day, and the 3 in "year 2, 3% raise" isn't a year.
fn counts_something(words: Words, at: Int) -> Bool {
  length_at(words, at) is not none
    or numbers.percentage_end(words, at) is not none
    or words.is_one_of(at + 1, "x|hours|hrs")
}

fn day_of(word: Str) -> Int? {
  digits = word.trim_end_chars(ascii_set("stndrh"))
  day = try digits.to_int()
  if digits.size <= 2 and 1 <= day <= 31 { day } else { none }
}

fn year_at(words: Words, at: Int) -> Found<Int>? {
  is_short = words.is_one_of(at, "'|’")
  digits_at = if is_short { at + 1 } else { at }
  if words.at(digits_at).size > 4 { return none }
  year = (if is_short { 2000 } else { 0 }) + try words.at(digits_at).to_int()
  if months.first_year <= year <= months.last_year {
    Found { value: year, end: digits_at + 1 }
  } else {
    none
  }
}

const range_joiners = "-|/|to|through|thru|until|till|up to"

// Months with no year that go on to others, as in "September to December".
pub fn named_range(words: Words, stretch: FoundStretch) -> FoundStretch? {
  other = try named_at(words, try words.phrase(stretch.end, range_joiners))
  (:named(first, _), :named(last, size)) = (stretch.value, other.value) else return none
  FoundStretch { value: :named(first, (last - first).floor_mod(12) + size), end: other.end }
}

// The last of some months that come round again, as in "summer 2028-30" or "July 2028, 2029 and
// 2030". A list is only taken if it has no gap.
pub fn last_repeat(words: Words, stretch: FoundStretch, budget: Budget) -> FoundStretch? {
  :known(:date(first), :date(last)) = stretch.value else return none
  year = months.year_of(first)
  var found = Found { value: year, end: stretch.end }
  while words.phrase(found.end, ", and|,|and|&") is some(next)
      and year_at(words, next) is some(following)
      and following.value == found.value + 1 {
    found = following
  }

  if found.value == year {
    found = try last_year_at(words, try words.phrase(found.end, range_joiners), year, budget)
  }

  FoundStretch {
    value: try calendar_months(first + 12 * (found.value - year), last - first + 1),
    end: found.end,
  }
}

// A year by itself that ends a range. It may have just two digits, as in "2028-30", but not in
// "2028 - 30 laptops".
fn last_year_at(words: Words, at: Int, first_year: Int, budget: Budget) -> Found<Int>? {
  if named_at(words, at) is not none { return none }
  if digits_at(words, at, budget) is some(date) {
    return if date.value.is_one_month() and words.is_joined(at + 1) {
      none
    } else {
      year_at(words, at)
    }
  }

  year = year_at(words, at) else {
    if words.at(at).size != 2 { return none }
    Found { value: 2000 + try words.at(at).parse_digits(10), end: at + 1 }
  }

  has_noun = words.is_unread_word(year.end) and not words.is_one_of(year.end, "at|for")
  is_a_count = counts_something(words, at) or (has_noun and not words.is_joined(at))
  if year.value > first_year and not is_a_count { year } else { none }
}

// "2028-03", "2028-03-01", "3/2028", "3/1/2028", "3/1/28", or a year by itself if it's near the
// project's.
fn digits_at(words: Words, at: Int, budget: Budget) -> FoundStretch? {
  if year_at(words, at) is some(year) {
    if words.at(year.end) == "-" and month_number(words.at(year.end + 1)) is some(first) {
      day = if words.at(year.end + 2) == "-" { day_of(words.at(year.end + 3)) } else { none }
      return one_month(year.value, first, day, year.end + if day is none { 2 } else { 4 })
    }

    if words.is_one_of(year.end, "hours|hrs") { return none }
    if (year.value - months.year_of(budget.project.start)).abs() > 12 { return none }
    return FoundStretch { value: try calendar_months(year.value * 12, 12), end: year.end }
  }

  first = try month_number(words.at(at))
  next = try words.phrase(at + 1, "/")
  day = if words.at(next + 1) == "/" { day_of(words.at(next)) } else { none }
  if day is not none and words.at(next + 2).size == 2 {
    return one_month(2000 + try words.at(next + 2).parse_digits(10), first, day, next + 3)
  }

  year = try year_at(words, if day is none { next } else { next + 2 })
  one_month(year.value, first, day, year.end)
}

fn month_number(word: Str) -> MonthOfYear? { MonthOfYear.of(try word.to_int()) }

fn one_month(year: Int, first: MonthOfYear, day: Int?, end: Int) -> FoundStretch? {
  FoundStretch { value: try calendar_months(months.month(year, first), 1), end, day }
}
