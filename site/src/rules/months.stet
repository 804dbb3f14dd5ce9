// Calendar months, and runs of them. A budget has no smaller unit of time.

pub const first_year = 2000
pub const last_year = 2099

// A month that someone can enter. Months are counted from January of the year 0, so that adding and
// comparing them is ordinary arithmetic.
pub type Month = Int where first_year * 12 <= it < (last_year + 1) * 12
pub type MonthOfYear = Int where 1 <= it <= 12

pub const names: List<Text> = [
  "January", "February", "March", "April", "May", "June", "July", "August", "September", "October",
  "November", "December",
]

pub fn month(year: Int, month_of_year: MonthOfYear) -> Month {
  require first_year <= year <= last_year

  year * 12 + month_of_year - 1
}

pub fn year_of(at: Int) -> Int { at.floor_div(12) }

pub fn month_of_year(at: Int) -> MonthOfYear { at.floor_mod(12) + 1 }

// The first month with this name that isn't before `from`.
pub fn next_named(wanted: MonthOfYear, from: Int) -> Int {
  claim from <= result < from + 12 and month_of_year(result) == wanted

  from + (wanted - month_of_year(from)).floor_mod(12)
}

pub fn long_text(at: Int) -> Text { "{names[month_of_year(at) - 1]} {year_of(at)}" }

pub fn short_name(at: Int) -> Text { names[month_of_year(at) - 1].first_bytes(3) }

pub fn short_text(at: Int) -> Text { "{short_name(at)} {year_of(at)}" }

// The months from `from` up to, but not including, `to`.
pub data Span { from: Int, to: Int }

pub fn Span.size(self) -> Int { max(@to - @from, 0) }

pub fn Span.is_empty(self) -> Bool { @to <= @from }

// A line that's this short has a whole year's effort in the months that it has.
pub fn Span.is_under_a_year(self) -> Bool { @size() < 12 }

pub fn Span.has(self, at: Int) -> Bool { @from <= at < @to }

pub fn Span.overlap(self, other: Span) -> Span {
  Span { from: max(@from, other.from), to: min(@to, other.to) }
}

pub fn Span.text(self) -> Text {
  last = @to - 1
  if last == @from { return short_text(@from) }
  if year_of(last) == year_of(@from) { return "{short_name(@from)} – {short_text(last)}" }
  "{short_text(@from)} – {short_text(last)}"
}

expect long_text(month(2027, 12)) == "December 2027"
expect next_named(3, month(2027, 9)) == month(2028, 3)
expect next_named(9, month(2027, 9)) == month(2027, 9)
expect Span { from: month(2027, 9), to: month(2028, 9) }.text() == "Sep 2027 – Aug 2028"
expect Span { from: month(2027, 9), to: month(2028, 1) }.text() == "Sep – Dec 2027"
expect Span { from: month(2027, 9), to: month(2027, 10) }.text() == "Sep 2027"
