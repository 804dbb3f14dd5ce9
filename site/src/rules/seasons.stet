// When in the year someone is paid, and for how much of each month.
import ./exact_cost
import ./months { Span }
import ./quantity { Quantity }

// A season stays on the calendar, wherever the project starts.
pub table Season | size: Int {
  calendar       | 12
  academic       | 9
  summer         | 3
}

pub fn Season.has(self, month: Int) -> Bool {
  claim result == exact_cost.is_in(self, month)

  is_summer = 6 <= months.month_of_year(month) <= 8
  match self {
    :calendar => true
    :academic => not is_summer
    :summer => is_summer
  }
}

pub fn Season.months_in(self, span: Span) -> Int {
  claim result == exact_cost.months_in(self, span.from, span.size())

  var count = 0
  for month in span.from..span.to {
    invariant count == exact_cost.months_in(self, span.from, month - span.from)

    if @has(month) { count += 1 }
  }

  count
}

// How many months a line's effort falls on: those in a year, or in the line if that's shorter.
pub fn Season.room_in(self, span: Span) -> Int {
  if span.is_under_a_year() { max(@months_in(span), 1) } else { @size }
}

// The months of a span in which a line is paid. Those are the first and every twelfth after it, or
// else all that are in the season.
pub data PaidMonths { span: Span, season: Season, is_once_a_year: Bool }

pub fn PaidMonths.has(self, month: Int) -> Bool {
  if @is_once_a_year { (month - @span.from) % 12 == 0 } else { @season.has(month) }
}

// Each run of them that has no gap.
pub fn PaidMonths.runs(self) -> List<Span> {
  var runs = List<Span>()
  for month in @span.from..@span.to {
    if not @has(month) { continue }
    if runs.last()?.to == some(month) {
      runs[runs.size - 1].to += 1
    } else {
      runs.push(Span { from: month, to: month + 1 })
    }
  }

  runs
}

// What a price by the year or the month is. `months` is how many of them a year's price pays for.
pub table Appointment | months: Int {
  twelve_months       | 12
  nine_months         | 9
  no_salary           | 12
}

// One person's months in each twelve of a line, or in the whole line if that's shorter.
pub data Effort { season: Season, months: Quantity }

// One person works `top` out of `bottom` parts of each of a line's months in the season.
pub data Workload { season: Season, top: Int, bottom: Int }

pub fn every_month_of(season: Season) -> Workload { Workload { season, top: 1, bottom: 1 } }

// Nobody works more than the whole of a month.
pub fn Effort.workload(self, span: Span) -> Workload {
  bottom = @months.bottom * @season.room_in(span)
  Workload { season: @season, top: min(Int(@months.top), bottom), bottom }
}
