// The effort that a line asks for and has no room for. It isn't charged, so it has to be reported.
import ./budget { Line }
import ./money
import ./quantity
import ./timing { Calendar }

// `unfit` is in hundredths of a person-month. A share of a nine-month salary has no number of
// months to lose, but is lost altogether if the line is all in the summer.
pub type Misfit = unfit(Int) | no_academic_months

pub fn misfit(line: Line, calendar: Calendar) -> Misfit? {
  span = line.timing.span(calendar)
  if span.is_empty() { return none }
  work = line.workload(calendar)
  room = work.season.months_in(span)
  effort = line.effort_in_force() else return if room == 0 { :no_academic_months } else { none }

  // These are in parts of a month. A line under a year asks for all its effort, even with no room.
  asked = effort.months.top * if span.is_under_a_year() { max(room, 1) } else { room }
  worked = work.top * room
  if worked == asked { return none }

  // The quantity of a price that's no salary is of hours or the like, and not of people.
  people = if line.appointment == :no_salary { quantity.one } else { line.quantity }
  bottom = people.bottom * work.bottom
  :unfit(
    money.rounded(asked * people.top * 100, bottom)
      - money.rounded(worked * people.top * 100, bottom)
  )
}
