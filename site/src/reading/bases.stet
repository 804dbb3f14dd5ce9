// Settles what a line's price is for: a year, a month, the whole line, or each time that it's paid.
import ../rules/budget { Line }
import ../rules/costing { Basis }
import ../rules/timing { Calendar }
import ./findings { Findings }

// What the words say comes before what they only imply.
pub fn settle_basis(edit line: Line, found: Findings, calendar: Calendar) {
  if found.schedule.is_repeated {
    take_as_repeated(edit line, found)
  } else if found.usual_pay is not none {
    line.basis = :yearly
  } else if found.basis is some(written) {
    take_as_written(edit line, written, found)
  } else if implies_a_year(found) {
    line.basis = :yearly
  } else if found.is_for_people and found.price?.unit is none {
    take_as_a_years_pay(edit line)
  } else {
    take_as_a_total(edit line, found, calendar)
  }
}

// As in "$2,500 every October".
fn take_as_repeated(edit line: Line, found: Findings) {
  line.basis = :repeated
  if found.basis is some(:monthly | :total)
      or found.salary_word_at is not none
      or found.has_share_of_time() {
    line.doubts.push("I took the price as paid once a year.")
  }
}

// "In October, $2,500 a year" is paid in full each October, unless it may be earned by the month.
fn take_as_written(edit line: Line, written: Basis, found: Findings) {
  may_be_earned =
    found.salary is not none or found.effort is not none or found.appointment is not none
  if written is :yearly | :repeated and found.schedule.names_one_month and not may_be_earned {
    line.basis = :repeated
    line.timing.end = :with_project
  } else {
    line.basis = written
  }
}

// Weeks and semesters are counted up to a year, and "9-month" says that the price is for one.
fn implies_a_year(found: Findings) -> Bool {
  found.is_weekly_all_year()
    or found.payments_a_year() is not none
    or (found.appointment is not none and found.price?.unit is none)
}

fn take_as_a_years_pay(edit line: Line) {
  line.basis = :yearly
  if line.price is not none {
    line.doubts.push("I took the amount as a year's full-time pay.")
  }
}

fn take_as_a_total(edit line: Line, found: Findings, calendar: Calendar) {
  line.basis = :total
  if line.price is none { return }
  may_be_for_a_year = found.price?.unit is none or found.units?.weeks is not none
  if found.schedule.timing is none {
    line.doubts.push("No date is given, so I spread it over the whole project.")
  } else if may_be_for_a_year and line.timing.span(calendar).size() > 12 {
    line.doubts.push("I took the amount as the total for all this time, and not for each year.")
  }
}
