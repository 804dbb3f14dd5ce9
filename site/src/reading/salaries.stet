// Decides whether a pasted line is a salary, and gives it its effort and its appointment.
//
// `salary_in` is what decides, and the rest of the reader goes by its answer in `Findings.salary`.
// The line is saved without that answer, since it may yet be moved to another category. It only
// keeps whether its price could be a salary at all, which `is_a_full_time_rate` tells. From that
// and its category, `Budget.is_pay` later says whether it has person-months and is capped.
import ../rules/budget { Budget, Category, Line }
import ../rules/costing { Basis }
import ../rules/money { Dollars }
import ../rules/timing { Calendar }
import ./filing
import ./findings { Findings }
import ./words { Words }

// It's by the year or by the month. One that fits no category, and isn't called a salary, may only
// look like one.
pub data Salary { basis: Basis, is_sure: Bool }

pub fn salary_in(found: Findings, words: Words, categories: [Category]) -> Salary? {
  is_called_so = found.salary_word_at is not none
  if not found.is_for_people and not is_called_so { return none }
  basis = if found.usual_pay is not none or is_plainly_for_a_year(found) {
    Basis.yearly
  } else {
    taken = found.basis else try basis_of_a_bare_amount(found, words)
    if not taken.is_paid_monthly() or not is_a_full_time_rate(found, taken, words, categories) {
      return none
    }

    taken
  }

  Salary { basis, is_sure: is_called_so or found.has_category }
}

// Such a price is a salary even beside a count of days, which "400 hours at $18 a year" isn't.
fn is_plainly_for_a_year(found: Findings) -> Bool {
  price = found.price else return false
  is_called_so = found.appointment is not none
    or (found.salary_word_at is not none and found.basis is some(:yearly))
  (price.basis is some(:yearly) or (price.basis is none and is_called_so))
    and price.unit is none
    and price.scope != :for_all
    and not is_too_small(price.amount, :yearly)
}

// An amount that doesn't say what it's for is a year's pay, if it's someone's. But if it repeats,
// it's a sum unless other words tell.
fn basis_of_a_bare_amount(found: Findings, words: Words) -> Basis? {
  if found.price?.unit is not none { return none }
  if found.appointment is not none { return :yearly }
  if not found.is_for_people { return none }

  at = found.schedule.repeat_at else return :yearly
  is_for_each_time = words.role(at - 1) == some(:price)
  is_called_so = found.salary_word_at is some(word) and words.spelling(word - 1) != "summer"
  if not is_for_each_time and (is_called_so or found.has_share_of_time()) { :yearly } else { none }
}

// Whether the price is for all of one person's time, and not for counted hours or a lump sum. It
// doesn't ask who's paid, so it's true of rent too.
fn is_a_full_time_rate(
  found: Findings,
  basis: Basis,
  words: Words,
  categories: [Category],
) -> Bool {
  if found.price?.unit is some(unit) { return filing.names_a_person(unit, categories) }

  // "400 hours a year at $18" counts the hours, but "2 days a week" doesn't.
  scope = found.price?.scope else :for_each
  counts_time = found.count is some(count)
    and count.is_of_time()
    and words.spelling(count.to + 2) != "week"
    and (scope is :for_each | :implied_each or (scope == :unsaid and found.is_for_people))
  is_a_sum = scope == :for_all
    and basis.is_paid_monthly()
    and (found.share is not none or found.effort is not none or found.count is not none)
  found.units is none and not counts_time and not is_a_sum
}

// Nobody's salary is less.
const least_a_month: Dollars = 100

pub fn is_too_small(price: Dollars, basis: Basis) -> Bool {
  match basis {
    :yearly => price.units < 12 * least_a_month.units
    :monthly => price < least_a_month
    :total | :repeated => false
  }
}

// This comes once the line's basis and its quantity are known.
pub fn settle_salary(edit line: Line, edit words: Words, found: Findings, budget: Budget) {
  if not is_a_full_time_rate(found, line.basis, words, budget.categories) {
    line.appointment = :no_salary
  }

  settle_effort(edit line, edit words, found, budget.calendar())
  settle_appointment(edit line, edit words, found)
}

fn settle_effort(edit line: Line, edit words: Words, found: Findings, calendar: Calendar) {
  given = found.effort else return

  // Months can say how many weeks are worked, but hours that are counted are all paid.
  is_by_time = line.appointment != :no_salary
    or found.is_weekly_all_year()
    or found.payments_a_year() is not none
  if not is_by_time or not line.basis.is_paid_monthly() or found.is_due_in_full(line.basis) {
    words.mark(given.from, given.to, :unused)
    return
  }

  line.effort = given.value
  span = line.timing.span(calendar)
  if given.is_each_year and span.is_under_a_year() and not span.is_empty() {
    line.doubts.push("I put all of a year's effort in {span.text()}.")
  } else if given.is_overall and not given.is_each_year and span.size() > 12 {
    line.doubts.push("I took the effort as for each year, and not for all this time.")
  }

  if found.salary is some(salary) and salary.basis == :yearly and not salary.is_sure {
    line.doubts.push("I took the price as a salary, so only its months of effort are charged.")
  }
}

fn settle_appointment(edit line: Line, edit words: Words, found: Findings) {
  // Usual pay is for twelve months, whatever the words say.
  is_usual_pay = found.usual_pay is not none
  is_quoted = line.appointment != :no_salary and line.basis.is_paid_monthly() and not is_usual_pay
  if found.appointment is some(given) {
    if is_quoted {
      line.appointment = given.value
    } else if not (is_usual_pay and given.value == :twelve_months) {
      words.mark(given.from, given.to, :unused)
      return
    }

    if given.certainty == :unsure or (given.certainty != :sure and line.effort is none) {
      line.doubts.push(
        "I took “{words.original(given.from, given.to)}” as what the salary is for, and not as when the line runs."
      )
    }
  } else if is_quoted
      and line.basis == :yearly
      and line.effort?.season is some(:summer | :academic) {
    line.appointment = :nine_months
    line.doubts.push("I took the salary as for nine months, so a month's pay is a ninth of it.")
  }
}
