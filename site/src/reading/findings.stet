// Runs the parts of the reader over a line's words, and gathers what each of them found.
import ../rules/budget { Budget, UsualPay }
import ../rules/costing { Basis }
import ./appointments { FoundAppointment }
import ./effort { Count, FoundEffort, Units }
import ./filing { Filing }
import ./leftovers { mark_other_amounts }
import ./prices { Price }
import ./salaries { Salary }
import ./schedule { Schedule }
import ./shares { Share }
import ./words { Words }

pub data Findings {
  has_category: Bool,
  // Hours and sums can be for people too, so this alone makes no salary.
  is_for_people: Bool,
  // What `salaries.salary_in` decided. It's none on the first reading, which that goes by.
  salary: Salary?,
  // Where the line says "salary", whatever that word was taken for.
  salary_word_at: Int?,
  price: Price?,
  // It's only here if it stands in for a price that the line doesn't give.
  usual_pay: UsualPay?,
  basis: Basis?,
  appointment: FoundAppointment?,
  effort: FoundEffort?,
  share: Share?,
  has_weekly_hours: Bool,
  units: Units?,
  count: Count?,
  schedule: Schedule,
}

// The order matters, since each part hides the words that it has taken from those after it.
pub fn findings_in(edit words: Words, filed: Filing, budget: Budget, salary: Salary?) -> Findings {
  var signed_price = prices.read_price(edit words)
  var months_of_effort = effort.read_months_of_effort(edit words)
  appointment = appointments.read_appointment(
    edit words,
    edit signed_price,
    filed.is_for_people(months_of_effort is not none),
    salary?.basis,
  )
  weekly_hours = effort.read_weekly_hours(edit words)
  when = schedule.read_schedule(edit words, budget, salary?.basis)
  shares.mark_rates(edit words)
  var share = shares.read_share(edit words, price_unit: signed_price?.unit)
  if when.is_each_summer and months_of_effort is none and when.repeat_at is some(at) {
    months_of_effort = effort.of_each_summer(edit share, at)
  }

  mark_other_amounts(edit words)
  price = signed_price else prices.read_bare_price(edit words)
  basis = price?.basis else prices.read_basis(edit words)

  // Hours only count at an hourly price, or at one that the officer has still to enter.
  unit: Text? = if price is none and filed.usual_pay is none and weekly_hours is not none {
    "hour"
  } else {
    price?.unit
  }

  units = if unit is some(noun) { effort.read_units(edit words, noun, weekly_hours) } else { none }
  if weekly_hours is some(hours) and units?.weeks is none {
    words.mark(hours.from, hours.to, :unused)
  }

  mark_false_counts(edit words, price, salary)
  is_for_people = filed.is_for_people(
    share is not none or months_of_effort is not none or appointment is not none
  )
  Findings {
    has_category: not filed.fitting.is_empty(),
    is_for_people,
    salary,
    salary_word_at: salary_word_in(words),
    price,
    usual_pay: if is_for_people and price is none { filed.usual_pay } else { none },
    basis,
    appointment,
    effort: months_of_effort,
    share,
    has_weekly_hours: weekly_hours is not none,
    units,
    count: effort.find_count(words),
    schedule: when,
  }
}

fn mark_false_counts(edit words: Words, price: Price?, salary: Salary?) {
  // "For 2028" is no count, though "2028 vials" may be.
  while effort.find_count(words) is some(count)
      and count.may_be_a_year(words)
      and not count.is_plain(words, price) {
    words.mark(count.from, count.to, :unused)
  }

  // Nor is "6 weeks" so many years' pay.
  while salary?.basis is some(:yearly)
      and effort.find_count(words) is some(count)
      and count.is_of_time() {
    words.mark(count.from, count.to + 1, :unused)
  }
}

fn salary_word_in(words: Words) -> Int? {
  for at in 0..words.size() {
    if words.spelling(at) is "salary" | "salaries" { return at }
  }

  none
}

// Whether the line gives each year's price, for something that isn't earned by the month.
pub fn Findings.is_due_in_full(self, basis: Basis) -> Bool {
  basis == :yearly and @salary is none and @units is none and @payments_a_year() is none
}

pub fn Findings.has_share_of_time(self) -> Bool { @share?.kind == some(:of_time) }

pub fn Findings.is_weekly_all_year(self) -> Bool {
  if @units is some(units) { units.weeks is some(:all_year) } else { @has_weekly_hours }
}

// A price by the semester is paid twice a year, unless the line says how many semesters there are.
pub fn Findings.payments_a_year(self) -> Int? {
  if @units is not none { none } else { prices.times_a_year(try @price?.unit) }
}
