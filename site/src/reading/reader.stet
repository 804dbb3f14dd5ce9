// Reads a researcher's words as budget lines. A reading is only a proposal: it says what it guessed
// and what it didn't use, and counts for nothing until the officer confirms it.
import unicode
import ../rules/budget { Budget, Category, Line, UsualPay }
import ../rules/costing { Basis }
import ../rules/money
import ../rules/quantity { Quantity }
import ../rules/timing { Calendar }
import ./effort { Count, FoundEffort, Units }
import ./filing
import ./leftovers { mark_other_amounts, take_name }
import ./prices { Price }
import ./salaries { FoundAppointment }
import ./schedule { Schedule }
import ./shares
import ./words { Words, is_numeral }

// One line for each of the text's, numbered from `first_id`.
pub fn read_lines(text: Str, budget: Budget, first_id: Int) -> List<Line> {
  claim result.size == text.lines().count(line => not without_bullet(line).is_empty())
  claim every line in result { not line.is_confirmed }
  claim every line in result {
    if line.quote.any(piece => piece.role == :unused) { not line.doubts.is_empty() }
  }

  sources = text.lines().map(line => without_bullet(line)).filter(line => not line.is_empty())
  List.filled_by(sources.size, at => Line { ..read_line(sources[at], budget), id: first_id + at })
}

fn without_bullet(line: Str) -> Text {
  spaced = line.replace("\t", "  ")
  text = unicode.trim(spaced)
  (first, rest) = text.cut(' ')
  is_numbered =
    first.size <= 3 and is_numeral(first.trim_suffix(")")) and first[first.size - 1] is '.' | ')'
  if is_numbered or first is "-" | "*" | "•" | "–" { unicode.trim(rest else "") } else { text }
}

// What the parts of the reader found in a line.
data Findings {
  // Whether it's in a category for people's pay, or has none and looks as if it should be.
  is_pay: Bool,
  says_salary: Bool,
  // What the price is for, if the words were read as a salary's.
  salary: Basis?,
  price: Price?,
  basis: Basis?,
  appointment: FoundAppointment?,
  effort: FoundEffort?,
  share: shares.Share?,
  has_weekly_hours: Bool,
  units: Units?,
  count: Count?,
  schedule: Schedule,
}

// "Each summer" and "9 month" mean one thing beside a salary, and another beside a sum. It takes
// all of a line's words to tell which it has, so a salary is read over again.
fn read_words(text: Str, budget: Budget, has_usual_pay: Bool, is_pay: Bool?) -> (Words, Findings) {
  var words = Words(text)
  var found = findings_in(edit words, budget, has_usual_pay, is_pay, none)
  if found.salary_basis(words, budget.categories, has_usual_pay) is some(basis) {
    words = Words(text)
    found = findings_in(edit words, budget, has_usual_pay, is_pay, basis)
  }

  (words, found)
}

// The order matters, since each part hides the words that it has taken from those after it.
fn findings_in(
  edit words: Words,
  budget: Budget,
  has_usual_pay: Bool,
  is_pay: Bool?,
  salary: Basis?,
) -> Findings {
  var signed_price = prices.read_price(edit words)
  var months_of_effort = effort.read_months_of_effort(edit words)
  is_for_a_person = is_pay else (has_usual_pay or months_of_effort is not none)
  by_academic_year = if is_for_a_person and edit signed_price is some(price) {
    salaries.read_academic_year(edit words, edit price)
  } else {
    none
  }

  appointment = by_academic_year else salaries.read_appointment(edit words, is_for_a_person, salary)
  weekly_hours = effort.read_weekly_hours(edit words)
  when = schedule.read_schedule(edit words, budget, salary)
  shares.mark_rates(edit words)
  var share = shares.read_share(edit words, price_unit: signed_price?.unit)
  if when.is_each_summer and months_of_effort is none and when.repeat_at is some(at) {
    months_of_effort = effort.of_each_summer(edit share, at)
  }

  mark_other_amounts(edit words)
  price = signed_price else prices.read_bare_price(edit words)
  basis = price?.basis else prices.read_basis(edit words)

  // Hours only count at an hourly price, or at one that the officer has still to enter.
  unit: Text? = if price is none and not has_usual_pay and weekly_hours is not none {
    "hour"
  } else {
    price?.unit
  }

  units = if unit is some(noun) { effort.read_units(edit words, noun, weekly_hours) } else { none }
  if weekly_hours is some(hours) and units?.weeks is none {
    words.mark(hours.from, hours.to, :unused)
  }

  // "For 2028" is no count, though "2028 vials" may be.
  while effort.find_count(words) is some(count)
      and count.may_be_a_year(words)
      and not count.is_plain(words, price) {
    words.mark(count.from, count.to, :unused)
  }

  // Nor is "6 weeks" so many years' pay.
  while salary is some(:yearly) and effort.find_count(words) is some(count) and count.is_of_time() {
    words.mark(count.from, count.to + 1, :unused)
  }

  // Where no category fits, a known role or a share such as "10% effort" still marks a line as pay.
  looks_like_pay =
    share is not none or has_usual_pay or months_of_effort is not none or appointment is not none
  Findings {
    is_pay: is_pay else looks_like_pay,
    says_salary: salaries.mention(words) is not none,
    salary,
    price,
    basis,
    appointment,
    effort: months_of_effort,
    share,
    has_weekly_hours: weekly_hours is not none,
    units,
    count: effort.find_count(words),
    schedule: when,
  }
}

pub fn read_line(text: Str, budget: Budget) -> Line {
  claim not result.is_confirmed
  claim if result.quote.any(piece => piece.role == :unused) { not result.doubts.is_empty() }

  usual = filing.usual_pay(text, budget.pay_scale)
  fitting = filing.fitting_categories(text, budget.categories)
  is_pay = is_for_people(fitting, budget.categories)
  var (words, found) = read_words(text, budget, usual is not none, is_pay)
  var line = Line { id: 0, name: "", price: found.price?.amount, doubts: found.schedule.doubts }
  filing.file(edit line, fitting, budget.categories)
  if found.is_pay and line.price is none and usual is some(pay) { take_usual_pay(edit line, pay) }
  settle_basis(edit line, found, budget.calendar())
  settle_quantity(edit line, edit words, found)
  settle_salary(edit line, edit words, found, budget)
  if found.price is some(price) and price.follows_total {
    line.doubts.push("It's called a total, so it may repeat other lines.")
  }

  line.name = take_name(edit words)
  line.quote = words.pieces()
  for piece in line.quote {
    if piece.role == :unused { line.doubts.push("I didn't use “{piece.text}”.") }
  }

  line
}

// What a waiting line's words would give today, if that's other figures than it has. The reader or
// the rules may have changed since it was pasted, or the officer may have edited it.
pub fn other_reading(line: Line, budget: Budget) -> Line? {
  if line.is_confirmed or line.quote.is_empty() { return none }
  today = read_line(line.words(), budget)
  is_same = today.quantity == line.quantity
    and today.price == line.price
    and today.basis == line.basis
    and (today.appointment == :nine_months) == (line.appointment == :nine_months)
    and today.effort == line.effort
    and today.timing.pinned(budget.calendar()) == line.timing.pinned(budget.calendar())
  if is_same { none } else { today }
}

// Whether the likeliest category is one for people's pay, or none if no category fits.
fn is_for_people(fitting: [Size], categories: [Category]) -> Bool? {
  categories[try fitting.first()].is_for_people()
}

fn take_usual_pay(edit line: Line, usual: UsualPay) {
  line.price = usual.pay
  line.doubts.push(
    "No pay is given, so I took the usual {money.short_text(usual.pay.units)} a year for “{usual.role}”."
  )
}

fn settle_basis(edit line: Line, found: Findings, calendar: Calendar) {
  line.timing = found.schedule.timing else timing.whole_project
  unit = found.price?.unit
  if found.schedule.is_repeated {
    line.basis = :repeated
    if found.basis is some(:monthly | :total) or found.says_salary or found.has_share_of_time() {
      line.doubts.push("I took the price as paid once a year.")
    }
  } else if found.price is none and line.price is not none {
    line.basis = :yearly
  } else if found.basis is some(:yearly | :repeated)
      and found.schedule.names_one_month
      and found.salary is none
      and not found.speaks_of_months() {
    line.basis = :repeated
    line.timing.end = :with_project
  } else if found.basis is some(basis) {
    line.basis = basis
  } else if found.is_weekly_all_year() or found.payments_a_year() is not none {
    line.basis = :yearly
  } else if found.appointment is not none and unit is none {
    line.basis = :yearly
  } else if found.is_pay and unit is none {
    line.basis = :yearly
    if line.price is not none {
      line.doubts.push("I took the amount as a year's full-time pay.")
    }
  } else if found.schedule.timing is none and line.price is not none {
    line.doubts.push("No date is given, so I spread it over the whole project.")
  } else if (unit is none or found.units?.weeks is not none)
      and line.price is not none
      and line.timing.span(calendar).size() > 12 {
    line.doubts.push("I took the amount as the total for all this time, and not for each year.")
  }

  span = line.timing.span(calendar)
  size = span.size()
  if found.schedule.splits_a_month and line.basis is :yearly | :monthly and size > 0 {
    line.doubts.push(
      "Costs go by whole months, so I took {size.with_noun("month")}, {span.text()}."
    )
  }

  if found.effort is not none and not found.is_due_in_full(line) { return }

  // A salary is earned by the month, but a yearly meeting or a semester's fee may be due in full.
  is_salary = found.is_pay and found.is_surely_a_salary(line)
  if line.basis == :yearly and size == 1 {
    line.doubts.push("This is one month's share of a year's price.")
  } else if line.basis == :yearly and 1 < size < 12 and not is_salary {
    line.doubts.push("This is {size} months' share of a year's price.")
  }
}

// A line that fits no category may only look like one.
fn Findings.is_surely_a_salary(self, line: Line) -> Bool {
  @salary is not none and (@says_salary or line.category_id is not none)
}

// Whether the line gives each year's price, for something that isn't earned by the month.
fn Findings.is_due_in_full(self, line: Line) -> Bool {
  line.basis == :yearly and @salary is none and @units is none and @payments_a_year() is none
}

fn Findings.speaks_of_months(self) -> Bool { @effort is not none or @appointment is not none }

fn Findings.has_share_of_time(self) -> Bool { @share?.kind == some(:of_time) }

fn Findings.is_weekly_all_year(self) -> Bool {
  if @units is some(units) { units.weeks is some(:all_year) } else { @has_weekly_hours }
}

// A price by the semester is paid twice a year, unless the line says how many semesters there are.
fn Findings.payments_a_year(self) -> Int? {
  if @units is not none { none } else { prices.times_a_year(try @price?.unit) }
}

// The share that scales the price.
fn Findings.scaling_share(self) -> shares.Share? {
  share = try @share

  // A total is already for just the part that's wanted.
  if @price?.scope == some(:for_all) { return none }

  // So are hours, and months of effort, as in "1.2 calendar months (10%)".
  has_hours = @units is not none and @price?.unit is none | some("hour")
  is_in_the_time =
    (@effort is not none and not @schedule.is_each_summer) or (has_hours and share.kind == :of_time)
  if is_in_the_time and share.value != quantity.one { none } else { share }
}

// Whether the price would be someone's pay for all their time, if it were paid monthly.
fn Findings.is_a_salary(self, basis: Basis, words: Words, categories: [Category]) -> Bool {
  if @price?.unit is some(unit) {
    return unit is "person" | "head" | "fte"
      or is_for_people(filing.fitting_categories(unit, categories), categories) == some(true)
  }

  // "400 hours a year at $18" counts the hours, but "2 days a week" doesn't.
  scope = @price?.scope else :for_each
  counts_time = @count is some(count)
    and count.is_of_time()
    and words.spelling(count.to + 2) != "week"
    and (scope is :for_each | :implied_each or (scope == :unsaid and @is_pay))
  is_a_sum = scope == :for_all
    and basis.is_paid_monthly()
    and (@share is not none or @effort is not none or @count is not none)
  @units is none and not counts_time and not is_a_sum
}

// Whether a salary is by the year or the month, or none if the line is no salary.
fn Findings.salary_basis(
  self,
  words: Words,
  categories: [Category],
  has_usual_pay: Bool,
) -> Basis? {
  if not @is_pay and not @says_salary { return none }
  if @price is none and @is_pay and has_usual_pay { return :yearly }
  if @is_a_years_pay() { return :yearly }
  if not @is_a_salary(@basis else :yearly, words, categories) { return none }
  if @basis is some(basis) {
    return if basis.is_paid_monthly() { basis } else { none }
  }

  if @price?.unit is not none { return none }
  if @appointment is not none { return :yearly }
  if not @is_pay { return none }

  // An amount that repeats, and doesn't say what it's for, is a sum unless other words tell.
  at = @schedule.repeat_at else return :yearly
  is_for_each_time = words.role(at - 1) == some(:price)
  is_called_so = salaries.mention(words) is some(word) and words.spelling(word - 1) != "summer"
  is_told = not is_for_each_time and (is_called_so or @has_share_of_time())
  if is_told { :yearly } else { none }
}

// It's that even beside a count of days, which "400 hours at $18 a year" isn't.
fn Findings.is_a_years_pay(self) -> Bool {
  price = @price else return false
  is_called_so = @appointment is not none or (@says_salary and @basis is some(:yearly))
  (price.basis is some(:yearly) or (price.basis is none and is_called_so))
    and price.unit is none
    and price.scope != :for_all
    and price.amount >= salaries.least_yearly_salary
}

// Settles the appointment and the months of effort, once the basis and the quantity are known.
fn settle_salary(edit line: Line, edit words: Words, found: Findings, budget: Budget) {
  is_salary = found.is_a_salary(line.basis, words, budget.categories)
  if not is_salary { line.appointment = :no_salary }

  // Months can say how many weeks are worked, but hours that are counted are all paid.
  is_by_time = is_salary or found.is_weekly_all_year() or found.payments_a_year() is not none
  if found.effort is some(given) {
    if is_by_time and line.basis.is_paid_monthly() and not found.is_due_in_full(line) {
      take_effort(edit line, given, budget.calendar())
      if found.salary is some(:yearly) and not found.is_surely_a_salary(line) {
        line.doubts.push("I took the price as a salary, so only its months of effort are charged.")
      }
    } else {
      words.mark(given.from, given.to, :unused)
    }
  }

  // Usual pay is for twelve months, whatever the words say.
  is_usual_pay = found.price is none and line.price is not none
  is_quoted = is_salary and line.basis.is_paid_monthly() and not is_usual_pay
  if found.appointment is some(given) {
    if is_quoted {
      line.appointment = given.value
    } else if not (is_usual_pay and given.value == :twelve_months) {
      words.mark(given.from, given.to, :unused)
      return
    }

    if given.certainty == :unsure or (given.certainty != :sure and line.effort is none) {
      line.doubts.push(
        "I took “{words.original(given.from, given.to)}” as what the salary is for, and not as when the line runs."
      )
    }
  } else if is_quoted
      and line.basis == :yearly
      and line.effort?.season is some(:summer | :academic) {
    line.appointment = :nine_months
    line.doubts.push("I took the salary as for nine months, so a month's pay is a ninth of it.")
  }
}

fn take_effort(edit line: Line, given: FoundEffort, calendar: Calendar) {
  line.effort = given.value
  span = line.timing.span(calendar)
  if given.is_each_year and 0 < span.size() < 12 {
    line.doubts.push("I put all of a year's effort in {span.text()}.")
  } else if given.is_overall and not given.is_each_year and span.size() > 12 {
    line.doubts.push("I took the effort as for each year, and not for all this time.")
  }
}

fn settle_quantity(edit line: Line, edit words: Words, found: Findings) {
  share = found.scaling_share()
  if share is none and found.share is some(dropped) {
    words.mark(dropped.from, dropped.to, :unused)
  }

  var factors = [share?.value, found.units?.count].filter_map(factor => factor)
  if found.count is some(count) and is_for_each(edit line, count, found) {
    is_sure = count.is_plain(words, found.price) and not count.may_be_a_year(words)
    if count.value != quantity.one and not is_sure {
      line.doubts.push("I took “{words.original(count.from, count.to)}” as how many there are.")
    }

    if found.effort is not none { _ = effort.take_each(edit words) }
    factors.push(count.value)
    words.mark(count.from, count.to, :quantity)
  }

  if found.price?.unit is some(unit) {
    if found.payments_a_year() is some(times) {
      factors.push(quantity.fraction(times, 1) else panic("it's a small whole number"))
      line.doubts.push("I counted {times.with_noun(unit)} to a year.")
    } else if not found.is_counted(unit, words) {
      line.doubts.push("The price is for each {unit}, so check how many there are.")
    }
  }

  is_for_several = if found.units is some(units) {
    units.is_for_each
  } else {
    found.price?.scope is some(:for_each) and found.price?.unit is none
  }

  if is_for_several and found.count is none {
    line.doubts.push("The price is for each, so check how many there are.")
  }

  if share?.doubt is some(doubt) { line.doubts.push(doubt) }
  match found.units?.weeks {
    some(:just(weeks)) => factors.push(weeks)
    some(:all_year) => {
      factors.push(quantity.fraction(52, 1) else panic("it's a small whole number"))
      line.doubts.push("I counted 52 weeks to a year.")
    }
    none => {}
  }

  for factor in factors {
    line.quantity = line.quantity.times(factor) else {
      line.doubts.push("The quantity is too large or too fine to use.")
      return
    }
  }
}

// "200 soil samples" counts a price by the sample, but "2 undergrads" doesn't count one by the day.
fn Findings.is_counted(self, unit: Str, words: Words) -> Bool {
  if @units is not none { return true }
  count = @count else return false
  unit is "person" | "head" | "unit" | "item" | "piece"
    or prices.singular(words.at(count.to + 1)) == unit
}

// "3 laptops, $4,500" is taken as $4,500 in all, but "2 postdocs, $60,000" as $60,000 each.
fn is_for_each(edit line: Line, count: Count, found: Findings) -> Bool {
  if count.value == quantity.one { return true }

  // Hours in a week are usually one person's, but "400 hours" may well be everyone's.
  if found.units is some(units) and not units.is_for_each {
    line.doubts.push(
      if units.weeks is none {
        "I took {units.count} {found.price?.unit else "unit"}s as the total for all {count.value}."
      } else {
        "I took the hours as for each of the {count.value}."
      }
    )
    return units.weeks is not none
  }

  price = found.price else return true
  if price.scope == :for_each { return true }
  if price.scope == :for_all { return false }
  is_each = price.scope == :implied_each or found.is_pay
  if price.scope == :unsaid or found.basis == some(:total) {
    whom = if is_each { "each of the" } else { "all" }
    line.doubts.push(
      "I took {money.short_text(price.amount.units)} as the price for {whom} {count.value}."
    )
  }

  is_each
}
