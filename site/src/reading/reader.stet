// Reads a researcher's words as budget lines. A reading is only a proposal: it says what it guessed
// and what it didn't use, and counts for nothing until the officer confirms it.
import unicode
import ../rules/budget { Budget, Line, UsualPay }
import ../rules/money
import ../rules/quantity
import ../rules/timing { Calendar }
import ./effort { Count }
import ./filing { Filing }
import ./findings { Findings, findings_in }
import ./leftovers { take_name }
import ./prices
import ./salaries
import ./shares { Share }
import ./words { Words, is_numeral }

// One line for each of the text's, numbered from `first_id`.
pub fn read_lines(text: Str, budget: Budget, first_id: Int) -> List<Line> {
  claim result.size == text.lines().count(line => not without_bullet(line).is_empty())
  claim every line in result { not line.is_confirmed }
  claim every line in result {
    if line.quote.any(piece => piece.role == :unused) { not line.doubts.is_empty() }
  }

  sources = text.lines().map(line => without_bullet(line)).filter(line => not line.is_empty())
  List.filled_by(sources.size, at => Line { ..read_line(sources[at], budget), id: first_id + at })
}

fn without_bullet(line: Str) -> Text {
  spaced = line.replace("\t", "  ")
  text = unicode.trim(spaced)
  (first, rest) = text.cut(' ')
  is_numbered =
    first.size <= 3 and is_numeral(first.trim_suffix(")")) and first[first.size - 1] is '.' | ')'
  if is_numbered or first is "-" | "*" | "•" | "–" { unicode.trim(rest else "") } else { text }
}

// "Each summer" and "9 month" mean one thing beside a salary, and another beside a sum. It takes
// all of a line's words to tell which it has, so a salary is read over again.
fn read_words(text: Str, filed: Filing, budget: Budget) -> (Words, Findings) {
  var words = Words(text)
  var found = findings_in(edit words, filed, budget, none)
  if salaries.salary_in(found, words, budget.categories) is some(salary) {
    words = Words(text)
    found = findings_in(edit words, filed, budget, salary)
  }

  (words, found)
}

pub fn read_line(text: Str, budget: Budget) -> Line {
  claim not result.is_confirmed
  claim if result.quote.any(piece => piece.role == :unused) { not result.doubts.is_empty() }

  filed = filing.filing_of(text, budget)
  var (words, found) = read_words(text, filed, budget)
  var line = Line { id: 0, name: "", price: found.price?.amount, doubts: found.schedule.doubts }
  filing.file(edit line, filed.fitting, budget.categories)
  if found.usual_pay is some(usual) { take_usual_pay(edit line, usual) }
  settle_basis(edit line, found, budget.calendar())
  settle_quantity(edit line, edit words, found)
  salaries.settle_salary(edit line, edit words, found, budget)
  if found.price is some(price) and price.follows_total {
    line.doubts.push("It's called a total, so it may repeat other lines.")
  }

  line.name = take_name(edit words)
  line.quote = words.pieces()
  for piece in line.quote {
    if piece.role == :unused { line.doubts.push("I didn't use “{piece.text}”.") }
  }

  line
}

// What a waiting line's words would give today, if that's other figures than it has. The reader or
// the rules may have changed since it was pasted, or the officer may have edited it.
pub fn other_reading(line: Line, budget: Budget) -> Line? {
  if line.is_confirmed or line.quote.is_empty() { return none }
  today = read_line(line.words(), budget)
  is_same = today.quantity == line.quantity
    and today.price == line.price
    and today.basis == line.basis
    and (today.appointment == :nine_months) == (line.appointment == :nine_months)
    and today.effort == line.effort
    and today.timing.pinned(budget.calendar()) == line.timing.pinned(budget.calendar())
  if is_same { none } else { today }
}

fn take_usual_pay(edit line: Line, usual: UsualPay) {
  line.price = usual.pay
  line.doubts.push(
    "No pay is given, so I took the usual {money.short_text(usual.pay.units)} a year for “{usual.role}”."
  )
}

fn settle_basis(edit line: Line, found: Findings, calendar: Calendar) {
  line.timing = found.schedule.timing else timing.whole_project
  unit = found.price?.unit
  if found.schedule.is_repeated {
    line.basis = :repeated
    if found.basis is some(:monthly | :total)
        or found.salary_word_at is not none
        or found.has_share_of_time() {
      line.doubts.push("I took the price as paid once a year.")
    }
  } else if found.usual_pay is not none {
    line.basis = :yearly
  } else if found.basis is some(:yearly | :repeated)
      and found.schedule.names_one_month
      and found.salary is none
      and not found.speaks_of_months() {
    line.basis = :repeated
    line.timing.end = :with_project
  } else if found.basis is some(basis) {
    line.basis = basis
  } else if found.is_weekly_all_year() or found.payments_a_year() is not none {
    line.basis = :yearly
  } else if found.appointment is not none and unit is none {
    line.basis = :yearly
  } else if found.is_for_people and unit is none {
    line.basis = :yearly
    if line.price is not none {
      line.doubts.push("I took the amount as a year's full-time pay.")
    }
  } else if found.schedule.timing is none and line.price is not none {
    line.doubts.push("No date is given, so I spread it over the whole project.")
  } else if (unit is none or found.units?.weeks is not none)
      and line.price is not none
      and line.timing.span(calendar).size() > 12 {
    line.doubts.push("I took the amount as the total for all this time, and not for each year.")
  }

  span = line.timing.span(calendar)
  size = span.size()
  if found.schedule.splits_a_month and line.basis is :yearly | :monthly and size > 0 {
    line.doubts.push(
      "Costs go by whole months, so I took {size.with_noun("month")}, {span.text()}."
    )
  }

  if found.effort is not none and not found.is_due_in_full(line.basis) { return }

  // A salary is earned by the month, but a yearly meeting or a semester's fee may be due in full.
  is_earned = found.is_for_people and found.salary?.is_sure is some(true)
  if line.basis == :yearly and size == 1 {
    line.doubts.push("This is one month's share of a year's price.")
  } else if line.basis == :yearly and 1 < size < 12 and not is_earned {
    line.doubts.push("This is {size} months' share of a year's price.")
  }
}

// The share that scales the price.
fn scaling_share(found: Findings) -> Share? {
  share = try found.share

  // A total is already for just the part that's wanted.
  if found.price?.scope == some(:for_all) { return none }

  // So are hours, and months of effort, as in "1.2 calendar months (10%)".
  has_hours = found.units is not none and found.price?.unit is none | some("hour")
  is_in_the_time = (found.effort is not none and not found.schedule.is_each_summer)
    or (has_hours and share.kind == :of_time)
  if is_in_the_time and share.value != quantity.one { none } else { share }
}

fn settle_quantity(edit line: Line, edit words: Words, found: Findings) {
  share = scaling_share(found)
  if share is none and found.share is some(dropped) {
    words.mark(dropped.from, dropped.to, :unused)
  }

  var factors = [share?.value, found.units?.count].filter_map(factor => factor)
  if found.count is some(count) and is_for_each(edit line, count, found) {
    is_sure = count.is_plain(words, found.price) and not count.may_be_a_year(words)
    if count.value != quantity.one and not is_sure {
      line.doubts.push("I took “{words.original(count.from, count.to)}” as how many there are.")
    }

    if found.effort is not none { _ = effort.take_each(edit words) }
    factors.push(count.value)
    words.mark(count.from, count.to, :quantity)
  }

  if found.price?.unit is some(unit) {
    if found.payments_a_year() is some(times) {
      factors.push(quantity.fraction(times, 1) else panic("it's a small whole number"))
      line.doubts.push("I counted {times.with_noun(unit)} to a year.")
    } else if not is_counted(unit, found, words) {
      line.doubts.push("The price is for each {unit}, so check how many there are.")
    }
  }

  is_for_several = if found.units is some(units) {
    units.is_for_each
  } else {
    found.price?.scope is some(:for_each) and found.price?.unit is none
  }

  if is_for_several and found.count is none {
    line.doubts.push("The price is for each, so check how many there are.")
  }

  if share?.doubt is some(doubt) { line.doubts.push(doubt) }
  match found.units?.weeks {
    some(:just(weeks)) => factors.push(weeks)
    some(:all_year) => {
      factors.push(quantity.fraction(52, 1) else panic("it's a small whole number"))
      line.doubts.push("I counted 52 weeks to a year.")
    }
    none => {}
  }

  for factor in factors {
    line.quantity = line.quantity.times(factor) else {
      line.doubts.push("The quantity is too large or too fine to use.")
      return
    }
  }
}

// "200 soil samples" counts a price by the sample, but "2 undergrads" doesn't count one by the day.
fn is_counted(unit: Str, found: Findings, words: Words) -> Bool {
  if found.units is not none { return true }
  count = found.count else return false
  unit is "person" | "head" | "unit" | "item" | "piece"
    or prices.singular(words.at(count.to + 1)) == unit
}

// "3 laptops, $4,500" is taken as $4,500 in all, but "2 postdocs, $60,000" as $60,000 each.
fn is_for_each(edit line: Line, count: Count, found: Findings) -> Bool {
  if count.value == quantity.one { return true }

  // Hours in a week are usually one person's, but "400 hours" may well be everyone's.
  if found.units is some(units) and not units.is_for_each {
    line.doubts.push(
      if units.weeks is none {
        "I took {units.count} {found.price?.unit else "unit"}s as the total for all {count.value}."
      } else {
        "I took the hours as for each of the {count.value}."
      }
    )
    return units.weeks is not none
  }

  price = found.price else return true
  if price.scope == :for_each { return true }
  if price.scope == :for_all { return false }
  is_each = price.scope == :implied_each or found.is_for_people
  if price.scope == :unsaid or found.basis == some(:total) {
    whom = if is_each { "each of the" } else { "all" }
    line.doubts.push(
      "I took {money.short_text(price.amount.units)} as the price for {whom} {count.value}."
    )
  }

  is_each
}
