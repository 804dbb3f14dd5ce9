// Reads a researcher's words as budget lines. A reading is only a proposal: it says what it guessed
// and what it didn't use, and counts for nothing until the officer confirms it.
import unicode
import ../rules/budget { Budget, Line, UsualPay }
import ../rules/money
import ../rules/timing { Calendar }
import ./bases
import ./filing { Filing }
import ./findings { Findings, findings_in }
import ./leftovers { take_name }
import ./quantities
import ./salaries
import ./words { Words, is_numeral }

// One line for each of the text's, numbered from `first_id`.
pub fn read_lines(text: Str, budget: Budget, first_id: Int) -> List<Line> {
  claim result.size == text.lines().count(line => not without_bullet(line).is_empty())
  claim every line in result { not line.is_confirmed }
  claim every line in result {
    if line.quote.any(piece => piece.role == :unused) { not line.doubts.is_empty() }
  }

  sources = text.lines().map(line => without_bullet(line)).filter(line => not line.is_empty())
  List.filled_by(sources.size, at => Line { ..read_line(sources[at], budget), id: first_id + at })
}

fn without_bullet(line: Str) -> Text {
  spaced = line.replace("\t", "  ")
  text = unicode.trim(spaced)
  (first, rest) = text.cut(' ')
  is_numbered =
    first.size <= 3 and is_numeral(first.trim_suffix(")")) and first[first.size - 1] is '.' | ')'
  if is_numbered or first is "-" | "*" | "•" | "–" { unicode.trim(rest else "") } else { text }
}

// "Each summer" and "9 month" mean one thing beside a salary, and another beside a sum. It takes
// all of a line's words to tell which it has, so a salary is read over again.
fn read_words(text: Str, filed: Filing, budget: Budget) -> (Words, Findings) {
  var words = Words(text)
  var found = findings_in(edit words, filed, budget, none)
  if salaries.salary_in(found, words, budget.categories) is some(salary) {
    words = Words(text)
    found = findings_in(edit words, filed, budget, salary)
  }

  (words, found)
}

pub fn read_line(text: Str, budget: Budget) -> Line {
  claim not result.is_confirmed
  claim if result.quote.any(piece => piece.role == :unused) { not result.doubts.is_empty() }

  filed = filing.filing_of(text, budget)
  var (words, found) = read_words(text, filed, budget)
  var line = Line {
    id: 0,
    name: "",
    price: found.price?.amount,
    timing: found.schedule.timing else timing.whole_project,
    doubts: found.schedule.doubts,
  }

  filing.file(edit line, filed.fitting, budget.categories)
  if found.usual_pay is some(usual) { take_usual_pay(edit line, usual) }
  bases.settle_basis(edit line, found, budget.calendar())
  doubt_the_months(edit line, found, budget.calendar())
  quantities.settle_quantity(edit line, edit words, found)
  salaries.settle_salary(edit line, edit words, found, budget)
  if found.price is some(price) and price.follows_total {
    line.doubts.push("It's called a total, so it may repeat other lines.")
  }

  line.name = take_name(edit words)
  line.quote = words.pieces()
  for piece in line.quote {
    if piece.role == :unused { line.doubts.push("I didn't use “{piece.text}”.") }
  }

  line
}

// What a waiting line's words would give today, if that's other figures than it has. The reader or
// the rules may have changed since it was pasted, or the officer may have edited it.
pub fn other_reading(line: Line, budget: Budget) -> Line? {
  if line.is_confirmed or line.quote.is_empty() { return none }
  today = read_line(line.words(), budget)
  is_same = today.quantity == line.quantity
    and today.price == line.price
    and today.basis == line.basis
    and (today.appointment == :nine_months) == (line.appointment == :nine_months)
    and today.effort == line.effort
    and today.timing.pinned(budget.calendar()) == line.timing.pinned(budget.calendar())
  if is_same { none } else { today }
}

fn take_usual_pay(edit line: Line, usual: UsualPay) {
  line.price = usual.pay
  line.doubts.push(
    "No pay is given, so I took the usual {money.short_text(usual.pay.units)} a year for “{usual.role}”."
  )
}

// A price that's paid by the month is charged for just the line's months, which the researcher may
// not have meant.
fn doubt_the_months(edit line: Line, found: Findings, calendar: Calendar) {
  span = line.timing.span(calendar)
  if span.is_empty() or not line.basis.is_paid_monthly() { return }
  if found.schedule.splits_a_month {
    line.doubts.push(
      "Costs go by whole months, so I took {span.size().with_noun("month")}, {span.text()}."
    )
  }

  // Months of effort say for themselves how much of a year is wanted.
  goes_by_effort = found.effort is not none and not found.is_due_in_full(line.basis)
  if line.basis != :yearly or goes_by_effort { return }

  // A salary is earned by the month, but a yearly meeting or a semester's fee may be due in full.
  is_earned = found.is_for_people and found.salary?.is_sure is some(true)
  if span.size() == 1 {
    line.doubts.push("This is one month's share of a year's price.")
  } else if span.is_under_a_year() and not is_earned {
    line.doubts.push("This is {span.size()} months' share of a year's price.")
  }
}
