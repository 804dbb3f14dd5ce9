// Says in words where a figure comes from.
import ../rules/budget { Budget, Category, Line }
import ../rules/costing { Outlay }
import ../rules/ledger
import ../rules/money { Precision }
import ../rules/months { Span }
import ../rules/overhead { Charge }
import ../rules/seasons { Effort }
import ../rules/tables { Heading, Unit, sum }
import ./labels

pub data Part { label: Text, amount: Int, notes: List<Text> = [] }

// The parts add up to the figure. Each amount is in hundredths of the unit.
pub data Explanation {
  title: Text,
  amount: Int,
  summary: Text,
  parts: List<Part>,
  unit: Unit = :dollars,
}

pub fn explain(heading: Heading, span: Span, all_charges: [Charge], budget: Budget) -> Explanation {
  charges = all_charges.filter(charge => span.has(charge.entry.outlay.month))
  amount = sum(charges, heading)
  Explanation {
    title: labels.heading_text(heading, budget),
    amount,
    summary: summary(heading, charges, budget),
    parts: parts(heading, charges, budget).filter(part => part.amount != 0),
    unit: heading.unit(),
  }
}

fn in_category(charges: [Charge], position: Size) -> List<Charge> {
  charges.filter(charge => charge.entry.category == position)
}

fn summary(heading: Heading, charges: [Charge], budget: Budget) -> Text {
  if sum(charges, heading) == 0
      and heading is :line(_)
        | :category(_)
        | :benefits
        | :direct
        | :total
        | :months_of(_)
        | :person_months {
    return "Nothing is charged here in these months."
  }

  eligible = sum(charges, :eligible)
  match heading {
    :line(at) => {
      category =
        budget.category_position(budget.lines[at]) else panic("a charged line has a category")
      treatment_text(budget.categories[category])
    }
    :category(at) => treatment_text(budget.categories[at])
    :benefits => "Benefits are a percentage of pay after raises, at each category's own rate."
    :direct => "Direct costs are every category's costs, plus benefits."
    :eligible => "Overhead is charged on direct costs, less what's excluded or above a cap."
    :overhead => percentage_text(
      budget.overhead_rate,
      eligible,
      "that's eligible",
      sum(charges, :overhead),
      budget.precision,
    )
    :total => "The total is the direct costs, plus overhead on the part of them that's eligible."
    :above_cap => {
      cap = budget.salary_cap else panic("there's only such a row under a cap")
      "The cap is {labels.salary_cap_text(cap)}. This is what pay would cost without it, less what's charged, before benefits. It's no part of the total."
    }
    :months_of(_) | :person_months =>
      "These are person-months. Each line's running total is rounded to a hundredth."
  }
}

fn treatment_text(category: Category) -> Text {
  match category.overhead {
    :charged => "This cost bears overhead in full."
    :excluded => "This cost is excluded from overhead."
    :capped(cap) => "Only the first {money.short_text(cap.units)} of each, over the whole project, bears overhead."
  }
}

// Someone will check this with a calculator, so it owns up to whatever rounding has moved.
fn percentage_text(
  rate: money.Percent,
  base: Int,
  base_name: Str,
  charged: Int,
  precision: Precision,
) -> Text {
  sentence = "This is {money.percent_text(rate)} of the {precision.cost_text(base)} {base_name}"
  difference = charged - money.percent_of(base, rate, precision)
  if difference == 0 { return "{sentence}." }
  "{sentence}, with {precision.signed_text(difference)} from rounding in other periods or lines."
}

fn parts(heading: Heading, charges: [Charge], budget: Budget) -> List<Part> {
  match heading {
    :line(at) => [line_part(at, charges, budget)]
    :category(at) => {
      own = in_category(charges, at)
      lines_in(own).map(line => line_part(line, own, budget))
    }
    :benefits =>
      each_category(charges, budget, (category, own) => [benefits_part(category, own, budget)])
    :direct => each_category(charges, budget, (category, own) => [
      Part { label: category.name, amount: own.sum(charge => charge.entry.outlay.amount) },
    ]) + [Part { label: "Benefits", amount: sum(charges, :benefits) }]
    :eligible => [Part { label: "Direct costs", amount: sum(charges, :direct) }]
      + each_category(charges, budget, (category, own) => deductions(category, own, budget))
    :overhead => {
      own = each_category(charges, budget, (category, its) => [
        overhead_part(category, its, budget),
      ])
      rest = sum(charges, :overhead) - own.sum(part => part.amount)
      own + [Part { label: "Rounding", amount: rest }]
    }
    :total => [Heading.direct, :overhead].map(row => Part {
      label: labels.heading_text(row, budget),
      amount: sum(charges, row),
      notes: [summary(row, charges, budget)],
    })
    :above_cap => lines_in(charges.filter(charge => charge.entry.outlay.above_cap != 0))
      .map(line => above_cap_part(line, charges, budget))
    :months_of(at) => [months_part(at, charges, budget)]
    :person_months => {
      worked = charges.filter(charge => charge.entry.outlay.person_months > 0)
      lines_in(worked).map(line => months_part(line, charges, budget))
    }
  }
}

fn lines_in(charges: [Charge]) -> List<Size> {
  Set.of(charges.map(charge => charge.entry.line)).keys().sorted()
}

fn each_category(
  charges: [Charge],
  budget: Budget,
  parts_of: fn(Category, [Charge]) -> List<Part>,
) -> List<Part> {
  var found = List<Part>()
  for at, category in budget.categories {
    found.append(parts_of(category, in_category(charges, at)))
  }

  found
}

fn benefits_part(category: Category, charges: [Charge], budget: Budget) -> Part {
  pay = charges.sum(charge => charge.entry.outlay.amount)
  amount = sum(charges, :benefits)
  Part {
    label: category.name,
    amount,
    notes: [percentage_text(category.benefits, pay, "in pay", amount, budget.precision)],
  }
}

// What's carried from one charge to the next can leave a category several dollars from its rate in
// whole dollars. So there it's given just its rate, and what's left over is a part of its own.
fn overhead_part(category: Category, charges: [Charge], budget: Budget) -> Part {
  eligible = sum(charges, :eligible)
  with_benefits = if sum(charges, :benefits) > 0 { ", benefits included" } else { "" }
  Part {
    label: category.name,
    amount: match budget.precision {
      :cents => sum(charges, :overhead)
      :dollars => money.percent_of(eligible, budget.overhead_rate, :dollars)
    },
    notes: ["On {budget.precision.cost_text(eligible)}{with_benefits}."],
  }
}

// What a category takes off the direct costs, before overhead is charged.
fn deductions(category: Category, charges: [Charge], budget: Budget) -> List<Part> {
  :capped(cap) = category.overhead else {
    amount = sum(charges, :eligible) - sum(charges, :direct)
    return [Part { label: category.name, amount, notes: ["Excluded from overhead."] }]
  }

  var found = List<Part>()
  for _, own in charges.group_by(charge => charge.entry.payee) {
    found.push(Part {
      label: budget.lines[own[0].entry.line].payee_name(),
      amount: sum(own, :eligible) - sum(own, :direct),
      notes: [
        "The part above its first {money.short_text(cap.units)}, counting from the project's start.",
      ],
    })
  }

  found
}

fn line_part(position: Size, all_charges: [Charge], budget: Budget) -> Part {
  line = budget.lines[position]
  charges = all_charges.filter(charge => charge.entry.line == position)
  var notes = List<Text>()
  if line.effort_in_force() is some(effort) { notes.push(effort_sentence(effort, line, budget)) }
  for run in runs_of(line, charges, budget) { notes.push(run_text(line, run, budget)) }

  raises = charges.sum(charge => charge.entry.outlay.amount - charge.entry.outlay.unraised)
  if raises > 0 {
    quoted = money.short_text(line.price?.units else panic("a charged line has a price"))
    notes.push(
      "Raises on the quoted {quoted} account for {budget.precision.cost_text(raises)} of this."
    )
  }

  is_spared = line.basis == :total
    and charges.any(charge => budget.categories[charge.entry.category].gets_raises)
  if is_spared { notes.push("It's given as a total, so no raise applies.") }
  if budget.shares_a_cap(line) or (budget.is_capped(line) and line.chosen_payee is not none) {
    notes.push("It counts toward the cap for “{line.payee_name()}”.")
  }

  Part { label: line.name, amount: sum(charges, :line(position)), notes }
}

// The months in which a line is paid, grouped by their price.
fn runs_of(line: Line, charges: [Charge], budget: Budget) -> List<List<Outlay>> {
  paid = line.paid_months(budget.calendar())
  charges
    .map(charge => charge.entry.outlay)
    .filter(outlay => paid.has(outlay.month))
    .group_by(outlay => outlay.price)
    .values()
}

fn span_of(outlays: [Outlay]) -> Span {
  Span { from: outlays[0].month, to: outlays[outlays.size - 1].month + 1 }
}

// Some months of a line that are all at one price.
fn run_text(line: Line, outlays: [Outlay], budget: Budget) -> Text {
  price = labels.price_text(line.quantity, outlays[0].price)
  line_months = line.timing.span(budget.calendar()).size()
  working = match line.basis {
    :yearly | :monthly if cap_on(outlays[0].price, line, budget) is some(cap) => "{months_worked_text(outlays.size, line, budget)} at the cap's {cap} a month, in place of {months_pay_text(outlays[0].price, line)}"
    :yearly | :monthly if line.effort is not none or line.appointment == :nine_months =>
      months_of_pay_text(outlays.size, outlays[0].price, line, budget)
    :yearly | :monthly => "{outlays.size.with_noun("month")} at {price} {line.basis.label}"
    :repeated => "{outlays.size.with_noun("yearly payment")} of {price}"
    :total if outlays.size == line_months => "{price} in total"
    :total => "{outlays.size} of the {line_months} months that share {price}"
  }

  "{span_of(outlays).text()}: {budget.precision.cost_text(outlays.sum(outlay => outlay.amount))}, for {working}."
}

fn effort_sentence(effort: Effort, line: Line, budget: Budget) -> Text {
  is_short = line.timing.span(budget.calendar()).is_under_a_year()
  people = if line.appointment == :no_salary { "" } else { labels.times_text(line.quantity) }
  "The effort is {people}{labels.effort_text(effort)} {if is_short { "in all" } else { "a year" }}."
}

// The effort that falls on some of a line's months, and a month's pay in them.
fn months_of_pay_text(count: Int, price: Int, line: Line, budget: Budget) -> Text {
  if line.appointment != :no_salary {
    return "{months_worked_text(count, line, budget)} at {months_pay_text(price, line)}"
  }

  work = line.workload(budget.calendar())
  months = labels.months_text(count * work.top, work.bottom, work.season)
  "{months} at {labels.rate_text(line.quantity, price, line)}"
}

fn months_worked_text(count: Int, line: Line, budget: Budget) -> Text {
  work = line.workload(budget.calendar())
  labels.months_text(
    count * line.quantity.top * work.top,
    line.quantity.bottom * work.bottom,
    work.season,
  )
}

// A month's cap, if a line's pay at this price is above it.
fn cap_on(price: Int, line: Line, budget: Budget) -> Text? {
  cap = try budget.salary_cap
  cost = try ledger.cost_for(line, budget)
  if not cost.is_above_cap(price, line.timing.span(budget.calendar())) { return none }
  labels.monthly_cap_text(cap)
}

fn above_cap_part(position: Size, all_charges: [Charge], budget: Budget) -> Part {
  line = budget.lines[position]
  charges = all_charges.filter(charge => charge.entry.line == position)
  var notes = List<Text>()
  for run in runs_of(line, charges, budget) {
    cap = cap_on(run[0].price, line, budget) else continue
    above = budget.precision.cost_text(run.sum(outlay => outlay.above_cap))
    pay = months_of_pay_text(run.size, run[0].price, line, budget)
    notes.push("{span_of(run).text()}: {above}, for {pay}, less the cap's {cap} a month.")
  }

  Part { label: line.name, amount: sum(charges, :above_cap), notes }
}

fn months_pay_text(price: Int, line: Line) -> Text {
  if line.basis == :monthly { return "{money.short_text(price)} a month" }
  pay = money.short_text(money.rounded(price, line.appointment.months))
  part = if line.appointment == :nine_months { "a ninth" } else { "a twelfth" }
  "{pay} a month, {part} of {money.short_text(price)}"
}

fn months_part(position: Size, charges: [Charge], budget: Budget) -> Part {
  line = budget.lines[position]
  work = line.workload(budget.calendar())
  paid = line.paid_months(budget.calendar())
  count =
    charges.count(charge => charge.entry.line == position and paid.has(charge.entry.outlay.month))
  each = labels.exact_text(line.quantity.top * work.top, line.quantity.bottom * work.bottom)
  var notes = List<Text>()
  if line.effort is some(effort) { notes.push(effort_sentence(effort, line, budget)) }
  notes.push("It's paid in {count.with_noun("month")} of this period, at {each} × full time.")
  Part {
    label: labels.heading_text(:months_of(position), budget),
    amount: sum(charges, :months_of(position)),
    notes,
  }
}
