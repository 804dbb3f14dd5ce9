// Which rows a table has, and that its columns add up from top to bottom. It's only for claims.
import ./budget { Budget }
import ./months { Span }
import ./overhead { Charge }
import ./tables { Heading, Table, exact_part, figure, is_true_to }

// Every category has one row, and so does each confirmed line that's in one, and each of the sums.
// A confirmed line of pay has another for its person-months, and with a salary cap there's one
// for the pay above it. There are no others.
pub spec fn has_every_row(headings: [Heading], budget: Budget) -> Bool {
  every heading: Heading {
    headings.count(other => other == heading)
      == if should_have_a_row(heading, budget) { 1 } else { 0 }
  }
}

spec fn should_have_a_row(heading: Heading, budget: Budget) -> Bool {
  match heading {
    :category(position) => position < budget.categories.size
    :line(position) => category_of(position, budget) is not none
    :above_cap => budget.salary_cap is not none
    :months_of(position) => is_confirmed_pay(position, budget)
    else => true
  }
}

// The category that a line is charged under, if it's charged.
pub spec fn category_of(position: Size, budget: Budget) -> Size? {
  line = try budget.lines.get(position)
  if line.is_confirmed { budget.category_position(line) } else { none }
}

spec fn is_confirmed_pay(position: Size, budget: Budget) -> Bool {
  budget.lines.get(position) is some(line) and line.is_confirmed and budget.is_pay(line)
}

// Some of a table's rows.
type Group = just(Heading) | categories | lines_under(Size) | lines_of_pay

spec fn is_in(group: Group, heading: Heading, budget: Budget) -> Bool {
  match group {
    :just(wanted) => heading == wanted
    :categories => heading is :category(_)
    :lines_under(category) =>
      heading is :line(position) and category_of(position, budget) == some(category)
    :lines_of_pay => heading is :months_of(_)
  }
}

// What those rows add up to in one column. The last column has the totals.
spec fn down(group: Group, column: Int, table: Table, budget: Budget) -> Int {
  table.rows.sum(row => if is_in(group, row.heading, budget) {
    row.cells.get(column) else row.total
  } else {
    0
  })
}

spec fn adds_up(column: Int, table: Table, budget: Budget) -> Bool {
  pay = down(:categories, column, table, budget)
  benefits = down(:just(:benefits), column, table, budget)
  direct = down(:just(:direct), column, table, budget)
  overhead = down(:just(:overhead), column, table, budget)
  total = down(:just(:total), column, table, budget)
  person_months = down(:just(:person_months), column, table, budget)
  pay + benefits == direct
    and direct + overhead == total
    and down(:lines_of_pay, column, table, budget) == person_months
    and every category: Size {
      down(:lines_under(category), column, table, budget)
        == down(:just(:category(category)), column, table, budget)
    }
}

pub spec fn all_add_up(table: Table, budget: Budget) -> Bool {
  opaque
  every column in 0..=table.periods.size { adds_up(column, table, budget) }
}

// The rest is for the proofs.

// The rows of the first few categories are there, but the last of them has only some of its lines.
pub spec fn has_rows_so_far(
  headings: [Heading],
  categories: Int,
  lines: Int,
  budget: Budget,
) -> Bool {
  every heading: Heading {
    is_there = match heading {
      :category(position) => position < categories
      :line(position) => category_of(position, budget) is some(category)
        and (category < categories - 1 or (category == categories - 1 and position < lines))
      else => false
    }

    headings.count(other => other == heading) == if is_there { 1 } else { 0 }
  }
}

// Each confirmed line of pay has one of these rows, and there are no others.
pub spec fn are_lines_of_pay(headings: [Heading], budget: Budget) -> Bool {
  every heading: Heading {
    is_there = heading is :months_of(position) and is_confirmed_pay(position, budget)
    headings.count(other => other == heading) == if is_there { 1 } else { 0 }
  }
}

pub spec fn is_filed(charge: Charge, budget: Budget) -> Bool {
  charge.entry.category < budget.categories.size
    and category_of(charge.entry.line, budget) == some(charge.entry.category)
    and budget.project.span().has(charge.entry.outlay.month)
    and (charge.entry.outlay.above_cap == 0 or budget.salary_cap is not none)
    and (charge.entry.outlay.person_months == 0 or is_confirmed_pay(charge.entry.line, budget))
}

// A charge can stand in just one of a group's rows.
spec fn home_of(charge: Charge, group: Group) -> Heading {
  match group {
    :just(heading) => heading
    :categories => :category(charge.entry.category)
    :lines_under(_) => :line(charge.entry.line)
    :lines_of_pay => :months_of(charge.entry.line)
  }
}

spec fn part_in(group: Group, charge: Charge) -> Int {
  match group {
    :just(heading) => exact_part(heading, charge)
    :categories => charge.entry.outlay.amount
    :lines_under(category) => exact_part(:category(category), charge)
    :lines_of_pay => charge.entry.outlay.person_months
  }
}

spec fn charged_in(group: Group, charges: [Charge], span: Span) -> Int {
  charges.sum(charge => if span.from <= charge.entry.outlay.month < span.to {
    part_in(group, charge)
  } else {
    0
  })
}

proof fn one_charge_down(group: Group, charge: Charge, headings: [Heading], budget: Budget) {
  require is_filed(charge, budget)
  claim headings.sum(heading => if is_in(group, heading, budget) {
    exact_part(heading, charge)
  } else {
    0
  }) == headings.count(other => other == home_of(charge, group)) * part_in(group, charge)

  if headings.size > 0 {
    one_charge_down(group, charge, headings[..headings.size - 1], budget)
  }
}

proof fn all_charges_down(
  group: Group,
  charges: [Charge],
  span: Span,
  headings: [Heading],
  budget: Budget,
) {
  require has_every_row(headings, budget) and every charge in charges { is_filed(charge, budget) }
  claim headings.sum(heading => if is_in(group, heading, budget) {
    figure(charges, heading, span)
  } else {
    0
  }) == charged_in(group, charges, span)

  if charges.last() is some(last) {
    spec rest = charges[..charges.size - 1]
    all_charges_down(group, rest, span, headings, budget)
    one_charge_down(group, last, headings, budget)
    prove should_have_a_row(home_of(last, group), budget) or part_in(group, last) == 0
    prove headings.count(other => other == home_of(last, group)) * part_in(group, last)
      == part_in(group, last)
    prove every heading: Heading {
      figure(charges, heading, span)
        == figure(rest, heading, span)
          + if span.from <= last.entry.outlay.month < span.to {
            exact_part(heading, last)
          } else {
            0
          }
    }
  }
}

proof fn one_column_adds_up(column: Int, table: Table, charges: [Charge], budget: Budget) {
  require is_true_to(table, charges) and has_every_row(table.rows.map(row => row.heading), budget)
  require 0 <= column <= table.periods.size and every charge in charges { is_filed(charge, budget) }
  claim adds_up(column, table, budget)

  spec span = table.periods.get(column)?.span else budget.project.span()
  prove every row in table.rows {
    (row.cells.get(column) else row.total) == figure(charges, row.heading, span)
  }

  prove every group: Group {
    down(group, column, table, budget) == charged_in(group, charges, span)
  } by {
    all_charges_down(group, charges, span, table.rows.map(row => row.heading), budget)
  }
}

pub proof fn every_column_adds_up(table: Table, charges: [Charge], budget: Budget) {
  require is_true_to(table, charges) and has_every_row(table.rows.map(row => row.heading), budget)
  require every charge in charges { is_filed(charge, budget) }
  claim all_add_up(table, budget)

  prove every column in 0..=table.periods.size { adds_up(column, table, budget) } by {
    one_column_adds_up(column, table, charges, budget)
  }
}
