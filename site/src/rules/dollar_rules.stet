// What must hold in whole dollars, beside all that holds in cents. It's only for claims.
import ./budget { Budget, Line }
import ./costing { Cost, Raise }
import ./exact_cost { cost_of_first, nearest, paid_for_first, prices_over, raised_by }
import ./ledger { cost_of, raises_for, recut, outlays_of }
import ./months { Span }
import ./overhead { Charge, Entry }
import ./periods { Cut }
import ./tables { Heading, figure, tables_of }

// No sum of money in either table has cents.
pub proof fn no_cost_has_cents(cut: Cut, budget: Budget) {
  require budget.precision == :dollars
  claim every row in tables_of(budget).by(cut).rows {
    if row.heading is not :months_of(_) | :person_months {
      row.total % 100 == 0 and every cell in row.cells { cell % 100 == 0 }
    }
  }

  prove every charge in recut(budget) { is_whole(charge) }
  prove every heading: Heading {
    every span: Span {
      if heading is not :months_of(_) | :person_months {
        figure(recut(budget), heading, span) % 100 == 0
      }
    }
  } by {
    whole_charges_add_up(recut(budget), heading, span)
  }

  rows_hold_figures(cut, budget)
}

// In either table, a line's figure for a year or for the project is less than a dollar from what it
// is in cents.
pub proof fn no_line_moves_by_a_dollar(position: Size, cut: Cut, budget: Budget, in_cents: Budget) {
  require budget.precision == :dollars
    and identical(in_cents, Budget { ..budget, precision: :cents })
  require position < budget.lines.size

  spec whole = tables_of(budget).by(cut)
  spec exact = tables_of(in_cents).by(cut)
  claim every row in whole.rows {
    every was in exact.rows {
      if row.heading == :line(position) and was.heading == :line(position) {
        -100 < row.total - was.total < 100
          and row.cells.size == was.cells.size
          and every year in 0..row.cells.size { -100 < row.cells[year] - was.cells[year] < 100 }
      }
    }
  }

  rows_hold_figures(cut, budget)
  rows_hold_figures(cut, in_cents)
  no_months_move_by_a_dollar(position, budget.project.span(), budget, in_cents)
  prove cut.year_count(in_cents) == cut.year_count(budget)
  prove every year in 0..cut.year_count(budget) {
    -100
      < figure(recut(budget), :line(position), cut.year_span(budget, year))
        - figure(recut(in_cents), :line(position), cut.year_span(in_cents, year))
      < 100
  } by {
    no_months_move_by_a_dollar(position, cut.year_span(budget, year), budget, in_cents)
  }
}

// So is its figure for any other run of months.
pub proof fn no_months_move_by_a_dollar(
  position: Size,
  months: Span,
  budget: Budget,
  in_cents: Budget,
) {
  require budget.precision == :dollars
    and identical(in_cents, Budget { ..budget, precision: :cents })
  require position < budget.lines.size and months.from <= months.to
  claim -100
    < figure(recut(budget), :line(position), months)
      - figure(recut(in_cents), :line(position), months)
    < 100

  spec line = budget.lines[position]
  spec span = line.timing.span(budget.calendar())
  a_figure_is_a_difference(position, months.from, months.to, recut(budget), budget)
  a_figure_is_a_difference(position, months.from, months.to, recut(in_cents), in_cents)
  prove identical(line.timing.span(in_cents.calendar()), span)
  prove in_cents.category_position(line) == budget.category_position(line)
  if line.price is some(price)
      and budget.category_position(line) is some(found)
      and span.from < span.to {
    spec cost = cost_of(line, price, budget)
    spec other = cost_of(line, price, in_cents)
    spec raises = raises_for(budget.categories[found], budget)
    prove identical(other, Cost { ..cost, precision: :cents })
    prove every month: Int {
      raised_by(month, cost, raises) == raised_by(month, other, raises)
    } by {
      prices_are_not_rounded(month, cost, other, raises)
    }

    prove identical(prices_over(span, cost, raises), prices_over(span, other, raises))
    prove ledger.obstacle_to(line, in_cents) == ledger.obstacle_to(line, budget)
    prove every count: Int {
      cost_of_first(count, cost, span, prices_over(span, cost, raises))
        == cost_of_first(count, other, span, prices_over(span, cost, raises))
    }
  }
}

// A single purchase, or any other sum, goes to the nearest dollar, and half a dollar goes up.
pub proof fn a_sum_goes_to_the_nearest_dollar(line: Line, budget: Budget) {
  require budget.precision == :dollars and line.basis == :total
  claim if outlays_of(line, budget) returns outlays {
    line.price is some(price)
      and outlays.sum(outlay => outlay.amount)
        == 100 * nearest(nearest(price.units * line.quantity.top, line.quantity.bottom), 100)
  }

  if outlays_of(line, budget) returns outlays {
    if line.price is some(price) and budget.category_position(line) is some(position) {
      exact_cost.no_cent_is_lost(
        outlays,
        cost_of(line, price, budget),
        line.timing.span(budget.calendar()),
        raises_for(budget.categories[position], budget),
        budget.categories[position].benefits,
      )
    }
  }
}

// A price after its raises is the same in either precision, and for any effort.
pub proof fn prices_are_not_rounded(month: Int, cost: Cost, other: Cost, raises: [Raise]) {
  require other.price == cost.price and other.quoted_as_of == cost.quoted_as_of
  decreases month
  claim raised_by(month, cost, raises) == raised_by(month, other, raises)

  if month >= 2000 * 12 { prices_are_not_rounded(month - 1, cost, other, raises) }
}

// The rest is only for the proofs above.

proof fn rows_hold_figures(cut: Cut, budget: Budget) {
  claim every row in tables_of(budget).by(cut).rows {
    row.total == figure(recut(budget), row.heading, budget.project.span())
      and row.cells.size == cut.year_count(budget)
      and every year in 0..row.cells.size {
        row.cells[year] == figure(recut(budget), row.heading, cut.year_span(budget, year))
      }
  }
}

spec fn is_whole(charge: Charge) -> Bool {
  outlay = charge.entry.outlay
  outlay.amount % 100 == 0
    and outlay.benefits % 100 == 0
    and outlay.above_cap % 100 == 0
    and charge.eligible % 100 == 0
    and charge.overhead % 100 == 0
}

proof fn whole_charges_add_up(charges: [Charge], heading: Heading, span: Span) {
  require every charge in charges { is_whole(charge) }
  claim if heading is not :months_of(_) | :person_months {
    figure(charges, heading, span) % 100 == 0
  }

  if charges.size > 0 {
    whole_charges_add_up(charges[..charges.size - 1], heading, span)
  }
}

// A line's running total at the start of a month, held still outside the project.
spec fn paid_before(month: Int, line: Line, budget: Budget) -> Int {
  if not line.is_confirmed or ledger.obstacle_to(line, budget) is not none { return 0 }
  position = budget.category_position(line) else return 0
  price = line.price else return 0
  cost = cost_of(line, price, budget)
  span = line.timing.span(budget.calendar())
  inside = min(max(month, budget.project.start), budget.project.start + budget.project.months)
  paid_for_first(
    min(max(inside, span.from), span.to) - span.from,
    cost,
    span,
    prices_over(span, cost, raises_for(budget.categories[position], budget)),
  )
}

spec fn charged_between(position: Size, from: Int, to: Int, charges: [Charge]) -> Int {
  charges.sum(
    charge => if charge.entry.line == position and from <= charge.entry.outlay.month < to {
      charge.entry.outlay.amount
    } else {
      0
    }
  )
}

proof fn a_figure_is_a_difference(
  position: Size,
  from: Int,
  to: Int,
  charges: [Charge],
  budget: Budget,
) {
  require position < budget.lines.size and from <= to
  require every charge in charges {
    overhead.belongs_to(charge.entry, budget) and ledger.comes_from_its_line(charge.entry, budget)
  }

  require ledger.is_charged_monthly(position, charges.map(charge => charge.entry), budget)
  decreases to - from

  spec line = budget.lines[position]
  claim charged_between(position, from, to, charges)
    == paid_before(to, line, budget) - paid_before(from, line, budget)

  if from < to {
    a_figure_is_a_difference(position, from, to - 1, charges, budget)
    spec amount = paid_before(to, line, budget) - paid_before(to - 1, line, budget)
    prove every charge in charges {
      if charge.entry.line == position and charge.entry.outlay.month == to - 1 {
        charge.entry.outlay.amount == amount
      }
    } by {
      a_month_is_a_difference(charge.entry, budget)
      prove charges
          .map(other => other.entry)
          .count(
            entry => entry.line == charge.entry.line
              and entry.outlay.month == charge.entry.outlay.month
          )
        > 0
    }

    one_more_month(position, from, to - 1, amount, charges)
  }
}

proof fn a_month_is_a_difference(entry: Entry, budget: Budget) {
  require overhead.belongs_to(entry, budget) and ledger.comes_from_its_line(entry, budget)

  spec line = budget.lines[entry.line]
  spec month = entry.outlay.month
  claim if ledger.obstacle_to(line, budget) is none {
    entry.outlay.amount == paid_before(month + 1, line, budget) - paid_before(month, line, budget)
  }
}

proof fn one_more_month(position: Size, from: Int, month: Int, amount: Int, charges: [Charge]) {
  require from <= month
  require every charge in charges {
    if charge.entry.line == position and charge.entry.outlay.month == month {
      charge.entry.outlay.amount == amount
    }
  }

  claim charged_between(position, from, month + 1, charges)
    == charged_between(position, from, month, charges)
      + amount * charges
        .map(charge => charge.entry)
        .count(entry => entry.line == position and entry.outlay.month == month)

  if charges.size > 0 {
    one_more_month(position, from, month, amount, charges[..charges.size - 1])
  }
}
