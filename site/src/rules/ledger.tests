import ./model
import ./months { month }
import ./samples { Offset, Sketch, budget_of, equipment, line, staff, subawards }

// The direct cost, the eligible part and the overhead, in cents.
fn totals(charges: [Charge]) -> (Int, Int, Int) {
  (
    charges.sum(charge => charge.entry.outlay.direct()),
    charges.sum(charge => charge.eligible),
    charges.sum(charge => charge.overhead),
  )
}

test "overhead is charged on pay and its benefits" {
  // Ten months at $1,000, twelve at $1,100 and two at $1,210 make $25,620.
  budget = budget_of([line("Technician", staff, 12_000, :yearly)])
  expect totals(recut(budget)) == (3_202_500, 3_202_500, 1_601_250)
}

test "an excluded cost bears no overhead, and gets no raise" {
  budget = budget_of([line("Lease", equipment, 100, :monthly)])
  expect totals(recut(budget)) == (240_000, 0, 0)
}

test "a cap is used up by the earliest months, and once for the whole project" {
  charges = recut(budget_of([line("State", subawards, 10_000, :monthly)]))
  expect charges.map(charge => charge.eligible)
    == [1_000_000, 1_000_000, 500_000] + List.filled(21, 0)
}

test "lines with the same name share a cap, whichever is listed first" {
  charges = recut(budget_of([
    line("State", subawards, 20_000, :total, :project_month(13), :after(1)),
    line("state ", subawards, 20_000, :total, :project_month(1), :after(1)),
    line("Tech", subawards, 20_000, :total, :project_month(14), :after(1)),
  ]))
  expect charges.map(charge => (charge.entry.line, charge.eligible))
    == [(1, 2_000_000), (0, 500_000), (2, 2_000_000)]
}

test "in whole dollars, a cap that has cents is never passed" {
  var budget =
    budget_of([line("State", subawards, 30_000.40, :total, :project_month(1), :after(3))])
  budget.precision = :dollars
  budget.categories[2].overhead = :capped(25_000.99)
  expect totals(recut(budget)) == (3_000_000, 2_500_000, 1_250_000)
}

test "a line isn't charged until it's confirmed" {
  expect recut(budget_of([Line { ..line("Lease", equipment, 100, :monthly), is_confirmed: false }]))
    == []
}

test "months outside the project are left out and reported, and use none of a cap" {
  early = line("State", subawards, 10_000, :monthly, :date(month(2027, 6)), :after(28))
  budget = budget_of([early])
  expect totals(recut(budget)) == (24_000_000, 2_500_000, 1_250_000)
  expect omission(early, budget) == :outside(3_000_000, 1_000_000)
}

test "a line that can't be costed says why" {
  budget = budget_of([])
  lease = line("Lease", equipment, 100, :monthly)
  expect omission(lease, budget) is none
  expect omission(Line { ..lease, price: none }, budget) == :blocked(:no_price)
  expect omission(Line { ..lease, category_id: 9 }, budget) == :blocked(:no_category)
  expect omission(line("Late", equipment, 1, :total, :project_month(25)), budget)
    == :blocked(:no_months)
  expect omission(line("Huge", staff, 1_000_000_000, :yearly), budget) == :blocked(:too_large)
}

// A line's cost in floating point, which rounds nothing, and how far rounding can take it from
// that.
fn unrounded(item: Line, budget: Budget, at: Int) -> (F64, F64) {
  (first, last) = model.months_of(item, budget)
  category = budget.categories.first_where(it => item.category_id == it.id) else return (0.0, 0.0)
  if not (first <= at <= last) or model.costs_of(item, budget).is_empty() { return (0.0, 0.0) }

  // Each raise is rounded by up to half a cent, and the later raises compound that.
  var price = F64(item.price?.units else 0), slack = 0.0
  if category.gets_raises and item.basis != :total {
    for raise in model.raises_until(at, budget) {
      factor = 1.0 + F64(raise.rate.units) / 10_000.0
      (price, slack) = (price * factor, slack * factor + 0.5)
    }
  }

  if model.is_pay(item, budget) and budget.salary_cap is some(cap) {
    months = if item.basis == :monthly {
      1.0
    } else if item.appointment == :nine_months {
      9.0
    } else {
      12.0
    }

    price = min(price, F64(cap.units) / 12.0 * months)
  }

  (worked, whole) = model.worked_in(at, item, budget)
  part = F64(item.quantity.top * worked) / F64(item.quantity.bottom * whole) * match item.basis {
    :yearly => if item.appointment == :nine_months { 1.0 / 9.0 } else { 1.0 / 12.0 }
    :monthly => 1.0
    :total => 1.0 / F64(last - first + 1)
    :repeated => if (at - first) % 12 == 0 { 1.0 } else { 0.0 }
  }

  with_benefits = 1.0 + F64(category.benefits.units) / 10_000.0
  step = if budget.precision == :dollars { 100.0 } else { 1.0 }
  (price * part * with_benefits, (slack * part + step) * with_benefits + step)
}

test "each month of each line matches the model to the cent, and is near its unrounded cost" (
  sketch: Sketch,
) {
  set_time_limit(120s)
  budget = sketch.budget()
  charges = recut(budget)
  for position, item in budget.lines {
    own = charges.filter(charge => charge.entry.line == position).map(charge => charge.entry.outlay)
    expect own.map(outlay => model.Paid {
      month: outlay.month,
      amount: outlay.amount,
      benefits: outlay.benefits,
      above_cap: outlay.above_cap,
      person_months: outlay.person_months,
    }) == model.costs_of(item, budget)

    for at in budget.project.start..budget.project.span().to {
      charged = own.filter(outlay => outlay.month == at).sum(outlay => outlay.direct())
      (exact, slack) = unrounded(item, budget, at)
      expect (F64(charged) - exact).abs() <= slack
    }
  }
}

test "every cent of a line is either charged or reported as left out" (sketch: Sketch) {
  budget = sketch.budget()
  charges = recut(budget)
  for position, item in budget.lines {
    if not item.is_confirmed { continue }
    charged = totals(charges.filter(charge => charge.entry.line == position)).0
    left_out = if omission(item, budget) is some(:outside(before, after)) {
      before + after
    } else {
      0
    }

    outlays = outlays_of(item, budget) catch _ { [] }
    expect charged + left_out == outlays.sum(outlay => outlay.direct())
  }
}

test "no raise in or before the month that pay is quoted as of changes any figure" (
  sketch: Sketch,
  offset: Offset,
  earlier: u8,
) {
  set_time_limit(120s)
  quoted = month(2027, 9) + offset
  budget = Budget { ..sketch.budget(), pay_quoted_as_of: quoted }

  // A one-off is added, and each yearly raise that's under way is made to begin years sooner.
  var other = copy budget
  for edit raise in other.raises {
    if raise.is_yearly and raise.from <= quoted + 12 { raise.from -= 12 * (earlier % 9) }
  }

  other.raises.push(costing.Raise {
    id: 9,
    from: quoted - earlier % 24,
    rate: 50,
    is_yearly: false,
  })

  expect recut(other) == recut(budget)
  for item in budget.lines { expect omission(item, other) == omission(item, budget) }
}

test "a yearly raise still comes after the last month that pay can be quoted as of" {
  budget = Budget {
    ..budget_of([line("Technician", staff, 1_000, :monthly, :project_month(7), :after(2))]),
    pay_quoted_as_of: month(2099, 12),
  }

  expect recut(budget.starting(month(2099, 12))).map(charge => charge.entry.outlay.amount)
    == [100_000, 110_000]
}

test "no figure that's charged depends on how far a salary is above the cap" (sketch: Sketch) {
  set_time_limit(120s)
  budget = Budget { ..sketch.budget(), salary_cap: 1_200, raises: [] }
  var richer = copy budget
  for at, item in budget.lines {
    if budget.is_pay(item) and item.price is some(price) and 1_200 <= price <= 1_000_000 {
      richer.lines[at].price = price * 2
    }
  }

  (was, now) = (recut(budget), recut(richer))
  expect now.map(charge => (charge.entry.outlay.direct(), charge.overhead))
    == was.map(charge => (charge.entry.outlay.direct(), charge.overhead))
}
