// The last stage, which works out how much of each cost is eligible, and charges overhead on that.
import ./budget { Budget, Treatment }
import ./costing { Outlay }
import ./exact_cost { percentage, rounded_to, step_of }
import ./money
import ./timing { Project }

// One month of one line, inside the project. `line` and `category` are positions in the budget.
pub data Entry { line: Size, category: Size, payee: Text, outlay: Outlay }

pub data Charge { entry: Entry, eligible: Int, overhead: Int }

pub spec fn belongs_to(entry: Entry, budget: Budget) -> Bool {
  entry.category < budget.categories.size
    and budget.project.start <= entry.outlay.month < budget.project.start + budget.project.months
    and entry.outlay.amount >= 0
    and entry.outlay.benefits >= 0
}

// Overhead is the rate on the eligible part alone, to within the cent or the dollar that rounding
// carries over. So where nothing is eligible, there's none at all.
pub spec fn is_rightly_charged(charge: Charge, budget: Budget) -> Bool {
  direct = charge.entry.outlay.amount + charge.entry.outlay.benefits
  exact = charge.eligible * budget.overhead_rate.units
  slack = 10_000 * step_of(budget.precision)
  exact - slack < charge.overhead * 10_000 < exact + slack
    and match budget.categories[charge.entry.category].overhead {
      :charged => charge.eligible == direct
      :excluded => charge.eligible == 0 and charge.overhead == 0
      :capped(_) => 0 <= charge.eligible <= direct
    }
}

// If the costs have no cents, then in whole dollars nor does what's eligible, or the overhead.
pub spec fn stays_whole(charges: [Charge], budget: Budget) -> Bool {
  if budget.precision == :dollars and every charge in charges {
    charge.entry.outlay.amount % 100 == 0 and charge.entry.outlay.benefits % 100 == 0
  } {
    every charge in charges { charge.eligible % 100 == 0 and charge.overhead % 100 == 0 }
  }
}

pub spec fn paid_to(charges: [Charge], category: Int, payee: Text) -> [Charge] {
  charges.filter(charge => charge.entry.category == category and charge.entry.payee == payee)
}

pub spec fn direct_sum(charges: [Charge]) -> Int {
  charges.sum(charge => charge.entry.outlay.amount + charge.entry.outlay.benefits)
}

pub spec fn eligible_sum(charges: [Charge]) -> Int { charges.sum(charge => charge.eligible) }

// Under a cap, all that's paid to one payee is eligible up to the cap, and not a cent above it.
// In whole dollars, that's up to the cap's last whole dollar.
pub spec fn keeps_caps(charges: [Charge], budget: Budget) -> Bool {
  every category in 0..budget.categories.size {
    every payee: Text {
      if budget.categories[category].overhead is :capped(cap) {
        eligible_sum(paid_to(charges, category, payee)) == min(
          rounded_to(budget.precision, cap.units, 0),
          direct_sum(paid_to(charges, category, payee)),
        )
      }
    }
  }
}

pub spec fn in_year(charges: [Charge], project: Project, year: Int) -> [Charge] {
  charges.filter(charge => (charge.entry.outlay.month - project.start) / 12 == year)
}

// A funder checks each project year's overhead with a calculator, so that's where it's rounded.
pub spec fn is_exact_each_year(charges: [Charge], budget: Budget) -> Bool {
  every year in 0..10 {
    in_year(charges, budget.project, year).sum(charge => charge.overhead) == percentage(
      eligible_sum(in_year(charges, budget.project, year)),
      budget.overhead_rate,
      budget.precision,
    )
  }
}

pub spec fn keeps_both_rules(charges: [Charge], budget: Budget) -> Bool {
  opaque
  keeps_caps(charges, budget) and is_exact_each_year(charges, budget)
}

pub spec fn until(charges: [Charge], last_month: Int) -> [Charge] {
  charges.filter(charge => charge.entry.outlay.month <= last_month)
}

// Both rules hold at the end of every month, and not just of the project. So a cap is used up in
// date order, and it's settled to the cent what's eligible and charged in any month or fiscal year.
pub spec fn holds_at_each_months_end(charges: [Charge], budget: Budget) -> Bool {
  opaque
  every month: Int { keeps_both_rules(until(charges, month), budget) }
}

pub spec fn are_in_date_order(entries: [Entry]) -> Bool {
  opaque
  every later in 0..entries.size {
    every earlier in 0..later { entries[earlier].outlay.month <= entries[later].outlay.month }
  }
}

pub fn add_overhead(entries: [Entry], budget: Budget) -> List<Charge> {
  proved require every entry in entries { belongs_to(entry, budget) }
  proved require are_in_date_order(entries)
  claim result.map(charge => charge.entry) == entries
  claim every charge in result { is_rightly_charged(charge, budget) }
  claim stays_whole(result, budget)
  claim keeps_caps(result, budget)
  claim is_exact_each_year(result, budget)
  claim holds_at_each_months_end(result, budget)

  step = budget.precision.step
  var charges = List<Charge>()
  var spent = Map<(Size, Text), Int>()
  var carries = List.filled(timing.max_months / 12, money.hundred_percent * step / 2)
  for entry in entries {
    invariant every charge in charges { is_rightly_charged(charge, budget) }
    invariant stays_whole(charges, budget)
    invariant if budget.precision == :dollars and every charge in charges {
      charge.entry.outlay.amount % 100 == 0 and charge.entry.outlay.benefits % 100 == 0
    } {
      every _, total in spent { total % 100 == 0 }
    }

    invariant keeps_caps(charges, budget)
    invariant held_on_the_way(charges, budget)
    invariant every category: Size {
      every payee: Text {
        (spent.get((category, payee)) else 0) == direct_sum(paid_to(charges, category, payee))
      }
    }

    invariant are_left_over(carries, charges, budget)

    proof carrying_rounds_each_year(carries, charges, budget)
    spec before = charges
    account = (entry.category, entry.payee)
    spent_before = spent.get(account) else 0
    direct = entry.outlay.direct()
    spent[account] = spent_before + direct
    eligible = eligible_part(direct, spent_before, budget.categories[entry.category].overhead, step)

    year = (entry.outlay.month - budget.project.start) / 12
    due = eligible * budget.overhead_rate.units + carries[year]
    carries[year] = due % (money.hundred_percent * step)
    overhead = due / (money.hundred_percent * step) * step
    prove overhead * 10_000 + carries[year] == due and overhead % step == 0 by {
      cases budget.precision
    }

    charges.push(Charge { entry, eligible, overhead })
    proof one_step_further(before, charges[before.size], budget)
  }

  proof carrying_rounds_each_year(carries, charges, budget)
  prove identical(charges.map(charge => charge.entry), entries)
  proof months_end_on_the_way(charges, budget)
  charges
}

// In whole dollars, a cap's odd cents go unused, since the next dollar would be above it.
fn eligible_part(direct: Int, spent_before: Int, treatment: Treatment, step: Int) -> Int {
  match treatment {
    :charged => direct
    :excluded => 0
    :capped(cap) => min(direct, max(cap.units / step * step - spent_before, 0))
  }
}

// The rest is only for the proof of `add_overhead`.

// Each year's carry is the part of a step that its overhead has yet to charge.
spec fn are_left_over(carries: [Int], charges: [Charge], budget: Budget) -> Bool {
  carries.size == 10 and every year in 0..10 {
    0 <= carries[year] < 10_000 * step_of(budget.precision)
      and in_year(charges, budget.project, year).sum(charge => charge.overhead)
          % step_of(budget.precision)
        == 0
      and in_year(charges, budget.project, year).sum(charge => charge.overhead) * 10_000
          + carries[year]
        == eligible_sum(in_year(charges, budget.project, year)) * budget.overhead_rate.units
          + 5_000 * step_of(budget.precision)
  }
}

proof fn carrying_rounds_each_year(carries: [Int], charges: [Charge], budget: Budget) {
  require are_left_over(carries, charges, budget) and keeps_caps(charges, budget)
  require every charge in charges { charge.eligible >= 0 }
  claim is_exact_each_year(charges, budget) and keeps_both_rules(charges, budget)
}

// Both rules held before each charge was added.
spec fn held_on_the_way(charges: [Charge], budget: Budget) -> Bool {
  opaque
  every count in 0..charges.size { keeps_both_rules(charges[..count], budget) }
}

proof fn one_step_further(charges: [Charge], next: Charge, budget: Budget) {
  require held_on_the_way(charges, budget) and keeps_both_rules(charges, budget)
  claim held_on_the_way(charges + [next], budget)
}

// In date order, what's charged by a month's end is some of the first charges.
proof fn months_end_on_the_way(charges: [Charge], budget: Budget) {
  require held_on_the_way(charges, budget) and keeps_both_rules(charges, budget)
  require are_in_date_order(charges.map(charge => charge.entry))
  claim holds_at_each_months_end(charges, budget)

  prove every month: Int { keeps_both_rules(until(charges, month), budget) } by {
    early_charges_come_first(charges, month)
  }
}

proof fn early_charges_come_first(charges: [Charge], month: Int) {
  require are_in_date_order(charges.map(charge => charge.entry))
  claim identical(until(charges, month), charges[..until(charges, month).size])

  if charges.last() is some(last) and last.entry.outlay.month > month {
    early_charges_come_first(charges[..charges.size - 1], month)
  }
}
