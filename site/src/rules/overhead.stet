// The last stage, which works out how much of each cost is eligible, and charges overhead on that.
import ./budget { Budget, Treatment }
import ./costing { Share }
import ./money
import ./timing { Project }

// One month of one line, inside the project. `line` and `category` are positions in the budget.
pub data Entry { line: Size, category: Size, payee: Text, share: Share }

pub data Charge { entry: Entry, eligible: Int, overhead: Int }

pub spec fn belongs_to(entry: Entry, budget: Budget) -> Bool {
  entry.category < budget.categories.size
    and budget.project.start <= entry.share.month < budget.project.start + budget.project.months
    and entry.share.amount >= 0
    and entry.share.benefits >= 0
}

// Overhead is the rate on the eligible part alone, to within the cent that rounding carries over.
// So where nothing is eligible, there's none at all.
pub spec fn is_rightly_charged(charge: Charge, budget: Budget) -> Bool {
  direct = charge.entry.share.amount + charge.entry.share.benefits
  exact = charge.eligible * budget.overhead_rate.units
  exact - 10_000 < charge.overhead * 10_000 < exact + 10_000
    and match budget.categories[charge.entry.category].overhead {
      :charged => charge.eligible == direct
      :excluded => charge.eligible == 0 and charge.overhead == 0
      :capped(_) => 0 <= charge.eligible <= direct
    }
}

pub spec fn paid_to(charges: [Charge], category: Int, payee: Text) -> [Charge] {
  charges.filter(charge => charge.entry.category == category and charge.entry.payee == payee)
}

pub spec fn direct_sum(charges: [Charge]) -> Int {
  charges.sum(charge => charge.entry.share.amount + charge.entry.share.benefits)
}

pub spec fn eligible_sum(charges: [Charge]) -> Int { charges.sum(charge => charge.eligible) }

// Under a cap, all that's paid to one payee is eligible up to the cap, and not a cent above it.
pub spec fn keeps_caps(charges: [Charge], budget: Budget) -> Bool {
  every category in 0..budget.categories.size {
    every payee: Text {
      if budget.categories[category].overhead is :capped(cap) {
        eligible_sum(paid_to(charges, category, payee))
          == min(cap.units, direct_sum(paid_to(charges, category, payee)))
      }
    }
  }
}

pub spec fn in_year(charges: [Charge], project: Project, year: Int) -> [Charge] {
  charges.filter(charge => (charge.entry.share.month - project.start) / 12 == year)
}

// A funder checks each project year's overhead with a calculator, so that's where it's rounded.
pub spec fn is_exact_each_year(charges: [Charge], budget: Budget) -> Bool {
  every year in 0..10 {
    in_year(charges, budget.project, year).sum(charge => charge.overhead)
      == (eligible_sum(in_year(charges, budget.project, year)) * budget.overhead_rate.units + 5_000)
        / 10_000
  }
}

// The entries should be in date order, since a cap is used up by those that come first.
pub fn add_overhead(entries: [Entry], budget: Budget) -> List<Charge> {
  proved require every entry in entries { belongs_to(entry, budget) }
  claim result.map(charge => charge.entry) == entries
  claim every charge in result { is_rightly_charged(charge, budget) }
  claim keeps_caps(result, budget)
  claim is_exact_each_year(result, budget)

  var charges = List<Charge>()
  var spent = Map<(Size, Text), Int>()
  var carries = List.filled(timing.max_months / 12, money.whole / 2)
  for entry in entries {
    invariant every charge in charges { is_rightly_charged(charge, budget) }
    invariant keeps_caps(charges, budget)
    invariant every category: Size {
      every payee: Text {
        (spent.get((category, payee)) else 0) == direct_sum(paid_to(charges, category, payee))
      }
    }

    invariant carries.size == 10 and every carry in carries { 0 <= carry < 10_000 }
    invariant every year in 0..10 {
      in_year(charges, budget.project, year).sum(charge => charge.overhead) * 10_000 + carries[year]
        == eligible_sum(in_year(charges, budget.project, year)) * budget.overhead_rate.units + 5_000
    }

    account = (entry.category, entry.payee)
    spent_before = spent.get(account) else 0
    direct = entry.share.direct()
    spent[account] = spent_before + direct
    eligible = eligible_part(direct, spent_before, budget.categories[entry.category].overhead)

    year = (entry.share.month - budget.project.start) / 12
    due = eligible * budget.overhead_rate.units + carries[year]
    carries[year] = due % money.whole
    charges.push(Charge { entry, eligible, overhead: due / money.whole })
  }

  charges
}

fn eligible_part(direct: Int, spent_before: Int, treatment: Treatment) -> Int {
  match treatment {
    :charged => direct
    :excluded => 0
    :capped(cap) => min(direct, max(cap.units - spent_before, 0))
  }
}
