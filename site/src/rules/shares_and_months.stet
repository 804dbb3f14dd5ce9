// A share of someone's time and their months of effort say the same thing. Edit turns one into the
// other, lest both scale the price.
import ./budget { Budget, Line }
import ./ledger { shares_of }
import ./months { Span }
import ./quantity { Quantity }
import ./seasons { Appointment, Effort, Season }

// How many people there are, and each one's effort.
pub fn as_months(
  share: Quantity,
  chosen: Season,
  appointment: Appointment,
  _span: Span,
) -> (Quantity, Effort)? {
  if share.top >= share.bottom { return none }
  worked = try quantity.fraction(share.top * appointment.months, share.bottom)
  (quantity.one, Effort { season: chosen, months: worked })
}

pub fn as_share(
  people: Quantity,
  effort: Effort,
  appointment: Appointment,
  _span: Span,
) -> Quantity? {
  quantity.fraction(
    people.top * effort.months.top,
    people.bottom * effort.months.bottom * appointment.months,
  )
}

// Turning a share into calendar months, or into academic months for a nine-month salary, changes
// neither the pay nor the person-months of any month. That's so under any raises, cap or precision.
pub proof fn choosing_a_season_changes_no_cost(line: Line, chosen: Season, budget: Budget) {
  require line.effort is none and line.basis is :yearly | :monthly
  require chosen == :calendar or (chosen == :academic and line.appointment == :nine_months)

  spec span = line.timing.span(budget.calendar())
  claim if shares_of(line, budget) returns before {
    as_months(line.quantity, chosen, line.appointment, span) is some((people, effort))
      and shares_of(Line { ..line, quantity: people, effort }, budget) returns after
      and after.size == before.size
      and every at, share in before {
        after[at].amount == share.amount and after[at].person_months == share.person_months
      }
  }
}
