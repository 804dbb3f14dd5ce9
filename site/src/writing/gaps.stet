// What the tables leave out. A line's card, Edit, the tab's count, the list above the tables and
// all that's exported go by this.
import ../rules/budget { Budget, Line }
import ../rules/fitting { Misfit }
import ../rules/ledger { Obstacle, Omission }
import ../rules/money { Precision }
import ../rules/timing { Calendar }

// What keeps some or all of one line out of the tables.
pub type Gap { omission: Omission?, misfit: Misfit? }

pub fn gap_of(line: Line, budget: Budget) -> Gap {
  Gap { omission: ledger.omission(line, budget), misfit: fitting.misfit(line, budget.calendar()) }
}

// Whether the line can't be costed at all.
pub fn Gap.is_blocked(self) -> Bool { @omission is some(:blocked(_)) }

// Effort outside the project has a warning even if it's unpaid, but only counts here by its pay.
pub fn Gap.is_empty(self) -> Bool { @omission is none and @misfit is none }

pub fn Gap.warnings(self, line: Line, budget: Budget) -> List<Text> {
  var warnings = List<Text>()
  match @omission {
    some(:blocked(obstacle)) => return [Text(obstacle_text(obstacle))]
    some(:outside(before, after)) => warnings.push(outside_text(before, after, budget.precision))
    none => {}
  }

  if effort_outside_text(line, budget) is some(text) { warnings.push(text) }
  if @misfit is some(misfit) { warnings.push(misfit_text(misfit, line, budget.calendar())) }
  warnings
}

// How many confirmed lines the tables don't have in full.
pub fn count_in(budget: Budget) -> Int {
  budget.lines.count(line => line.is_confirmed and not gap_of(line, budget).is_empty())
}

// The warnings for a whole budget.
pub fn gaps_in(budget: Budget) -> List<Text> {
  var gaps = List<Text>()
  for line in budget.lines {
    if not line.is_confirmed { continue }
    gap = gap_of(line, budget)
    verdict = if gap.is_blocked() { " It's left out of both tables." } else { "" }
    for warning in gap.warnings(line, budget) { gaps.push("{line.name}: {warning}{verdict}") }
  }

  waiting = budget.lines.filter(line => not line.is_confirmed).map(line => line.name)
  if not waiting.is_empty() {
    gaps.push("Not confirmed, and so not counted: {waiting.join(", ")}.")
  }

  gaps
}

table obstacle_text(obstacle: Obstacle) -> Str {
  :no_price    => "It needs a price."
  :no_category => "It needs a category."
  :no_months   => "It would end before it begins."
  :too_large   => "Its price would pass a billion dollars, so check the quantity and the raises."
}

// A share's months are just those of the line, so its amount says enough.
fn effort_outside_text(line: Line, budget: Budget) -> Text? {
  if line.effort is none { return none }
  hundredths = ledger.effort_outside(line, budget)
  if hundredths == 0 { return none }
  "{money.plain_text(hundredths)} person-months of its effort fall outside the project."
}

fn misfit_text(misfit: Misfit, line: Line, calendar: Calendar) -> Text {
  :unfit(hundredths) = misfit
    else return "It's a share of a nine-month salary, and has no academic months, so nothing is charged."
  amount = if hundredths == 0 { "Under 0.01" } else { money.plain_text(hundredths) }
  season = line.workload(calendar).season.name
  "{amount} person-months of its effort won't fit in its {season} months, and won't be charged."
}

fn outside_text(before: Int, after: Int, precision: Precision) -> Text {
  early = "{precision.cost_text(before)} falls before the project starts"
  late = "{precision.cost_text(after)} falls after the project ends"
  falls = if after == 0 { early } else if before == 0 { late } else { "{early} and {late}" }
  "{falls}, and is left out of both tables."
}

expect outside_text(0, 150, :cents)
  == "$1.50 falls after the project ends, and is left out of both tables."

expect outside_text(100, 200, :cents).starts_with("$1.00 falls before the project starts and $2.00")
