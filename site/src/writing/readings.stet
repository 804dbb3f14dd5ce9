// A line's reading, in plain words.
import ../rules/budget { Budget, Line }
import ../rules/fitting
import ../rules/guesses { Guess }
import ../rules/ledger { Obstacle, Omission }
import ../rules/money { Precision }
import ../rules/months
import ../rules/quantity
import ../rules/timing { Anchoring, Calendar, Timing }
import ./labels

pub fn cost_text(line: Line) -> Text {
  price = line.price else return "No price"
  effort = line.effort_in_force() else return labels.rate_text(line.quantity, price.units, line)
  months = labels.effort_text(effort)
  if line.appointment == :no_salary {
    return "{months} at {labels.rate_text(line.quantity, price.units, line)}"
  }

  "{labels.times_text(line.quantity)}{months} at {labels.rate_text(quantity.one, price.units, line)}"
}

pub fn timing_text(when: Timing, calendar: Calendar) -> Text {
  span = when.span(calendar)
  if span.is_empty() {
    return "{months.short_text(span.from)} to {months.short_text(span.to - 1)}"
  }

  if span.size() == 1 { span.text() } else { "{span.text()}, {span.size()} months" }
}

pub table anchoring_text(anchoring: Anchoring) -> Str {
  :relative    => "Moves with the start"
  :fixed       => "Fixed date"
  :fixed_start => "Begins on a fixed date"
  :fixed_end   => "Ends on a fixed date"
}

pub fn guess_texts(guess: Guess, line: Line, budget: Budget) -> List<Text> {
  match guess {
    :doubts => line.doubts
    :other_reading(other) => {
      when = timing_text(other.timing, budget.calendar())
      ["If it were pasted now, it would read: {cost_text(other)}, {when}."]
    }
    :shared_cap if budget.is_payee_chosen(line) => [
      "Lines whose payee is “{line.payee_name()}” share one overhead cap.",
    ]
    :shared_cap => [
      "Lines with this name share one overhead cap. Rename it if it should have its own.",
    ]
    :other_payees => {
      others = budget.other_payees(line).map(name => "“{name}”").join(", ")
      [
        "This category also pays {others}. If this line goes to the same payee, choose it in Edit to share one overhead cap.",
      ]
    }
    :one_cap_for_several => [
      "This line has one overhead cap for all {line.quantity}. Give each a line if it should have its own.",
    ]
  }
}

pub table obstacle_text(obstacle: Obstacle) -> Str {
  :no_price    => "It needs a price."
  :no_category => "It needs a category."
  :no_months   => "It would end before it begins."
  :too_large   => "Its price would pass a billion dollars, so check the quantity and the raises."
}

// All that keeps any of a line out of the tables, given its omission.
pub fn warnings(line: Line, omission: Omission?, budget: Budget) -> List<Text> {
  if omission is some(:blocked(obstacle)) { return [Text(obstacle_text(obstacle))] }
  [
    omission.map(found => omission_text(found, budget.precision)),
    effort_outside_text(line, budget),
    misfit_text(line, budget.calendar()),
  ].filter_map(text => text)
}

// A share's months are just those of the line, so its amount says enough.
fn effort_outside_text(line: Line, budget: Budget) -> Text? {
  if line.effort is none { return none }
  hundredths = ledger.effort_outside(line, budget)
  if hundredths == 0 { return none }
  "{money.plain_text(hundredths)} person-months of its effort fall outside the project."
}

fn misfit_text(line: Line, calendar: Calendar) -> Text? {
  :unfit(hundredths) = try fitting.misfit(line, calendar)
    else return "It's a share of a nine-month salary, and has no academic months, so nothing is charged."
  amount = if hundredths == 0 { "Under 0.01" } else { money.plain_text(hundredths) }
  season = line.workload(calendar).season.name
  "{amount} person-months of its effort won't fit in its {season} months, and won't be charged."
}

pub fn omission_text(omission: Omission, precision: Precision) -> Text {
  match omission {
    :blocked(obstacle) => obstacle_text(obstacle)
    :outside(before, after) => outside_text(before, after, precision)
  }
}

fn outside_text(before: Int, after: Int, precision: Precision) -> Text {
  early = "{precision.cost_text(before)} falls before the project starts"
  late = "{precision.cost_text(after)} falls after the project ends"
  falls = if after == 0 { early } else if before == 0 { late } else { "{early} and {late}" }
  "{falls}, and is left out of both tables."
}

expect omission_text(:outside(0, 150), :cents)
  == "$1.50 falls after the project ends, and is left out of both tables."

expect omission_text(:outside(100, 200), :cents)
  .starts_with("$1.00 falls before the project starts and $2.00")
