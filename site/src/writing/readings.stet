// A line's reading, in plain words.
import ../rules/budget { Budget, Line }
import ../rules/guesses { Guess }
import ../rules/months
import ../rules/quantity
import ../rules/timing { Anchoring, Calendar, Timing }
import ./labels

pub fn cost_text(line: Line) -> Text {
  price = line.price else return "No price"
  effort = line.effort_in_force() else return labels.rate_text(line.quantity, price.units, line)
  months = labels.effort_text(effort)
  if line.appointment == :no_salary {
    return "{months} at {labels.rate_text(line.quantity, price.units, line)}"
  }

  "{labels.times_text(line.quantity)}{months} at {labels.rate_text(quantity.one, price.units, line)}"
}

pub fn timing_text(when: Timing, calendar: Calendar) -> Text {
  span = when.span(calendar)
  if span.is_empty() {
    return "{months.short_text(span.from)} to {months.short_text(span.to - 1)}"
  }

  if span.size() == 1 { span.text() } else { "{span.text()}, {span.size()} months" }
}

pub table anchoring_text(anchoring: Anchoring) -> Str {
  :relative    => "Moves with the start"
  :fixed       => "Fixed date"
  :fixed_start => "Begins on a fixed date"
  :fixed_end   => "Ends on a fixed date"
}

pub fn guess_texts(guess: Guess, line: Line, budget: Budget) -> List<Text> {
  match guess {
    :doubts => line.doubts
    :other_reading(other) => {
      when = timing_text(other.timing, budget.calendar())
      ["If it were pasted now, it would read: {cost_text(other)}, {when}."]
    }
    :shared_cap if budget.is_payee_chosen(line) => [
      "Lines whose payee is “{line.payee_name()}” share one overhead cap.",
    ]
    :shared_cap => [
      "Lines with this name share one overhead cap. Rename it if it should have its own.",
    ]
    :other_payees => {
      others = budget.other_payees(line).map(name => "“{name}”").join(", ")
      [
        "This category also pays {others}. If this line goes to the same payee, choose it in Edit to share one overhead cap.",
      ]
    }
    :one_cap_for_several => [
      "This line has one overhead cap for all {line.quantity}. Give each a line if it should have its own.",
    ]
  }
}
