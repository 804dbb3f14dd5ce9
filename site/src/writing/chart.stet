// What the timeline draws, in months.
import ../rules/budget { Budget, Line }
import ../rules/money
import ../rules/months { Span }

// The chart leaves room for a slip, so that its scale holds still while the start is dragged a
// little way. It reaches a year outside the project for a line that's been left there.
pub fn window(budget: Budget) -> Span {
  project = budget.project.span()
  planned = budget.starting(budget.planned_start).project.span()
  var from = min(project.from, planned.from) - 1, to = max(project.to + 1, planned.to + 6)
  for line in budget.lines {
    span = line.timing.span(budget.calendar())
    if not line.is_confirmed or span.is_empty() { continue }
    from = min(from, max(span.from, project.from - 12))
    to = max(to, min(span.to, project.to + 12))
  }

  Span { from, to }
}

pub fn bars(line: Line, budget: Budget) -> List<Span> { line.paid_months(budget.calendar()).runs() }

// The parts of a bar that are before the project, or after it.
pub fn outside(bar: Span, project: Span) -> List<Span> {
  [
    Span { ..bar, to: min(bar.to, project.from) },
    Span { ..bar, from: max(bar.from, project.to) },
  ].filter(part => not part.is_empty())
}

pub data Marker { key month: Int, text: Text }

pub fn raise_markers(budget: Budget, within: Span) -> List<Marker> {
  var markers = List<Marker>()
  for month in within.from..within.to {
    rates = budget.raises
      .filter(raise => raise.applies_in(month, budget.pay_quoted_as_of))
      .map(raise => "+{money.percent_text(raise.rate)}")
    if not rates.is_empty() { markers.push(Marker { month, text: rates.join(" ") }) }
  }

  markers
}
