import ./edits
import ./fitting
import ./samples { Sketch }
import ./timing

// Each line of a drawn budget that's paid by the month, as a share.
fn shares_in(budget: Budget) -> List<Line> {
  budget.lines
    .filter(line => line.basis.is_paid_monthly() and line.appointment != :no_salary)
    .map(line => Line { ..line, effort: none })
}

test "months in any season go back to the share that they came from" (
  sketch: Sketch,
  chosen: Season,
) {
  budget = sketch.budget()
  for line in shares_in(budget) {
    span = line.timing.span(budget.calendar())
    (people, effort) = as_months(line.quantity, chosen, line.appointment, span) else continue
    expect as_share(people, effort, line.appointment, span) == line.quantity
  }
}

test "months that fit in a line of under a year are as many person-months as a share" (
  sketch: Sketch,
) {
  budget = sketch.budget()
  for line in budget.lines {
    effort = line.effort_in_force() else continue
    short = Line { ..line, timing: timing.Timing { ..line.timing, end: :after(line.id * 2) } }
    span = short.timing.span(budget.calendar())
    share = Line {
      ..short,
      quantity: as_share(line.quantity, effort, line.appointment, span) else panic("it's small"),
      effort: none,
    }

    if [short, share].any(it => fitting.misfit(it, budget.calendar()) is not none) { continue }

    // The limit of a billion dollars is on the price times "How many", which the two don't share.
    if [short, share].any(it => edits.obstacle(it, budget) is some(:too_large)) { continue }
    expect person_months(share, budget) == person_months(short, budget)
  }
}

fn person_months(line: Line, budget: Budget) -> Int? {
  outlays_of(line, budget).sum(outlay => outlay.person_months) catch _ { return none }
}
