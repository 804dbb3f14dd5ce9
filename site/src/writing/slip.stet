// What moving the start date has done to the budget, compared with the planned start.
import ../rules/budget { Budget, Line }
import ../rules/fitting
import ../rules/ledger
import ../rules/money
import ../rules/months { Month }
import ../rules/overhead { Charge }
import ../rules/tables { sum }
import ../rules/timing { Calendar }
import ./explanation { Explanation, Part }

// The figure is the change in the total, and the parts add up to it.
pub fn explain_slip(budget: Budget, charges: [Charge]) -> Explanation {
  planned = budget.starting(budget.planned_start)
  planned_charges = ledger.recut(planned)
  (was, now) = (direct_by_line(planned_charges, budget), direct_by_line(charges, budget))
  lines = List.filled_by(budget.lines.size, at => Part {
    label: budget.lines[at].name,
    amount: now[at] - was[at],
    notes: [reason(budget.lines[at], planned, budget)],
  })

  overhead = Part {
    label: "Overhead",
    amount: sum(charges, :overhead) - sum(planned_charges, :overhead),
  }

  Explanation {
    title: distance_text(budget.project.start - budget.planned_start),
    amount: sum(charges, :total) - sum(planned_charges, :total),
    summary: "From {months.long_text(budget.planned_start)} the total was {budget.precision.cost_text(sum(planned_charges, :total))}.",
    parts: (lines + [overhead]).filter(part => part.amount != 0),
  }
}

// How much the total would change, if the project started then instead.
pub fn cost_of_starting(start: Month, budget: Budget, charges: [Charge]) -> Int {
  sum(ledger.recut(budget.starting(start)), :total) - sum(charges, :total)
}

// How much more the warnings would say is left out, if the project started then instead.
pub fn left_out_text(start: Month, budget: Budget) -> Text? {
  now = left_out(budget)
  more = left_out(budget.starting(start)) - now
  if more <= 0 { return none }
  "{budget.precision.cost_text(more)} {if now > 0 { "more " } else { "" }}would be left out"
}

fn left_out(budget: Budget) -> Int {
  budget.lines.sum(line => {
    // Most lines are wholly inside the project, and needn't be costed.
    overruns = charged_months(line, budget) < line.timing.span(budget.calendar()).size()
    if line.is_confirmed
        and overruns
        and ledger.omission(line, budget) is some(:outside(before, after)) {
      before + after
    } else {
      0
    }
  })
}

// A line with a fixed end loses months to a delay. They're no longer its own, so no warning has an
// amount for them.
pub fn cut_short_text(start: Month, budget: Budget) -> Text? {
  delayed = budget.starting(start).calendar()
  names = budget.lines
    .filter(
      line => line.is_confirmed
        and line.timing.span(delayed).size() < line.timing.span(budget.calendar()).size()
    )
    .map(line => line.name)
  if names.is_empty() { none } else { "{names.join(", ")} would be cut short" }
}

// Seasons stay put as a line moves. A delay squeezes a line if less of its effort would fit. It may
// also move a season out of a line's short last year, which no warning would report.
pub fn squeezed_texts(start: Month, budget: Budget) -> List<Text> {
  (now, delayed) = (budget.calendar(), budget.starting(start).calendar())
  var squeezed = List<Text>(), thinned = List<Text>()
  for line in budget.lines {
    if not line.is_confirmed { continue }
    if misfit_size(line, delayed) > misfit_size(line, now) {
      squeezed.push(line.name)
    } else if line.timing.span(delayed).size() == line.timing.span(now).size()
        and effort_worked(line, delayed) < effort_worked(line, now) {
      thinned.push(line.name)
    }
  }

  [(squeezed, "be squeezed"), (thinned, "have fewer months in season")]
    .filter(((names, _)) => not names.is_empty())
    .map(((names, fate)) => "{names.join(", ")} would {fate}")
}

// Even a misfit that's too small to show is worse than none.
fn misfit_size(line: Line, calendar: Calendar) -> Int {
  misfit = fitting.misfit(line, calendar) else return -1
  if misfit is :unfit(hundredths) { hundredths } else { 0 }
}

// The months that one person works, in hundredths.
fn effort_worked(line: Line, calendar: Calendar) -> Int {
  work = line.workload(calendar)
  money.rounded(work.season.months_in(line.timing.span(calendar)) * work.top * 100, work.bottom)
}

pub fn distance_text(slip: Int) -> Text {
  if slip == 0 { return "As planned" }
  "{slip.abs().with_noun("month")} {if slip > 0 { "later" } else { "earlier" }}"
}

fn direct_by_line(charges: [Charge], budget: Budget) -> List<Int> {
  var totals = List.filled(budget.lines.size, 0)
  for charge in charges { totals[charge.entry.line] += charge.entry.outlay.direct() }
  totals
}

// Why a line's cost would differ between the two starts.
fn reason(line: Line, planned: Budget, budget: Budget) -> Text {
  (was, now) = (charged_months(line, planned), charged_months(line, budget))
  if now == 0 { return "None of it is inside the project now." }
  if now != was {
    return "It has {now.with_noun("month")} inside the project, where it had {was}."
  }

  (had, has) = (effort_worked(line, planned.calendar()), effort_worked(line, budget.calendar()))
  if has != had {
    season = line.workload(budget.calendar()).season.name
    return "It has {money.plain_text(has)} {season} months of effort, where it had {money.plain_text(had)}."
  }

  if line.timing.anchoring() != :relative {
    return "Its fixed dates fall differently in the project."
  }

  if budget.project.start > planned.project.start {
    "It runs later, at higher pay."
  } else {
    "It runs earlier, at lower pay."
  }
}

fn charged_months(line: Line, budget: Budget) -> Int {
  line.timing.span(budget.calendar()).overlap(budget.project.span()).size()
}
