// The explanations of a whole column, written out as a document to send with the tables.
import ../rules/budget { Budget }
import ../rules/money
import ../rules/months
import ../rules/periods { Cut, Period }
import ../rules/tables { Tables }
import ./explanation { Explanation, explain }
import ./gaps { gaps_in }
import ./labels

// Every column of both tables.
pub fn all_periods(budget: Budget) -> List<Period> {
  [periods.whole_project(budget)]
    + Cut.project_years.periods(budget)
    + Cut.fiscal_years.periods(budget)
}

// A category with nothing in it needs no justifying, but a funder is told that no pay is above its
// cap.
pub fn sections(period: Period, tables: Tables, budget: Budget) -> List<Explanation> {
  tables.by_project_year.rows
    .filter(row => row.heading is not :line(_) | :months_of(_))
    .filter_map(row => {
      section = explain(row.heading, period.span, tables.charges, budget)
      if section.parts.is_empty() and row.heading != :above_cap { none } else { some(section) }
    })
}

pub fn introduction(budget: Budget) -> Text {
  project = budget.project.span()
  dates = "from {months.long_text(project.from)} to {months.long_text(project.to - 1)}"
  fiscal = "The university's fiscal year begins in {months.names[budget.fiscal_year_start - 1]}."
  quoted =
    budget.pay_quoted_as_of.map(month => "Pay is quoted as of {months.long_text(month)}. ") else ""
  "The project runs for {project.size().with_noun("month")}, {dates}. {fiscal} {quoted}{raises_text(budget)}{cap_text(budget)}{rounding_text(budget)}"
}

fn rounding_text(budget: Budget) -> Text {
  if budget.precision == :cents { return "" }
  down = if budget.salary_cap is none {
    ""
  } else {
    ", downward if it would otherwise pass the salary cap"
  }

  " Costs are in whole dollars, and each line's running total is rounded{down}."
}

fn cap_text(budget: Budget) -> Text {
  cap = budget.salary_cap else return ""
  " Salaries are charged up to a cap of {labels.salary_cap_text(cap)}, which gets no raise."
}

fn raises_text(budget: Budget) -> Text {
  raised = budget.categories.filter(category => category.gets_raises).map(category => category.name)
  coming =
    budget.raises.filter_map(raise => (try raise.first_month(budget.pay_quoted_as_of), raise))
  if raised.is_empty() or coming.is_empty() { return "No raises are applied." }
  raises = coming.sorted_by(((first, _)) => first).map(((first, raise)) => {
    repeats = if raise.is_yearly { " and every year after" } else { "" }
    "by {money.percent_text(raise.rate)} in {months.long_text(first)}{repeats}"
  })

  "Pay rises {raises.join(", and ")}. That applies to these categories: {raised.join(", ")}."
}

pub fn as_text(covered: [Period], tables: Tables, budget: Budget) -> Text {
  var lines: List<Text> = ["{labels.title(budget)}: budget justification", "", introduction(budget)]
  lines.append(gaps_in(budget))
  for period in covered {
    lines.append(["", labels.period_text(period, budget).upper_ascii()])
    for section in sections(period, tables, budget) {
      lines.append([
        "",
        "{section.title}: {labels.amount_text(section.amount, section.unit, budget.precision)}",
        section.summary,
      ])
      for part in section.parts {
        amount = labels.amount_text(part.amount, section.unit, budget.precision)
        lines.push((["- {part.label}: {amount}."] + part.notes).join(" "))
      }
    }
  }

  lines.join("\n") + "\n"
}
