// What rows are called, on the page and in what's exported.
import ../rules/budget { Budget, Line }
import ../rules/money
import ../rules/periods { Period }
import ../rules/quantity { Quantity }
import ../rules/seasons { Effort }
import ../rules/tables { Heading }

pub fn heading_text(heading: Heading, budget: Budget) -> Text {
  match heading {
    :line(position) => budget.lines[position].name
    :category(position) => budget.categories[position].name
    :benefits => "Benefits"
    :direct => "Direct costs"
    :eligible => "Eligible for overhead"
    :overhead => "Overhead at {money.percent_text(budget.overhead_rate)}"
    :total => "Total"
  }
}

pub fn price_text(how_many: Quantity, cents: Int) -> Text {
  times_text(how_many) + money.short_text(cents)
}

pub fn times_text(how_many: Quantity) -> Text {
  if how_many == quantity.one { "" } else { "{how_many} × " }
}

// A line's price, and what that's for.
pub fn rate_text(how_many: Quantity, cents: Int, line: Line) -> Text {
  price = price_text(how_many, cents)
  if line.appointment != :nine_months { return "{price} {line.basis.label}" }
  match line.basis {
    :yearly => "{times_text(how_many)}a nine-month salary of {money.short_text(cents)}"
    :monthly if line.effort is none => "{price} an academic month"
    else => "{price} {line.basis.label}"
  }
}

pub fn effort_text(effort: Effort) -> Text {
  "{effort.months} {effort.season.name} {if effort.months == quantity.one { "month" } else { "months" }}"
}

pub fn title(budget: Budget) -> Text {
  if budget.title.is_blank() { "Untitled budget" } else { budget.title }
}

pub fn period_text(period: Period, budget: Budget) -> Text {
  name = if period == periods.whole_project(budget) { "Whole project" } else { period.name }
  "{name} · {period.span.text()}"
}
