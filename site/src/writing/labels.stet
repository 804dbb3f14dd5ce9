// What rows are called, on the page and in what's exported.
import ../rules/budget { Budget }
import ../rules/money
import ../rules/periods { Period }
import ../rules/quantity { Quantity }
import ../rules/tables { Heading }

pub fn heading_text(heading: Heading, budget: Budget) -> Text {
  match heading {
    :line(position) => budget.lines[position].name
    :category(position) => budget.categories[position].name
    :benefits => "Benefits"
    :direct => "Direct costs"
    :eligible => "Eligible for overhead"
    :overhead => "Overhead at {money.percent_text(budget.overhead_rate)}"
    :total => "Total"
  }
}

pub fn price_text(how_many: Quantity, cents: Int) -> Text {
  price = money.short_text(cents)
  if how_many == quantity.one { price } else { "{how_many} × {price}" }
}

pub fn title(budget: Budget) -> Text {
  if budget.title.is_blank() { "Untitled budget" } else { budget.title }
}

pub fn period_text(period: Period, budget: Budget) -> Text {
  name = if period == periods.whole_project(budget) { "Whole project" } else { period.name }
  "{name} · {period.span.text()}"
}
