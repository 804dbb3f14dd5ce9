// What rows are called, on the page and in what's exported.
import ../rules/budget { Budget, Line }
import ../rules/money { Precision }
import ../rules/periods { Cut, Period }
import ../rules/quantity { Quantity }
import ../rules/seasons { Effort, Season }
import ../rules/tables { Heading, Unit }

pub fn heading_text(heading: Heading, budget: Budget) -> Text {
  match heading {
    :line(position) => budget.lines[position].name
    :category(position) => budget.categories[position].name
    :benefits => "Benefits"
    :direct => "Direct costs"
    :eligible => "Eligible for overhead"
    :overhead => "Overhead at {money.percent_text(budget.overhead_rate)}"
    :total => "Total"
    :above_cap => "Pay above the salary cap"
    :months_of(position) => {
      line = budget.lines[position]
      "{line.name} ({line.workload(budget.calendar()).season.name})"
    }
    :person_months => "Total person-months"
  }
}

pub fn table_title(cut: Cut, unit: Unit) -> Text {
  if unit == :dollars { cut.label } else { "Person-months {cut.label.lower_ascii()}" }
}

pub fn amount_text(hundredths: Int, unit: Unit, precision: Precision) -> Text {
  if unit == :dollars { precision.cost_text(hundredths) } else { money.plain_text(hundredths) }
}

pub fn price_text(how_many: Quantity, cents: Int) -> Text {
  times_text(how_many) + money.short_text(cents)
}

pub fn times_text(how_many: Quantity) -> Text {
  if how_many == quantity.one { "" } else { "{how_many} × " }
}

// A line's price, and what that's for.
pub fn rate_text(how_many: Quantity, cents: Int, line: Line) -> Text {
  price = price_text(how_many, cents)
  if line.appointment != :nine_months { return "{price} {line.basis.label}" }
  match line.basis {
    :yearly => "{times_text(how_many)}a nine-month salary of {money.short_text(cents)}"
    :monthly if line.effort is none => "{price} an academic month"
    else => "{price} {line.basis.label}"
  }
}

pub fn effort_text(effort: Effort) -> Text {
  months_text(effort.months.top, effort.months.bottom, effort.season)
}

// As in "1 1/3 summer months", which a calculator can check where 1.33 wouldn't do.
pub fn months_text(top: Int, bottom: Int, season: Season) -> Text {
  "{exact_text(top, bottom)} {season.name} {if top == bottom { "month" } else { "months" }}"
}

pub fn exact_text(top: Int, bottom: Int) -> Text {
  whole = top / bottom
  if top % bottom == 0 { return "{whole}" }
  rest = quantity.fraction(top % bottom, bottom)
    else return "about {money.plain_text(money.rounded(100 * top, bottom))}"
  if "{rest}".strip_prefix("0.") is some(decimals) { return "{whole}.{decimals}" }
  if whole == 0 { "{rest}" } else { "{whole} {rest}" }
}

pub fn salary_cap_text(cap: money.Dollars) -> Text {
  "{money.short_text(cap.units)} for twelve months, or {monthly_cap_text(cap)} a month"
}

pub fn monthly_cap_text(cap: money.Dollars) -> Text {
  money.short_text(money.rounded(cap.units, 12))
}

pub fn title(budget: Budget) -> Text {
  if budget.title.is_blank() { "Untitled budget" } else { budget.title }
}

pub fn period_text(period: Period, budget: Budget) -> Text {
  name = if period == periods.whole_project(budget) { "Whole project" } else { period.name }
  "{name} · {period.span.text()}"
}

expect exact_text(4, 3) == "1 1/3" and exact_text(4, 6) == "2/3" and exact_text(9, 4) == "2.25"
expect exact_text(6, 3) == "2" and exact_text(10_001, 30_000) == "about 0.33"
