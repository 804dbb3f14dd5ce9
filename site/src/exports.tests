// Page tests for what leaves the page, and for whole budgets that come and go.
import test_tabs { BrowserTab, css }
import time
import ./example
import ./files
import ./reading/pasting { office }
import ./rules/budget { Budget }
import ./rules/months { Month, month }
import ./visits { enter, go_to, open_at, open_file, open_with, paste_lines, stored_budget, total }

with test_tabs

fn downloaded(tab: BrowserTab) -> Text { tab.downloads()[0].text() }

fn this_month() -> Month {
  today = time.date(Clock.now())
  month(today.year, today.month)
}

test "the CSV file has both tables, and says what they leave out" {
  tab = open_at("Recut budget")
  enter(tab, "Project", "=Mudflats")
  tab.click("Download as CSV")
  rows = downloaded(tab).trim_prefix("\u{feff}").lines()
  expect tab.downloads()[0].name == "=Mudflats.csv" and not rows[0].starts_with("=")
  expect rows[1].contains("Not confirmed, and so not counted: Technician, Publication fees.")
  expect rows[3].starts_with("By project year,Year 1 (Sep 2027 – Aug 2028),Year 2")
  expect rows.filter(row => row.starts_with("Subawards")) == [
    "Subawards,0.00,40000.00,40000.00,80000.00",
    "Subawards,0.00,33333.33,40000.00,6666.67,80000.00",
  ]
  expect rows.count(row => row.starts_with("Total,") and row.ends_with(",688733.20")) == 2
}

test "the justification explains each row of the chosen period" {
  tab = open_at("Justification")
  expect tab.texts(css(".introduction")) == [
    "The project runs for 36 months, from September 2027 to August 2030. The university's fiscal "
      + "year begins in July. Pay is quoted as of January 2027. Pay rises by 3% in July 2028 and "
      + "every year after. That applies to these categories: Senior personnel, Staff and "
      + "postdocs, Students.",
  ]

  tab.type("Period", "Year 3 · Sep 2029 – Aug 2030")
  expect tab.texts(css("article h3")) == [
    "Senior personnel $33,184.95",
    "Travel $4,800.00",
    "Supplies $10,800.00",
    "Subawards $40,000.00",
    "Benefits $9,291.79",
    "Direct costs $98,076.74",
    "Eligible for overhead $68,076.74",
    "Overhead at 54.5% $37,101.82",
    "Total $135,178.56",
    "Total person-months 2.00",
  ]

  tab.click("Copy")
  copied = tab.copied() else ""
  expect copied.contains(
    "- Subaward to Coastal State: −$30,000.00. The part above its first $50,000"
  )
  expect not copied.contains("YEAR 2")
}

test "the justification falls back to the whole project when its period goes" {
  tab = open_at("Justification")
  tab.type("Period", "Year 3 · Sep 2029 – Aug 2030")
  enter(tab, "Months", "12")
  expect tab.texts(css("article h3")).reversed()[..2]
    == ["Total person-months 14.00", "Total $273,050.26"]
}

test "the downloaded justification covers every column of both tables" {
  tab = open_at("Justification")
  tab.click("Download every period")
  expect downloaded(tab).lines().filter_map(line => line.strip_prefix("Total: $")) == [
    "688,733.20", "273,050.26", "280,504.38", "135,178.56", "197,674.10", "276,313.16",
    "159,882.30", "54,863.64",
  ]
}

test "a saved file opens as the same budget" {
  tab = open_at("Lines")
  tab.click("Confirm Technician")
  tab.click("Save")
  tab.click("New")
  tab.click("Replace")
  expect total(tab) == "$0.00"
  open_file(tab, downloaded(tab))
  expect total(tab) == "$770,398.73" and tab.value("Project") == "Salt marsh carbon study"
}

test "a file that isn't a budget changes nothing" {
  tab = open_at("Lines")
  open_file(tab, "name,amount")
  expect tab.is_visible("That isn't a budget that was saved from this page.")
  expect total(tab) == "$688,733.20"
}

test "work isn't replaced unless the officer agrees" {
  tab = open_at("Lines")
  tab.click("Confirm Technician")
  tab.click(each("New", "Example"))
  tab.click("Cancel")
  expect total(tab) == "$770,398.73"
}

test "rules that have no lines yet are work too" {
  tab = open_at("Lines")
  tab.click("New")
  go_to(tab, "Rules")
  enter(tab, "Overhead %", "61")
  tab.click("Example")
  expect tab.is_visible("Replace the open budget?")
  tab.click("Cancel")
  expect stored_budget(tab).overhead_rate == 61
}

// Makes one entry, in any part of a budget but its start.
fn make_an_entry(edit budget: Budget, part: Str) {
  match part {
    "title" => budget.title = "Mudflats"
    "length" => budget.project.months = 60
    "fiscal year" => budget.fiscal_year_start = 10
    "overhead" => budget.overhead_rate = 61
    "category" => budget.categories[0].benefits = 41
    "raise" => budget.raises.clear()
    "quoted month" => budget.pay_quoted_as_of = month(2025, 5)
    "salary cap" => budget.salary_cap = 228_000
    "whole dollars" => budget.precision = :dollars
    "usual pay" => budget.pay_scale[0].pay = 48_000
    "line" => budget.lines.push(example.budget().lines[0])
    else => panic("a budget has no such part")
  }
}

test "the page asks just when replacing the budget would lose an entry" {
  part = each(
    "title",
    "length",
    "fiscal year",
    "overhead",
    "category",
    "raise",
    "quoted month",
    "salary cap",
    "whole dollars",
    "usual pay",
    "line",
  )
  var budget = office
  make_an_entry(edit budget, part)
  tab = open_with(files.write(budget))
  button = each("New", "Example", "Open")
  if button == "Open" { open_file(tab, files.write(example.budget())) } else { tab.click(button) }

  // A new budget keeps the rules and the length, but its pay is quoted as of today.
  if button == "New" and part is not "title" | "quoted month" | "line" {
    kept = stored_budget(tab)
    expect not tab.is_visible("Replace the open budget?")
    expect kept == Budget {
      ..budget.starting(kept.project.start),
      planned_start: kept.planned_start,
      pay_quoted_as_of: this_month(),
    }
  } else {
    expect tab.is_visible("Replace the open budget?") and stored_budget(tab) == budget
  }
}

test "a new budget keeps the rules, and its first start date isn't a slip" {
  tab = open_at("Justification")
  tab.click("New")
  expect tab.count(css(".line")) == 0 and tab.is_visible("Budget lines")
  go_to(tab, "Justification")
  expect tab.is_visible("Nothing is charged in these months.")

  tab.type("Start, year", "2031")
  go_to(tab, "Lines")
  paste_lines(tab, "reagents $1,000 a year")
  tab.click("Confirm Reagents")
  go_to(tab, "Recut budget")
  expect total(tab) == "$4,635.00" and tab.value("Months from the planned start") == "0"
}

test "a new budget starts six months from today" {
  tab = open_at("Lines")
  tab.type("Start, year", "2040")
  tab.click("New")
  tab.click("Replace")
  start = time.date(Clock.now()).plus_months(6) else panic("that's a date")
  expect tab.value("Start, year") == "{start.year}" and tab.value("Start, month") == "{start.month}"
}

test "a new budget's pay is quoted as of today, which isn't work to ask about" {
  tab = open_with(files.write(Budget { ..office, pay_quoted_as_of: none }))
  tab.click("New")
  expect stored_budget(tab).pay_quoted_as_of == this_month()
  tab.click("Example")
  expect stored_budget(tab).pay_quoted_as_of == month(2027, 1) and total(tab) == "$688,733.20"
}
