// Page tests for the switch that works out every cost in whole dollars.
import test_tabs { BrowserTab, css }
import ./releases { Release }
import ./visits {
  enter, figures, go_to, open_at, open_confirmed, open_file, person_months, stored_budget, total,
  warnings,
}

with test_tabs

fn flip_switch(tab: BrowserTab) {
  go_to(tab, "Rules")
  tab.click("Whole dollars")
  go_to(tab, "Recut budget")
}

fn is_on(tab: BrowserTab) -> Bool {
  go_to(tab, "Rules")
  tab.is_checked("Whole dollars")
}

fn open_whole(text: Str) -> BrowserTab {
  tab = open_confirmed(text)
  flip_switch(tab)
  tab
}

fn first_year(tab: BrowserTab, labels: [Text]) -> List<Text> {
  var found = List<Text>()
  for label in labels { found.push(figures(tab, "project_years", label)[0]) }
  found
}

// The words that have two digits after a point.
fn with_hundredths(text: Str) -> List<Str> {
  text.words().list().filter(word => {
    word.cut('.').1 is some(rest) and rest.size >= 2 and rest[0].is_digit() and rest[1].is_digit()
  })
}

test "a single purchase goes to the nearest dollar, and keeps its price" {
  (price, typed, cost) = each(("2,499.50", "2499.50", "2,500"), ("2,499.49", "2499.49", "2,499"))
  tab = open_whole("Freezer, ${price} in March 2028")
  expect figures(tab, "project_years", "Equipment") == [cost, "–", "–", cost]
  expect figures(tab, "fiscal_years", "Equipment") == [cost, "–", "–", "–", cost]

  go_to(tab, "Lines")
  expect tab.texts(css(".line .cost")) == ["${cost}"] and tab.is_visible("${price} in total")
  tab.click("Edit Freezer")
  expect tab.value("Price in $") == typed
  expect tab.is_visible("${cost} before benefits and overhead.")
  tab.click("Save and confirm")
  expect stored_budget(tab).lines[0].price.map(kept => kept.text()) == typed
}

test "a warning and a slip have the figure that the tables had" {
  tab = open_whole("Freezer, $2,499.50 in March 2028")
  expect tab.texts(css(".trials b")) == ["$0", "$0", "$0", "−$2,500"]
  expect tab.texts(css(".trials .left-out")) == ["$2,500 would be left out"]

  tab.type("Start, year", "2028")
  tab.type("Start, month", "April")
  warning = "$2,500 falls before the project starts, and is left out of both tables."
  expect warnings(tab) == ["Freezer: {warning}"] and total(tab) == "$0"
  expect tab.texts(css(".slip .change, .slip .part b")) == ["−$2,500", "−$2,500"]
  expect tab.is_visible("From September 2027 the total was $2,500.")
  go_to(tab, "Lines")
  expect tab.texts(css(".line .problem")) == [warning]
}

test "the CSV file and the justification have the tables' figures" {
  tab = open_whole("Reagents, $1,000.20 in March 2028")
  expect first_year(tab, ["Supplies", "Overhead at 54.5%", "Total"]) == ["1,000", "545", "1,545"]
  expect total(tab) == "$1,545"

  tab.click("Download as CSV")
  rows = tab.downloads()[0].text().lines()
  expect rows.has("Supplies,1000,0,0,1000") and rows.has("Overhead at 54.5%,545,0,0,545")
  expect rows.has("Total,1545,0,0,1545") and rows.has("Total,1545,0,0,0,1545")

  go_to(tab, "Justification")
  expect tab.texts(css("article h3")) == [
    "Supplies $1,000",
    "Direct costs $1,000",
    "Eligible for overhead $1,000",
    "Overhead at 54.5% $545",
    "Total $1,545",
  ]
  expect tab.is_visible("Mar 2028: $1,000, for $1,000.20 in total.")
}

test "the justification says once that it's in whole dollars, and only if it is" {
  tab = open_at("Rules")
  is_whole = each(true, false)
  if is_whole { tab.click("Whole dollars") }
  go_to(tab, "Justification")
  tab.click("Copy")
  tab.click("Download every period")
  for text in [tab.texts(css("article"))[0], tab.copied() else "", tab.downloads()[0].text()] {
    expect text.split_text("whole dollars").list().size - 1 == if is_whole { 1 } else { 0 }
  }
}

test "an hourly price keeps its cents in the working" {
  tab = open_whole("Undergrad, 100 hours at $18.75/hr in March 2028")
  expect first_year(tab, ["Students", "Benefits", "Overhead at 54.5%", "Total"])
    == ["1,875", "150", "1,104", "3,129"]
  expect tab.is_visible("This is 54.5% of the $2,025 that's eligible.")
  tab.click("Students, Year 1: $1,875")
  expect tab.texts(css(".explainer .amount")) == ["$1,875"]
  expect tab.texts(css(".explainer .note"))[0] == "Mar 2028: $1,875, for 100 × $18.75 in total."
}

test "so do a salary after its raises, and a month's pay" {
  tab = open_whole("PI, 2 summer months in year 2, nine-month salary $100,001")
  tab.click("Senior personnel, Year 2: $23,347")
  expect tab.texts(css(".explainer .note"))[1..] == [
    "Jun 2029: $7,630, for 2/3 summer months at $11,444.56 a month, a ninth of $103,001.03.",
    "Jul – Aug 2029: $15,717, for 1 1/3 summer months at $11,787.90 a month, a ninth of $106,091.06.",
    "Raises on the quoted $100,001 account for $1,124 of this.",
  ]
}

test "the switch is saved with the budget, is undone, and is kept by New" {
  tab = open_whole("Postdoc, $60,000 a year in year 1")
  if each(false, true) {
    tab.reload()
  } else {
    tab.click("Save")
    flip_switch(tab)
    open_file(tab, tab.downloads()[0].text())
    tab.click("Replace")
  }

  go_to(tab, "Recut budget")
  expect total(tab) == "$122,976"
  expect figures(tab, "fiscal_years", "Total") == ["101,970", "21,006", "–", "–", "122,976"]

  flip_switch(tab)
  expect total(tab) == "$122,975.82" and not is_on(tab)
  tab.click("Undo")
  expect total(tab) == "$122,976" and is_on(tab)
  tab.click("New")
  tab.click("Replace")
  expect total(tab) == "$0" and is_on(tab)
}

test "pay under a salary cap is in whole dollars, and person-months keep their hundredths" {
  tab = open_whole("PI, 1.2 calendar months at $300,000 a year in year 1")
  go_to(tab, "Rules")
  enter(tab, "Salary cap", "228,000")
  go_to(tab, "Recut budget")
  expect first_year(tab, [
    "Senior personnel",
    "Benefits",
    "Overhead at 54.5%",
    "Total",
    "Pay above the salary cap",
  ]) == ["22,800", "6,384", "15,905", "45,089", "7,350"]
  expect total(tab) == "$45,089"
  expect person_months(tab, "fiscal_years") == ["1.00", "0.20", "–", "–", "1.20"]
  tab.click("Download as CSV")
  expect tab.downloads()[0].text().lines().has("Total person-months,1.00,0.20,0.00,0.00,1.20")
}

test "a month at the salary cap isn't rounded up past it" {
  tab = open_whole("PI, 1 calendar month at $300,000 a year in year 1")
  go_to(tab, "Rules")
  enter(tab, "Salary cap", "221,900")
  go_to(tab, "Justification")
  expect tab.texts(css("article h3"))[0] == "Senior personnel $18,491"
  expect tab.texts(css(".introduction"))[0].ends_with(
    "or $18,491.67 a month, which gets no raise. Costs are in whole dollars, and each line's "
      + "running total is rounded, downward if it would otherwise pass the salary cap."
  )
}

test "the switch is off at first, and in a budget that was saved without it" {
  tab = open_at("Lines")
  expect total(tab) == "$688,733.20" and not is_on(tab)
  tab.click("Whole dollars")
  open_file(tab, Release.fourth.example())
  tab.click("Replace")
  expect total(tab) == "$688,733.20" and not is_on(tab)
}

test "the example has cents only in its person-months, and gets them all back" {
  tab = open_at("Recut budget")
  tab.click("Show each line")
  before = tab.texts(css("main"))
  flip_switch(tab)
  tab.set_printing(each(false, true))
  costs = tab.texts(css(".totals, .slip, .explainer, #table-project_years, #table-fiscal_years"))
  expect with_hundredths(costs.join(" ")) == [] and costs.join(" ").contains("48,000")

  tab.set_printing(false)
  tab.click("Download as CSV")
  (in_dollars, in_months) = tab.downloads()[0].text().replace(",", " ").cut_text("Person-months")
  expect with_hundredths(in_dollars) == [] and with_hundredths(in_months else "").has("30.00")
  flip_switch(tab)
  expect tab.texts(css("main")) == before
}
