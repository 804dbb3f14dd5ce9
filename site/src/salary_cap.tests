// Page tests for the cap on salaries.
import test_tabs { BrowserTab, css }
import ./visits {
  enter, figures, go_to, open_at, open_confirmed, open_file, person_months, stored_budget, total,
}

with test_tabs

const above = "Pay above the salary cap"
const well_paid = "PI, 1.2 calendar months at $300,000 a year in year 1"

fn set_cap(tab: BrowserTab, cap: Str) {
  go_to(tab, "Rules")
  enter(tab, "Salary cap", cap)
  go_to(tab, "Recut budget")
}

fn open_capped(text: Str) -> BrowserTab {
  tab = open_confirmed(text)
  set_cap(tab, "228,000")
  tab
}

// The totals of some rows, which have to be the same in both tables.
fn totals(tab: BrowserTab, labels: [Text]) -> List<Text> {
  var found = List<Text>()
  for label in labels {
    found.push(figures(tab, "project_years", label).last() else panic("a row has a total"))
    expect figures(tab, "fiscal_years", label).last() == found.last()
  }

  found
}

test "pay for each summer has person-months, and comes under the cap" {
  (salary, years) = each(
    ("at $300,000 a year", "51,000.00 52,530.00 54,105.90 157,635.90"),
    ("12-month salary $300,000", "38,250.00 39,397.50 40,579.43 118,226.93"),
  )
  tab = open_confirmed("PI, 50% effort each summer 2028-2030, {salary}")
  expect figures(tab, "project_years", "Senior personnel").join(" ") == years
  expect person_months(tab, "project_years", "PI (summer)") == ["1.50", "1.50", "1.50", "4.50"]
  set_cap(tab, "228,000")
  expect totals(tab, ["Senior personnel"]) == ["85,500.00"]
}

test "no pay, benefits or overhead is charged above the cap, even after Save and Open" {
  tab = open_confirmed(well_paid)
  expect total(tab) == "$59,624.64" and not tab.is_visible(above)
  set_cap(tab, "228,000")
  if each(false, true) {
    tab.click("Save")
    set_cap(tab, "")
    expect total(tab) == "$59,624.64" and not tab.is_visible(above)
    open_file(tab, tab.downloads()[0].text())
    tab.click("Replace")
    go_to(tab, "Recut budget")
  }

  expect totals(tab, ["Senior personnel", "Benefits", "Overhead at 54.5%", "Total", above])
    == ["22,800.00", "6,384.00", "15,905.28", "45,089.28", "7,350.00"]
  expect tab.texts(css("#table-project_years td:first-child")).reversed()[..2] == [above, "Total"]
  expect person_months(tab, "project_years").last() == "1.20" and total(tab) == "$45,089.28"
}

test "a category that isn't pay has no cap, and no person-months" {
  tab = open_capped(well_paid)
  go_to(tab, "Rules")
  tab.click("Senior personnel is pay")
  go_to(tab, "Recut budget")
  expect total(tab) == "$59,624.64" and totals(tab, [above]) == ["–"]
  expect tab.count(css(".year-table")) == 2
}

test "it's a month's pay that's capped, whatever the price is for" {
  (text, charged, over) = each(
    ("PI, 1 summer month in year 1, nine-month salary $180,000", "19,000.00", "1,400.00"),
    ("PI, 1 summer month in year 1 at $20,000 a month", "19,000.00", "1,400.00"),
    ("PI, 10% effort at $300,000 a year in year 1", "22,800.00", "7,350.00"),
    ("PI, $300,000 total in year 1", "300,000.00", "–"),
    ("PI, $500/hr, 600 hours a year in year 1", "301,500.00", "–"),
  )
  expect totals(open_capped(text), ["Senior personnel", above]) == [charged, over]
}

test "raises apply to the true salary, and never to the cap" {
  tab = open_capped("PI, 6 calendar months at $225,000 a year in year 1")
  expect totals(tab, ["Senior personnel", above]) == ["112,750.00", "312.50"]
  tab.type("Start, month", "November")
  expect totals(tab, ["Senior personnel", above]) == ["113,000.00", "625.00"]
}

test "what's charged and what's above the cap each have their working" {
  tab = open_capped("PI, 6 calendar months at $225,000 a year in year 1")
  tab.click("Senior personnel, Year 1: $112,750.00")
  expect tab.texts(css(".explainer .note")) == [
    "The effort is 6 calendar months a year.",
    "Sep 2027 – Jun 2028: $93,750.00, for 5 calendar months at $18,750 a month, a twelfth of $225,000.",
    "Jul – Aug 2028: $19,000.00, for 1 calendar month at the cap's $19,000 a month, in place of "
      + "$19,312.50 a month, a twelfth of $231,750.",
    "Raises on the quoted $225,000 account for $250.00 of this.",
  ]

  tab.click("{above}, Year 1: $312.50")
  expect tab.texts(css(".explainer .note")) == [
    "Jul – Aug 2028: $312.50, for 1 calendar month at $19,312.50 a month, a twelfth of $231,750, "
      + "less the cap's $19,000 a month.",
  ]

  set_cap(tab, "")
  expect tab.texts(css(".explainer h2")) == ["Total"]
}

test "the exports state the cap, and have the pay above it below the total" {
  tab = open_capped(well_paid)
  tab.click("Download as CSV")
  rows = tab.downloads()[0].text().lines()
  at = rows.find_where(row => row.starts_with("Total,")) else panic("there's a total")
  expect rows[at..at + 2]
    == ["Total,45089.28,0.00,0.00,45089.28", "{above},7350.00,0.00,0.00,7350.00"]
  expect rows.has("{above},6000.00,1350.00,0.00,0.00,7350.00")

  go_to(tab, "Justification")
  expect tab.texts(css(".introduction"))[0].ends_with(
    "Salaries are charged up to a cap of $228,000 for twelve months, or $19,000 a month, which gets no raise."
  )
  expect tab.texts(css("article h3")).reversed()[..3]
    == ["Total person-months 1.20", "{above} $7,350.00", "Total $45,089.28"]
  tab.click("Download every period")
  expect tab.downloads()[1].text().lines().filter_map(line => line.strip_prefix("{above}: $"))
    == ["7,350.00", "7,350.00", "0.00", "0.00", "6,000.00", "1,350.00", "0.00", "0.00"]
}

test "the cap is blank at first, and a slip of the keys doesn't take it off" {
  tab = open_at("Rules")
  expect tab.value("Salary cap") == ""
  enter(tab, "Salary cap", "228000")
  enter(tab, "Salary cap", each("228k?", "-5", "2000000000"))
  expect stored_budget(tab).salary_cap == some(228_000)
}
