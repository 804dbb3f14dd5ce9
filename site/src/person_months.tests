// Page tests for the person-months of each line of pay.
import test_tabs { BrowserTab, css }
import ./visits {
  edit_line, enter, figures, go_to, open_at, open_confirmed, open_empty, open_pasted, paste_lines,
  person_months, total, warnings,
}

with test_tabs

fn by_year(tab: BrowserTab) -> List<Text> { person_months(tab, "project_years") }

fn by_fiscal_year(tab: BrowserTab) -> List<Text> { person_months(tab, "fiscal_years") }

fn labels(tab: BrowserTab) -> List<Text> { tab.texts(css("#months-project_years td:first-child")) }

test "summer months are counted by project year and by fiscal year" {
  tab = open_confirmed("PI, 2 summer months, nine-month salary $117,000")
  expect person_months(tab, "project_years", "PI (summer)") == ["2.00", "2.00", "2.00", "6.00"]
  expect by_fiscal_year(tab) == ["0.67", "2.00", "2.00", "1.33", "6.00"]

  enter(tab, "Months", "30")
  expect by_year(tab) == ["2.00", "2.00", "–", "4.00"]
  tab.type("Start, year", "2028")
  tab.type("Start, month", "March")
  expect by_year(tab) == ["2.00", "2.00", "2.00", "6.00"]
}

test "each way to give effort has its season and its person-months" {
  (text, label, cost, months) = each(
    ("Co-PI, 25% effort, 9-month salary $108,000", "Co-PI (academic)", "27,000.00", "2.25"),
    (
      "Co-PI, 2.25 academic months, academic-year salary $108,000",
      "Co-PI (academic)",
      "27,000.00",
      "2.25",
    ),
    ("2 co-PIs, 1 summer month each at $108,000 a year", "Co-PIs (summer)", "24,480.00", "2.00"),
    ("Grad student, 3 summer months at $2,800/month", "Grad student (summer)", "8,568.00", "3.00"),
    ("PI, 4 summer months, nine-month salary $117,000", "PI (summer)", "39,780.00", "3.00"),
  )
  tab = open_confirmed("{text} in year 1")
  expect person_months(tab, "project_years", label) == [months, "–", "–", months]
  if months == "2.25" {
    expect by_fiscal_year(tab) == [months, "–", "–", "–", months]
  }

  go_to(tab, "Lines")
  expect tab.texts(css("#confirmed .cost")) == ["${cost}"]
}

test "a line with no season counts calendar months" {
  tab = open_confirmed("Half a technician for eighteen months starting in March")
  expect figures(tab, "project_years", "Staff and postdocs").last() == "40,043.90"
  expect person_months(tab, "project_years", "Technician (calendar)")
    == ["3.00", "6.00", "–", "9.00"]
}

test "a short year has all the effort that fits in it" {
  (effort, length, months) = each(
    ("calendar", "36", "2.00"),
    ("calendar", "30", "2.00"),
    ("summer", "34", "1.00"),
    ("summer", "30", "–"),
  )
  tab = open_confirmed("PI, 2 {effort} months in year 3 at $120,000 a year")
  enter(tab, "Months", length)
  expect by_year(tab) == ["–", "–", months, months]
}

test "a summer that a project year cuts is rounded by its running total" {
  tab = open_confirmed("PI, 1 summer month in summer 2028, nine-month salary $117,000")
  tab.click("Start a month earlier")
  expect by_year(tab) == ["0.67", "0.33", "–", "1.00"]
}

test "effort that's outside the project is reported in person-months too" {
  tab = open_confirmed("PI, 1 summer month in summer 2028, nine-month salary $117,000")
  tab.type("Start, year", "2028")
  tab.type("Start, month", "July")
  expect by_year(tab).last() == "0.67"
  expect warnings(tab) == [
    "PI: $5,546.66 falls before the project starts, and is left out of both tables.",
    "PI: 0.33 person-months of its effort fall outside the project.",
  ]
}

test "hours, sums and what isn't in a category of pay have none" {
  (text, cost) = each(
    ("Undergrad, $18/hr, 400 hours a year", "$22,367.33"),
    ("Postdoc, $60,000 total in year 1", "$60,000.00"),
    ("Consultant, $60,000 a year in year 1", "$60,000.00"),
  )
  tab = open_confirmed(text)
  expect tab.count(css(".year-table")) == 2
  go_to(tab, "Lines")
  expect tab.texts(css("#confirmed .cost")) == [cost]
}

// A waiting line's amount, its guesses, and its person-months once it's confirmed.
fn outcome(tab: BrowserTab) -> (Text, List<Text>, Text) {
  (cost, guesses) = (tab.texts(css("#waiting .cost"))[0], tab.texts(css("#waiting .doubt")))
  tab.click(css("#waiting .primary"))
  go_to(tab, "Recut budget")
  (cost, guesses, tab.texts(css("#months-project_years .figure")).last() else "none")
}

test "a price for each person is a salary, but one for them all, or for a visit, isn't" {
  expect outcome(open_pasted("2 postdocs, $60,000 per person per year in year 1"))
    == ("$120,600.00", [], "24.00")
  expect outcome(open_pasted("2 postdocs totaling $100,000 a year in year 1"))
    == ("$100,500.00", [], "none")
  expect outcome(open_pasted("Nurse, 20 visits a month at $40 in year 1"))
    == ("$9,648.00", ["I didn't use “visits”."], "none")
}

test "either of a category's marks makes a price a salary, but only Pay gives person-months" {
  (has_raises, is_pay) = each((true, false), (false, true), (false, false))
  tab = open_empty()
  go_to(tab, "Rules")
  if not has_raises { tab.click("Raises for Students") }
  if not is_pay { tab.click("Students is pay") }
  go_to(tab, "Lines")
  paste_lines(tab, "Grad student, 2 months a year, $36,000 per year")
  if has_raises {
    expect outcome(tab) == ("$18,638.13", [], "none")
  } else if is_pay {
    expect outcome(tab) == ("$18,000.00", [], "6.00")
  } else {
    expect outcome(tab) == ("$108,000.00", ["I didn't use “2 months a year”."], "none")
  }
}

test "a share of a nine-month salary that's given by the month is of each academic month" {
  tab = open_pasted("Co-PI, 50% effort, 9-month salary $10,000 a month in year 1")
  expect tab.texts(css("#waiting .facts li"))[0] == "0.5 × $10,000 an academic month"
  expect outcome(tab) == ("$45,000.00", [], "4.50")
  expect labels(tab) == ["Co-PI (academic)", "Total person-months"]
}

test "Edit can say that a price is no salary" {
  tab = open_at("Lines")
  edit_line(tab, "Postdoc", "Appointment", "No salary, such as hours or days")
  go_to(tab, "Recut budget")
  expect labels(tab) == ["PI (summer)", "Total person-months"] and total(tab) == "$688,733.20"
}

test "the example's person-months are on the page, with their working, and in the exports" {
  tab = open_at("Recut budget")
  expect figures(tab, "project_years", "Senior personnel").last() == "96,683.35"
  expect labels(tab) == ["PI (summer)", "Postdoc (calendar)", "Total person-months"]
  expect by_year(tab) == ["14.00", "14.00", "2.00", "30.00"]

  tab.click("Total person-months, FY 2028: 10.67")
  expect tab.texts(css(".explainer .part")) == ["PI (summer) 0.67", "Postdoc (calendar) 10.00"]
  expect tab.texts(css(".explainer .note")) == [
    "The effort is 2 summer months a year.",
    "It's paid in 1 month of this period, at 2/3 × full time.",
    "It's paid in 10 months of this period, at 1 × full time.",
  ]

  tab.click("Download as CSV")
  rows = tab.downloads()[0].text().lines()
  expect rows[rows.size - 4].starts_with("Person-months by fiscal year,FY 2028")
  expect rows.has("PI (summer),2.00,2.00,2.00,6.00")
  expect rows[rows.size - 3..] == [
    "PI (summer),0.67,2.00,2.00,1.33,6.00",
    "Postdoc (calendar),10.00,12.00,2.00,0.00,24.00",
    "Total person-months,10.67,14.00,4.00,1.33,30.00",
  ]

  go_to(tab, "Justification")
  tab.click("Download every period")
  expect tab.downloads()[1]
      .text()
      .lines()
      .filter_map(line => line.strip_prefix("Total person-months: "))
    == ["30.00", "14.00", "14.00", "2.00", "10.67", "14.00", "4.00", "1.33"]
}

test "they're printed with the tables" {
  tab = open_at("Recut budget")
  tab.set_printing(true)
  expect not tab.is_visible("Download as CSV")
  expect tab.is_visible("Person-months by project year")
  expect tab.is_visible("Person-months by fiscal year")
}
