import test_tabs { css, open_tab }
import ./visits { enter, figures, go_to, open_at, paste_lines, total, warnings }

with test_tabs

const unreadable =
  "The budget that was saved in this browser couldn't be read, so this is the example."

test "the example's tables have the figures that were worked out by hand" {
  tab = open_at("Recut budget")
  expect tab.texts(css("#table-fiscal_years th small")) == [
    "Sep 2027 – Jun 2028",
    "Jul 2028 – Jun 2029",
    "Jul 2029 – Jun 2030",
    "Jul – Aug 2030",
    "Sep 2027 – Aug 2030",
  ]

  // Ten months at $62,000 a year and two at $63,860, then ten at that and two at $65,775.80.
  expect figures(tab, "project_years", "Staff and postdocs")
    == ["62,310.00", "64,179.30", "–", "126,489.30"]
  expect figures(tab, "fiscal_years", "Staff and postdocs")
    == ["51,666.67", "63,860.00", "10,962.63", "–", "126,489.30"]
  expect figures(tab, "fiscal_years", "Subawards")
    == ["–", "33,333.33", "40,000.00", "6,666.67", "80,000.00"]
  expect figures(tab, "project_years", "Total").last()
    == figures(tab, "fiscal_years", "Total").last()
}

// README.md walks through this one.
test "the example is confirmed, and recut for a start in December" {
  tab = open_at("Lines")
  tab.click("Confirm Technician")
  tab.click("Confirm Publication fees")
  go_to(tab, "Recut budget")
  expect figures(tab, "project_years", "Total")
    == ["299,827.58", "335,392.59", "144,448.56", "779,668.73"]
  expect figures(tab, "fiscal_years", "Total")
    == ["215,348.90", "330,928.29", "176,982.90", "56,408.64", "779,668.73"]
  expect warnings(tab) == []

  tab.type("Start, month", "December")
  expect total(tab) == "$733,593.82"
  expect warnings(tab)
    == ["Spectrometer: $48,000.00 falls before the project starts, and is left out of both tables."]
}

test "each line can be shown under its category" {
  tab = open_at("Recut budget")
  expect tab.count(css("#table-project_years .row-line")) == 0
  tab.click("Show each line")
  expect tab.count(css("#table-project_years .row-line")) == 7
  expect figures(tab, "project_years", "Reagents")
    == ["10,800.00", "10,800.00", "10,800.00", "32,400.00"]
}

test "picking a figure explains it" {
  tab = open_at("Recut budget")
  expect tab.texts(css(".explainer h2")) == ["Total"]
  tab.click("Staff and postdocs, FY 2030: $10,962.63")
  expect tab.texts(css(".explainer header > *"))
    == ["FY 2030 · Jul 2029 – Jun 2030", "Staff and postdocs", "$10,962.63"]
  expect tab.texts(css(".explainer .part")) == ["Postdoc $10,962.63"]
  expect tab.texts(css(".explainer .note")) == [
    "Jul – Aug 2029: $10,962.63, for 2 months at $65,775.80 a year.",
    "Raises on the quoted $62,000 account for $629.30 of this.",
  ]

  tab.click("Close the explanation")
  expect tab.texts(css(".explainer h2")) == ["Total"]
}

test "a later start moves relative lines, and leaves a fixed date in place" {
  tab = open_at("Recut budget")
  tab.type("Start, month", "November")
  expect figures(tab, "fiscal_years", "Supplies")
    == ["7,200.00", "10,800.00", "10,800.00", "3,600.00", "32,400.00"]
  expect figures(tab, "fiscal_years", "Students") == ["2,400.00", "4,800.00", "–", "–", "7,200.00"]
  expect figures(tab, "project_years", "Total").last() == total(tab).trim_prefix("$")
}

test "several moves of the start are undone at once, and can be redone" {
  tab = open_at("Recut budget")
  expect total(tab) == "$688,733.20" and tab.is_disabled("Undo")
  enter(tab, "Project", "Mudflats")
  tab.click("Start a month later")
  tab.click("Start a month later")
  tab.click("Undo")
  expect total(tab) == "$688,733.20" and tab.value("Project") == "Mudflats"
  tab.press("control+shift+z")
  expect tab.value("Start, month") == "11"
}

test "a length that's out of range is turned down" {
  tab = open_at("Recut budget")
  enter(tab, "Months", each("0", "121", "soon", ""))
  expect total(tab) == "$688,733.20" and tab.is_disabled("Undo")
}

test "the explanation lets go of a year that's no longer there" {
  tab = open_at("Recut budget")
  tab.click("Travel, Year 3: $4,800.00")
  enter(tab, "Months", "12")
  expect tab.texts(css(".explainer header > *"))
    == ["Whole project · Sep 2027 – Aug 2028", "Total", "$273,050.26"]
}

test "the budget outlasts a reload, and two tabs don't undo each other's work" {
  tab = open_at("Recut budget")
  other = open_tab("/")
  enter(tab, "Project", "Mudflats")
  enter(other, "Months", "24")
  expect tab.value("Months") == "24" and tab.is_disabled("Undo")
  tab.reload()
  expect tab.value("Project") == "Mudflats" and tab.value("Months") == "24"
}

test "a saved budget that's damaged is owned up to" {
  tab = open_at("Recut budget")
  expect not tab.is_visible(unreadable)
  tab.store(:local, "budget", "\{oops")
  tab.reload()
  expect tab.is_visible(unreadable)
}

test "no screen is wider than a phone" {
  tab = open_at(each("Lines", "Rules", "Recut budget", "Justification"))
  tab.resize(360, 740)
  expect not tab.overflows_horizontally(css("html"))
}

test "clicking and typing at random never breaks the page, or parts the totals" {
  set_time_limit(5m)
  tab = open_at(each("Lines", "Rules", "Recut budget"))
  tab.run_random_steps(60)
  tab.reload()
  expect total(tab).starts_with("$") and not tab.is_visible(unreadable)
}

test "the largest price, rates and length are still exact" {
  tab = open_at("Lines")
  tab.click("New")
  enter(tab, "Months", "120")
  paste_lines(tab, "reagents $999,999,999.99 a month")
  tab.click("Confirm Reagents")
  go_to(tab, "Rules")
  enter(tab, "Benefits on Supplies", "200")
  enter(tab, "Overhead %", "200")
  expect total(tab) == "$1,079,999,999,989.20"
}
