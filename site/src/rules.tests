// Page tests for entering the funder's rules and the university's.
import test_tabs { BrowserTab, css }
import ./visits {
  edit_line, enter, figures, go_to, open_at, open_empty, open_pasted, paste_lines, total,
}

with test_tabs

test "a lower cap takes overhead off the part above it" {
  tab = open_at("Rules")
  enter(tab, "Cap on Subawards", "25,000")

  // That's 54.5% of $25,000 less than before.
  expect total(tab) == "$675,108.20"
  go_to(tab, "Recut budget")
  expect figures(tab, "project_years", "Eligible for overhead")
    == ["145,663.60", "166,556.23", "58,076.74", "370,296.57"]
}

test "excluding a category takes away all its overhead" {
  tab = open_at("Rules")
  tab.type("Overhead on Travel", "Excluded")
  expect total(tab) == "$680,885.20"
  tab.type("Overhead on Equipment", "Up to a cap")
  expect tab.value("Cap on Equipment") == "25000.00" and total(tab) == "$694,510.20"
}

test "benefits and raises are set for each category" {
  tab = open_at("Rules")
  enter(tab, "Benefits on Travel", "10")
  expect total(tab) == "$690,958.00"
  tab.click("Raises for Staff and postdocs")
  go_to(tab, "Recut budget")
  expect figures(tab, "project_years", "Staff and postdocs").last() == "124,000.00"
}

test "a blank name or an impossible rate is turned down" {
  tab = open_at("Rules")
  enter(tab, "Name of Travel", "  ")
  enter(tab, "Benefits on Travel", "-5")
  expect tab.value("Name of Travel") == "Travel" and tab.is_disabled("Undo")
}

test "a new category takes in a line that had none" {
  tab = open_at("Lines")
  paste_lines(tab, "mouse housing $200/month")
  go_to(tab, "Rules")
  tab.click("Add a category")
  expect tab.is_focused("Name of New category")
  enter(tab, "Name of New category", "Animal care")
  enter(tab, "Words for Animal care", "mouse, mice")
  go_to(tab, "Lines")
  tab.click("Confirm Mouse housing")
  go_to(tab, "Recut budget")
  expect figures(tab, "project_years", "Animal care").last() == "7,200.00"
}

test "removing a category sends its lines back to be confirmed" {
  tab = open_at("Rules")
  tab.click("Remove Equipment")
  expect tab.is_visible("1 line must be confirmed again, under a new category.")
  expect total(tab) == "$640,733.20"
  go_to(tab, "Lines")
  expect tab.texts(css("#waiting h3"))[0] == "Spectrometer No category"
}

test "the same lines are recast in another funder's categories" {
  tab = open_at("Rules")
  tab.click("Replace with a usual set")
  tab.click("Private foundation")
  expect total(tab) == "$0.00"
  go_to(tab, "Lines")
  tab.click("Confirm the 8 with no guesses")
  go_to(tab, "Recut budget")
  expect figures(tab, "project_years", "Salaries").last() == "223,172.65"
  expect figures(tab, "project_years", "Research costs").last() == "52,800.00"
  expect figures(tab, "project_years", "Pass-through").last() == "80,000.00"
}

fn take_foundation_categories(tab: BrowserTab) {
  go_to(tab, "Rules")
  tab.click("Replace with a usual set")
  tab.click("Private foundation")
  go_to(tab, "Lines")
}

test "a line that was moved by hand goes to the new category of the same name" {
  tab = open_pasted("Sensor array $30,000 in year 1\nreagents $1,000 in year 1")
  edit_line(tab, "Sensor array", "Category", "Equipment")
  tab.click("Confirm Reagents")
  expect total(tab) == "$31,545.00"

  take_foundation_categories(tab)
  expect tab.texts(css("#waiting h3")) == ["Sensor array Equipment", "Reagents Research costs"]
  tab.click("Confirm the 2 with no guesses")
  expect total(tab) == "$31,545.00"
}

test "a line that loses the category it was moved to has a guess that names it" {
  tab = open_pasted("Server hosting $2,400 a year\nlaptop $900 up front\nkits $100 up front")
  edit_line(tab, "Server hosting", "Category", "Other costs")
  if each(true, false) {
    take_foundation_categories(tab)
  } else {
    go_to(tab, "Rules")
    tab.click("Remove Other costs")
    go_to(tab, "Lines")
  }

  tab.click("Confirm the 2 with no guesses")
  expect tab.texts(css("#waiting h3")) == ["Server hosting Equipment"]
  expect tab.texts(css("#waiting .doubt"))
    == ["It was under Other costs, which its words didn't give, so check its category."]
}

test "the tables follow the categories' order" {
  tab = open_at("Rules")
  tab.press_in(css(".categories li:first-child > button"), "space")
  tab.press("down")
  tab.press("space")
  go_to(tab, "Recut budget")
  expect tab.texts(css("#table-project_years td:first-child"))[..2]
    == ["Staff and postdocs", "Senior personnel"]
  expect figures(tab, "project_years", "Senior personnel").last() == "96,683.35"
}

test "the overhead rate applies to what's eligible" {
  tab = open_at("Rules")
  enter(tab, "Overhead %", "10")
  go_to(tab, "Recut budget")
  expect figures(tab, "project_years", "Overhead at 10%")
    == ["14,566.36", "18,155.62", "6,807.67", "39,529.65"]
}

test "the fiscal year recuts one table, and leaves the total alone" {
  tab = open_at("Rules")
  tab.type("Fiscal year begins", "January")
  expect total(tab) == "$688,733.20"
  go_to(tab, "Recut budget")
  expect figures(tab, "fiscal_years", "Supplies")
    == ["3,600.00", "10,800.00", "10,800.00", "7,200.00", "32,400.00"]
}

test "a raise can be moved, made a one-off, joined by another and removed" {
  tab = open_at("Rules")
  tab.type("Raise 1, month", "September")
  enter(tab, "Raise 1, percent", "10")
  tab.click("Raise 1, and every year after")
  go_to(tab, "Recut budget")
  expect figures(tab, "project_years", "Senior personnel")[..3]
    == ["30,666.67", "33,733.33", "33,733.33"]

  go_to(tab, "Rules")
  tab.click("Add a raise")
  tab.click("Remove raise 1")
  go_to(tab, "Recut budget")
  expect figures(tab, "project_years", "Senior personnel")[..3]
    == ["31,280.00", "31,586.67", "31,586.66"]
}

fn staff_pay(tab: BrowserTab) -> Text {
  go_to(tab, "Recut budget")
  pay = figures(tab, "project_years", "Staff and postdocs")[0]
  go_to(tab, "Rules")
  pay
}

test "only the raises after the month that pay is quoted as of apply, to usual pay too" {
  tab = open_empty()
  go_to(tab, "Rules")
  tab.type("Raise 1, year", "2026")
  enter(tab, "Role 2, pay", "60,000")
  go_to(tab, "Lines")
  paste_lines(tab, each("Postdoc $60,000 a year in year 1", "Postdoc in year 1"))
  tab.click("Confirm Postdoc")
  expect staff_pay(tab) == "62,109.00"
  tab.type("Pay is quoted as of, month", "June")
  expect staff_pay(tab) == "62,109.00"
  tab.type("Pay is quoted as of, month", "July")
  expect staff_pay(tab) == "60,300.00"

  tab.type("Pay is quoted as of, month", "January")
  tab.type("Start, month", "November")
  expect staff_pay(tab) == "62,418.00" and tab.value("Pay is quoted as of, month") == "1"
}

test "a role's usual pay fills in a line that gives none" {
  tab = open_at("Rules")
  tab.click("Add a role")
  enter(tab, "Role 3", "boatswain")
  enter(tab, "Role 3, pay", "90,000")
  tab.click("Remove role 1")
  go_to(tab, "Lines")
  paste_lines(tab, "one boatswain\na technician")
  expect tab.texts(css("#waiting .facts li:first-child"))[2..] == ["$90,000 a year", "No price"]
}

test "the categories that get raises start as pay, and the mark is their own" {
  tab = open_at("Rules")
  expect tab.is_checked("Students is pay") and not tab.is_checked("Travel is pay")
  tab.click("Students is pay")
  tab.click("Raises for Travel")
  tab.reload()
  go_to(tab, "Rules")
  expect not tab.is_checked("Students is pay") and tab.is_checked("Raises for Students")
  expect not tab.is_checked("Travel is pay")
}
