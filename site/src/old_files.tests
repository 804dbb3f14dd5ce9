// Page tests for budgets that earlier versions saved.
import test_tabs { BrowserTab, css }
import ./releases { Release }
import ./visits {
  figures, go_to, open_at, open_file, open_with, paste_lines, person_months, total, warnings,
}

with test_tabs

// It may be opened as a file, or be in the browser still.
fn open_saved(text: Str) -> BrowserTab {
  if each(true, false) { return open_with(text) }
  tab = open_at("Lines")
  open_file(tab, text)
  tab
}

// A CSV file up to its person-months.
fn money_in(csv: Str) -> Str { csv.cut_text("\"\"\r\nPerson-months by project year").0 }

fn rows_of_figures(csv: Str) -> List<Str> {
  csv.lines().filter(row => row.bytes.last() is some('0'..='9'))
}

test "a budget from any release has the figures that it had then" {
  release = Release.all[each(0..Release.all.size)]
  tab = open_saved(release.saved())
  expect total(tab) == release.total
  go_to(tab, "Recut budget")
  tab.click("Download as CSV")
  (was, now) = (release.exported(), tab.downloads()[0].text())
  match release.likeness {
    :rows_of_figures => {
      expect rows_of_figures(was).size == 28
      expect rows_of_figures(money_in(now)) == rows_of_figures(was)
    }
    :money => { expect money_in(now) == was }
    :whole_file => { expect now == was }
  }
}

test "a budget from the first release keeps its title, its slip and its warnings" {
  tab = open_saved(Release.first.saved())
  go_to(tab, "Recut budget")
  expect tab.value("Project") == "Zoë’s “mudflat” survey"
  expect figures(tab, "project_years", "Total")
    == ["393,528.76", "315,422.65", "121,019.10", "829,970.51"]
  expect tab.texts(css(".slip .when")) == ["November 2027 2 months later"]
  expect warnings(tab) == [
    "Nurse: $22,068.75 falls before the project starts, and is left out of both tables.",
    "Conference: $2,500.00 falls before the project starts, and is left out of both tables.",
    "Not confirmed, and so not counted: Publication fees, Tuition, Unicorn, Reagents for the pilot.",
  ]
}

test "its lines keep the readings and the guesses that they had" {
  tab = open_saved(Release.first.saved())

  // The first release took "rising 5%" for a share of the tuition.
  expect tab.texts(css("#waiting .facts li:first-child"))
    == ["$6,000 in total", "0.05 × $14,000 a year", "No price", "$500 in total"]
  expect tab.texts(css("#waiting .doubt")) == [
    "If it were pasted now, it would read: $14,000 a year, Nov 2027 – Oct 2030, 36 months.",
    "No date is given, so I spread it over the whole project.",
  ]
  expect tab.texts(css("#waiting .line:nth-child(2) q"))
    == ["Tuition $14,000 a year, rising 5% annually"]
}

test "its misread tuition isn't confirmed in bulk" {
  tab = open_saved(Release.first.saved())
  paste_lines(tab, "laptop $2,000 up front")
  tab.click(css("#waiting .panel-head button"))
  expect tab.is_visible("Confirm Tuition") and not tab.is_visible("Confirm Laptop")
}

test "its fixed dates are still fixed, and the rest still move" {
  tab = open_saved(Release.first.saved())
  tab.type("Start, year", "2028")
  expect tab.texts(css("#confirmed .facts li:nth-child(2)")) == [
    "Nov 2028 – Oct 2031, 36 months",
    "Nov 2028 – Oct 2030, 24 months",
    "Jun – Aug 2028, 3 months",
    "Nov 2027",
    "Nov 2028 – Oct 2031, 36 months",
    "Nov 2028 – Oct 2031, 36 months",
    "Nov 2029 – Oct 2031, 24 months",
    "Mar 2028 – Aug 2029, 18 months",
    "Jul 2027 – Jun 2028, 12 months",
    "Oct 2027 – Oct 2031, 49 months",
    "Nov 2028 – Jun 2029, 8 months",
    "Nov 2028 – Oct 2029, 12 months",
    "Nov 2030 – Oct 2031, 12 months",
  ]
}

test "its keywords and usual pay still apply to a new line" {
  tab = open_saved(Release.first.saved())
  paste_lines(tab, "a technician in year 1")
  expect tab.texts(css("#waiting h3")).last() == "Technician Staff and postdocs"
  expect tab.texts(css("#waiting .facts li:first-child")).last() == "$52,000 a year"
}

test "the second release's waiting lines only have a note where their words would now give other months" {
  tab = open_saved(Release.second.saved())
  expect tab.texts(css("#waiting .doubt"))
    == ["If it were pasted now, it would read: $8,000 in total, Sep 2029 – Feb 2030, 6 months."]
  expect tab.is_visible("Confirm the 3 with no guesses")
}

test "it gets every raise, until a month is set for its pay" {
  tab = open_saved(Release.second.saved())
  go_to(tab, "Recut budget")
  expect figures(tab, "project_years", "Staff and postdocs").last() == "63,972.27"
  go_to(tab, "Rules")
  expect tab.is_visible("No month is set, so every raise applies.")
  tab.click("Set it to this month")
  tab.type("Pay is quoted as of, month", "January")
  tab.type("Pay is quoted as of, year", "2027")
  go_to(tab, "Recut budget")
  expect figures(tab, "project_years", "Staff and postdocs").last() == "62,109.00"
}

test "a budget from the third release has person-months for its salaries" {
  tab = open_saved(Release.third.saved())
  go_to(tab, "Recut budget")
  expect tab.texts(css("#months-project_years td:first-child")) == [
    "PI (calendar)",
    "Postdoc (calendar)",
    "Grad student (calendar)",
    "Co-PI (calendar)",
    "Total person-months",
  ]
}

test "its example has the total that it had, and its PI is still a share" {
  tab = open_saved(Release.third.example())
  expect total(tab) == "$638,824.11"
  expect tab.texts(css("#confirmed .facts li"))[0] == "1/6 × $138,000 a year"
  go_to(tab, "Recut budget")
  expect person_months(tab, "project_years", "PI (calendar)") == ["2.00", "2.00", "2.00", "6.00"]
}

test "its waiting summer month stays a share, and says what it would be now" {
  tab = open_saved(Release.third.saved())
  expect tab.texts(css("#waiting .facts li:first-child")).last() == "1/12 × $120,000 a year"
  expect tab.texts(css("#waiting .doubt")).last()
    == "If it were pasted now, it would read: 1 summer month at a nine-month salary of $120,000, "
      + "Sep 2027 – Aug 2030, 36 months."
}

test "the fourth release's example has the total that it had" {
  expect total(open_saved(Release.fourth.example())) == "$688,733.20"
}
