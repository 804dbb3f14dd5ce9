// Page tests for lines whose months follow the project's length, or its fiscal year.
import test_tabs { BrowserTab, css, open_tab }
import ./visits {
  enter, figures, go_to, open_at, open_empty, open_pasted, paste_lines, stored_budget, warnings,
}

with test_tabs

fn months_shown(tab: BrowserTab) -> List<Text> {
  tab.texts(css("#confirmed .facts li:nth-child(2)"))
}

test "year 3 is the table's Year 3, however long that is" {
  tab = open_empty()
  enter(tab, "Months", "30")
  paste_lines(tab, "freezer $20,000 in year 3\nPostdoc $60,000 a year in year 3")
  tab.click("Confirm the 2 with no guesses")
  expect months_shown(tab) == List.filled(2, "Sep 2029 – Feb 2030, 6 months")
  go_to(tab, "Recut budget")
  expect figures(tab, "project_years", "Equipment") == ["–", "–", "20,000.00", "20,000.00"]
  expect figures(tab, "project_years", "Staff and postdocs")[2] == "31,827.00"
  expect warnings(tab) == []

  enter(tab, "Months", "36")
  expect figures(tab, "project_years", "Equipment")[2] == "20,000.00"
  expect figures(tab, "project_years", "Staff and postdocs")[2] == "63,972.27"

  // The postdoc's amount has 32% benefits in it.
  enter(tab, "Months", "24")
  expect warnings(tab) == [
    "Freezer: $20,000.00 falls after the project ends, and is left out of both tables.",
    "Postdoc: $84,443.40 falls after the project ends, and is left out of both tables.",
  ]
  go_to(tab, "Lines")
  expect months_shown(tab) == List.filled(2, "Sep 2029 – Aug 2030, 12 months")
}

fn fees(tab: BrowserTab) -> List<Text> { figures(tab, "project_years", "Other costs") }

test "the final year is the table's last, and one Undo takes back a change of length" {
  tab = open_at("Lines")
  tab.click("Confirm Publication fees")
  go_to(tab, "Recut budget")
  enter(tab, "Months", "48")
  expect fees(tab) == ["–", "–", "–", "6,000.00", "6,000.00"]
  tab.click("Undo")
  expect tab.value("Months") == "36" and fees(tab) == ["–", "–", "6,000.00", "6,000.00"]
  enter(tab, "Months", "30")
  expect fees(tab) == ["–", "–", "6,000.00", "6,000.00"]
  tab.reload()
  go_to(tab, "Recut budget")
  enter(tab, "Months", "24")
  expect fees(tab) == ["–", "6,000.00", "6,000.00"]
}

test "months that are set by hand stay, and any other edit leaves a line to follow" {
  tab = open_at("Lines")
  tab.click("Edit Publication fees")
  expect tab.value("First month") == "25" and tab.value("Last month") == "36"
  expected = match each("both", "first", "last", "name") {
    "both" => {
      tab.type("First month", "27")
      tab.type("Last month", "28")
      "Nov – Dec 2029, 2 months"
    }
    "first" => {
      tab.type("First month", "27")
      "Nov 2029 – Aug 2030, 10 months"
    }
    "last" => {
      tab.type("Last month", "28")
      "Sep – Dec 2029, 4 months"
    }
    else => {
      tab.type("Name", "Page charges")
      "Sep 2030 – Aug 2031, 12 months"
    }
  }

  tab.click("Save and confirm")
  enter(tab, "Months", "48")
  expect months_shown(tab).last() == expected
}

test "FY29 follows the fiscal year, and not the start" {
  tab = open_pasted("Travel $4,000 in FY29")
  tab.click("Confirm Travel")
  go_to(tab, "Rules")
  tab.type("Fiscal year begins", "October")
  go_to(tab, "Recut budget")
  expect figures(tab, "fiscal_years", "Travel") == ["–", "–", "4,000.00", "–", "4,000.00"]

  go_to(tab, "Lines")
  tab.type("Start, month", "December")
  expect tab.texts(css("#confirmed .facts li"))[1..]
    == ["Oct 2028 – Sep 2029, 12 months", "Fixed date"]
}

test "a change of length changes nothing of a line but its months" {
  tab = open_pasted(
    "PI, 2 summer months in year 3 at $120,000 a year\nkits $900 from March to year 3"
  )
  tab.click("Confirm PI")
  tab.click("Confirm Kits")
  paste_lines(tab, "laptop $900 in the last six months\nreagents $900 in the final year")

  // "March" would be another one, if it were read again from this start.
  tab.type("Start, year", "2028")
  before = stored_budget(tab).lines
  enter(tab, "Months", "30")
  expect stored_budget(tab).lines == before
  tab.click("Confirm the 2 with no guesses")
  expect months_shown(tab) == [
    "Sep 2030 – Feb 2031, 6 months",
    "Mar 2028 – Feb 2031, 36 months",
    "Sep 2030 – Feb 2031, 6 months",
    "Sep 2030 – Feb 2031, 6 months",
  ]
}

test "the editor shows the months that a line has after another tab changes the length" {
  (tab, other) = (open_tab("/"), open_tab("/"))
  tab.click("Edit Publication fees")
  enter(other, "Months", "48")
  expect tab.value("First month") == "37" and tab.value("Last month") == "48"
}

test "a fiscal year that's set by hand stays" {
  tab = open_pasted("Travel $4,000 in FY29")
  tab.click("Edit Travel")
  tab.type("First month, month", "August")
  tab.click("Save and confirm")
  go_to(tab, "Rules")
  tab.type("Fiscal year begins", "October")
  go_to(tab, "Lines")
  expect months_shown(tab) == ["Aug 2028 – Jun 2029, 11 months"]
}
