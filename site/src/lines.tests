// Page tests for pasting, confirming and correcting lines.
import test_tabs { css, open_tab }
import ./visits { figures, go_to, paste_lines, total }

with test_tabs

test "a reading shows its guesses, and counts once it's confirmed" {
  tab = open_tab("/")
  expect tab.texts(css("#waiting li:first-child mark"))
    == ["half a", "for eighteen months starting in March"]
  expect tab.texts(css("#waiting .line:first-child .facts li"))
    == ["0.5 × $52,000 a year", "Mar 2028 – Aug 2029, 18 months", "Fixed date"]
  expect tab.count(css("#waiting .doubt")) == 2 and total(tab) == "$638,824.11"

  // Four months of $26,000 a year, twelve of $26,780 and two of $27,583.40.
  expect tab.texts(css("#waiting .cost")) == ["$40,043.90", "$6,000.00"]
  tab.double_click("Confirm Technician")
  expect tab.texts(css("#waiting h2")) == ["1 reading to confirm"]
  expect tab.count(css(".doubt")) == 0

  // With 32% benefits and 54.5% overhead, that adds $81,665.53.
  expect total(tab) == "$720,489.64"
}

test "confirming in bulk passes over any line that has a guess or a gap" {
  tab = open_tab("/")
  paste_lines(
    tab,
    "- laptop $2,000 up front\n- reagents $500\n- a unicorn, $9 in year 1\n- fieldwork in year 2",
  )
  expect tab.value("Budget lines") == "" and tab.is_disabled("Read the lines")
  expect tab.texts(css("#waiting .problem")) == ["It needs a category.", "It needs a price."]
  expect tab.is_visible("Confirm Reagents") and not tab.is_visible("Confirm Unicorn")

  tab.click("Confirm the 2 with no guesses")
  expect tab.texts(css("#waiting h3")) == [
    "Technician Staff and postdocs",
    "Reagents Supplies",
    "Unicorn No category",
    "Fieldwork Travel",
  ]
  go_to(tab, "Recut budget")
  expect figures(tab, "project_years", "Other costs") == ["–", "–", "6,000.00", "6,000.00"]
  expect figures(tab, "project_years", "Supplies")[0] == "12,800.00"
}

test "pasted text waits while another screen is looked at" {
  tab = open_tab("/")
  tab.type("Budget lines", "laptop $2,000")
  go_to(tab, "Recut budget")
  go_to(tab, "Lines")
  expect tab.value("Budget lines") == "laptop $2,000"
}

test "a removed line leaves the total, and Undo brings it back" {
  tab = open_tab("/")
  tab.click("Remove Spectrometer")
  expect total(tab) == "$590,824.11"
  tab.click("Undo")
  expect total(tab) == "$638,824.11"
}
