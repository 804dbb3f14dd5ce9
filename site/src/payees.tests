// Page tests for the payee that a line's cap follows.
import test_tabs { BrowserTab, css, open_tab }
import ./visits { edit_line, figures, go_to, open_file, open_pasted, paste_lines, total }

with test_tabs

const yale = "Subaward to Yale $100,000 in year 1\nYale subaward $100,000 in year 2"

fn open_with_one_payee() -> BrowserTab {
  tab = open_pasted(yale)
  tab.click("Confirm Subaward to Yale")
  edit_line(tab, "Yale subaward", "Payee", "Subaward to Yale")
  tab
}

fn payees_offered(tab: BrowserTab) -> List<Text> {
  tab.texts(css("[aria-describedby=payee-hint] option"))
}

test "two names have a cap each, until one is given the other's payee" {
  tab = open_pasted(yale)
  tab.click("Confirm Subaward to Yale")
  tab.click("Confirm Yale subaward")
  expect total(tab) == "$254,500.00"

  edit_line(tab, "Yale subaward", "Payee", "Subaward to Yale")
  expect total(tab) == "$227,250.00"
  expect tab.texts(css(".doubt"))
    == List.filled(2, "Lines whose payee is “Subaward to Yale” share one overhead cap.")
  go_to(tab, "Recut budget")
  expect figures(tab, "project_years", "Overhead at 54.5%") == ["27,250.00", "–", "–", "27,250.00"]

  go_to(tab, "Lines")
  edit_line(tab, "Yale subaward", "Payee", "Yale subaward")
  expect total(tab) == "$254,500.00"
}

fn also_pays(others: Str) -> Text {
  "This category also pays {others}. If this line goes to the same payee, choose it in Edit to "
    + "share one overhead cap."
}

test "each waiting line under a cap lists the other payees, and isn't confirmed in bulk" {
  tab = open_pasted(yale + "\nlaptop $900 up front\nreagents $100 up front")
  tab.click("Confirm the 2 with no guesses")
  expect tab.texts(css("#waiting .doubt"))
    == [also_pays("“Yale subaward”"), also_pays("“Subaward to Yale”")]

  // A confirmed line lists none, but its payee is still listed.
  tab.click("Confirm Subaward to Yale")
  paste_lines(tab, "Subaward to Brown $9,000 in year 1")
  expect tab.texts(css(".doubt")) == [
    also_pays("“Subaward to Yale”, “Subaward to Brown”"),
    also_pays("“Subaward to Yale”, “Yale subaward”"),
  ]

  go_to(tab, "Rules")
  tab.type("Overhead on Subawards", "Excluded")
  go_to(tab, "Lines")
  expect tab.count(css(".doubt")) == 0 and tab.is_visible("Confirm the 2 with no guesses")
}

test "a line that has every kind of guess shows them all" {
  tab = open_pasted(yale + "\n2 subawards at $9,000 each in March")
  tab.type("Start, year", "2028")
  paste_lines(tab, "Subawards $9,000 in year 1")
  expect tab.texts(css("#waiting .line:nth-child(3) .doubt")) == [
    "No year is given, so I took March 2028, as a fixed date.",
    "If it were pasted now, it would read: 2 × $9,000 in total, Mar 2029.",
    "Lines with this name share one overhead cap. Rename it if it should have its own.",
    also_pays("“Subaward to Yale”, “Yale subaward”"),
    "This line has one overhead cap for all 2. Give each a line if it should have its own.",
  ]
}

test "the working names the payee" {
  tab = open_with_one_payee()
  go_to(tab, "Recut budget")
  tab.click("Eligible for overhead, Year 2: $0.00")
  expect tab.texts(css(".explainer .part"))
    == ["Direct costs $100,000.00", "Subaward to Yale −$100,000.00"]
  tab.click("Subawards, Year 2: $100,000.00")
  expect tab.texts(css(".explainer .part")) == ["Yale subaward $100,000.00"]
  expect tab.texts(css(".explainer .note")).last()
    == "It counts toward the cap for “Subaward to Yale”."
}

test "a shared cap outlasts renaming either line or both, and Save and Open" {
  tab = open_with_one_payee()
  renamed = each(["Subaward to Yale"][..], ["Yale subaward"], ["Subaward to Yale", "Yale subaward"])
  for at, name in renamed { edit_line(tab, name, "Name", "Part {at + 1}") }
  expect total(tab) == "$227,250.00"

  tab.click("Save")
  tab.click("New")
  tab.click("Replace")
  open_file(tab, tab.downloads()[0].text())
  expect total(tab) == "$227,250.00"
}

test "a cap that another tab shares isn't split by a rename that was already under way" {
  tab = open_pasted(yale)
  tab.click("Edit Subaward to Yale")
  tab.type("Name", "First year")
  edit_line(open_tab("/"), "Yale subaward", "Payee", "Subaward to Yale")
  expect payees_offered(tab) == ["Subaward to Yale"]
  tab.click("Save and confirm")
  expect total(tab) == "$227,250.00"
}

test "lines that only share a name get a cap each when one is renamed" {
  tab = open_pasted("Subaward $100,000 in year 1")
  tab.click("Confirm Subaward")
  paste_lines(tab, "Subaward $100,000 in year 2")
  tab.click(css("#waiting [aria-label='Edit Subaward']"))
  tab.type("Name", "Subaward to Brown")
  tab.click("Save and confirm")
  expect total(tab) == "$254,500.00"
}

test "Edit offers each of a capped category's payees once, and the line's own" {
  tab = open_with_one_payee()
  paste_lines(tab, "Subaward to Brown $9,000 in year 1\nlaptop $900 up front")
  tab.click("Edit Laptop")
  expect payees_offered(tab) == []
  tab.type("Category", "Subawards")
  expect payees_offered(tab) == ["Laptop", "Subaward to Yale", "Subaward to Brown"]
  tab.click("Cancel")

  tab.click("Remove Subaward to Yale")
  tab.click("Edit Yale subaward")
  expect payees_offered(tab) == ["Yale subaward", "Subaward to Brown", "Subaward to Yale"]
  expect tab.value("Payee") == "Subaward to Yale"
}
