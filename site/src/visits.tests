// Helpers for the page tests.
import test_tabs { BrowserTab, css, open_blank_tab, open_tab }
import ./files
import ./reading/pasting { office }
import ./rules/budget { Budget }

// A row of one of the two tables, with its label first.
pub fn figures(tab: BrowserTab, table: Str, label: Str) -> List<Text> {
  row_of(tab, "table-{table}", label)
}

pub fn person_months(
  tab: BrowserTab,
  table: Str,
  label: Str = "Total person-months",
) -> List<Text> {
  row_of(tab, "months-{table}", label)
}

fn row_of(tab: BrowserTab, id: Str, label: Str) -> List<Text> {
  cells = tab.texts(css("#{id} tbody td"))
  width = tab.count(css("#{id} thead th"))
  at = cells.find_where(cell => cell == label) else panic("there's no row called {label}")
  cells[at + 1..at + width]
}

// The project bar's total, which has to be the same by project year and by fiscal year.
pub fn total(tab: BrowserTab) -> Text {
  both = tab.texts(css(".totals dd"))
  if both.size != 2 or both[0] != both[1] { panic("the totals differ") }
  both[0]
}

// What the tables are said to leave out.
pub fn warnings(tab: BrowserTab) -> List<Text> { tab.texts(css(".gaps li")) }

// Types in a field and leaves it, which is when the page takes the entry.
pub fn enter(tab: BrowserTab, target: Str, text: Str) {
  tab.type(target, text)
  tab.press("tab")
}

pub fn go_to(tab: BrowserTab, screen: Str) { tab.click(css(".step-name", text: screen)) }

pub fn open_at(screen: Str) -> BrowserTab {
  tab = open_tab("/")
  go_to(tab, screen)
  tab
}

// Opens the page in a browser that has this text saved as its budget.
pub fn open_with(saved: Str) -> BrowserTab {
  tab = open_blank_tab()
  tab.store(:local, "budget", saved)
  tab.visit("/")
  tab
}

// Opens a budget that has the example's rules and dates, and no lines.
pub fn open_empty() -> BrowserTab { open_with(files.write(office)) }

pub fn paste_lines(tab: BrowserTab, text: Str) {
  tab.type("Budget lines", text)
  tab.click("Read the lines")
}

// Changes one of a line's fields in Edit, and saves it.
pub fn edit_line(tab: BrowserTab, name: Str, field: Str, text: Str) {
  tab.click("Edit {name}")
  tab.type(field, text)
  tab.click("Save and confirm")
}

// Opens a budget with just these lines in it, waiting to be confirmed.
pub fn open_pasted(text: Str) -> BrowserTab {
  tab = open_empty()
  paste_lines(tab, text)
  tab
}

// Opens the recut budget with just this line in it, confirmed.
pub fn open_confirmed(text: Str) -> BrowserTab {
  tab = open_pasted(text)
  tab.click(css("#waiting .primary"))
  go_to(tab, "Recut budget")
  tab
}

// The budget that the page has put in the browser's storage.
pub fn stored_budget(tab: BrowserTab) -> Budget {
  files.read(tab.stored(:local, "budget") else "") else panic("no budget is stored")
}

pub fn open_file(tab: BrowserTab, text: Str) {
  tab.add_file("chosen.json", "application/json", text.bytes)
  tab.type(css("input[type=file]"), "chosen.json")
}
