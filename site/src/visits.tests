// Helpers for the page tests.
import test_tabs { BrowserTab, css }

// A row of one of the two tables, with its label first.
pub fn figures(tab: BrowserTab, table: Str, label: Str) -> List<Text> {
  cells = tab.texts(css("#table-{table} tbody td"))
  width = tab.count(css("#table-{table} thead th"))
  at = cells.find_where(cell => cell == label) else panic("there's no row called {label}")
  cells[at + 1..at + width]
}
