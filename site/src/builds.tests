// The page runs as JavaScript, and plain tests run as native code. The two builds once read a line
// differently, so these give both the same input, and compare what comes out.
import test_tabs { BrowserTab, css, open_tab }
import ./example
import ./files
import ./reading/drawn_lines { drawn_lines }
import ./reading/reader
import ./rules/budget { Budget }
import ./rules/edits
import ./rules/model
import ./rules/samples { Sketch }
import ./rules/tables { tables_of }
import ./visits { go_to, open_with, stored_budget, total, warnings }
import ./writing/gaps { gaps_in }
import ./writing/justification
import ./writing/slip
import ./writing/spreadsheet

with test_tabs

test "the page reads drawn lines, and confirms them in bulk, just as the plain build does" {
  set_time_limit(5m)

  // With the example's own clear line, the laptop makes enough to offer confirming in bulk.
  pasted = (drawn_lines(each(0..20), 100) + ["laptop $2,000 up front"]).join("\n")
  var budget = example.budget()
  budget.lines.append(reader.read_lines(pasted, budget, edits.next_line_id(budget)))

  tab = open_tab("/")
  tab.paste("Budget lines", pasted)
  tab.click("Read the lines")
  expect_stored(tab, budget)

  tab.click(css("#waiting .panel-head button"))
  edits.confirm_clear_lines(edit budget)
  expect_stored(tab, budget)
  expect_figures(tab, budget)
}

test "the page shows and exports a drawn budget just as the plain build does" (sketch: Sketch) {
  set_time_limit(5m)
  budget = sketch.budget()
  expect_figures(open_with(files.write(budget)), budget)
}

// The lines come first, so that a failure shows just the one that differs.
fn expect_stored(tab: BrowserTab, budget: Budget) {
  stored = stored_budget(tab)
  for at, line in budget.lines { expect stored.lines.get(at) == line }
  expect stored == budget
}

// Every figure in a table and its person-months, row by row, in hundredths.
fn shown(tab: BrowserTab, table: Str, budget: Budget) -> List<Int> {
  cents = if budget.precision == :dollars { "00" } else { "" }
  costs = tab.texts(css("#table-{table} .figure")).map(text => text + cents)
  (costs + tab.texts(css("#months-{table} .figure"))).map(text => {
    text.replace("–", "0").replace(",", "").replace(".", "").to_int()
      else panic("{text} isn't a figure")
  })
}

// With no line of pay, the last row isn't shown.
fn with_totals(rows: [List<Int>], pay_count: Int) -> List<Int> {
  rows[..if pay_count == 0 { rows.size - 1 } else { rows.size }].flat_map(row => row + [row.sum()])
}

fn expect_figures(tab: BrowserTab, budget: Budget) {
  tables = tables_of(budget)
  rows = model.by_project_year(budget)
  pay_count = budget.lines.count(line => model.is_pay(line, budget))
  below_total = pay_count + if budget.salary_cap is none { 1 } else { 2 }
  expect total(tab) == budget.precision.cost_text(rows[rows.size - below_total - 1].sum())
  expect tab.texts(css("#confirmed .cost"))
    == budget.lines
      .filter(line => line.is_confirmed and edits.obstacle(line, budget) is none)
      .map(
        line => budget.precision.cost_text(model.costs_of(line, budget).sum(paid => paid.amount))
      )

  go_to(tab, "Recut budget")
  tab.click("Show each line")
  expect shown(tab, "project_years", budget) == with_totals(rows, pay_count)
  expect shown(tab, "fiscal_years", budget) == with_totals(model.by_fiscal_year(budget), pay_count)

  // A browser shows several spaces as one.
  expect warnings(tab) == gaps_in(budget).map(gap => gap.words().list().join(" "))
  expect tab.texts(css(".slip .part b")) == slip.explain_slip(budget, tables.charges).parts
    .map(part => budget.precision.signed_text(part.amount))

  tab.click("Download as CSV")
  go_to(tab, "Justification")
  tab.click("Download every period")
  expect tab.downloads().map(file => file.text()) == [
    "\u{feff}" + spreadsheet.as_csv(tables, budget),
    justification.as_text(justification.all_periods(budget), tables, budget),
  ]
}
