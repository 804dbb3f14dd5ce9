import ../example
import ../reading/drawn_lines { drawn_lines }
import ../reading/reader
import ./quantity

fn figures(line: Line) -> Line { Line { ..line, id: no_id, doubts: [], is_confirmed: false } }

test "a line that's confirmed in bulk has the figures that its words give today" {
  texts = drawn_lines(each(0..3), 100)
    + ["laptop $900 in the final year", "laptop $900 in FY29", "laptop $900 for 12 months"]
  var budget = example.budget()
  budget.lines = reader.read_lines(texts.join("\n"), budget, 1)

  // Since they were pasted the rules have changed, or else it was an older reader that read them.
  match each("length", "fiscal year", "quantity", "price", "basis", "timing") {
    "length" => budget.project.months = 60
    "fiscal year" => budget.fiscal_year_start = 10
    "quantity" => for edit line in budget.lines { line.quantity = quantity.one }
    "price" => for edit line in budget.lines { line.price = 900 }
    "basis" => for edit line in budget.lines { line.basis = :total }
    else => for edit line in budget.lines { line.timing.end = :after(12) }
  }

  today = reader.read_lines(texts.join("\n"), budget, 1)
  confirm_clear_lines(edit budget)
  expect budget.lines.any(line => line.is_confirmed)
  for at, line in budget.lines {
    if line.is_confirmed { expect figures(line) == figures(today[at]) }
  }
}
