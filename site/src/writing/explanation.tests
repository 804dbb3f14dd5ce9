import ../rules/ledger
import ../rules/months { month }
import ../rules/periods { Cut }
import ../rules/samples { Sketch, budget_of, equipment, line, staff, subawards }
import ../rules/tables { tables_of }

fn example() -> Budget {
  budget_of([
    line("Technician", staff, 12_000, :yearly),
    line("Freezer", equipment, 9_000, :total, :date(month(2028, 8)), :after(3)),
    line("Service", equipment, 500, :repeated),
    line("State", subawards, 24_000, :yearly),
  ])
}

// The summary, and then each part with its notes.
fn words(heading: Heading, year: Int) -> List<Text> {
  budget = example()
  found =
    explain(heading, Cut.project_years.year_span(budget, year - 1), ledger.recut(budget), budget)
  [found.summary]
    + found.parts.flat_map(part => ["{part.label} {money.short_text(part.amount)}"] + part.notes)
}

test "pay is explained a price at a time" {
  expect words(:category(0), 1) == [
    "This cost bears overhead in full.",
    "Technician $12,200",
    "Sep 2027 – Jun 2028: $10,000.00, for 10 months at $12,000 a year.",
    "Jul – Aug 2028: $2,200.00, for 2 months at $13,200 a year.",
    "Raises on the quoted $12,000 account for $200.00 of this.",
  ]
  expect words(:benefits, 1)[1..] == ["Staff $3,050", "This is 25% of the $12,200.00 in pay."]
}

test "a total that crosses a year's end says how much of it is here" {
  expect words(:category(1), 2) == [
    "This cost is excluded from overhead.",
    "Freezer $6,000",
    "Sep – Oct 2028: $6,000.00, for 2 of the 3 months that share $9,000.",
    "Service $500",
    "Sep 2028: $500.00, for 1 yearly payment of $500.",
  ]
}

test "what's eligible shows what was taken off, and why" {
  expect words(:eligible, 2)[1..] == [
    "Direct costs $47,275",
    "Equipment −$6,500",
    "Excluded from overhead.",
    "State −$23,000",
    "The part above its first $25,000, counting from the project's start.",
  ]
  expect words(:overhead, 2) == [
    "This is 50% of the $17,775.00 that's eligible.",
    "Staff $8,387.50",
    "On $16,775.00, benefits included.",
    "Subawards $500",
    "On $1,000.00.",
  ]
}

test "pay that's given as a total says why it has no raise" {
  budget = budget_of([line("Bonus", staff, 500, :total, :project_month(13), :after(1))])
  expect explain(:line(0), budget.project.span(), ledger.recut(budget), budget).parts[0].notes
    == ["Sep 2028: $500.00, for $500 in total.", "It's given as a total, so no raise applies."]
}

expect words(:line(0), 3) == ["Nothing is charged here in these months."]

expect percentage_text(50, 100, "in pay", 49, :cents)
  == "This is 50% of the $1.00 in pay, with −$0.01 from rounding in other periods or lines."

expect percentage_text(50, 10_100, "in pay", 5_100, :dollars) == "This is 50% of the $101 in pay."

expect percentage_text(50, 10_100, "in pay", 5_000, :dollars)
  == "This is 50% of the $101 in pay, with −$1 from rounding in other periods or lines."

test "in whole dollars, one category's odd halves of overhead don't pile up in another's" {
  var budget = budget_of([
    line("Temp", staff, 1, :monthly, end: :after(9)),
    line("State", subawards, 2_501, :monthly, end: :after(9)),
  ])

  budget.precision = :dollars
  budget.categories[0].benefits = 0
  found = explain(:overhead, budget.project.span(), ledger.recut(budget), budget)
  expect found.amount == 1_125_900
  expect found.parts.map(part => (part.label, part.amount))
    == [("Staff", 500), ("Subawards", 1_125_500), ("Rounding", -100)]
}

test "a yearly payment is counted, even if it rounds to nothing" {
  budget = Budget { ..budget_of([line("Stamp", equipment, 0.40, :repeated)]), precision: :dollars }
  expect explain(:line(0), budget.project.span(), ledger.recut(budget), budget).parts[0].notes
    == ["Sep 2027 – Sep 2028: $1, for 2 yearly payments of $0.40."]
}

test "every figure in both tables is the sum of the parts that explain it" (sketch: Sketch) {
  set_time_limit(120s)
  budget = sketch.budget()
  tables = tables_of(budget)
  for cut in Cut.all {
    table = tables.by(cut)
    for row in table.rows {
      for at, period in table.periods {
        found = explain(row.heading, period.span, tables.charges, budget)
        expect found.amount == row.cells[at]
        expect found.parts.sum(part => part.amount) == row.cells[at]

        // Each of three categories may be half a dollar out, and a fiscal year a dollar and a half.
        rounding = found.parts.filter(part => part.label == "Rounding").sum(part => part.amount)
        expect rounding.abs() <= if budget.precision == :dollars { 300 } else { 0 }
      }
    }
  }
}
