import ../rules/months { month }
import ../rules/samples { Sketch, budget_of, equipment, line, staff }

fn words(start: months.Month) -> List<Text> {
  budget = budget_of([
    line("Technician", staff, 12_000, :yearly),
    line("Freezer", equipment, 9_000, :total, :date(month(2027, 10)), :after(1)),
    line("Lease", equipment, 100, :monthly, :date(month(2027, 9)), :after(12)),
    line("Service", equipment, 50, :monthly),
  ]).starting(start)

  found = explain_slip(budget, ledger.recut(budget))
  [found.title, budget.precision.signed_text(found.amount)] + found.parts.map(
    part => "{part.label} {budget.precision.signed_text(part.amount)} {part.notes.join("")}".trim()
  )
}

test "a later start meets more raises, and leaves early fixed costs behind" {
  // The technician trades two months at $1,000 for two at $1,210, with 25% benefits.
  expect words(month(2027, 11)) == [
    "2 months later",
    "−$8,412.50",
    "Technician +$525.00 It runs later, at higher pay.",
    "Freezer −$9,000.00 None of it is inside the project now.",
    "Lease −$200.00 It has 10 months inside the project, where it had 12.",
    "Overhead +$262.50",
  ]
}

expect words(month(2027, 9)) == ["As planned", "$0.00"]

expect words(month(2027, 8))[..3]
  == ["1 month earlier", "−$393.75", "Technician −$262.50 It runs earlier, at lower pay."]

test "the parts of a slip add up to the change in the total" (sketch: Sketch) {
  budget = sketch.budget()
  found = explain_slip(budget, ledger.recut(budget))
  expect found.parts.sum(part => part.amount) == found.amount
}
