// What the tables leave out. It's shown with them, and goes into all that's exported.
import ../rules/budget { Budget }
import ../rules/ledger
import ./readings

pub fn gaps_in(budget: Budget) -> List<Text> {
  var gaps = List<Text>()
  for line in budget.lines {
    if not line.is_confirmed { continue }
    omission = ledger.omission(line, budget)
    verdict = if omission is some(:blocked(_)) { " It's left out of both tables." } else { "" }
    for warning in readings.warnings(line, omission, budget) {
      gaps.push("{line.name}: {warning}{verdict}")
    }
  }

  waiting = budget.lines.filter(line => not line.is_confirmed).map(line => line.name)
  if not waiting.is_empty() {
    gaps.push("Not confirmed, and so not counted: {waiting.join(", ")}.")
  }

  gaps
}
