// What the tables leave out. It's shown with them, and goes into all that's exported.
import ../rules/budget { Budget }
import ../rules/ledger
import ./readings

pub fn gaps_in(budget: Budget) -> List<Text> {
  var gaps = List<Text>()
  for line in budget.lines {
    if line.is_confirmed and ledger.omission(line, budget) is some(omission) {
      verdict = if omission is :blocked(_) { " It's left out of both tables." } else { "" }
      gaps.push("{line.name}: {readings.omission_text(omission)}{verdict}")
    }
  }

  waiting = budget.lines.filter(line => not line.is_confirmed).map(line => line.name)
  if not waiting.is_empty() {
    gaps.push("Not confirmed, and so not counted: {waiting.join(", ")}.")
  }

  gaps
}
