// A budget as text, for the browser's storage and for a file.
import json
import ./rules/budget { Budget }

pub fn write(budget: Budget) -> Text { json.encode(budget) }

// The text may have been edited by hand. Reading it checks each value's limits, but not the ids.
pub fn read(text: Str) -> Budget? {
  found = try json.try_decode<Budget>(text)
  is_sound = are_usable(found.lines.map(line => line.id))
    and are_usable(found.categories.map(category => category.id))
    and are_usable(found.raises.map(raise => raise.id))
    and are_usable(found.pay_scale.map(usual => usual.id))
  if is_sound { found } else { none }
}

// No two are alike, and there's room for more after them.
fn are_usable(ids: [Int]) -> Bool {
  Set.of(ids).size == ids.size and ids.all(id => 0 < id < 1 << 40)
}
