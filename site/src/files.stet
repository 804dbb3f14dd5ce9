// A budget as text, for the browser's storage and for a file.
import json { Json }
import ./reading/reader
import ./reading/salaries
import ./rules/budget { Budget, Line }
import ./rules/seasons { Appointment }

pub fn write(budget: Budget) -> Text { json.encode(budget) }

// The text may have been edited by hand. Reading it checks each value's limits, but not the ids.
pub fn read(text: Str) -> Budget? {
  found = try json.try_decode<Budget>(text)
  is_sound = are_usable(found.lines.map(line => line.id))
    and are_usable(found.categories.map(category => category.id))
    and are_usable(found.raises.map(raise => raise.id))
    and are_usable(found.pay_scale.map(usual => usual.id))
  if is_sound { with_pay_marked(found, try json.try_decode<Marks>(text)) } else { none }
}

// What a saved budget says about pay. One from before there were person-months says nothing.
data Marks { categories: List<CategoryMark> = [], lines: List<LineMark> = [] }
data CategoryMark { is_pay: Bool? }
data LineMark { appointment: Appointment? }
Marks is Json

// This changes no amount, since such a budget has no salary cap.
fn with_pay_marked(take budget: Budget, marks: Marks) -> Budget {
  for at, mark in marks.categories {
    if mark.is_pay is none {
      budget.categories[at].is_pay = budget.categories[at].gets_raises
    }
  }

  for at, mark in marks.lines {
    if mark.appointment is none and was_no_salary(budget.lines[at], budget) {
      budget.lines[at].appointment = :no_salary
    }
  }

  budget
}

// Hours that were entered by hand have no words to say so, but their price gives them away.
fn was_no_salary(line: Line, budget: Budget) -> Bool {
  (line.price is some(price) and salaries.is_too_small(price, line.basis))
    or reader.read_line(line.words(), budget).appointment == :no_salary
}

// No two are alike, and there's room for more after them.
fn are_usable(ids: [Int]) -> Bool {
  Set.of(ids).size == ids.size and ids.all(id => 0 < id < 1 << 40)
}
