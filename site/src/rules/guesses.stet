// What the officer is asked to check in a line. Its card and confirming in bulk both go by the
// kinds here, so a guess that holds a line back is always shown.
import ../reading/reader
import ./budget { Budget, Line }

pub type Guess =
  // The reader's own, which are saved in the line's `doubts`.
  | doubts
  // What its words would give if they were pasted now.
  | other_reading(Line)
  | shared_cap
  | other_payees
  | one_cap_for_several

pub fn Guess.is_about_a_cap(self) -> Bool {
  self is :shared_cap | :other_payees | :one_cap_for_several
}

// They're in the order that they're shown. A slow one has to read the line over again.
table Kind            | is_slow: Bool {
  doubts              | false
  other_reading       | true
  shared_cap          | false
  other_payees        | false
  one_cap_for_several | false
}

fn Kind.find(self, line: Line, budget: Budget) -> Guess? {
  match self {
    :doubts => if line.doubts.is_empty() { none } else { :doubts }
    :other_reading => :other_reading(try reader.other_reading(line, budget))
    :shared_cap => if budget.shares_a_cap(line) { :shared_cap } else { none }
    :other_payees => if not line.is_confirmed and budget.may_repeat_a_payee(line) {
      :other_payees
    } else {
      none
    }
    :one_cap_for_several => if budget.caps_several_as_one(line) {
      :one_cap_for_several
    } else {
      none
    }
  }
}

pub fn about(line: Line, budget: Budget) -> List<Guess> {
  Kind.all.filter_map(kind => kind.find(line, budget))
}

// Between them, these two tell whether there are any, and stop at the first.
pub fn has_a_quick_one(line: Line, budget: Budget) -> Bool {
  Kind.all.any(kind => not kind.is_slow and kind.find(line, budget) is not none)
}

pub fn has_a_slow_one(line: Line, budget: Budget) -> Bool {
  Kind.all.any(kind => kind.is_slow and kind.find(line, budget) is not none)
}
