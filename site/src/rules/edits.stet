// The changes that the officer makes to a budget. Each finds its row by id, and does nothing if
// another tab has removed it.
import unicode
import ../reading/filing
import ../reading/reader
import ./budget { Budget, Category, Line, UsualPay }
import ./costing { Raise }
import ./fitting
import ./guesses
import ./ledger { Obstacle }
import ./months { Month }

// Ids count from 1, which leaves this for a line that isn't in a budget yet.
pub const no_id = 0

pub fn next_id(ids: [Int]) -> Int {
  claim every id in ids { id < result }

  (ids.max() else no_id) + 1
}

pub fn next_line_id(budget: Budget) -> Int { next_id(budget.lines.map(line => line.id)) }

pub fn obstacle(line: Line, budget: Budget) -> Obstacle? {
  claim result == ledger.obstacle_to(line, budget)

  _ = ledger.outlays_of(line, budget) catch found { return found }
  none
}

// One cap that may be covering several payees is shown as a guess too, whether they're on one line
// or on several, and so is one payee that may have several caps. Between them, those cover any
// two lines in a capped category. A reading that its words no longer give is a guess as well, and
// so is effort that doesn't fit.
spec fn has_a_guess(line: Line, budget: Budget) -> Bool {
  is_capped = budget.category_position(line) is some(position)
    and budget.categories[position].overhead is :capped(_)
  line.doubts.size > 0
    or fitting.misfit(line, budget.calendar()) is not none
    or reader.other_reading(line, budget) is not none
    or (is_capped and line.quantity.top > line.quantity.bottom)
    or (is_capped and any other in budget.lines {
      other.id != line.id and other.category_id == line.category_id
    })
}

spec fn needs_no_check(line: Line, budget: Budget) -> Bool {
  not has_a_guess(line, budget) and ledger.obstacle_to(line, budget) is none
}

// A reading that needed no guess, and can be confirmed along with the others like it. Whatever
// stops that is on the line's card, as a guess or as a warning.
pub fn is_clear(line: Line, budget: Budget) -> Bool {
  claim result == (not line.is_confirmed and needs_no_check(line, budget))

  not line.is_confirmed
    and not guesses.has_a_quick_one(line, budget)
    and fitting.misfit(line, budget.calendar()) is none
    and obstacle(line, budget) is none
    and not guesses.has_a_slow_one(line, budget)
}

pub fn confirm(edit budget: Budget, id: Int) {
  claim only_lines_differ(old budget, budget)
  claim every at, was in old budget.lines {
    identical(budget.lines[at], was)
      or (was.id == id
        and ledger.obstacle_to(was, old budget) is none
        and identical(budget.lines[at], Line { ..was, doubts: [], is_confirmed: true }))
  }

  at = budget.lines.find_where(line => line.id == id) else return
  if obstacle(budget.lines[at], budget) is not none { return }
  budget.lines[at].is_confirmed = true
  budget.lines[at].doubts.clear()
}

pub fn confirm_clear_lines(edit budget: Budget) {
  claim only_lines_differ(old budget, budget)
  claim every at, was in old budget.lines {
    identical(budget.lines[at], Line {
      ..was,
      is_confirmed: was.is_confirmed or needs_no_check(was, old budget),
    })
  }

  // Nothing that's shown as a guess gets into the tables, or is wiped away, without being looked
  // at.
  claim every at, was in old budget.lines {
    if not was.doubts.is_empty() { identical(budget.lines[at], was) }
  }

  are_clear = budget.lines.map(line => is_clear(line, budget))
  for at, is_taken in are_clear {
    if is_taken { budget.lines[at].is_confirmed = true }
  }
}

spec fn only_lines_differ(was: Budget, now: Budget) -> Bool {
  identical(now, Budget { ..was, lines: now.lines }) and now.lines.size == was.lines.size
}

pub fn remove_line(edit budget: Budget, id: Int) { budget.lines.retain(line => line.id != id) }

// An edited line as it will be saved. If other lines were given its payee, it keeps that payee when
// it's renamed.
pub fn with_payee_kept(line: Line, original: Line, budget: Budget) -> Line {
  is_renamed =
    line.chosen_payee is none and original.chosen_payee is none and line.payee() != original.payee()
  is_relied_on = budget.is_payee_chosen(original)
    or budget.is_payee_chosen(Line { ..original, category_id: line.category_id })
  if is_renamed and is_relied_on { Line { ..line, chosen_payee: original.name } } else { line }
}

// Saving a line confirms it, since the officer has just been through all its fields. One that's
// new, or that another tab has changed or removed meanwhile, goes at the end. Its id alone won't do
// to find it, since that may have passed to another line.
pub fn save_line(edit budget: Budget, original: Line, line: Line) {
  claim identical(budget, Budget { ..old budget, lines: budget.lines })
  claim budget.lines.size
    == old budget.lines.size + if old budget.lines.has(original) { 0 } else { 1 }

  // No line is lost but the one that the officer was shown.
  claim every at, was in old budget.lines { was == original or identical(budget.lines[at], was) }
  claim any saved in budget.lines {
    identical(saved, Line {
      ..line,
      id: saved.id,
      chosen_payee: saved.chosen_payee,
      doubts: [],
      is_confirmed: ledger.obstacle_to(line, old budget) is none,
    })
      and (saved.chosen_payee == line.chosen_payee
        or (line.chosen_payee is none
          and saved.chosen_payee == original.name
          and any other in old budget.lines {
            other.chosen_payee is not none and other.payee() == original.payee()
          }))
  }

  // Whatever the line is now called, no cap that the officer chose to share is split.
  claim if line.chosen_payee == original.chosen_payee {
    every at, was in old budget.lines {
      every other in old budget.lines {
        is_chosen = was.chosen_payee is not none or other.chosen_payee is not none
        if is_chosen and other.category_id == was.category_id and other.payee() == was.payee() {
          budget.lines[at].payee() == was.payee()
        }
      }
    }
  }

  // A budget that repeats an id can't be read back.
  claim every at, was in old budget.lines {
    budget.lines[at].id == was.id and every added in old budget.lines.size..budget.lines.size {
      budget.lines[added].id > was.id
    }
  }

  saved = Line {
    ..with_payee_kept(line, original, budget),
    doubts: [],
    is_confirmed: obstacle(line, budget) is none,
  }

  if budget.lines.find_where(other => other == original) is some(at) {
    budget.lines[at] = Line { ..saved, id: original.id }
  } else {
    budget.lines.push(Line { ..saved, id: next_line_id(budget) })
  }
}

pub fn change_category(edit budget: Budget, id: Int, change: fn(edit Category)) {
  if edit budget.categories.first_where(category => category.id == id) is some(found) {
    change(edit found)
  }
}

pub fn add_category(edit budget: Budget) {
  id = next_id(budget.categories.map(category => category.id))
  budget.categories.push(Category { id, name: "New category" })
}

// A line's category decides its benefits and its overhead, so one that loses it has to be confirmed
// again. If its words didn't give that category, the officer chose it, and is told that it's gone.
fn unfile(edit line: Line, categories: [Category]) {
  if categories.find_where(category => line.category_id == category.id) is some(position)
      and filing.category_by_words(line, categories) != some(position) {
    line.doubts.push(
      "It was under {categories[position].name}, which its words didn't give, so check its category."
    )
  }

  line.category_id = none
  line.is_confirmed = false
}

pub fn remove_category(edit budget: Budget, id: Int) {
  for edit line in budget.lines {
    if line.category_id == id { unfile(edit line, budget.categories) }
  }

  budget.categories.retain(category => category.id != id)
}

fn are_namesakes(one: Category, other: Category) -> Bool {
  unicode.name_key(one.name) == unicode.name_key(other.name)
}

pub fn replace_categories(edit budget: Budget, take categories: List<Category>) {
  claim identical(budget, Budget { ..old budget, categories: old categories, lines: budget.lines })
  claim budget.lines.size == old budget.lines.size
  claim every at, was in old budget.lines {
    now = budget.lines[at]
    identical(now, Line {
      ..was,
      category_id: now.category_id,
      doubts: now.doubts,
      is_confirmed: false,
    })
  }

  // A line stays under its category's name, if the new ones have it.
  claim every at, was in old budget.lines {
    if (old budget).category_position(was) is some(position) {
      lost = old budget.categories[position]
      if any category in budget.categories { are_namesakes(category, lost) } {
        any category in budget.categories {
          are_namesakes(category, lost) and budget.lines[at].category_id == category.id
        }
      }
    }
  }

  budget.lines = budget.lines.map(line => carried_over(line, budget, categories))
  budget.categories = categories
}

// A namesake may have other rates, so the line waits to be confirmed even there.
fn carried_over(take line: Line, budget: Budget, categories: [Category]) -> Line {
  if budget.category_position(line) is some(position)
      and categories.first_where(it => are_namesakes(it, budget.categories[position]))
        is some(heir) {
    line.category_id = heir.id
    line.is_confirmed = false
    line.doubts = filing.doubts_among(line, categories)
  } else {
    unfile(edit line, budget.categories)
  }

  line
}

// A first raise is yearly, from the next fiscal year. Later ones are usually one-offs.
pub fn add_raise(edit budget: Budget) {
  next_year = months.next_named(budget.fiscal_year_start, budget.project.start + 1)
  budget.raises.push(Raise {
    id: next_id(budget.raises.map(raise => raise.id)),
    from: Month.of(next_year) else budget.project.start,
    rate: 3,
    is_yearly: budget.raises.is_empty(),
  })
}

pub fn change_raise(edit budget: Budget, id: Int, change: fn(edit Raise)) {
  if edit budget.raises.first_where(raise => raise.id == id) is some(found) { change(edit found) }
}

pub fn add_usual_pay(edit budget: Budget) {
  id = next_id(budget.pay_scale.map(usual => usual.id))
  budget.pay_scale.push(UsualPay { id, role: "", pay: 50_000 })
}

pub fn change_usual_pay(edit budget: Budget, id: Int, change: fn(edit UsualPay)) {
  if edit budget.pay_scale.first_where(usual => usual.id == id) is some(found) {
    change(edit found)
  }
}

// An office's rules seldom change from one proposal to the next, so a new budget keeps them.
pub fn fresh(budget: Budget, start: Month, pay_quoted_as_of: Month?) -> Budget {
  Budget { ..budget.starting(start), title: "", planned_start: start, pay_quoted_as_of, lines: [] }
}
