import ../example
import ../reading/drawn_lines { drawn_lines }
import ../reading/reader
import ./funders { Funder }
import ./quantity

fn figures(line: Line) -> Line { Line { ..line, id: no_id, doubts: [], is_confirmed: false } }

test "a line that's confirmed in bulk has the figures that its words give today" {
  texts = drawn_lines(each(0..3), 100)
    + ["laptop $900 in the final year", "laptop $900 in FY29", "laptop $900 for 12 months"]
  var budget = example.budget()
  budget.lines = reader.read_lines(texts.join("\n"), budget, 1)

  // Since they were pasted the rules have changed, or else it was an older reader that read them.
  match each("length", "fiscal year", "quantity", "price", "basis", "timing") {
    "length" => budget.project.months = 60
    "fiscal year" => budget.fiscal_year_start = 10
    "quantity" => for edit line in budget.lines { line.quantity = quantity.one }
    "price" => for edit line in budget.lines { line.price = 900 }
    "basis" => for edit line in budget.lines { line.basis = :total }
    else => for edit line in budget.lines { line.timing.end = :after(12) }
  }

  today = reader.read_lines(texts.join("\n"), budget, 1)
  confirm_clear_lines(edit budget)
  expect budget.lines.any(line => line.is_confirmed)
  for at, line in budget.lines {
    if line.is_confirmed { expect figures(line) == figures(today[at]) }
  }
}

fn category_name(line: Line, budget: Budget) -> Text? {
  budget.categories.first_where(category => line.category_id == category.id)?.name
}

test "whatever becomes of the categories, a line keeps its own or says which it lost" (seed: u8) {
  set_time_limit(120s)
  var budget = Budget { ..example.budget(), categories: Funder.all[seed % 2].categories() }
  text = drawn_lines(seed, 20).join("\n")
  by_words = reader.read_lines(text, budget, 1)
  budget.lines = by_words
  for at in 0..by_words.size {
    if at % 4 == 0 { continue }
    moved_to = budget.categories[(seed / 2 + at) % budget.categories.size]
    save_line(edit budget, by_words[at], Line { ..by_words[at], category_id: moved_to.id })
  }

  before = copy budget
  change = each("federal", "foundation", "remove")
  match change {
    "federal" => replace_categories(edit budget, Funder.federal.categories())
    "foundation" => replace_categories(edit budget, Funder.foundation.categories())
    else => remove_category(edit budget, Int(seed) % 5 + 1)
  }

  filing.refile(edit budget)
  by_words_now = reader.read_lines(text, budget, 1)
  for at, line in budget.lines {
    was = category_name(before.lines[at], before)
    is_still_there = budget.categories.any(category => was == category.name)
    if is_still_there {
      expect category_name(line, budget) == was
    } else {
      expect line.category_id == by_words_now[at].category_id and not line.is_confirmed
    }

    was_moved = before.lines[at].category_id != by_words[at].category_id
    expect line.doubts.any(doubt => doubt.starts_with("It was under {was else ""}"))
      == (was_moved and not is_still_there)

    // No guess offers one of the categories that were replaced.
    if change == "remove" { continue }
    for other in line.doubts.filter_map(doubt => doubt.strip_prefix("This could also go under ")) {
      expect budget.categories.any(category => "{category.name}." == other)
    }
  }
}
