// Budgets that earlier versions saved. The files in kept/ came from each release's Save and CSV
// buttons. They stand for what offices have, so never rewrite them. When what's saved changes, add
// a pair from the version before, and a row for it here.

const kept = embed "kept/"

// How much of a release's CSV file today's must match. Person-months came with the fourth.
pub type Likeness = rows_of_figures | money | whole_file

pub table Release | total: Str      | likeness: Likeness {
  // From bf34d6e. It has every basis, ending and overhead treatment, a shared cap, two raises,
  // reordered categories, a slipped start, costs that are left out, and unconfirmed lines.
  first           | "$829,970.51"   | :rows_of_figures
  // From 8d9d96a. It lasts 30 months, and has a yearly raise from July 2026, two names for one
  // subaward, and lines for "year 3", "the final year" and "FY29".
  second          | "$410,415.05"   | :money
  // From 0c81277. It's the example with more lines: pay by the hour, the day and the month, hours
  // that were entered by hand, a $300,000 salary, and a summer month that's still waiting.
  third           | "$873,898.00"   | :money
  // From 3abef3d. It's the example with a salary cap, a salary above it and a price with cents.
  fourth          | "$800,940.05"   | :whole_file
  // From cfaa7fe. It has five confirmed lines, four of which would be read otherwise today.
  fifth           | "$1,263,896.64" | :whole_file
}

pub fn Release.saved(self) -> Text { text_of("{@name}_release.budget.json") }

pub fn Release.exported(self) -> Text { text_of("{@name}_release.csv") }

// Only the third and the fourth had their example kept.
pub fn Release.example(self) -> Text { text_of("{@name}_example.budget.json") }

fn text_of(file: Str) -> Text {
  (_, bytes) = kept.first_where(((name, _)) => name == file) else panic("{file} isn't kept")
  bytes.utf8_lossy()
}
