// Finds the funder's category for a line, when it's pasted and when the categories change. It also
// finds the usual pay for a role that a line names.
import ../rules/budget { Budget, Category, Line, UsualPay }
import ./words { Words }

// What the rules make of a line's words, before any of them is read as a price or a date.
pub data Filing {
  // The positions of the categories that fit, with the likeliest first.
  fitting: List<Size>,
  // It's none if no category fits.
  is_category_for_people: Bool?,
  usual_pay: UsualPay?,
}

pub fn filing_of(text: Str, budget: Budget) -> Filing {
  fitting = fitting_categories(text, budget.categories)
  Filing {
    is_category_for_people: fitting.first().map(first => budget.categories[first].is_for_people()),
    usual_pay: usual_pay(text, budget.pay_scale),
    fitting,
  }
}

// The category decides. Where none fits, it's enough to name a known role, or someone's time.
pub fn Filing.is_for_people(self, speaks_of_time: Bool) -> Bool {
  @is_category_for_people else (@usual_pay is not none or speaks_of_time)
}

// As "postdoc" does, in "$60,000 per postdoc".
pub fn names_a_person(word: Str, categories: [Category]) -> Bool {
  word is "person" | "head" | "fte"
    or (fitting_categories(word, categories).first() is some(first)
      and categories[first].is_for_people())
}

// Puts a line in the likeliest category that fits, and names the next as a guess.
pub fn file(edit line: Line, fitting: [Size], categories: [Category]) {
  line.category_id = categories[fitting.first() else return].id
  if fitting.get(1) is some(other) { line.doubts.push(second_choice_doubt(categories[other])) }
}

// Looks again for a category for each line that has none, once the categories have changed.
pub fn refile(edit budget: Budget) {
  for edit line in budget.lines {
    if line.category_id is not none { continue }
    line.doubts.retain(doubt => not is_second_choice(doubt))
    file(edit line, fitting_by_words(line, budget.categories), budget.categories)
  }
}

// The position of the category that a line's words give it.
pub fn category_by_words(line: Line, categories: [Category]) -> Size? {
  fitting_by_words(line, categories).first()
}

// A line's guesses, with any about a second category made again among new ones.
pub fn doubts_among(line: Line, categories: [Category]) -> List<Text> {
  other = fitting_by_words(line, categories)
    .first_where(position => line.category_id != categories[position].id)
  line.doubts.filter_map(doubt => if is_second_choice(doubt) {
    other.map(position => second_choice_doubt(categories[position]))
  } else {
    some(doubt)
  })
}

// Saved budgets hold their guesses as sentences, so this one can only be known by how it opens.
// Reword it, and the ones that offices have saved will no longer be found.
const second_choice_opening = "This could also go under"

fn second_choice_doubt(category: Category) -> Text { "{second_choice_opening} {category.name}." }

fn is_second_choice(doubt: Str) -> Bool { doubt.starts_with(second_choice_opening) }

// A line that was entered by hand has only its name to go by.
fn fitting_by_words(line: Line, categories: [Category]) -> List<Size> {
  text: Text = if line.quote.is_empty() { line.name } else { line.words() }
  fitting_categories(text, categories)
}

// Where a keyword stands in a line, and which category or role it's for.
data Hit { index: Size, from: Int, to: Int }

// The positions of the categories that fit, with the likeliest first. "Graduate student tuition for
// the postdoc" is about the last keyword before the first break, so it's tuition.
fn fitting_categories(text: Str, categories: [Category]) -> List<Size> {
  words = Words(text)
  var hits = List<Hit>()
  for index, category in categories {
    for keyword in "{category.name},{category.keywords}".split(',') {
      hits.append(hits_of(keyword, index, words))
    }
  }

  earliest = hits.map(hit => hit.from).min() else return []
  first_break = first_break_after(earliest, words)
  hits.sort_by(hit => if hit.from < first_break {
    (0, -hit.to, hit.from)
  } else {
    (1, hit.from, 0)
  })

  var fitting = List<Size>()
  for hit in hits {
    if not fitting.has(hit.index) { fitting.push(hit.index) }
  }

  fitting
}

fn first_break_after(position: Int, words: Words) -> Int {
  for at in position..words.size() {
    if words.is_one_of(at, "for|to|at|with|in|on|and|,|:|;|(|$") { return at }
  }

  words.size()
}

// The longest role wins, so that a senior technician isn't paid as a technician.
fn usual_pay(text: Str, pay_scale: [UsualPay]) -> UsualPay? {
  words = Words(text)
  pay_scale
    .filter(usual => not hits_of(usual.role, 0, words).is_empty())
    .max_by(usual => usual.role.size)
}

fn hits_of(keyword: Str, index: Size, words: Words) -> List<Hit> {
  wanted = Words(keyword)
  if wanted.size() == 0 { return [] }
  var hits = List<Hit>()
  for from in 0..words.size() {
    if end_of_match(wanted, words, from) is some(to) { hits.push(Hit { index, from, to }) }
  }

  hits
}

fn end_of_match(wanted: Words, words: Words, from: Int) -> Int? {
  var next = from
  for at in 0..wanted.size() {
    if wanted.at(at) == "-" { continue }
    if next > from { next = words.past_hyphen(next) }
    if words.at(next).trim_suffix("s") != wanted.at(at).trim_suffix("s") { return none }
    next += 1
  }

  if next > from { next } else { none }
}
