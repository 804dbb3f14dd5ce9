// Finds the funder's category for a line, and the usual pay for a role that it names.
import ../rules/budget { Category, UsualPay }
import ./words { Words }

// Where a keyword stands in a line, and which category or role it's for.
data Hit { index: Size, from: Int, to: Int }

// The positions of the categories that fit, with the likeliest first. "Graduate student tuition for
// the postdoc" is about the last keyword before the first break, so it's tuition.
pub fn fitting_categories(text: Str, categories: [Category]) -> List<Size> {
  words = Words(text)
  var hits = List<Hit>()
  for index, category in categories {
    for keyword in "{category.name},{category.keywords}".split(',') {
      hits.append(hits_of(keyword, index, words))
    }
  }

  earliest = hits.map(hit => hit.from).min() else return []
  first_break = first_break_after(earliest, words)
  hits.sort_by(hit => if hit.from < first_break {
    (0, -hit.to, hit.from)
  } else {
    (1, hit.from, 0)
  })

  var fitting = List<Size>()
  for hit in hits {
    if not fitting.has(hit.index) { fitting.push(hit.index) }
  }

  fitting
}

fn first_break_after(position: Int, words: Words) -> Int {
  for at in position..words.size() {
    if words.is_one_of(at, "for|to|at|with|in|on|and|,|:|;|(|$") { return at }
  }

  words.size()
}

// The longest role wins, so that a senior technician isn't paid as a technician.
pub fn usual_pay(text: Str, pay_scale: [UsualPay]) -> UsualPay? {
  words = Words(text)
  pay_scale
    .filter(usual => not hits_of(usual.role, 0, words).is_empty())
    .max_by(usual => usual.role.size)
}

fn hits_of(keyword: Str, index: Size, words: Words) -> List<Hit> {
  wanted = Words(keyword)
  if wanted.size() == 0 { return [] }
  var hits = List<Hit>()
  for from in 0..words.size() {
    if end_of_match(wanted, words, from) is some(to) { hits.push(Hit { index, from, to }) }
  }

  hits
}

fn end_of_match(wanted: Words, words: Words, from: Int) -> Int? {
  var next = from
  for at in 0..wanted.size() {
    if wanted.at(at) == "-" { continue }
    if next > from { next = words.past_hyphen(next) }
    if words.at(next).trim_suffix("s") != wanted.at(at).trim_suffix("s") { return none }
    next += 1
  }

  if next > from { next } else { none }
}
