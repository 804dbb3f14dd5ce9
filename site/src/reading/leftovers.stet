// The words that no part of the reader took. The first run of them is the line's name, and the rest
// are unused.
import unicode
import ./effort
import ./numbers
import ./words { Words, is_numeral }

// A second amount, or one in another currency, mustn't be mistaken for a count or for dollars.
pub fn mark_other_amounts(edit words: Words) {
  for at in 0..words.size() {
    if words.is_one_of(at, "$|€|£") {
      end = if is_numeral(words.at(at + 1)) { words.past(at + 2, "k|m") } else { at + 1 }
      words.mark(at, end, :unused)
    } else if numbers.percentage_end(words, at) is some(end) {
      words.mark(at, end, :unused)
    }
  }
}

// Returns the line's name, and marks every other word that's left as unused.
pub fn take_name(edit words: Words) -> Text {
  mark_numbers_and_times(edit words)
  (from, to) = name_place(words)
  name = if from < to { as_name(words.original(from, to)) } else { "Unnamed line" }
  for at in 0..words.size() {
    if from <= at < to {
      if words.phrase(at, qualifiers) is some(end) { words.mark(at, end, :unused) }
    } else if not words.at(at).is_empty() and not is_silent(words, at) {
      words.mark(at, at + 1, :unused)
    }
  }

  join_unused(edit words)
  name
}

// All that may go unread with no guess. None of it can change a cost, and README.md lists it.
const silent_words =
  "a|an|the|of|for|at|is|costs|costing|about|around|roughly|approx|i|we|need|want|buy|hire"

const silent_marks = ",|;|:|.|!|(|)|[|]|\"|“|”|'|‘|’|@|~"

fn is_silent(words: Words, at: Int) -> Bool {
  match words.at(at) {
    "|" => true
    "a" => words.spelling(at - 1) != "&"  // It's the end of "F&A".
    "-" => not may_be_a_range(words, at)
    else => words.is_one_of(at, silent_words) or words.is_one_of(at, silent_marks)
  }
}

// As the dashes in "year 2-" and "10 - 20%" may.
fn may_be_a_range(words: Words, dash: Int) -> Bool {
  is_numeral(words.spelling(dash - 1))
    and (words.is_joined(dash) or is_numeral(words.spelling(dash + 1)))
}

// These bear on a cost or its dates so often that they count as unused even inside a name.
const qualifiers = "including|includes|included|incl|inclusive|excluding|excl|without|plus|less|"
  + "minus|benefits|fringe|overhead|indirect|loaded|all but|but|not|no|only|if|unless|or|shared|"
  + "split|part time|parttime|per|both|several|few|couple|pair|dozen|hundred|thousand|double|"
  + "hourly|biweekly|semiannual|biennial|recurring|alternate|starting|beginning|ending|after|"
  + "until|onward|onwards|thereafter|early|mid|late|later|term|terms|quarter|quarters|q1|q2|q3|q4|"
  + "h1|h2|spring|summer|summers|fall|autumn|winter|may"

// Makes one phrase of "after the review", and not two.
fn join_unused(edit words: Words) {
  for at in 0..words.size() {
    if words.role(at) != some(:unused) { continue }
    var next = at + 1
    while words.is_one_of(next, silent_words) or words.at(next) == "-" { next += 1 }
    if words.role(next) == some(:unused) { words.mark(at, next, :unused) }
  }
}

const time_words =
  "year|years|yr|month|months|week|weeks|semester|semesters|quarterly|weekly|daily|"
    + "twice|biannual|biannually|every|before|except|next|euro|euros|eur|gbp|pounds"

// These are no part of a name, but for the count in "3 laptops, $4,500 in all".
fn mark_numbers_and_times(edit words: Words) {
  var is_first_number = not words.pieces().any(piece => piece.role == :quantity)
  for at in 0..words.size() {
    is_number = numbers.number_at(words, at) is not none or is_numeral(words.at(at))
    if is_number and is_first_number and effort.find_count(words)?.from == at {
      is_first_number = false
    } else if is_number or words.is_one_of(at, time_words) {
      words.mark(at, at + 1, :unused)
    }
  }
}

const fillers = "a|an|the|of|for|at|to|in|on|and|plus|about|around|roughly|approx|x|each|"
  + "we need|i need|need|we want|buy|hire|is|costs|costing"

// The first run of words that's left over, without the small words at its ends.
fn name_place(words: Words) -> (Int, Int) {
  var from = 0
  while from < words.size() and is_filler(words, from) {
    from = max(words.past(from, fillers), from + 1)
  }

  if from == words.size() { return (from, from) }

  var to = from + 1
  while not words.at(to).is_empty() and not words.is_one_of(to, ";") { to += 1 }
  while is_filler(words, to - 1) { to -= 1 }
  (from, to)
}

fn as_name(text: Str) -> Text {
  name = if text.count("(") > text.count(")") { text + ")" } else { text }
  first = name.first_chars(1)
  unicode.upper(first) + name.trim_prefix(first)
}

fn is_filler(words: Words, at: Int) -> Bool {
  words.is_one_of(at, fillers) or not words.is_unread_word(at)
}
