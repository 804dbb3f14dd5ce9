// The words that no part of the reader took. Most are the line's name, and the rest are pointed
// out.
import unicode
import ./effort
import ./numbers
import ./words { Words, is_numeral }

// A second amount, or one in another currency, mustn't be mistaken for a count or for dollars.
pub fn mark_other_amounts(edit words: Words) {
  for at in 0..words.size() {
    if words.is_one_of(at, "$|€|£") {
      end = if is_numeral(words.at(at + 1)) { words.past(at + 2, "k|m") } else { at + 1 }
      words.mark(at, end, :unused)
    } else if is_numeral(words.at(at)) and words.is_one_of(at + 1, "%") {
      words.mark(at, at + 2, :unused)
    }
  }
}

const time_words =
  "year|years|yr|month|months|week|weeks|semester|semesters|quarterly|weekly|daily|"
    + "twice|biannual|biannually|every|before|except|next|euro|euros|eur|gbp|pounds"

// Words that would have changed the reading, had they been understood.
pub fn mark_leftovers(edit words: Words) {
  var is_first_number = not words.pieces().any(piece => piece.role == :quantity)
  for at in 0..words.size() {
    is_number = numbers.number_at(words, at) is not none or is_numeral(words.at(at))
    if is_number and is_first_number and effort.find_count(words)?.from == at {
      is_first_number = false
    } else if is_number or words.is_one_of(at, time_words) {
      words.mark(at, at + 1, :unused)
    }
  }
}

const fillers = "a|an|the|of|for|at|to|in|on|and|plus|about|around|roughly|approx|x|each|"
  + "we need|i need|need|we want|buy|hire|is|costs|costing"

// The first run of words that's left over, without the small words at its ends.
pub fn name_in(words: Words) -> Text {
  var from = 0
  while from < words.size() and is_filler(words, from) {
    from = max(words.past(from, fillers), from + 1)
  }

  if from == words.size() { return "Unnamed line" }

  var to = from + 1
  while not words.at(to).is_empty() and not words.is_one_of(to, ";") { to += 1 }
  while is_filler(words, to - 1) { to -= 1 }
  text = words.original(from, to)
  name = if text.count("(") > text.count(")") { text + ")" } else { text }
  first = name.first_chars(1)
  unicode.upper(first) + name.trim_prefix(first)
}

fn is_filler(words: Words, at: Int) -> Bool {
  words.is_one_of(at, fillers)
    or not words.at(at).char_list().any(char => char.is_digit() or unicode.is_letter(char))
}
