// A pasted line as a row of words. Each part of the reader marks the words that it has understood,
// which hides them from the parts that come later, and shows the officer where a reading came from.
import unicode
import ../rules/budget { Piece, Role }

// `text` is in lower case, and `from` and `to` are its place in the line.
data Word { text: Text, from: Int, to: Int, role: Role = :plain }

pub type Words { source: Text, words: List<Word> }

pub fn Words.new(source: Str) -> Words { Words { source, words: split(source) } }

pub fn Words.size(self) -> Int { @words.size }

// This is "" if there's no such word, or it's already marked.
pub fn Words.at(self, position: Int) -> Str {
  word = @words.get(position) else return ""
  if word.role == :plain { word.text } else { "" }
}

// A word, whether or not it's marked.
pub fn Words.spelling(self, position: Int) -> Str {
  word = @words.get(position) else return ""
  word.text
}

pub fn Words.role(self, position: Int) -> Role? { @words.get(position)?.role }

// Whether it's unmarked, and isn't punctuation.
pub fn Words.is_unread_word(self, position: Int) -> Bool {
  @at(position).char_list().any(char => char.is_digit() or unicode.is_letter(char))
}

pub fn Words.mark(edit self, from: Int, to: Int, role: Role) {
  for position in from..to { @words[position].role = role }
}

// The researcher's own spelling of some words.
pub fn Words.original(self, from: Int, to: Int) -> Text {
  @between(@words[from].from, @words[to - 1].to)
}

fn Words.between(self, from: Int, to: Int) -> Text {
  @source.slice(from, to) else panic("words begin and end between characters")
}

// Whether a word follows the one before it with no space.
pub fn Words.is_joined(self, position: Int) -> Bool {
  0 < position < @words.size and @words[position - 1].to == @words[position].from
}

// Where the first of the phrases that stands at `position` ends. Bars go between the phrases, as in
// "half time|halftime", and a hyphen may stand for a space in one.
pub fn Words.phrase(self, position: Int, phrases: Str) -> Int? {
  first = @at(position)
  if first.is_empty() or not phrases.contains(first) { return none }
  for phrase in phrases.split('|') {
    if @one_phrase(position, phrase) is some(end) { return end }
  }

  none
}

fn Words.one_phrase(self, position: Int, phrase: Str) -> Int? {
  var next = position
  for wanted in phrase.words() {
    if next > position { next = @past_hyphen(next) }
    if @at(next) != wanted { return none }
    next += 1
  }

  next
}

pub fn Words.is_one_of(self, position: Int, phrases: Str) -> Bool {
  @phrase(position, phrases) is not none
}

// Passes over one of the phrases, if it's there.
pub fn Words.past(self, position: Int, phrases: Str) -> Int {
  @phrase(position, phrases) else position
}

// Whether the word before this one is the last of its phrase.
pub fn Words.ends_phrase(self, position: Int) -> Bool {
  position == @words.size
    or @is_one_of(position, ",|;|:|.|(|)|at|@|for|until|through")
    or (@at(position) == "-" and not @is_joined(position))
}

pub fn Words.past_hyphen(self, position: Int) -> Int {
  if @at(position) == "-" { position + 1 } else { position }
}

// The whole line, cut wherever the role changes.
pub fn Words.pieces(self) -> List<Piece> {
  var pieces = List<Piece>(), done = 0, previous = Role.plain
  for word in @words {
    add_piece(
      edit pieces,
      @between(done, word.from),
      if word.role == previous { previous } else { :plain },
    )
    add_piece(edit pieces, @between(word.from, word.to), word.role)
    (done, previous) = (word.to, word.role)
  }

  add_piece(edit pieces, @between(done, @source.size), :plain)
  pieces
}

fn add_piece(edit pieces: List<Piece>, text: Str, role: Role) {
  if text.is_empty() { return }
  if pieces.last()?.role == some(role) {
    pieces[pieces.size - 1].text.add(text)
  } else {
    pieces.push(Piece { text, role })
  }
}

// A word is a run of letters and digits, such as "R01" or "52,000.50", or else one other character.
fn split(source: Str) -> List<Word> {
  var words = List<Word>(), from = 0
  chars = source.char_list()
  for at, char in chars {
    text = "{char}"
    to = from + text.size
    if at > 0 and continues_word(chars, at) {
      edit last = words[words.size - 1]
      last.text.add(unicode.lower(text))
      last.to = to
    } else if not unicode.trim(text).is_empty() {
      words.push(Word { text: respelled(unicode.lower(text)), from, to })
    }

    from = to
  }

  words.flat_map(word => without_unit(word))
}

fn continues_word(chars: [Char], at: Int) -> Bool {
  is_in_word(chars, at - 1) and is_in_word(chars, at)
}

fn is_in_word(chars: [Char], at: Int) -> Bool {
  char = chars[at]
  follows_digit = at > 0 and chars[at - 1].is_digit()
  precedes_digit = at + 1 < chars.size and chars[at + 1].is_digit()
  match char {
    ',' => follows_digit and has_three_digits(chars, at + 1)
    '.' => precedes_digit and (at == 0 or not unicode.is_letter(chars[at - 1]))
    else => char.is_digit() or unicode.is_letter(char)
  }
}

fn has_three_digits(chars: [Char], from: Int) -> Bool {
  from + 3 <= chars.size
    and chars[from..from + 3].all(char => char.is_digit())
    and not (from + 3 < chars.size and chars[from + 3].is_digit())
}

fn respelled(symbol: Str) -> Text {
  match symbol {
    "–" | "—" | "−" | "‑" => "-"
    "×" => "x"
    else => symbol
  }
}

const prefixes: List<Text> = ["y", "yr", "year", "years", "fy", "x", "usd"]
const suffixes: List<Text> = ["k", "m", "x", "mo", "mos", "months", "yr", "yrs", "fte", "hr", "hrs"]

// Splits "y2" and "52k" in two, but not "r01" or "3d".
fn without_unit(word: Word) -> List<Word> {
  for prefix in prefixes {
    if word.text.strip_prefix(prefix) is some(rest) and is_numeral(rest) {
      return word.cut_at(prefix.size)
    }
  }

  for suffix in suffixes {
    if word.text.strip_suffix(suffix) is some(rest) and is_numeral(rest) {
      return word.cut_at(rest.size)
    }
  }

  [word]
}

fn Word.cut_at(self, size: Int) -> List<Word> {
  [
    Word { text: @text.first_bytes(size), from: @from, to: @from + size },
    Word { text: @text.last_bytes(@text.size - size), from: @from + size, to: @to },
  ]
}

pub fn is_numeral(text: Str) -> Bool {
  text.bytes.any(byte => byte.is_digit())
    and text.bytes.all(byte => byte.is_digit() or byte is ',' | '.')
}

fn texts(line: Str) -> Text { split(line).map(word => word.text).join(" ") }

expect texts("Zoë's R01: $52,000.50/yr, Y2–3.") == "zoë ' s r01 : $ 52,000.50 / yr , y 2 - 3 ."
expect texts("3D printer 4.5k, years 1,2 at .5FTE") == "3d printer 4.5 k , years 1 , 2 at .5 fte"
expect Words("a Half-Time aide").phrase(1, "full time|half time") == 4

test "the pieces of a line make up the whole line" (line: Text) {
  expect Words(line).pieces().map(piece => piece.text).join("") == line
}
