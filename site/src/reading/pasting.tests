// Helpers that read a line into the example budget, which runs for 36 months from September 2027.
import ../example
import ../rules/budget { Budget, Line, Piece }
import ../rules/edits
import ../rules/ledger
import ../rules/money
import ../writing/readings
import ./reader

// The example's rules and dates. With its subaward left in, any other would have a guess, however
// it was worded.
pub const office = Budget { ..example.budget(), title: "", lines: [] }

pub fn pasted(text: Str) -> Line { reader.read_line(text, office) }

// The price, the months and the amount that the line's card shows.
pub fn reading(text: Str) -> Text {
  line = pasted(text)
  "{readings.cost_text(line)} | {line.timing.span(office.calendar()).text()} | "
    + money.text(ledger.charged_amount(line, office))
}

pub fn doubts(text: Str) -> List<Text> { pasted(text).doubts }

pub fn unused(text: Str) -> List<Text> { unused_in(pasted(text).quote) }

pub fn unused_in(pieces: [Piece]) -> List<Text> {
  pieces.filter(piece => piece.role == :unused).map(piece => piece.text)
}

// Whether confirming in bulk would take the line.
pub fn is_clear(text: Str) -> Bool { edits.is_clear(pasted(text), office) }
