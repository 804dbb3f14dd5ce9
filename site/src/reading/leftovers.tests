import ./pasting { is_clear, pasted, reading, unused }

test "words that weren't understood are shown as unused, and count as a guess" {
  text = "Postdoc, $80,000 a year including benefits"
  expect unused(text) == ["including benefits"] and not is_clear(text)
  expect pasted(text).doubts == ["I didn't use “including benefits”."]
}

test "a date that's turned round by the words before it isn't clear" {
  text = "Postdoc, $60,000 a year, all but the first year"
  expect unused(text) == ["all but"] and not is_clear(text)
}

const plain_lines: List<(Text, Text)> = [
  ("Lab manager 25% FTE $70,000/yr", "$54,361.20"),
  ("Co-PI at 10% of $150k a year", "$46,595.32"),
  ("a postdoc at $62k/yr, years 1-2", "$126,489.30"),
  ("conference trips, 2 at $2,400 each per year", "$14,400.00"),
  ("We need a postdoc, at about $62k/yr (years 1–2).", "$126,489.30"),
  ("$62k/yr for a postdoc - years 1-2", "$126,489.30"),
]

test "small words and punctuation are no guess" {
  (text, amount) = plain_lines[each(0..plain_lines.size)]
  expect is_clear(text) and reading(text).ends_with(amount)
}

// Each is in phrases, so that a word can be put between them.
const phrased: List<List<Text>> = [
  ["Postdoc", "$60,000 a year", "in year 2"],
  ["half a", "technician", "at $50k/yr", "for 18 months", "starting March 2028"],
  ["$900 a month", "for reagents", "throughout"],
  ["Years 1-2:", "2 laptops", "at $1,500 each", "in total"],
]

fn with_words(line: Int, place: Int, words: Str) -> Text {
  var phrases = phrased[line % phrased.size]
  phrases.insert(place % (phrases.size + 1), words)
  phrases.join(" ")
}

test "any word at all ends up in the name, or is owned up to" (line: u8, place: u8, word: [u8; 5]) {
  stranger = "z" + word.map(letter => "{Char('a' + letter % 26)}").join("")
  text = with_words(line, place, stranger)
  is_shown = unused(text).any(words => words.contains(stranger)) and not is_clear(text)
  expect is_shown or pasted(text).name.lower_ascii().contains(stranger)
}

const asides: List<Text> = [
  "including benefits", "excluding overhead", "without fringe", "all but", "not", "if funded",
  "or later", "part-time", "summer", "several", "a couple of", "per site", "early", "Q2",
]

test "a word that's known to bear on the cost is a guess, even inside the name" {
  text = with_words(each(0..4), each(0..6), asides[each(0..asides.size)])
  expect not is_clear(text)
}

expect is_clear(phrased[each(0..phrased.size)].join(" "))

test "a sign that bears on the cost or the dates is a guess" {
  expect not is_clear(
    each("Postdoc $60,000 a year+", "Postdoc $60k/yr, year 2-", "Postdoc at $60k/yr, 10-20% effort")
  )
}

fn postdoc(when: Str) -> Text { "Postdoc, $60,000 a year, {when}" }

test "words that are highlighted as dates have their effect" {
  expect reading(postdoc("throughout year 2")) == reading(postdoc("in year 2"))
  expect reading(postdoc("from month 7 to 18")) == reading(postdoc("months 7-18"))
  expect reading(postdoc("between years 1 and 2")) == reading(postdoc("years 1-2"))
  expect reading(postdoc("from the end of year 1")) == reading(postdoc("after year 1"))
}

test "words that are highlighted, but can't have their effect, are a guess" {
  expect not is_clear(
    each(
      "Microscope, 50% of $250,000 total, in month 2",
      "3 laptops at $4,500 total, in month 2",
      "a postdoc and a technician at $50,000 a year each",
      "Microscope $250,000 at the start of year 2",
      "Reagents $100 a month, each FY29",
      postdoc("by year 2"),
      postdoc("2 months in years 1-3"),
      postdoc("6 months, throughout the project"),
    )
  )
}

const leads: List<Text> = [
  "", "in", "for", "from", "starting in", "between", "throughout", "for the duration of", "by",
  "at the start of", "6 months in",
]

test "whatever leads up to a range, its last month counts or there's a guess" {
  lead = leads[each(0..leads.size)]
  (shorter, longer) = each(
    ("months 7 to 18", "months 7 to 20"),
    ("years 1-2", "years 1-3"),
    ("years 1 and 2", "years 1, 2 and 3"),
    ("March 2028 to June 2029", "March 2028 to July 2029"),
  )
  (one, other) = (postdoc("{lead} {shorter}"), postdoc("{lead} {longer}"))
  expect reading(one) != reading(other) or not (is_clear(one) or is_clear(other))
}

test "whatever the price is for, a share or a count changes the cost or there's a guess" {
  (less, more) = each(("half a", "a quarter of a"), ("2", "3"), ("5 hrs/week", "9 hrs/week"))
  price = each("at ", "for ", "totaling ") + "$900" + each("", " each", " total", " a month", "/hr")
  (one, other) = ("{less} technician {price}, year 1", "{more} technician {price}, year 1")

  // A count stays in the name when the price is for them all.
  is_named = pasted(one).name != pasted(other).name
  expect reading(one) != reading(other) or is_named or not (is_clear(one) or is_clear(other))
}

test "naming the project adds nothing to a date, and is no guess" {
  expect is_clear(
    postdoc(each("year 2 of the project", "for the duration of the grant", "throughout the award"))
  )
}

test "an amount that isn't plainly in US dollars is a guess" {
  expect not is_clear("Subaward to McGill {each("CAD $50,000", "C$50,000", "$5,0000")} a year")
}

test "another currency is a guess wherever it's written, and the US dollar is none" {
  (foreign, own) = each(
    (each("CAD", "AUD", "NZD", "MXN", "CHF", "JPY") + each(" $5,000", " 5,000"), "USD 5,000"),
    (each("C", "A", "NZ", "HK", "R", "Can") + "$5,000", "US$5,000"),
    (each("$5,000 ", "5k ") + each("CAD", "Canadian", "yen"), "5,000 dollars"),
  )
  line = each("Year 1 reagents #", "Year 1: # reagents")
  expect not is_clear(line.replace("#", foreign)) and is_clear(line.replace("#", own))
}

test "commas in an amount are clear just where they mark its thousands" {
  (head, tail) = (each(1..=3), each(1..=6))
  expect is_clear("Reagents ${"7".repeat(head)},{"5".repeat(tail)} a year") == (tail == 3)
}
