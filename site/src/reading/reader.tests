import ../rules/budget { UsualPay }
import ../rules/timing { MonthCount }
import ./drawn_lines { drawn_lines }
import ./pasting { doubts, office, pasted }

fn read(text: Str, budget: Budget = office) -> Text {
  line = read_line(text, budget)
  category = budget.categories.first_where(it => line.category_id == it.id)?.name else "?"
  price = line.price.map(it => money.short_text(it.units)) else "?"
  "{line.name} | {category} | {line.quantity} × {price} {line.basis.label} | "
    + line.timing.span(budget.calendar()).text()
}

test "half a technician for eighteen months starting in March" {
  text = "half a technician for eighteen months starting in March"
  expect read(text)
    == "Technician | Staff and postdocs | 0.5 × $52,000 a year | Mar 2028 – Aug 2029"
  expect doubts(text) == [
    "No year is given, so I took March 2028, as a fixed date.",
    "No pay is given, so I took the usual $52,000 a year for “technician”.",
  ]
  expect pasted(text).quote.map(piece => "{piece.role.name}:{piece.text}")
    == ["quantity:half a", "plain: technician ", "timing:for eighteen months starting in March"]
}

const clear_lines: List<(Text, Text)> = [
  (
    "Two half-time postdocs at $61k/yr, Y2",
    "Postdocs | Staff and postdocs | 1 × $61,000 a year | Sep 2028 – Aug 2029",
  ),
  ("3 laptops at $1,500 each, up front", "Laptops | Supplies | 3 × $1,500 in total | Sep 2027"),
  ("3 laptops, $4,500 total, month 2", "3 laptops | Supplies | 1 × $4,500 in total | Oct 2027"),
  ("freezer 14,500 in Nov 2027", "Freezer | Equipment | 1 × $14,500 in total | Nov 2027"),
  (
    "Undergrad, 200 hours at $18/hr in summer 2028",
    "Undergrad | Students | 200 × $18 in total | Jun – Aug 2028",
  ),
  (
    "annual software license $900",
    "Software license | Supplies | 1 × $900 a year | Sep 2027 – Aug 2030",
  ),
  (
    "Tuition: 4 semesters at $9,000 per semester, throughout",
    "Tuition | Tuition | 4 × $9,000 in total | Sep 2027 – Aug 2030",
  ),
  (
    "Subaward to Univ. of Maine\t$5,000/mo\tuntil June 2028",
    "Subaward to Univ. of Maine | Subawards | 1 × $5,000 a month | Sep 2027 – Jun 2028",
  ),
]

test "a clear line is read with no doubts" {
  (text, expected) = clear_lines[each(0..clear_lines.size)]
  expect read(text) == expected
  expect doubts(text) == []
}

test "a count with no 'each' is all of a thing, but each of several people" {
  expect read("3 trips, $4,500 in year 1").contains("| 1 × $4,500 in total")
  expect doubts("3 trips, $4,500 in year 1") == ["I took $4,500 as the price for all 3."]
  expect read("2 nurses, $80,000/yr").contains("| 2 × $80,000 a year")
  expect doubts("2 nurses, $80,000/yr") == ["I took $80,000 as the price for each of the 2."]
}

test "a yearly price in a named month is paid in full in that month" {
  expect read(each("conference $2,500 every October", "conference in October, $2,500 a year"))
    == "Conference | Travel | 1 × $2,500 once a year | Oct 2027 – Aug 2030"
}

test "a yearly cost that's cut down to a few months says so" {
  expect doubts("Annual meeting $3,000, summer 2028")
    == ["This is 3 months' share of a year's price."]
  expect doubts("Tuition $9,000 per semester, fall 2028")
    == ["This is 4 months' share of a year's price.", "I counted 2 semesters to a year."]
}

test "a cost that isn't a salary is never a part of its price in silence" (size: MonthCount) {
  cost = each("annual meeting $3,000", "license $3,000 a year", "student, $3,000 per semester")
  when = each("for {size} months", "months 1-{size}", "{size} months ending June 2029")
  is_owned_up_to =
    doubts("{cost}, {when}").any(doubt => doubt.ends_with("share of a year's price."))
  expect is_owned_up_to == (size < 12)
}

expect doubts("postdoc, $60,000 a year, for 6 months") == []

test "summer months are kept as months, of a salary that's guessed to be for nine" {
  text = "PI, 2 summer months at $138,000 a year"
  expect read(text) == "PI | Senior personnel | 1 × $138,000 a year | Sep 2027 – Aug 2030"
  expect pasted(text).effort.map(effort => "{effort.months} {effort.season.name}") == "2 summer"
  expect doubts(text)
    == ["I took the salary as for nine months, so a month's pay is a ninth of it."]
}

test "a name keeps what tells one subaward from another" {
  name = each("Subaward: Yale", "Subaward, Yale", "Subaward (Yale)")
  expect pasted("{name}, $40k in year 1").name == name
}

test "semesters and weeks are counted up to a year" {
  expect read("grad student tuition, $9,000 per semester")
    == "Grad student tuition | Tuition | 2 × $9,000 a year | Sep 2027 – Aug 2030"
  expect doubts("grad student tuition, $9,000 per semester")
    == ["This could also go under Students.", "I counted 2 semesters to a year."]
  expect read("undergrad 10 hours a week at $18 an hour").contains("| 520 × $18 a year")
  expect doubts("undergrad at $18 an hour, year 1")
    == ["The price is for each hour, so check how many there are."]
}

test "a price by the unit is only clear if the line counts those units" {
  expect doubts("2 undergrads at $50 per session in year 1")
    == ["The price is for each session, so check how many there are."]
  expect doubts(each("200 soil samples at $5 per sample, Y1", "2 nurses at $5 per person, Y1"))
    == []
}

test "the usual pay is for the longest role, and only for a line that's pay" {
  var budget = office
  budget.pay_scale.push(UsualPay { id: 3, role: "senior technician", pay: 70_000 })
  expect read("senior technician", budget).contains("$70,000 a year")
  expect read("travel for the technician", budget)
    .starts_with("Travel for the technician | Travel | 1 × ?")
}

test "a share of someone's effort is pay, even if no category fits" {
  expect read("Dr. Chen 10% effort on $180,000").starts_with("Dr. Chen | ? | 0.1 × $180,000 a year")
}

test "nothing that could change the cost is passed over in silence" {
  expect doubts("reagents $5,000/yr plus $2,000 setup") == ["I didn't use “plus $2,000 setup”."]
  expect doubts("nurse $80k/yr plus 30% fringe") == ["I didn't use “plus 30% fringe”."]
  expect doubts("fieldwork $3,000 in years 1 and 3") != []
  expect doubts("fieldwork $3,000 in year 1, twice") == ["I didn't use “twice”."]
  expect doubts("reagents -$500 in year 1") == ["I didn't use “-”."]
  expect doubts("-80 freezer at $14,500 in year 1") == ["I didn't use “80”."]
  expect doubts("reagents $500") == ["No date is given, so I spread it over the whole project."]
  expect read("reagents €500 in year 1").contains("× ?")
}

test "an amount for several years might be for each of them" {
  as_total = "I took the amount as the total for all this time, and not for each year."
  expect doubts("reagents $5,000 each in Y1-2")
    == [as_total, "The price is for each, so check how many there are."]
  expect doubts("reagents $5,000 in each of years 1-2") == [as_total, "I didn't use “in each”."]
  expect doubts("reagents $5,000 total in years 1-2") == []
}

expect doubts("reagents $5/yr, class of '9223372036854775807")
  == ["I didn't use “class”.", "I didn't use “9223372036854775807”."]

test "an amount that's already for part of a person isn't scaled again" {
  expect read("half a technician, $39,000 total, 18 months").contains("| 1 × $39,000 in total")
  expect read("undergrad 10 hours a week, $9,000 a year").contains("| 1 × $9,000 a year")
}

// Each is in phrases, with the position of its price.
const priced_phrases: List<(List<Text>, Int)> = [
  (["travel", "$12,000", "in year 1"], 1),
  (["Year 2:", "lab", "supplies", "9,500"], 3),
  (["$4k", "for reagents", "in month 3"], 0),
  (["2 postdocs", "in years 1-2", "at USD 60,000 a year each"], 2),
  (["conference", "(year 1)", "300 dollars", "plus $50"], 2),
]

test "a line may repeat others just when it's called a total before its price" {
  (phrases, price_at) = priced_phrases[each(0..priced_phrases.size)]
  word = each("Total", "TOTAL:", "subtotal", "Sub-total", "grand total", "(totals)", "Subtotals")
  place = each(0..=phrases.size)
  text = (phrases[..place] + [word] + phrases[place..]).join(" ")
  expect doubts(text).any(doubt => doubt.ends_with("may repeat other lines."))
    == (place <= price_at)
}

expect doubts(each("reagents totaling $900 in year 1", "Totally new laptop $900 in year 1")) == []

test "blank lines and bullets are dropped" {
  lines = read_lines("1. Reagents $5/yr\r\n\n  \n• Travel $6/yr\n- 2 kits at $7\n-\n", office, 8)
  expect lines.map(line => (line.id, line.name, "{line.quantity}"))
    == [(8, "Reagents", "1"), (9, "Travel", "1"), (10, "Kits", "2")]
}

const vocabulary: List<Text> = [
  "half", "a", "technician", "for", "18", "months", "starting", "in", "March", "2099", "$",
  "52,000", "k", "/", "year", "-", "to", "each", "every", "%", "0", "999999999", "1.5", "per",
  "week", "x", "hours", "fy", "last", "after", "summer", "and", "we", "need", "İ", ",", "2000",
  "ending", "10", "first", "quarter", "of", "the", "project", "start", "into", "onward", "fringe",
  "weeks", "hr", "½", "3/1/28", "120", "1", "total", "cad", "2028", "laptops", "second", "31",
  "between", "9", "month", "academic", "salary", "(", "on",
]

test "any jumble of budget words is read, and keeps its own words" (picks: List<u8>) {
  text = picks.map(pick => vocabulary[pick % vocabulary.size]).join(" ")
  line = pasted(text)
  expect line.quote.map(piece => piece.text).join("") == text
  expect not line.is_confirmed and not line.name.is_empty()
}

test "each pasted line becomes one line, with its own words, in its place" (seed: u8) {
  texts = drawn_lines(seed, 20)
  lines = read_lines(texts.join("\n\n"), office, 1)
  expect lines.size == texts.size
  for at, line in lines {
    bullet = texts[at].replace("\t", "  ").strip_suffix(line.words())
    expect bullet is some("" | "- " | "• " | "1. ")
  }
}

test "any text at all is read" (text: Text) {
  expect read_lines(text, office, 1).size <= text.lines().size
}
