import ./pasting { is_clear, pasted, reading, unused }

const with_rates: List<(Text, Text, Text)> = [
  ("Tuition $14,000 a year, rising 5% annually", "rising 5% annually", "$42,000.00"),
  ("Postdoc $60,000 a year, 3% annual raise", "3% annual raise", "$186,381.27"),
  ("Postdoc $60,000 a year, fringe 30%", "fringe 30%", "$186,381.27"),
  ("Subaward to Yale $100,000 a year, 50% F&A", "50% F&A", "$300,000.00"),
  ("Microscope $250,000 in month 2, 10% discount", "10% discount", "$250,000.00"),
]

test "a rate is pointed out as unused, and leaves the price whole" {
  (text, rate, amount) = with_rates[each(0..with_rates.size)]
  expect reading(text).ends_with(amount) and "{pasted(text).quantity}" == "1"
  expect unused(text) == [rate] and not is_clear(text)
}

test "a percentage that may be a share is taken as one, and listed as a guess" {
  text = each(
    "Postdoc 50% $60,000 a year",
    "50% postdoc, $60,000 a year",
    "Postdoc $60,000 a year at 50%",
    "$60,000 a year for a 50% postdoc",
    "Postdoc $60,000 a year, 50% on this grant",
    "Postdoc 50% plus fringe, $60,000 a year",
  )
  expect reading(text) == "0.5 × $60,000 a year | Sep 2027 – Aug 2030 | $93,190.64"
  expect pasted(text).doubts.has("I took “50%” as the share of the cost that the grant pays.")
}

test "a share that the words settle is no guess" {
  share = each("50% effort", "50% time", "0.5 FTE", "half-time", "50% of", "half of", "50% of a")
  text = if share.ends_with("of") { "Postdoc, {share} $60k/yr" } else { "{share} postdoc, $60k/yr" }
  expect reading(text).starts_with("0.5 × $60,000 a year") and is_clear(text)
}

// A # stands for the rate's figure.
const rates: List<Text> = [
  "rising # annually", "increasing by # a year", "up # each year", "# annual raise", "# COLA",
  "# cost of living increase", "fringe #", "fringe: #", "(fringe rate of #)", "fringe # of salary",
  "# for benefits", "plus #", "+#", "# F&A", "indirect costs at #", "# discount", "# off", "less #",
  "# sales tax", "inflation = #", "annual raise of #", "going up by #",
]

const priced: List<(Text, Text)> = [
  ("Postdoc", "at $60,000 a year"),
  ("half-time technician", "$50k/yr in year 2"),
  ("PI", "2 summer months at $138,000 a year"),
  ("3 laptops", "at $1,500 each in month 2"),
  ("Co-PI", "10% of 150,000 a year"),
]

type Figure = Int where 0 <= it <= 200

fn percentage(figure: Figure, style: u8) -> Text {
  match style % 6 {
    0 => "{figure}%"
    1 => "{figure}.5 %"
    2 => "{figure} percent"
    3 => "three per cent"
    4 => "{figure}-{figure + 2}%"
    else => "{figure} to {figure + 2}%"
  }
}

test "a rate never changes a reading" (
  rate: u8,
  line: u8,
  figure: Figure,
  style: u8,
  is_last: Bool,
) {
  (name, price) = priced[line % priced.size]
  written = percentage(figure, style)
  aside = rates[rate % rates.size].replace("#", written)
  text = if is_last { "{name}, {price}, {aside}" } else { "{name}, {aside}, {price}" }
  expect reading(text) == reading("{name}, {price}")
  expect unused(text).any(words => words.contains(written))
}

test "a percentage after the price, with a word that isn't known, never scales it" {
  (name, price) = priced[each(0..priced.size)]
  aside = each("10% wastage", "creeping 2%", "maintenance 10% of cost", "fringe 0.3")
  expect reading("{name}, {price}, {aside}") == reading("{name}, {price}")
}

test "a share after the price keeps its figure among other words" {
  share = each("x 50%", "base salary at 50%", "50% commitment", "50% of her time in the lab")
  expect reading("Postdoc $60,000 a year {share}").starts_with("0.5 × $60,000 a year")
}

expect reading("Microscope $250,000 in month 2, {each("a third off", "plus a tenth")}")
  .ends_with("$250,000.00")

expect reading("annual bonus for the postdoc, $2,000").starts_with("$2,000 a year")
expect unused("annual tax on the freezer, $900") == []
