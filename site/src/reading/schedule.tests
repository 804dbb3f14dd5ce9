import time
import ../rules/samples
import ../rules/timing { Project }
import ./pasting { is_clear, pasted, reading, unused_in }

// The sample project runs from September 2027 to August 2029.
fn schedule(text: Str) -> Schedule {
  var words = Words(text)
  read_schedule(edit words, samples.budget_of([]))
}

fn read(text: Str) -> Text? {
  found = try schedule(text).timing
  "{found.span(samples.budget_of([]).calendar()).text()} {found.anchoring().name}"
}

// The times that the schedule itself turns down, whatever the rest of the reader does.
fn turned_down(text: Str) -> List<Text> {
  var words = Words(text)
  _ = read_schedule(edit words, samples.budget_of([]))
  unused_in(words.pieces())
}

test "a month with no year is the next one, and is a fixed date that the officer is told about" {
  text = "for eighteen months starting in March"
  expect read(text) == "Mar 2028 – Aug 2029 fixed"
  expect schedule(text).doubts == ["No year is given, so I took March 2028, as a fixed date."]
}

expect read(each("in year 2", "Y2", "from year 2", "after the first year", "in the final year"))
  == "Sep 2028 – Aug 2029 relative"

expect read(each("for a year and a half", "18 months", "months 1-18", "through month 18"))
  == "Sep 2027 – Feb 2029 relative"

expect read(each("throughout", "for the whole grant", "Y1-Y2", "from year 1 to the end of year 2"))
  == "Sep 2027 – Aug 2029 relative"

expect read("up front") == "Sep 2027 relative"
expect read("from the end of March 2028") == "Mar 2028 – Aug 2029 fixed_start"
expect read("at the end of year 1") == "Aug 2028 relative"
expect read("six months starting in month 4") == "Dec 2027 – May 2028 relative"

expect read(each("March to August 2029", "Mar 2029 – Aug 2029", "6 months ending August 2029"))
  == "Mar – Aug 2029 fixed"

expect read(each("from November to February", "between Nov 2027 and Feb 2028"))
  == "Nov 2027 – Feb 2028 fixed"

expect read("in 2028") == "Jan – Dec 2028 fixed" and read("in May") == "May 2028 fixed"
expect read("from March 2028 to the end of the project") == "Mar 2028 – Aug 2029 fixed_start"
expect read("until June 2028") == "Sep 2027 – Jun 2028 fixed_end"
expect read("every October") == "Oct 2027 – Aug 2029 fixed_start"
expect schedule("every October").is_repeated and not schedule("in October").is_repeated
expect read(each("we may need a summer student", "2030 vials", "for 2030 vials", "")) is none

test "what doesn't fit one timing is pointed out" {
  expect turned_down("in year 1 and in year 3") == ["in year 3"]
  expect turned_down("6 months, or 9 months") == ["9 months"]
  expect schedule("6 months from March 2028 to June 2028").doubts
    == ["The dates don't make 6 months, so I went by the dates."]
}

test "a wait says when a line begins, and not how long it lasts" {
  wait = each(
    "starting six months after the start",
    "6 months into the project",
    "starting after 6 months",
    "starting 6 months in",
  )
  text = "Postdoc, $60,000 a year, {wait}"
  expect reading(text) == "$60,000 a year | Mar 2028 – Aug 2030 | $156,381.27" and is_clear(text)
}

test "a line can have both a length and a wait" {
  text = "half a technician for eighteen months starting three months in"
  expect reading(text) == "0.5 × $52,000 a year | Dec 2027 – May 2029 | $39,715.00"
  expect pasted(text).timing.anchoring() == :relative
}

expect reading("Postdoc, $60,000 a year, year 2 onward")
  == "$60,000 a year | Sep 2028 – Aug 2030 | $126,081.27"

// A # stands for the length of the wait.
const wordings: List<Text> = [
  "starting # after the start", "# after the start of the project", "# after project start",
  "beginning # after the grant starts", "starts # from the start date", "# after award",
  "# into the project", "starting # into the grant", "starting # in", "# in", "starting after #",
  "after #",
]

fn in_words(count: Int, style: u8) -> Text {
  match (count, style % 2) {
    (6, 0) => "half a year"
    (12, 0) => "a year"
    (18, 0) => "a year and a half"
    (24, 0) => "two years"
    else => count.with_noun("month")
  }
}

type Wait = Int where 1 <= it <= 24

test "any wait is counted from whenever the project starts" (
  project: Project,
  wait: Wait,
  length: Wait?,
  wording: u8,
  style: u8,
  is_first: Bool,
) {
  waiting = wordings[wording % wordings.size].replace("#", in_words(wait, style))
  lasting = length.map(count => "for {count} months") else ""
  text = "Postdoc, $60,000 a year, "
    + if is_first { "{waiting} {lasting}" } else { "{lasting}, {waiting}" }
  from = project.start + wait
  to = length.map(count => from + count) else (project.start + project.months)
  expect pasted(text).timing.span(Calendar { project, fiscal_year_start: 7 })
    == months.Span { from, to }

  // A single month at a yearly price is always a guess.
  expect is_clear(text) == (length != some(1))
}

test "any stretch that goes onward runs from its first month to the end" {
  stretch = each("year 2", "Y3", "month 7", "the second year", "March 2028", "2029", "FY29")
  text = "Postdoc, $60,000 a year, {each("", "from ")}{stretch} "
    + each("onward", "onwards", "on", "and beyond", "and after")
  from = pasted("Postdoc, $60,000 a year, in {stretch}").timing.start
  expect pasted(text).timing == Timing { start: from, end: :with_project } and is_clear(text)
}

test "months that aren't a wait are still a length" {
  length = each(
    "for 6 months after the start",
    "for the 6 months after the start",
    "within 6 months after the start",
    "until 6 months after the start",
    "6 months from the start",
    "ending after 6 months",
    "leaving after 6 months",
    "6 months in year 1",
    "6 months in Kenya",
  )
  expect reading("Postdoc, $60,000 a year, {length}").contains("| Sep 2027 – Feb 2028 |")
}

test "a wait from something other than the start is a guess" {
  event =
    each("the technician", "the start of year 2", "the start of fieldwork", "the project ends")
  expect not is_clear("Postdoc, $60,000 a year, {each("starting ", "")}6 months after {event}")
}

test "a word that only begins like a wait or an onward isn't one" {
  expect reading("12 months in-state tuition, $900 a month").contains("| Sep 2027 – Aug 2028 |")
  expect reading("Year 1 {each("on-site meeting", "forward primer kit")}, $900")
    .contains("| Sep 2027 – Aug 2028 |")
}

test "a wait in weeks is a guess, and no count" {
  text = "Postdoc at $60,000 a year, {each("starting 6 weeks in", "6 weeks after the start")}"
  expect reading(text).starts_with("$60,000 a year") and not is_clear(text)
}

expect pasted("Tuition per semester 9,000").price == some(9_000)

test "a year that runs from the middle of a month isn't thirteen months in silence" {
  when = each("September 15, 2027 to September 14, 2028", "from 9/1/27 to 9/1/28")
  expect pasted("Postdoc $60,000 a year, {when}").doubts
    == ["Costs go by whole months, so I took 13 months, Sep 2027 – Sep 2028."]
}

type Days = Int where 0 <= it <= 700

fn written(date: time.Date, style: u8) -> Text {
  name = months.names[date.month - 1]
  match style % 4 {
    0 => "{date}"
    1 => "{date.month}/{date.day}/{date.year}"
    2 => "{name} {date.day}, {date.year}"
    else => "{date.day} {name} {date.year}"
  }
}

fn later(date: time.Date, days: Int) -> time.Date { date.plus_days(days) else panic("it's near") }

test "pay between two days has a guess, unless they make whole months" (
  wait: Days,
  length: Days,
  style: u8,
) {
  var first = later(time.Date.parse("2027-10-01") else panic("that's a date"), wait)
  var last = later(first, length + 31)
  if each(true, false) { first = later(first, 1 - Int(first.day)) }
  if each(true, false) {
    while later(last, 1).day != 1 { last = later(last, 1) }
  }

  (is_whole_start, is_whole_end) = (first.day == 1, later(last, 1).day == 1)
  (from, to) = (written(first, style), written(last, style))
  (when, is_whole) = each(
    ("{from} to {to}", is_whole_start and is_whole_end),
    ("between {from} and {to}", is_whole_start and is_whole_end),
    ("starting {from}", is_whole_start),
    ("until {to}", is_whole_end),
    ("for a year after {to}", is_whole_end),
  )
  expect is_clear("Postdoc $5,000 a month, {when}") == is_whole

  // A sum that's settled costs the same in any months.
  expect is_clear("Postdoc $5,000 in total, for a year starting {from}")
}

test "words that may not say when a line runs are a guess" {
  expect not is_clear(
    each(
      "Second-year student, $30,000 a year",
      "9-month faculty position $90,000 a year",
      "Conference $2,000 every third month",
      "Postdoc $60,000 a year, six months after year 1",
      "Year 1 - 2 postdocs at $60,000 a year",
    )
  )
}

const places: List<Text> = ["first", "second", "third", "2nd", "final"]

test "a time is a guess just where its words have another sense" (count: Wait, place: u8) {
  nth = places[place % places.size]
  (unsure, sure) = each(
    ("{nth}-year student", "student in the {nth} year"),
    ("{nth} year PhD student", "PhD student, {nth} year"),
    ("for the {nth}-year student", "for the {nth} year, a student"),
    ("{count + 1}-month faculty visit", "faculty visit for {count + 1} months"),
    ("student every {nth} year", "student from the {nth} year"),
    ("student, {count + 1} months after year 1", "student for {count + 1} months after year 1"),
    ("Year 1 - {count % 8 + 2} students", "Years 1 - {count % 8 + 2} students"),
    ("Year 1 and 2 students", "Year 1-2 students"),
  )
  expect not is_clear("{unsure} at $30,000 a year") and is_clear("{sure} at $30,000 a year")
}
