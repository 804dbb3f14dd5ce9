// Puts a line's dates and lengths together into its timing.
import ../rules/budget { Budget }
import ../rules/costing { Basis }
import ../rules/months
import ../rules/terms { Portion }
import ../rules/timing { Calendar, Ending, MonthCount, Point, Timing }
import ./dates { FoundStretch, Stretch, moved }
import ./numbers { Found }
import ./appointments
import ./waits
import ./words { Words, is_numeral }

pub data Schedule {
  // It's none if the line says nothing about when.
  timing: Timing?,
  // Where the words have "every July" or the like, whether or not that was used.
  repeat_at: Int?,
  // A sum can repeat in any month, but a salary only in the summer.
  is_repeated: Bool,
  is_each_summer: Bool,
  names_one_month: Bool,
  // Whether it begins or ends on a day that's partway through a month.
  splits_a_month: Bool,
  doubts: List<Text>,
}

// The word before a stretch of time, which says what it is to the line.
table Lead | phrases: Str {
  from     | "starting|starts|start|beginning|begins|from|as of|effective|between"
  after    | "after"
  until    | "until|till|up to|through|thru|to|ending|ends"
  every    | "every|each"
  at_end   | "at the end of|end of"
  during   | "in|during|for the duration of|for|over|across|on|throughout"
  by       | "by|at the start of"
}

const whole_project = "throughout the project|throughout the grant|throughout the award|"
  + "throughout|all years|for the duration"

const onward = "onward|onwards|and onward|and onwards|and beyond|and thereafter"
const project_names = "project|grant|award"

// What's been found so far.
data Clues {
  is_for_a_salary: Bool,
  repeat_at: Int? = none,
  // The months in which a salary repeats. The other clues then say in which years.
  repeat: Stretch? = none,
  start: (Lead, Stretch)? = none,
  end: Stretch? = none,
  length: MonthCount? = none,
  runs_to_the_end: Bool = false,
  splits_a_month: Bool = false,
  doubts: List<Text> = [],
}

pub fn read_schedule(edit words: Words, budget: Budget, salary: Basis? = none) -> Schedule {
  var clues = Clues { is_for_a_salary: salary is not none }, at = 0
  while at < words.size() {
    if clues.take_next(words, at, budget) is some(found) {
      end = words.past(found.end, "of the project|of the grant|of the award")
      may_be_the_appointment = appointments.may_be_an_appointment(words, at, salary)
        and dates.length_at(words, at)?.end == found.end
      if found.value and (has_another_sense(words, at, end) or may_be_the_appointment) {
        clues.doubts.push("I took “{words.original(at, end)}” as when the line runs.")
      }

      words.mark(at, end, if found.value { :timing } else { :unused })
      at = end
    } else {
      at += 1
    }
  }

  var found = clues.schedule(budget.calendar())
  if clues.repeat is some(repeat) and not found.is_each_summer {
    found.keep_first(repeat, budget.calendar())
  }

  found
}

// No line can hold a salary that's paid in just one month of each year, or just in the fall.
fn Schedule.keep_first(edit self, repeat: Stretch, calendar: Calendar) {
  earliest = (@timing else timing.whole_project).span(calendar).from
  (first, last) = settle(repeat, earliest, edit @doubts) else return
  @timing = Timing { start: first, end: if last == first { :after(1) } else { :through(last) } }
  name = [first, last].map(point => months.names[months.month_of_year(point.month(calendar)) - 1])
  @doubts.push(
    "It repeats every {if last == first { name[0] } else { name.join(" to ") }}, but I only took the first. The later ones aren't costed."
  )
}

const connectives = "at|for|in|on|of|to|and|from|starting|starts|beginning|begins|after|until|"
  + "through|ending|ends|each|total|x"

// Whether some words that were read as a time may well mean something else.
fn has_another_sense(words: Words, from: Int, to: Int) -> Bool {
  // "Six months after year 1" may be a wait.
  if dates.length_at(words, from)?.end == to and words.at(to) == "after" { return true }
  if not words.is_unread_word(to) or words.is_one_of(to, connectives) { return false }

  // A "second-year student" may be wanted in every year, and so may a "9-month salary".
  if words.is_one_of(to - 1, "year|yr|month") { return true }

  // "Year 1 - 2 postdocs" may be two of them.
  is_spaced = words.at(to - 2) == "and" or (words.at(to - 2) == "-" and not words.is_joined(to - 1))
  is_spaced and words.is_one_of(to - 4, "year|yr|y|month")
}

// The value is false for a clue that can't be used, as when a line gives two timings.
fn Clues.take_next(edit self, words: Words, at: Int, budget: Budget) -> Found<Bool>? {
  if project_end_at(words, at) is some(end) and led_stretch_at(words, at, budget) is none {
    @runs_to_the_end = true
    return Found { value: true, end }
  }

  if words.phrase(at, "at the start|up front|upfront") is some(end) and words.at(end) != "of" {
    return Found { value: @begin(:during, :known(:project_month(1), :project_month(1))), end }
  }

  if waits.wait_at(words, at) is some(wait) {
    waited = Stretch.known(:project_month(1), :project_month(wait.value))
    return Found { value: @begin(:after, waited), end: wait.end }
  }

  if length_at(words, at) is some(length) {
    is_new = @length is none
    if is_new { @length = length.value }
    return Found { value: is_new, end: length.end }
  }

  (lead, stretch) = led_stretch_at(words, at, budget)
    else return Found { value: false, end: try unplaced_at(words, at) }

  // "Every third month" says how often, which no timing can hold.
  if lead == :every and stretch.value is :known(first, _) and not first.is_fixed() {
    return Found { value: false, end: stretch.end }
  }

  if lead == :every {
    if @repeat_at is none { @repeat_at = at }
    if @is_for_a_salary { return @take_repeat(words, at, stretch, budget) }
  }

  @take_stretch(words, at, lead, stretch, budget)
}

// A salary is earned by the month, so it's never paid in full each time that some months come
// round.
fn Clues.take_repeat(
  edit self,
  words: Words,
  at: Int,
  stretch: FoundStretch,
  budget: Budget,
) -> Found<Bool> {
  if @repeat is not none { return Found { value: false, end: stretch.end } }
  if stretch.value is :named(_, _) {
    named = dates.named_range(words, stretch) else stretch
    @repeat = named.value
    return Found { value: true, end: named.end }
  }

  // Whole years leave no gap between them.
  if stretch.value.size(budget.calendar()) < 12 { @repeat = stretch.value }
  last = dates.last_repeat(words, stretch, budget)
    else return @take_stretch(words, at, :during, stretch, budget)
  Found { value: @begin(:during, stretch.value) and @finish(last), end: last.end }
}

fn Clues.take_stretch(
  edit self,
  words: Words,
  at: Int,
  lead: Lead,
  stretch: FoundStretch,
  budget: Budget,
) -> Found<Bool> {
  if lead == :until { return Found { value: @finish(stretch), end: stretch.end } }

  is_new = @begin(lead, stretch.value)
  is_whole = if lead == :after { stretch.closes_its_month() } else { stretch.opens_its_month() }
  if is_new and not is_whole { @splits_a_month = true }
  if is_new and stretch.doubt is some(doubt) { @doubts.push(doubt) }
  if onward_at(words, stretch.end) is some(end) {
    if is_new { @runs_to_the_end = true }
    return Found { value: is_new, end }
  }

  joiners = if words.at(at) == "between" { "and" } else { "-" }
  if dates.last_fiscal_year(words, stretch, joiners, budget) is some(last) {
    return Found { value: is_new and @finish(last), end: last.end }
  }

  if words.phrase(stretch.end, joiners) is some(next)
      and dates.stretch_at(words, next, budget) is some(last) {
    return Found { value: is_new and @finish(last), end: last.end }
  }

  Found { value: is_new, end: stretch.end }
}

const date_leads = "starting|starts|beginning|begins|from|after|until|through|ending|ends|on|by"

// Where a time ends that can't be put in a month, such as "week 3", "15/3/28" or "from 3/28". Its
// numbers mustn't be taken for a quantity.
fn unplaced_at(words: Words, at: Int) -> Int? {
  if words.is_one_of(at, "week|quarter|semester|term") {
    number = try numbers.whole_at(words, at + 1)
    return if number.value <= 52 { number.end } else { none }
  }

  if waits.weeks_at(words, at) is some(end) { return end }
  if not is_numeral(words.at(at)) { return none }
  var end = at + 1
  while words.is_one_of(end, "/|-") and words.is_joined(end) and is_numeral(words.at(end + 1)) {
    end += 2
  }

  is_led = words.is_one_of(at - 1, date_leads)
    and not words.is_one_of(end, "- time|time|fte|effort|salary|of|%")
  if end > at + 3 or (end == at + 3 and is_led) { end } else { none }
}

fn Clues.begin(edit self, lead: Lead, stretch: Stretch) -> Bool {
  if @start is not none { return false }
  @start = (lead, stretch)
  true
}

fn Clues.finish(edit self, stretch: FoundStretch) -> Bool {
  if @end is not none { return false }
  @end = stretch.value
  if not stretch.closes_its_month() { @splits_a_month = true }
  if stretch.doubt is some(doubt) { @doubts.push(doubt) }
  true
}

// "Throughout", "for the whole grant" or "until the end of the project".
fn project_end_at(words: Words, at: Int) -> Int? {
  if words.phrase(at, whole_project) is some(end) { return end }
  next = words.past(try words.phrase(at, "for|over|to|until|through"), "the")
  if words.phrase(next, "whole|entire|full|end of the|end of|rest of the") is some(name_at) {
    return words.phrase(name_at, project_names)
  }

  end = try words.phrase(next, "end|project end")
  if words.at(end) == "of" { none } else { end }
}

// In "year 2 on $90,000" or "year 2 and after the review", the line doesn't run on.
fn onward_at(words: Words, at: Int) -> Int? {
  if words.phrase(at, onward) is some(end) { return end }
  end = try words.phrase(at, "on|forward|and on|and after|and later")
  if words.ends_phrase(end) { end } else { none }
}

// With no "for", "a year" says what the price is for.
fn length_at(words: Words, at: Int) -> Found<MonthCount>? {
  next = words.phrase(at, "for|over|lasting|ending after|ends after")
    else return dates.length_at(words, at)
  dates.any_length_at(words, next)
}

fn led_stretch_at(words: Words, at: Int, budget: Budget) -> (Lead, FoundStretch)? {
  // "For 2030 vials" gives a count, and not a year.
  if words.at(at) == "for" and words.at(at + 1).size == 4 and is_numeral(words.at(at + 1)) {
    return none
  }

  for lead in Lead.all {
    after_lead = words.phrase(at, lead.phrases) else continue
    next = if lead is :from | :after | :until {
      words.past(after_lead, "in|on|at|from")
    } else {
      after_lead
    }

    end_of = words.phrase(next, "the end of|end of")
    stretch_from = words.past(end_of else next, "the")
    found = dates.stretch_at(words, stretch_from, budget) else continue
    if end_of is not none and not found.value.is_one_month() {
      if lead == :from { return (:after, found) }
      if lead == :during { return (:at_end, found) }
    }

    // "From month 7 to 18" has an end of its own.
    return (
      if lead == :from and dates.is_range_at(words, stretch_from) { :during } else { lead },
      found,
    )
  }

  // With no word before it, "may", "summer" or "2030" is more likely to be something else.
  found = try dates.stretch_at(words, at, budget)
  is_range =
    words.is_one_of(found.end, "-|to|through|until") or onward_at(words, found.end) is not none
  is_unclear = found.end == at + 1 and (found.value is not :named(_, 1) or words.at(at) == "may")
  if is_unclear and not is_range { none } else { (:during, found) }
}

fn Clues.schedule(self, calendar: Calendar) -> Schedule {
  var doubts = @doubts
  lead = @start?.0
  start = if @start is some((_, stretch)) {
    settle(stretch, @earliest_start(calendar), edit doubts)
  } else {
    none
  }

  first = @first_month(start, calendar) else timing.whole_project.start
  last = if @end is some(stretch) {
    settle(stretch, first.month(calendar), edit doubts)?.1
  } else {
    none
  }

  has_clue = @start is not none or @end is not none or @length is not none or @runs_to_the_end
  found = @timing(first, start?.1, last)
  if @length is some(length) and found.span(calendar).size() != length {
    doubts.push("The dates don't make {length.with_noun("month")}, so I went by the dates.")
  }

  span = found.span(calendar)
  if @runs_to_the_end and span.to != calendar.project.span().to {
    doubts.push("It may run to the project's end, but I went by its own dates.")
  }

  // Neither "by year 2" nor "2 months in years 1-3" says which months.
  if start is some((from, to)) and from != to and last is none {
    is_whole = span.to == to.month(calendar) + 1
    if (lead == some(:by) and @length is none)
        or (lead == some(:during) and @length is not none and not is_whole) {
      doubts.push("It doesn't say just which months, so I took {span.text()}.")
    }
  }

  Schedule {
    timing: if has_clue { found } else { none },
    repeat_at: @repeat_at,
    is_repeated: lead == some(:every),
    is_each_summer: @repeat is some(repeat) and repeat.is_a_summer(),
    names_one_month: @start is some((:during | :by, :named(_, 1))) and found.end == :after(1),
    splits_a_month: @splits_a_month,
    doubts,
  }
}

// In "March to August 2029", March is the one in 2029.
fn Clues.earliest_start(self, calendar: Calendar) -> Int {
  if @end is some(:known(_, last)) and last.is_fixed() and @start?.0 != some(:every) {
    last.month(calendar) - 11
  } else {
    calendar.project.start
  }
}

// Gives a stretch's first and last months. One with no year is the next to come from `earliest`.
fn settle(stretch: Stretch, earliest: Int, edit doubts: List<Text>) -> (Point, Point)? {
  match stretch {
    :known(first, last) => (first, last)
    :named(name, size) => {
      first = months.next_named(name, earliest)
      doubts.push("No year is given, so I took {months.long_text(first)}, as a fixed date.")
      settle(try dates.calendar_months(first, size), earliest, edit doubts)
    }
  }
}

fn Clues.first_month(self, start: (Point, Point)?, calendar: Calendar) -> Point? {
  if start is some((first, last)) {
    return match (try @start).0 {
      :after => moved(last, 1, calendar)
      :at_end => last
      else => first
    }
  }

  // Six months that end in June begin in January.
  if @end is some(:known(_, last)) and @length is some(length) {
    moved(last, 1 - length, calendar)
  } else {
    none
  }
}

fn Clues.timing(self, first: Point, end_of_start: Point?, last: Point?) -> Timing {
  is_open = @runs_to_the_end or @start?.0 is some(:from | :after | :every)
  end: Ending = if last is some(point) {
    :through(point)
  } else if @length is some(length) and not @is_size_of_its_years(length) {
    :after(length)
  } else if end_of_start is some(point) and not is_open {
    if point == first { :after(1) } else { :through(point) }
  } else {
    :with_project
  }

  Timing { start: first, end }
}

// "Twelve months in year 3" is that year, even if it's short.
fn Clues.is_size_of_its_years(self, length: MonthCount) -> Bool {
  some((:during | :by, :known(:first_of(portion, _), _))) = @start else return false
  not @runs_to_the_end
    and portion == Portion { term: portion.term }
    and portion.term.full_size() == some(Int(length))
}
