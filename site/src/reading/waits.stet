// A wait from the project's start, as in "starting six months in", which isn't a length of time.
import ../rules/timing { MonthCount }
import ./dates
import ./numbers { Found }
import ./words { Words }

// After one of these, "six months after the start" is when a line stops.
const endings = "the|first|within|until|till|to|through|by|end|ends|ending|leaves|leaving|stops|"
  + "stopping|finishes|finishing"

// How many of the project's months pass before the line begins.
pub fn wait_at(words: Words, at: Int) -> Found<MonthCount>? {
  lead_end = words.past(at, "starting|starts|start|beginning|begins|from|effective")
  is_led = lead_end > at
  length_at = words.past(lead_end, if is_led { "after|in|at" } else { "after" })
  length = try dates.any_length_at(words, length_at)
  if not is_led and words.is_one_of(at - 1, endings) { return none }
  if from_the_start_at(words, length.end, is_led) is some(end) { return Found { ..length, end } }
  if length_at > lead_end { length } else { none }
}

// Where a wait in weeks ends. Costs go by whole months, so it can't be used.
pub fn weeks_at(words: Words, at: Int) -> Int? {
  end = try words.phrase(try numbers.number_at(words, at)?.end, "weeks|week|wks|wk")
  is_wait = words.is_one_of(at - 1, "after|every|starting|in")
    or words.is_one_of(end, "into|after|before|later|off")
    or (words.at(end) == "in" and words.ends_phrase(end + 1))
  if is_wait { end } else { none }
}

// "Into the project", "after the start" or just "in". With no word such as "starting" before it,
// "six months from the start" is the first six.
fn from_the_start_at(words: Words, at: Int, is_led: Bool) -> Int? {
  if words.at(at) == "into" { return words.phrase(at + 1, dates.the_project) }
  if words.at(at) == "in" and (words.ends_phrase(at + 1) or words.role(at + 1) == some(:price)) {
    return at + 1
  }

  next = try words.phrase(at, if is_led { "after|from" } else { "after" })
  start_at = words.past(words.past(words.past(next, "the"), dates.the_project), "' s|’ s")
  end = words.phrase(start_at, "start date|start|starts|beginning|begins")
    else return words.phrase(next, "award|the award")
  if words.at(end) == "of" { words.phrase(end + 1, dates.the_project) } else { end }
}
