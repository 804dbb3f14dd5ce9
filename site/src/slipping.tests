// Page tests for a start date that slips.
import test_tabs { BrowserTab, becomes_true, css }
import ./example
import ./files
import ./rules/money
import ./rules/months { month }
import ./rules/samples
import ./rules/timing { Ending, Point }
import ./visits {
  figures, go_to, open_at, open_confirmed, open_pasted, open_with, paste_lines, stored_budget,
  total, warnings,
}

with test_tabs

const slider = "Months from the planned start"
const unconfirmed = "Not confirmed, and so not counted: Technician, Publication fees."

test "a slip says what it costs, and why" {
  tab = open_at("Recut budget")
  tab.type(slider, "1")
  expect tab.texts(css(".slip .when")) == ["October 2027 1 month later"]

  // The PI has the same three summers. The postdoc trades a month at $5,166.67 for one at
  // $5,481.32, with 32% benefits.
  expect tab.texts(css(".slip .part")) == ["Postdoc +$415.33", "Overhead +$226.35"]
  expect tab.texts(css(".slip .change")) == ["+$641.68"] and total(tab) == "$689,374.88"
}

test "a line that begins on a fixed date gains the months that the project's end moves by" {
  tab = open_pasted("Postdoc, $60,000 a year from March 2028")
  expect tab.texts(css("#waiting .facts li"))[2] == "Begins on a fixed date"
  expect tab.texts(css("#waiting .cost")) == ["$156,381.27"]
  tab.click("Confirm Postdoc")
  go_to(tab, "Recut budget")
  tab.type("Start, month", "December")
  expect tab.texts(css(".slip .change")) == ["+$33,427.63"]
  expect tab.texts(css(".slip .part"))[0] == "Postdoc +$21,636.00"
  expect tab.texts(css(".slip .note")) == ["It has 33 months inside the project, where it had 30."]
}

test "a line that the start slips past the fixed end of is left out, out loud" {
  tab = open_confirmed("Reagents $12,000 through December 2027")
  expect total(tab) == "$18,540.00"
  tab.click(css(".trials button:nth-child(3)"))
  expect total(tab) == "$0.00" and tab.texts(css("[role=tab] .badge")) == ["1 left out"]
  expect warnings(tab) == ["Reagents: It would end before it begins. It's left out of both tables."]
}

test "each way to move the start changes nothing else that's saved, and Undo takes it back" {
  tab = open_at("Recut budget")
  slip = each(-1, 1, 2, 3, 5, 12)
  match slip {
    -1 => tab.click("Start a month earlier")
    1 => tab.click("Start a month later")
    2 => tab.type("Start, month", "November")
    3 => tab.click(css(".trials button:nth-child(2)"))
    5 => tab.type(slider, "5")
    else => tab.type("Start, year", "2028")
  }

  var expected = example.budget()
  expected.project.start += slip
  expect stored_budget(tab) == expected
  tab.click(each("Undo", "Back to the plan"))
  expect stored_budget(tab) == example.budget()
}

test "a likely delay shows its cost before it's tried" {
  tab = open_at("Recut budget")
  expect tab.texts(css(".trials button"))[0] == "1 month later +$641.68"
  tab.click(css(".trials button:first-child"))
  expect total(tab) == "$689,374.88" and tab.is_focused(slider)
}

test "a likely delay says what it would leave out, so that it doesn't pass for a saving" {
  tab = open_at("Recut budget")
  trials = tab.texts(css(".trials button"))
  expect trials[0] == "1 month later +$641.68"
  expect trials[1] == "3 months later −$46,074.92 $48,000.00 would be left out"

  // That's the spectrometer, and the undergrad's $7,200 with 8% benefits.
  expect trials[3] == "12 months later −$46,539.02 $55,776.00 would be left out"
}

test "a likely delay names a line that its fixed end would cut short" {
  tab = open_at("Lines")
  paste_lines(tab, "nurse $120,000 a year until December 2027")
  tab.click("Confirm Nurse")
  go_to(tab, "Recut budget")
  trials = tab.texts(css(".trials button"))
  expect trials[0] == "1 month later −$19,752.32 Nurse would be cut short"
  expect trials[2]
    == "6 months later −$125,725.84 $48,000.00 would be left out Nurse would be cut short"
}

test "however a line is timed, a delay that takes months from it says so" {
  start: Point = each(Point.project_month(1), Point.date(month(2027, 11)))
  end = each(
    Ending.with_project,
    Ending.after(5),
    Ending.through(:project_month(8)),
    Ending.through(:date(month(2028, 1))),
  )
  budget = samples.budget_of([samples.line("Lease", samples.equipment, 100, :monthly, start, end)])
  tab = open_with(files.write(budget))
  go_to(tab, "Recut budget")
  trial = ".trials button:nth-child({each(1..=4)})"
  (before, notes) = (cents_in(total(tab)), tab.texts(css("{trial} small")))
  tab.click(css(trial))

  // Its price never changes, so it only costs less if it has fewer months.
  if cents_in(total(tab)) < before { expect notes.size == 1 }
  if budget.lines[0].timing.anchoring() == :relative { expect notes.is_empty() }
}

// The sum of the amounts in some text, in cents.
fn cents_in(text: Str) -> Int {
  text.words()
    .list()
    .filter_map(word => word.strip_prefix("$")?.replace(",", "").replace(".", "").to_int())
    .sum()
}

fn warned_of(tab: BrowserTab) -> Int { cents_in(warnings(tab).join(" ")) }

test "beside each delay is just what trying it adds to the warnings" {
  tab = open_at("Lines")
  pasted = each(
    "nurse $50,000 a year from July 2027 to June 2028",  // Some is left out already.
    "freezer $60,000 in October 2030",  // A delay brings it in.
    "postdoc $60,000 a year for 4 years",  // It overruns the project, and at higher pay if later.
  )
  paste_lines(tab, pasted + "\nlaptop $900 in September 2027")

  // The laptop is left unconfirmed, so no warning counts it.
  tab.click(css("#waiting .line:nth-last-child(2) .primary"))
  go_to(tab, "Recut budget")

  trial = ".trials button:nth-child({each(1..=4)})"
  (before, note) = (warned_of(tab), tab.texts(css("{trial} .left-out")))
  tab.click(css(trial))
  more = warned_of(tab) - before
  wording = if before > 0 { "more would be left out" } else { "would be left out" }
  expect note == if more > 0 { ["{money.text(more)} {wording}"] } else { [] }
}

test "a fixed cost that the start slips past is left out, out loud, and comes back" {
  tab = open_at("Recut budget")
  expect warnings(tab) == [unconfirmed]
  tab.type(slider, "3")
  expect warnings(tab) == [
    "Spectrometer: $48,000.00 falls before the project starts, and is left out of both tables.",
    unconfirmed,
  ]
  expect figures(tab, "project_years", "Equipment").last() == "–"

  go_to(tab, "Lines")
  expect tab.count(css("#confirmed .problem")) == 1
  expect tab.texts(css("[role=tab] .badge")) == ["2 to confirm", "1 left out"]
  go_to(tab, "Recut budget")
  tab.click("Back to the plan")
  expect total(tab) == "$688,733.20" and warnings(tab) == [unconfirmed]
}

test "a new start can become the plan that later slips are measured from" {
  tab = open_at("Recut budget")
  tab.type("Start, year", "2030")
  expect tab.value(slider) == "36"
  tab.click("Make this the plan")
  expect tab.value(slider) == "0"
  tab.click("Start a month earlier")
  expect tab.texts(css(".slip .when")) == ["August 2030 1 month earlier"]
}

// Drags along the slider in even steps. Its ends are at 0 and 1.
fn drag_slider(tab: BrowserTab, from: F64, to: F64, steps: Int) {
  tab.resize(1280, 900)
  box = tab.bounding_box(css("#slip"))
  for step in 0..=steps {
    along = from + (to - from) * F64(step) / F64(steps)
    tab.point_at(css("#slip"), box.width * along, box.height / 2.0)
    if step == 0 { tab.pointer_down() }
  }

  tab.pointer_up()
}

test "dragging six months along the slider moves a budget with no lines by six months" {
  tab = open_at("Lines")
  tab.click("New")
  go_to(tab, "Recut budget")
  start = stored_budget(tab).project.start
  drag_slider(tab, 0.25, 0.5, 20)
  expect stored_budget(tab).project.start - start == 6
}

test "a drag ends in the month that's under the pointer, however many steps it takes" {
  set_time_limit(3m)
  var budget = example.budget()
  slip = each(0, 36, -30)
  budget.project.start += slip
  if slip == 0 and each(false, true) { budget.lines.clear() }
  tab = open_with(files.write(budget))
  go_to(tab, "Recut budget")

  // The slider reaches from six months early to eighteen late, or else as far as the start.
  (earliest, latest) = (min(slip, -6), max(slip, 18))
  drag_slider(tab, each(0.02, 0.98), 0.5, 8)
  expect stored_budget(tab).project.start == budget.planned_start + (earliest + latest) / 2

  // Once it's let go, it counts from the plan again.
  moved = stored_budget(tab)
  expect tab.value(slider) == "{moved.project.start - moved.planned_start}"
}

test "on the timeline a relative bar slides and a fixed one stays" {
  tab = open_at("Recut budget")
  tab.resize(1280, 900)
  (postdoc, summer) = (css(".line:nth-of-type(2) .relative"), css(".line:nth-of-type(3) .fixed"))
  (was_postdoc, was_summer) = (tab.bounding_box(postdoc), tab.bounding_box(summer))
  month = was_postdoc.width / 24.0
  expect (was_summer.x - was_postdoc.x - 9.0 * month).abs() < 1.0
  expect (was_summer.width - 3.0 * month).abs() < 1.0
  expect tab.count(css(".bar.stranded")) == 0

  tab.type(slider, "4")
  expect becomes_true(
    2s,
    () => (tab.bounding_box(postdoc).x - was_postdoc.x - 4.0 * month).abs() < 1.0,
  )
  expect tab.bounding_box(summer).x == was_summer.x
  expect tab.count(css(".bar.stranded")) == 1
}

test "a line that's been left behind can be moved from the timeline" {
  tab = open_at("Recut budget")
  tab.type(slider, "3")
  tab.click("Spectrometer: Nov 2027. Fixed date.")
  tab.type("Begins", "In a project month")
  tab.click("Save and confirm")
  expect tab.is_visible("Spectrometer: Dec 2027. Moves with the start.")
  expect figures(tab, "project_years", "Equipment").last() == "48,000.00"
}

test "the timeline's years and raises line up with its bars, and a ghost marks the plan" {
  tab = open_at("Recut budget")
  tab.resize(1280, 900)
  expect tab.count(css(".bar.ghost")) == 0
  planned = tab.bounding_box(css(".line:nth-of-type(2) .relative"))
  month = planned.width / 24.0
  for part in [css(".fiscal_years:nth-child(2)"), css(".raise:nth-child(2)")] {
    expect (tab.bounding_box(part).x - planned.x - 10.0 * month).abs() < 1.0
  }

  expect (tab.bounding_box(css(".project_years:nth-child(2)")).x - planned.x - 12.0 * month).abs()
    < 1.0
  tab.type(slider, "2")
  expect (tab.bounding_box(css(".line:nth-of-type(2) .ghost")).x - planned.x).abs() < 1.0
  expect tab.count(css(".line:nth-of-type(3) .ghost")) == 0
}

test "an unconfirmed line that falls outside the project is only listed as unconfirmed" {
  tab = open_at("Recut budget")
  tab.type(slider, "7")
  expect warnings(tab)[1..] == [unconfirmed]
}
