// Page tests for effort that's kept as months in a season.
import test_tabs { BrowserTab, css }
import ./visits {
  enter, figures, go_to, open_confirmed, open_empty, open_pasted, paste_lines, person_months, total,
  warnings,
}

with test_tabs

const two_summer_months = "PI, 2 summer months, nine-month salary $117,000"

fn pay(tab: BrowserTab, table: Str = "project_years") -> List<Text> {
  figures(tab, table, "Senior personnel")
}

fn unfit(months: Str) -> Text {
  "{months} person-months of its effort won't fit in its summer months, and won't be charged."
}

test "summer months of a nine-month salary are paid every summer" {
  tab = open_confirmed(two_summer_months)
  expect pay(tab) == ["26,520.00", "27,315.60", "28,135.07", "81,970.67"]
  expect pay(tab, "fiscal_years")[..4] == ["8,666.67", "26,780.00", "27,583.40", "18,940.60"]
  expect total(tab) == "$162,105.20"

  enter(tab, "Months", "30")
  expect pay(tab) == ["26,520.00", "27,315.60", "–", "53,835.60"] and warnings(tab) == []
}

test "months of effort follow a change of length, whichever they were pasted at" {
  tab = open_empty()
  enter(tab, "Months", each("36", "30"))
  paste_lines(tab, "PI, 2 calendar months in year 3 at $120,000 a year")
  tab.click("Confirm PI")
  go_to(tab, "Recut budget")
  for (length, cost) in [("30", "21,218.00"), ("36", "21,324.09")] {
    enter(tab, "Months", length)
    expect pay(tab) == ["–", "–", cost, cost]
  }
}

test "effort that doesn't fit isn't charged, and the page and its exports say how much" {
  tab = open_confirmed("PI, 2 summer months in year 3, nine-month salary $117,000")
  expect pay(tab).last() == "28,135.07" and warnings(tab) == []
  (length, cost, lost) = each(("34", "13,791.70", "1.00"), ("30", "–", "2.00"))
  enter(tab, "Months", length)
  expect pay(tab).last() == cost and warnings(tab) == ["PI: {unfit(lost)}"]
  expect tab.texts(css("[role=tab] .badge")) == ["1 left out"]

  tab.click("Download as CSV")
  go_to(tab, "Justification")
  tab.click("Download every period")
  expect tab.downloads().count(file => file.text().contains("PI: {unfit(lost)}")) == 2
}

test "effort that doesn't fit counts as a guess while the line waits" {
  tab = open_pasted("PI, 4 summer months in year 1, nine-month salary $117,000")
  paste_lines(tab, "Co-" + two_summer_months + "\nlaptop $900 up front")
  tab.click("Confirm the 2 with no guesses")
  expect tab.texts(css("#waiting .cost")) == ["$39,780.00"]
  expect tab.texts(css("#waiting .problem")) == [unfit("1.00")]
}

test "a summer with a date stays where it is when the start moves" {
  tab = open_confirmed("PI, 1 summer month in summer 2028, nine-month salary $117,000")
  expect pay(tab) == ["13,260.00", "–", "–", "13,260.00"]
  expect pay(tab, "fiscal_years") == ["4,333.33", "8,926.67", "–", "–", "13,260.00"]
  tab.click("Start a month earlier")
  expect pay(tab) == ["8,796.67", "4,463.33", "–", "13,260.00"]
  expect pay(tab, "fiscal_years") == ["4,333.33", "8,926.67", "–", "–", "13,260.00"]
}

test "a likely delay names a line that it would squeeze" {
  tab = open_confirmed("PI, 2 summer months in months 10-12, nine-month salary $117,000")

  // July to September still has two summer months, and June to August comes round again.
  expect tab.texts(css(".trials button")) == [
    "1 month later +$514.18",
    "3 months later −$52,445.95 PI would be squeezed",
    "6 months later −$52,445.95 PI would be squeezed",
    "12 months later +$1,573.38",
  ]

  tab.click(css(".trials button:nth-child(2)"))
  expect tab.texts(css(".slip .note"))
    == ["It has 0.00 summer months of effort, where it had 2.00."]
}

test "a delay that takes the summer from a short last year isn't passed off as a saving" {
  tab = open_confirmed(two_summer_months)
  enter(tab, "Months", "30")
  tab.type("Start, year", "2028")
  tab.type("Start, month", "March")
  tab.click("Make this the plan")
  expect pay(tab).last() == "81,970.67"
  expect tab.texts(css(".trials small")) == ["PI would have fewer months in season"]
}

test "a share of a nine-month salary that's all in the summer is owned up to" {
  expect warnings(open_confirmed("PI, 50% effort in summer 2028, nine-month salary $117,000")) == [
    "PI: It's a share of a nine-month salary, and has no academic months, so nothing is charged.",
  ]
}

fn working(tab: BrowserTab, figure: Str) -> List<Text> {
  tab.click(figure)
  tab.texts(css(".explainer .note"))
}

test "the working gives the effort and a month's pay" {
  expect working(open_confirmed(two_summer_months), "Senior personnel, Year 1: $26,520.00") == [
    "The effort is 2 summer months a year.",
    "Jun 2028: $8,666.67, for 2/3 summer months at $13,000 a month, a ninth of $117,000.",
    "Jul – Aug 2028: $17,853.33, for 1 1/3 summer months at $13,390 a month, a ninth of $120,510.",
    "Raises on the quoted $117,000 account for $520.00 of this.",
  ]
}

test "so does that of a share of a nine-month salary" {
  tab = open_confirmed("Co-PI, 25% effort, 9-month salary $108,000 in year 1")
  expect working(tab, "Senior personnel, FY 2028: $27,000.00") == [
    "Sep 2027 – May 2028: $27,000.00, for 2.25 academic months at $12,000 a month, a ninth of $108,000.",
  ]
}

test "the timeline has a bar for each run of months that are paid" {
  tab = open_confirmed(two_summer_months)
  tab.type("Start, month", "August")
  tab.click("Make this the plan")
  bars = List.filled_by(
    4,
    at => tab.attribute(css(".bar.relative:nth-child({at + 1})"), "data-tip") else "",
  )
  expect bars == ["Aug 2027", "Jun – Aug 2028", "Jun – Aug 2029", "Jun – Jul 2030"]
  expect tab.count(css(".bar.relative")) == 4
  expect tab.is_visible(
    "PI: Aug 2027 – Jul 2030, 36 months, paid in summer months. Moves with the start."
  )
}

fn open_editor(text: Str) -> BrowserTab {
  tab = open_pasted(text)
  tab.click(css("#waiting button", text: "Edit"))
  tab
}

test "Edit sets the appointment, the season and the effort, in place of a share" {
  tab = open_editor("PI, 1/6 time at $117,000 a year in year 1")
  tab.type("Season", "Summer months")
  expect tab.value("How many") == "1" and tab.value("Effort") == "2"
  tab.type("Appointment", "Nine-month salary")
  expect tab.texts(css(".outcome")) == ["$26,520.00 before benefits and overhead."]

  tab.type("Effort", each("", "0", "some"))
  expect tab.is_disabled("Save and confirm")
  tab.type("Effort", "3.5")
  expect tab.texts(css(".preview .problem")) == [unfit("0.50")]
  tab.type("Effort", "1")
  tab.click("Save and confirm")
  expect tab.texts(css("#confirmed .facts li"))[0]
    == "1 summer month at a nine-month salary of $117,000"
  expect tab.texts(css("#confirmed .cost")) == ["$13,260.00"]
}

test "months go back to a share that costs the same" {
  tab = open_editor("Co-PI, 2.25 academic months, academic-year salary $108,000 in year 1")
  tab.type("Season", "None, it's a share")
  expect tab.value("How many") == "0.25"
  expect tab.texts(css(".outcome")) == ["$27,000.00 before benefits and overhead."]
}

fn saved_cost(tab: BrowserTab) -> List<Text> {
  tab.click("Save and confirm")
  tab.texts(css("#confirmed .cost"))
}

test "a share of a short line is that share of the line's own months" {
  (text, season, months, cost) = each(
    ("half a technician for six months at $52,000 a year", "Calendar months", "3", "$13,000.00"),
    ("Co-PI, 25% effort, 9-month salary $108,000, fall 2027", "Academic months", "1", "$12,000.00"),
  )
  tab = open_editor(text)
  tab.type("Season", season)
  expect tab.value("Effort") == months and tab.value("How many") == "1"
  expect saved_cost(tab) == [cost]
}

test "a short line keeps its pay when its season is taken away" {
  tab = open_editor("Grad student, 3 summer months at $2,800/month in summer 2028")
  tab.type("Season", "None, it's a share")
  expect tab.value("How many") == "1" and saved_cost(tab) == ["$8,568.00"]
  go_to(tab, "Recut budget")
  expect person_months(tab, "project_years").last() == "3.00"
}

test "taking a season away and putting it back loses nobody's pay" {
  (months, cost) = each((6, "$60,300.00"), (9, "$90,450.00"))
  tab = open_editor("2 postdocs, {months} months a year at $60,000 a year in year 1")
  tab.type("Season", "None, it's a share")
  tab.type("Season", "Calendar months")
  expect saved_cost(tab) == [cost]
}

test "a share of a nine-month salary only moves into the summer if that's asked for twice" {
  tab = open_editor("Co-PI, 25% effort, 9-month salary $108,000")
  tab.type("Season", "Calendar months")
  expect tab.value("Season") == "academic" and tab.value("Effort") == "2.25"
  expect tab.texts(css("#effort-hint"))[0].contains("so it became academic months")
  expect tab.texts(css(".outcome")) == ["$83,454.30 before benefits and overhead."]

  tab.type("Season", "Calendar months")
  expect tab.value("Season") == "calendar" and saved_cost(tab) == ["$83,871.57"]
}

test "a whole person has all the calendar months, but summer months have to be entered" {
  tab = open_editor("2 postdocs at $60,000 a year in year 1")
  (season, months) = each(("Calendar months", "12"), ("Summer months", ""))
  tab.type("Season", season)
  expect tab.value("How many") == "2" and tab.value("Effort") == months
}

test "a share of a nine-month salary in a summer is that share of its months" {
  tab = open_editor("PI, 50% effort in summer 2028, nine-month salary $117,000")
  tab.type("Season", "Summer months")
  expect tab.value("Effort") == "1.5" and saved_cost(tab) == ["$19,890.00"]
}

test "months that were chosen stay when the category is then changed" {
  tab = open_editor("half a technician for eighteen months at $52,000 a year")
  tab.type("Season", "Calendar months")
  tab.type("Category", "Other costs")
  expect tab.value("Effort") == "6" and saved_cost(tab) == ["$39,000.00"]
}

test "a sum has no effort, and nor has what isn't for people" {
  expect not open_editor("reagents $900/month").is_visible("Appointment")
  tab = open_editor(two_summer_months)
  tab.type("The price is for", "In total, spread evenly")
  expect not tab.is_visible("Season")
  tab.click("Save and confirm")
  expect tab.texts(css("#confirmed .facts li"))[0] == "$117,000 in total"
}
