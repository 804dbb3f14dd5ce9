// Page tests for pasting, confirming and correcting lines.
import test_tabs { css, open_tab }
import ./visits { figures, go_to, open_pasted, paste_lines, person_months, total }

with test_tabs

test "a reading shows its guesses, and counts once it's confirmed" {
  tab = open_tab("/")
  expect tab.texts(css("#waiting li:first-child mark"))
    == ["half a", "for eighteen months starting in March"]
  expect tab.texts(css("#waiting .line:first-child .facts li"))
    == ["0.5 × $52,000 a year", "Mar 2028 – Aug 2029, 18 months", "Fixed date"]
  expect tab.count(css("#waiting .doubt")) == 2 and total(tab) == "$688,733.20"

  // Four months of $26,000 a year, twelve of $26,780 and two of $27,583.40.
  expect tab.texts(css("#waiting .cost")) == ["$40,043.90", "$6,000.00"]
  tab.double_click("Confirm Technician")
  expect tab.texts(css("#waiting h2")) == ["1 reading to confirm"]
  expect tab.count(css(".doubt")) == 0

  // With 32% benefits and 54.5% overhead, that adds $81,665.53.
  expect total(tab) == "$770,398.73"
}

test "confirming in bulk passes over any line that has a guess or a gap" {
  tab = open_tab("/")
  paste_lines(
    tab,
    "- laptop $2,000 up front\n- reagents $500\n- a unicorn, $9 in year 1\n- fieldwork in year 2",
  )
  expect tab.value("Budget lines") == "" and tab.is_disabled("Read the lines")
  expect tab.texts(css("#waiting .problem")) == ["It needs a category.", "It needs a price."]
  expect tab.is_visible("Confirm Reagents") and not tab.is_visible("Confirm Unicorn")

  tab.click("Confirm the 2 with no guesses")
  expect tab.texts(css("#waiting h3")) == [
    "Technician Staff and postdocs",
    "Reagents Supplies",
    "Unicorn No category",
    "Fieldwork Travel",
  ]
  go_to(tab, "Recut budget")
  expect figures(tab, "project_years", "Other costs") == ["–", "–", "6,000.00", "6,000.00"]
  expect figures(tab, "project_years", "Supplies")[0] == "12,800.00"
}

test "a line that adds up others isn't confirmed in bulk" {
  tab = open_pasted("""
    conference $4,000 in year 1
    fieldwork $8,000 in year 1
    Total travel $12,000 in year 1
    Travel subtotal $12,000 in year 1
    Supplies $9,000 total in year 1
    """)
  tab.click("Confirm the 3 with no guesses")
  expect tab.texts(css("#waiting .doubt"))
    == List.filled(2, "It's called a total, so it may repeat other lines.")
  go_to(tab, "Recut budget")
  expect figures(tab, "project_years", "Travel").last() == "12,000.00"
  expect figures(tab, "project_years", "Supplies").last() == "9,000.00"
}

test "a line that a raise takes past a billion dollars has no amount, and can't be confirmed" {
  technicians = "1000 technicians at $1,000,000 a year"
  expect open_pasted("{technicians} in months 1-10").texts(css(".cost")) == ["$833,333,333.33"]
  tab = open_pasted("{technicians} in year 1")
  expect tab.count(css(".cost")) == 0 and not tab.is_visible("Confirm Technicians")
  expect tab.texts(css(".problem"))
    == ["Its price would pass a billion dollars, so check the quantity and the raises."]
}

test "pasted text waits while another screen is looked at" {
  tab = open_tab("/")
  tab.type("Budget lines", "laptop $2,000")
  go_to(tab, "Recut budget")
  go_to(tab, "Lines")
  expect tab.value("Budget lines") == "laptop $2,000"
}

test "a removed line leaves the total, and Undo brings it back" {
  tab = open_tab("/")
  tab.click("Remove Spectrometer")
  expect total(tab) == "$640,733.20"
  tab.click("Undo")
  expect total(tab) == "$688,733.20"
}

test "a fixed date can be tied to the project instead, and then moves with it" {
  tab = open_tab("/")
  tab.click("Edit Technician")
  tab.type("Begins", "In a project month")
  expect tab.value("First month") == "7"
  tab.type("Price in $", "48,000")
  expect tab.texts(css(".outcome")) == ["$36,963.60 before benefits and overhead."]
  tab.click("Save and confirm")

  tab.click("Start a month later")
  expect tab.texts(css("#confirmed .line:last-child .facts li"))
    == ["0.5 × $48,000 a year", "Apr 2028 – Sep 2029, 18 months", "Moves with the start"]
}

test "each way to end a line keeps its last month" {
  tab = open_tab("/")
  tab.click("Edit Technician")
  tab.type("Ends", "In a project month")
  expect tab.value("Last month") == "24"
  tab.type("Ends", "On a fixed date")
  expect tab.value("Last month, month") == "8" and tab.value("Last month, year") == "2029"
  tab.type("Last month, year", "2027")
  expect tab.is_visible("It would end before it begins.") and tab.is_disabled("Save and confirm")
  tab.type("Ends", "With the project")
  tab.type("Ends", "After some months")
  expect tab.value("Number of months") == "30"
}

test "a line that's entered by hand can't be saved until it's whole" {
  tab = open_tab("/")
  tab.click("Add a line by hand")
  tab.type("Name", "Boat hire")
  tab.type("Category", "Travel")
  expect tab.is_disabled("Save and confirm")
  tab.type("Price in $", "300")
  tab.type("How many", "lots")
  expect tab.is_disabled("Save and confirm")
  tab.type("How many", "2/3")
  tab.type("The price is for", "A month")
  tab.type("First month", "25")
  tab.click("Save and confirm")
  go_to(tab, "Recut budget")
  expect figures(tab, "project_years", "Travel")
    == ["4,800.00", "4,800.00", "7,200.00", "16,800.00"]
}

test "a month that's out of range isn't saved as the last good one" {
  tab = open_tab("/")
  tab.click("Edit Technician")
  tab.type("Number of months", each("500", "", "1.5"))
  tab.press("enter")
  expect tab.is_visible("Edit the reading") and total(tab) == "$688,733.20"
}

test "a correction that's abandoned changes nothing, and isn't there next time" {
  tab = open_tab("/")
  tab.click("Edit Postdoc")
  tab.type("Price in $", "1")
  if each(true, false) { tab.click("Cancel") } else { tab.press("escape") }
  expect total(tab) == "$688,733.20" and tab.is_disabled("Undo")
  tab.click("Edit Postdoc")
  expect tab.value("Price in $") == "62000.00"
}

test "a line that's being edited doesn't overwrite one that another tab has added" {
  (tab, other) = (open_tab("/"), open_tab("/"))
  tab.click("Edit Publication fees")
  other.click("Remove Publication fees")
  paste_lines(other, "microscope $250,000 in month 2")
  tab.click("Save and confirm")
  expect other.is_visible("Edit Microscope") and other.is_visible("Edit Publication fees")
}

test "the editor says so when another tab has changed its line" {
  warning = "Another tab has changed or removed this line, so saving adds it as a new one."
  (tab, other) = (open_tab("/"), open_tab("/"))
  tab.click("Edit Publication fees")
  other.click("Remove Postdoc")
  expect not tab.is_visible(warning)
  other.click("Confirm Publication fees")
  expect tab.is_visible(warning)
}

test "a second line with a subaward's name says that it shares the cap, and isn't confirmed in bulk" {
  tab = open_tab("/")
  paste_lines(tab, "Subaward to Coastal State, $10,000 in year 1\nlaptop $2,000 up front")
  expect tab.count(
    css(
      ".doubt",
      text: "Lines with this name share one overhead cap. Rename it if it should have its own.",
    )
  ) == 2
  expect tab.is_visible("Confirm the 2 with no guesses")
  tab.click("Confirm Subaward to Coastal State")

  // The subaward already passes its cap, so this adds no overhead.
  expect total(tab) == "$698,733.20"
}

test "several subawards on one line say that they have one cap, and aren't confirmed in bulk" {
  tab = open_tab("/")
  tab.click("Remove Subaward to Coastal State")
  paste_lines(tab, "2 subawards at $100,000 each in year 1\nlaptop $2,000 up front")
  expect tab.texts(css("#waiting .line:nth-child(3) .doubt"))
    == ["This line has one overhead cap for all 2. Give each a line if it should have its own."]
  expect tab.is_visible("Confirm the 2 with no guesses")
}

test "a line that waits for some months moves with the start" {
  tab = open_tab("/")
  paste_lines(tab, "Postdoc, $60,000 a year, starting six months after the start")
  tab.click("Confirm the 2 with no guesses")
  (facts, cost) =
    (css("#confirmed .line:last-child .facts li"), css("#confirmed .line:last-child .cost"))
  expect tab.texts(facts)[1..] == ["Mar 2028 – Aug 2030, 30 months", "Moves with the start"]
  expect tab.texts(cost) == ["$156,381.27"]
  tab.type("Start, month", "November")
  expect tab.texts(facts)[1] == "May 2028 – Oct 2030, 30 months"
  expect tab.texts(cost) == ["$157,308.54"]
}

// Each has the amount on its reading, and whether it has no guess.
const everyday_lines: List<(Text, Text, Bool)> = [
  ("Tuition $14,000 a year, rising 5% annually", "$42,000.00", false),
  ("Postdoc $60,000 a year, 3% annual raise", "$186,381.27", false),
  ("Postdoc $60,000 a year, fringe 30%", "$186,381.27", false),
  ("half a technician for eighteen months starting three months in", "$39,715.00", false),
  ("Postdoc, $60,000 a year, year 2 onward", "$126,081.27", true),
  ("Microscope, $250,000, in the first quarter of year 1", "$250,000.00", true),
  ("Microscope, $250,000, in the second half of year 1", "$250,000.00", true),
  ("one and a half technicians at $50,000 a year", "$232,976.59", true),
  ("two and a half technicians at $50,000 a year", "$388,294.31", true),
  ("Postdoc, $80,000 a year including benefits", "$248,508.36", false),
  ("Postdoc, $60,000 a year, all but the first year", "$60,300.00", false),
  ("Undergrad 10 hrs/week for 30 weeks at $15/hr, year 1", "$4,500.00", true),
  ("2 undergrads, 400 hours each at $15/hr in year 1", "$12,000.00", true),
  ("Postdoc, $60,000 a year, starting 3/1/28", "$156,381.27", true),
  ("Lab manager 25% FTE $70,000/yr", "$54,361.20", true),
  ("Co-PI at 10% of $150k a year", "$46,595.32", true),
  ("a postdoc at $62k/yr, years 1-2", "$126,489.30", true),
  ("conference trips, 2 at $2,400 each per year", "$14,400.00", true),
]

test "everyday lines show their amounts, and only those with no guess are confirmed in bulk" {
  tab = open_tab("/")
  tab.click("Remove Technician")
  tab.click("Confirm Publication fees")
  paste_lines(tab, everyday_lines.map(line => line.0).join("\n"))
  expect tab.texts(css("#waiting .cost")) == everyday_lines.map(line => line.1)
  expect tab.texts(css("#waiting .role-unused"))
    == ["rising 5% annually", "3% annual raise", "fringe 30%", "including benefits", "all but"]

  tab.click("Confirm the 12 with no guesses")
  expect tab.texts(css("#waiting q"))
    == everyday_lines.filter(line => not line.2).map(line => line.0)
}

test "a line that could mean two amounts shows the likelier, and waits with a guess" {
  tab = open_pasted("""
    PI, 50% effort each summer 2028-2030 at $300,000 a year
    Co-PI, 25% effort, $108,000/yr (9 month)
    Postdoc, $60,000 a year in FY 2029-2030
    Fieldwork, one month a year, $6,000 per year
    Grad student, $2,800 a month each summer
    laptop $900 up front
    """)
  tab.click("Confirm the 2 with no guesses")
  expect tab.texts(css("#waiting .cost"))
    == ["$157,635.90", "$83,454.30", "$63,654.00", "$18,000.00"]
  expect tab.count(css("#waiting .doubt")) == 4
  expect tab.texts(css("#waiting .role-unused")) == ["one month a year"]
  go_to(tab, "Recut budget")
  expect figures(tab, "project_years", "Students").last() == "26,482.84"
  expect person_months(tab, "project_years").last() == "9.00"
}
