import ../rules/ledger
import ./pasting { doubts, is_clear, office, pasted, reading, unused }

const ninths = "I took the salary as for nine months, so a month's pay is a ninth of it."

test "each way to call a salary nine-month gives ninths, and never says when the line runs" {
  salary = each(
    each("nine-month", "9-month", "9 month", "academic-year", "9-month academic-year")
      + " salary $117,000",
    "on a 9-month institutional base salary of $117,000",
    "academic-year (9-month) salary $117k a year",
    "salary $117,000 (9-month)",
    "$117,000 nine-month salary",
    "$117,000 per academic year",
    "9-month appointment, $117,000",
  )
  text = each("PI, 2 summer months, {salary}", "PI, {salary}, 2 summer months")
  expect reading(text)
    == "2 summer months at a nine-month salary of $117,000 | Sep 2027 – Aug 2030 | $81,970.67"
  expect is_clear(text) and pasted(text).name == "PI"
}

test "a twelve-month salary is in twelfths, even in the summer" {
  text = "PI, 2 summer months, {each("twelve-month", "12-month")} salary $120,000"
  expect reading(text) == "2 summer months at $120,000 a year | Sep 2027 – Aug 2030 | $63,054.36"
  expect is_clear(text)
}

test "with neither, it's a guess at nine for summer or academic effort, and otherwise twelve" {
  (effort, is_nine) = each(
    ("1 summer month", true),
    ("a month of summer salary", true),
    ("1 academic month", true),
    ("1 calendar month", false),
    ("1 person-month", false),
    ("10% effort", false),
  )
  line = pasted("PI, {effort} at $108,000 a year")
  expect (line.appointment == :nine_months) == is_nine
  expect line.doubts == if is_nine { [ninths] } else { [] }
}

test "usual pay is for twelve months, whatever the effort or the words" {
  expect reading("technician, 2 summer months").starts_with("2 summer months at $52,000 a year")
  expect reading("technician, 9-month salary").starts_with("$52,000 a year | Sep 2027 – Aug 2030")
  expect unused("technician, 9-month salary") == ["9-month"]
}

test "a share of a nine-month salary is the same as so many academic months" {
  text = each(
    "Co-PI, 25% effort, 9-month salary $108,000 in year 1",
    "Co-PI, 25% of a nine-month salary of $108,000 in year 1",
    "Co-PI, 2.25 academic months, academic-year salary $108,000 in year 1",
    "Co-PI, 2.25 months of academic-year salary $108,000 in year 1",
  )
  expect reading(text).ends_with("Sep 2027 – Aug 2028 | $27,000.00") and is_clear(text)
}

test "effort is each person's" {
  text = "2 co-PIs, 1 summer month each at $108,000 a year in year 1"
  expect reading(text).starts_with("2 × 1 summer month at")
    and reading(text).ends_with("$24,480.00")
  expect doubts(text) == [ninths]
  expect not is_clear("Co-PIs, 1 summer month each, nine-month salary $108,000")
}

test "a monthly price is a month's pay" {
  text = "Grad student, 3 summer months at $2,800/month in year 1"
  expect reading(text).ends_with("$8,568.00") and is_clear(text)
  expect reading("Grad student, 9-month stipend $2,800/month in year 1").ends_with("$25,200.00")
}

test "months that describe something else are still how long it lasts" {
  text = each("12-month postdoc at $60,000 a year", "12-month software license $1,200")
  expect reading(text).contains("Sep 2027 – Aug 2028")
  expect doubts(text) == ["I took “12-month” as when the line runs."]
}

test "months that may describe the job or its pay are a guess" {
  expect not is_clear("Postdoc, {each("12-month appointment", "12-month")}, $60,000 a year")
  expect not is_clear("PI, 2 summer months, 9-month salary $117,000 (12-month)")
}

fn as_appointment(words: Str) -> Text {
  "I took “{words}” as what the salary is for, and not as when the line runs."
}

test "“9 month” after the name or the yearly price is the appointment, as a guess" {
  (text, words) = each(
    ("Co-PI, 25% effort, $108,000/yr (9 month)", "9 month"),
    ("Co-PI 9-month, $108,000 a year, 25% effort", "9-month"),
  )
  expect reading(text)
    == "0.25 × a nine-month salary of $108,000 | Sep 2027 – Aug 2030 | $83,454.30"
  expect ledger.outlays_of(pasted(text), office).sum(outlay => outlay.person_months) == 675
  expect doubts(text) == [as_appointment(words)] and pasted(text).name == "Co-PI"
}

test "so is “12 month”" {
  text = "PI, 10% effort, $150,000/yr (12 month)"
  expect reading(text).ends_with("$46,595.32") and doubts(text) == [as_appointment("12 month")]
}

test "a bare “9 months” there is a length, as a guess, and “for 9 months” is no guess" {
  (bare, led) = ("Postdoc, $60,000/yr, 9 months", "Postdoc for 9 months at $60,000 a year")
  expect reading(each(bare, led)).ends_with("Sep 2027 – May 2028 | $45,000.00")
  expect doubts(bare) == ["I took “9 months” as when the line runs."] and is_clear(led)
}

// A # is the months, and a ~ is what comes before them.
const placings: List<Text> = [
  "Co-PI~#, 25% effort, $108,000 a year",
  "Co-PI~# 25% effort $108,000 a year",
  "Co-PI~# half-time at $108k/yr",
  "Co-PI~# at $108,000 a year",
  "Co-PI, 25% effort, $108,000/yr~#",
  "Co-PI, 25% effort, $108,000/yr~#, years 1-3",
  "Co-PI, $108,000 per year~# starting in month 1",
  "Co-PI, $108,000 a year, 25% effort~#",
  "Co-PI, 1 summer month, $108,000/yr~#",
  "Grad student~#, $2,800 a month",
  "Dr. Chen, 25% effort, $108,000/yr~#",
]

test "however nine or twelve months stand beside a salary, they never end it in silence" {
  (number, appointment) =
    each((each("9", "nine"), Appointment.nine_months), (each("12", "twelve"), :twelve_months))
  unit = each("-month", " month", " months")
  placing = placings[each(0..placings.size)]
  text = if each(true, false) {
    placing.replace("~#", " ({number}{unit})")
  } else {
    placing.replace("~#", "{each(" ", ", ", " - ")}{number}{unit}")
  }

  line = pasted(text)
  if unit == " months" {
    expect line.doubts.any(doubt => doubt.contains("“{number}{unit}”"))
    expect line.appointment == pasted(placing.replace("~#", "")).appointment
  } else {
    expect line.timing.span(office.calendar()) == office.project.span()
    expect line.appointment == appointment and line.doubts.has(as_appointment(number + unit))
  }
}

test "months that can't be an appointment are a length, and no guess" {
  text = each(
    "Postdoc for about 12 months at $60,000 a year",
    "Postdoc, $5,000 a month, 12 months",
    "12 months, postdoc at $60,000 a year",
    "Postdoc, $60,000 a year, 1 year",
    "Undergrad 12 month, $5,000 total",
    "Software license $1,200/yr (12 month)",
  )
  expect reading(text).contains("| Sep 2027 – Aug 2028 |") and is_clear(text)
}

test "what can't be put beside months of effort is unused, and changes nothing" {
  extra = each("half-time", "10% effort", "2 academic months", "every July")
  text = "PI, 1 summer month, {extra}, nine-month salary $117,000"
  expect reading(text) == reading("PI, 1 summer month, nine-month salary $117,000")
  expect unused(text) == [extra]
}

expect unused("PI, 2 summer months, $26,000 {each("total", "once a year")}") == ["2 summer months"]

expect doubts("PI, 6 person-months over three years at $120,000 a year")
  == ["I took the effort as for each year, and not for all this time."]

expect pasted(
  each(
    "Undergrad, 40 hours a month each summer at $15/hr",
    "Trip $900 in the third month each year",
  )
).effort is none

test "hours, days and sums are no salary" {
  text = each(
    "Undergrad, $18/hr, 400 hours a year",
    "Undergrad, 400 hours a year at $18",
    "Undergrad, 40 hours a month at $18 an hour",
    "Undergrad, 10 hrs/week at $18/hr",
    "Nurse, 20 days a year at $400/day",
    "Student, $9,000 per semester",
    "half a technician, totaling $30,000 a year",
  )
  expect pasted(text).appointment == :no_salary
}

expect pasted(
  each("2 nurses at $80,000 a year per person", "2 students at $30,000 per student per year")
).appointment == :twelve_months
