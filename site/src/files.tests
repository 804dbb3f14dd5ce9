import ./example
import ./releases { Release }
import ./rules/samples { Sketch }

test "a budget reads back as it was written" {
  expect read(write(example.budget())) == example.budget()
}

test "a drawn budget reads back as it was written" (sketch: Sketch) {
  expect read(write(sketch.budget())) == sketch.budget()
}

test "text that breaks a limit, or repeats an id, isn't a budget" {
  text = write(example.budget())
  (sound, damaged) = each(
    (`"months":36`, `"months":0`),
    (`"price":900.00`, `"price":-900.00`),
    (`"quantity":"0.5"`, `"quantity":"1/0"`),
    (`"id":2,`, `"id":1,`),
  )
  expect text.contains(sound) and read(text.replace(sound, damaged)) is none
}

expect read(each("", `{}`, "[1]")) is none

test "a budget from before there were person-months has its pay marked, and its hours left out" {
  budget = read(Release.third.saved()) else panic("it's a budget")
  expect budget.categories == example.budget().categories
  expect budget.lines.filter(line => budget.is_pay(line)).map(line => line.name)
    == ["PI", "Postdoc", "Technician", "Grad student", "Co-PI", "Professor"]
  expect budget.lines.all(line => line.effort is none and line.appointment != :nine_months)
}

test "marks that were set by hand are kept" {
  var budget = example.budget()
  budget.categories[0].is_pay = false
  budget.categories[4].is_pay = true
  budget.lines[1].appointment = :no_salary
  budget.lines[2].appointment = :twelve_months
  expect read(write(budget)) == budget
}
