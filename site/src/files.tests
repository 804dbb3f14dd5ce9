import ./example
import ./rules/samples { Sketch }

test "a budget reads back as it was written" {
  expect read(write(example.budget())) == example.budget()
}

test "a drawn budget reads back as it was written" (sketch: Sketch) {
  expect read(write(sketch.budget())) == sketch.budget()
}

test "text that breaks a limit, or repeats an id, isn't a budget" {
  text = write(example.budget())
  (sound, damaged) = each(
    (`"months":36`, `"months":0`),
    (`"price":900.00`, `"price":-900.00`),
    (`"quantity":"0.5"`, `"quantity":"1/0"`),
    (`"id":2,`, `"id":1,`),
  )
  expect text.contains(sound) and read(text.replace(sound, damaged)) is none
}

expect read(each("", `{}`, "[1]")) is none
