import ./months { month }

fn starting(start: Month) -> Calendar {
  Calendar { project: Project { start, months: 36 }, fiscal_year_start: 7 }
}

const on_time = starting(month(2027, 9))
const late = starting(month(2028, 1))

fn spans(start: Point, end: Ending) -> (Text, Text) {
  timing = Timing { start, end }
  (timing.span(on_time).text(), timing.span(late).text())
}

test "the second year follows the start" {
  expect spans(:project_month(13), :after(12)) == ("Sep 2028 – Aug 2029", "Jan – Dec 2029")
}

test "eighteen months from a date stay where they are" {
  expect spans(:date(month(2028, 3)), :after(18)) == ("Mar 2028 – Aug 2029", "Mar 2028 – Aug 2029")
}

test "a line with one fixed end stretches or shrinks" {
  expect spans(:date(month(2028, 3)), :with_project)
    == ("Mar 2028 – Aug 2030", "Mar 2028 – Dec 2030")
  expect spans(:project_month(1), :through(:date(month(2028, 6))))
    == ("Sep 2027 – Jun 2028", "Jan – Jun 2028")
}

test "a line has no months once the start slips past its last date" {
  timing = Timing { start: :project_month(1), end: :through(:date(month(2027, 11))) }
  expect timing.span(on_time).size() == 3
  expect timing.span(late).size() == 0
}
