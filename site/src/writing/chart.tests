import ../rules/months { month }
import ../rules/samples { budget_of, equipment, line }

fn texts(spans: [Span]) -> List<Text> { spans.map(span => span.text()) }

test "a cost that's paid once a year has a bar for each payment" {
  service = line("Service", equipment, 500, :repeated, :date(month(2027, 10)))
  expect texts(bars(service, budget_of([]))) == ["Oct 2027", "Oct 2028"]
}

test "a bar can stick out at both ends, and the chart follows it for a year" {
  lease = line("Lease", equipment, 1, :monthly, :date(month(2025, 1)), :after(60))
  budget = budget_of([lease])
  expect texts(outside(bars(lease, budget)[0], budget.project.span()))
    == ["Jan 2025 – Aug 2027", "Sep – Dec 2029"]
  expect window(budget).text() == "Sep 2026 – Feb 2030"
}

test "a yearly raise is marked each year" {
  budget = budget_of([])
  expect raise_markers(budget, window(budget))
    == [2028, 2029].map(year => Marker { month: month(year, 7), text: "+10%" })
}

test "a raise is only marked after the month that pay is quoted as of" {
  (quoted, years) = each((month(2028, 6), 2), (month(2028, 7), 1), (month(2029, 7), 0))
  budget = Budget { ..budget_of([]), pay_quoted_as_of: quoted }
  expect raise_markers(budget, window(budget)).map(marker => marker.month)
    == List.filled_by(years, at => month(2030 - years + at, 7))
}
