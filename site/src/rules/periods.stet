// The two ways to cut a project into years.
import ./budget { Budget }
import ./months { MonthOfYear, Span }
import ./timing { Project }

pub table Cut   | label: Str {
  project_years | "By project year"
  fiscal_years  | "By fiscal year"
}

// The first month of the first year, which for a fiscal year may be before the project starts.
pub fn Cut.origin(self, budget: Budget) -> Int {
  claim budget.project.start - 12 < result <= budget.project.start
  claim match self {
    :project_years => result == budget.project.start
    :fiscal_years => months.month_of_year(result) == budget.fiscal_year_start
  }

  match self {
    :project_years => budget.project.start
    :fiscal_years => months.next_named(budget.fiscal_year_start, budget.project.start - 11)
  }
}

pub fn Cut.year_count(self, budget: Budget) -> Int {
  (budget.project.span().to - @origin(budget) + 11) / 12
}

// The months that one of the years shares with the project.
pub fn Cut.year_span(self, budget: Budget, index: Int) -> Span {
  from = @origin(budget) + 12 * index
  Span { from, to: from + 12 }.overlap(budget.project.span())
}

pub data Period { key name: Text, span: Span }

// The periods cover the project with no gap or overlap. A new one begins whenever that month of the
// year comes round, and at no other time.
pub spec fn are_years_from(first: MonthOfYear, periods: [Period], project: Project) -> Bool {
  periods.first()?.span.from == some(Int(project.start))
    and periods.last()?.span.to == some(project.start + project.months)
    and every at, period in periods {
      period.span.from < period.span.to
        and (at == 0
          or (period.span.from == periods[at - 1].span.to and period.span.from % 12 + 1 == first))
        and every month in period.span.from + 1..period.span.to { month % 12 + 1 != first }
    }
}

pub spec fn Cut.first_month(self, budget: Budget) -> MonthOfYear {
  match self {
    :project_years => budget.project.start % 12 + 1
    :fiscal_years => budget.fiscal_year_start
  }
}

pub fn Cut.periods(self, budget: Budget) -> List<Period> {
  claim are_years_from(@first_month(budget), result, budget.project)
  claim result.size == @year_count(budget)
  claim every index in 0..result.size { result[index].span == @year_span(budget, index) }

  List.filled_by(@year_count(budget), index => Period {
    name: @year_name(budget, index),
    span: @year_span(budget, index),
  })
}

// A fiscal year is named for the calendar year that it ends in.
fn Cut.year_name(self, budget: Budget, index: Int) -> Text {
  match self {
    :project_years => "Year {index + 1}"
    :fiscal_years => "FY {months.year_of(@origin(budget) + 12 * index + 11)}"
  }
}

pub fn whole_project(budget: Budget) -> Period {
  Period { name: "Total", span: budget.project.span() }
}
