// The two ways to cut a project into years.
import ./budget { Budget }
import ./months { MonthOfYear, Span }
import ./terms { FiscalYear, Term, YearCount }
import ./timing { Project }

pub table Cut   | label: Str {
  project_years | "By project year"
  fiscal_years  | "By fiscal year"
}

// The first month of the first year, which for a fiscal year may be before the project starts.
pub fn Cut.origin(self, budget: Budget) -> Int {
  claim budget.project.start - 12 < result <= budget.project.start
  claim match self {
    :project_years => result == budget.project.start
    :fiscal_years => months.month_of_year(result) == budget.fiscal_year_start
  }

  match self {
    :project_years => budget.project.start
    :fiscal_years => months.next_named(budget.fiscal_year_start, budget.project.start - 11)
  }
}

pub fn Cut.year_count(self, budget: Budget) -> Int {
  (budget.project.span().to - @origin(budget) + 11) / 12
}

// The months that one of the years shares with the project.
pub fn Cut.year_span(self, budget: Budget, index: Int) -> Span {
  from = @origin(budget) + 12 * index
  Span { from, to: from + 12 }.overlap(budget.project.span())
}

pub data Period { key name: Text, span: Span }

// The periods cover the project with no gap or overlap. A new one begins whenever that month of the
// year comes round, and at no other time.
pub spec fn are_years_from(first: MonthOfYear, periods: [Period], project: Project) -> Bool {
  periods.first()?.span.from == some(Int(project.start))
    and periods.last()?.span.to == some(project.start + project.months)
    and every at, period in periods {
      period.span.from < period.span.to
        and (at == 0
          or (period.span.from == periods[at - 1].span.to and period.span.from % 12 + 1 == first))
        and every month in period.span.from + 1..period.span.to { month % 12 + 1 != first }
    }
}

pub spec fn Cut.first_month(self, budget: Budget) -> MonthOfYear {
  match self {
    :project_years => budget.project.start % 12 + 1
    :fiscal_years => budget.fiscal_year_start
  }
}

pub fn Cut.periods(self, budget: Budget) -> List<Period> {
  claim are_years_from(@first_month(budget), result, budget.project)
  claim result.size == @year_count(budget)
  claim every index in 0..result.size { result[index].span == @year_span(budget, index) }

  List.filled_by(@year_count(budget), index => Period {
    name: @year_name(budget, index),
    span: @year_span(budget, index),
  })
}

// A fiscal year is named for the calendar year that it ends in.
fn Cut.year_name(self, budget: Budget, index: Int) -> Text {
  match self {
    :project_years => "Year {index + 1}"
    :fiscal_years => "FY {months.year_of(@origin(budget) + 12 * index + 11)}"
  }
}

pub fn whole_project(budget: Budget) -> Period {
  Period { name: "Total", span: budget.project.span() }
}

// "Year 3" is the table's Year 3, and "the final year" is its last. A year that it hasn't got is
// twelve months, all after the project's end.
pub proof fn a_project_year_is_its_column(number: YearCount, budget: Budget) {
  spec count = Cut.project_years.year_count(budget)
  spec year = Term.years(number, number).span(budget.calendar())
  claim if number <= count {
    year == Cut.project_years.year_span(budget, number - 1)
  } else {
    year.to - year.from == 12 and year.from >= budget.project.start + budget.project.months
  }

  claim Term.last_years(1).span(budget.calendar()) == Cut.project_years.year_span(budget, count - 1)
}

// "FY29" is the twelve months from the fiscal year's first that end in 2029.
pub proof fn a_fiscal_year_is_named_for_its_end(year: FiscalYear, budget: Budget) {
  spec span = Term.fiscal_year(year).span(budget.calendar())
  claim span.from % 12 + 1 == budget.fiscal_year_start and span.to == span.from + 12
  claim (span.to - 1) / 12 == year
}
