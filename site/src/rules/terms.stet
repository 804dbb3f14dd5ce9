// Times such as "year 3", "the last six months" and "FY29", whose months depend on how long the
// project lasts, or on when the fiscal year begins.
import ./months { Span }
import ./timing { Calendar, MonthCount }

pub type YearCount = Int where 1 <= it <= timing.max_months / 12
pub type FiscalYear = Int where months.first_year <= it <= months.last_year

pub type Term =
  | years(first: YearCount, last: YearCount)
  | last_years(YearCount)
  | last_months(MonthCount)
  | project
  | fiscal_year(FiscalYear)

// The project's last year may be short. One that it doesn't reach is twelve months.
pub fn Term.span(self, calendar: Calendar) -> Span {
  project = calendar.project.span()
  year_count = (calendar.project.months + 11) / 12
  match self {
    :years(first, last) => Span {
      from: project.from + 12 * (first - 1),
      to: if last == year_count { project.to } else { project.from + 12 * last },
    }
    :last_years(count) => Span { ..project, from: project.from + 12 * max(year_count - count, 0) }
    :last_months(count) => Span { ..project, from: max(project.to - count, project.from) }
    :project => project
    :fiscal_year(year) => {
      from = months.next_named(calendar.fiscal_year_start, year * 12 - 11)
      Span { from, to: from + 12 }
    }
  }
}

// How many months some project years have, when none of them is short.
pub fn Term.full_size(self) -> Int? {
  match self {
    :years(first, last) => 12 * (last - first + 1)
    :last_years(count) => 12 * count
    else => none
  }
}

pub type Twelfths = Int where 0 <= it <= 12

// All of a term, or a part of it. Its second half is from six twelfths to twelve.
pub data Portion { term: Term, from: Twelfths = 0, to: Twelfths = 12 }

// A part has every month that it touches, so even one of a short year has some.
pub fn Portion.span(self, calendar: Calendar) -> Span {
  whole = @term.span(calendar)
  Span {
    from: whole.from + whole.size() * @from / 12,
    to: whole.from + (whole.size() * @to + 11) / 12,
  }
}
