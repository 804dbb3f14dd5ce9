// When a budget line runs. Each of its ends is tied either to the project or to the calendar, and
// that alone decides what a new start date does to it.
import ./months { Month, MonthOfYear, Span }
import ./terms { Portion }

pub const max_months = 120

pub type MonthCount = Int where 1 <= it <= max_months, "Enter from 1 to 120 months."

pub data Project { start: Month, months: MonthCount }

pub fn Project.span(self) -> Span { Span { from: @start, to: @start + @months } }

// All that a line's months can depend on.
pub data Calendar { project: Project, fiscal_year_start: MonthOfYear }

pub type Shift = Int where -max_months <= it <= max_months

// One month. The project's first is `:project_month(1)`, and the one after the final year is
// `:last_of` that year, with a shift of 1.
pub type Point =
  | project_month(MonthCount)
  | date(Month)
  | first_of(portion: Portion, shift: Shift)
  | last_of(portion: Portion, shift: Shift)

pub fn Point.month(self, calendar: Calendar) -> Int {
  match self {
    :project_month(number) => calendar.project.start + number - 1
    :date(month) => month
    :first_of(portion, shift) => portion.span(calendar).from + shift
    :last_of(portion, shift) => portion.span(calendar).to - 1 + shift
  }
}

// Whether it's tied to the calendar, and not to the project.
pub fn Point.is_fixed(self) -> Bool {
  match self {
    :project_month(_) => false
    :date(_) => true
    :first_of(portion, _) | :last_of(portion, _) => portion.term is :fiscal_year(_)
  }
}

// The same month, or else the nearest that can be entered, as a project month and as a date.
pub fn nearest_project_month(month: Int, project: Project) -> MonthCount {
  (month - project.start + 1).clamp(1, max_months)
}

pub fn nearest_date(month: Int) -> Month {
  month.clamp(months.month(months.first_year, 1), months.month(months.last_year, 12))
}

pub fn Point.pinned(self, calendar: Calendar) -> Point {
  month = @month(calendar)
  if @is_fixed() {
    :date(nearest_date(month))
  } else {
    :project_month(nearest_project_month(month, calendar.project))
  }
}

pub type Ending = after(MonthCount) | through(Point) | with_project

pub data Timing { start: Point, end: Ending }

pub const whole_project = Timing { start: :project_month(1), end: :with_project }

// The span is empty if the line would end before it begins.
pub fn Timing.span(self, calendar: Calendar) -> Span {
  spec project = calendar.project

  // The other claims about a line's months rest on these.
  claim if @start is :project_month(number) { result.from - project.start + 1 == number }
  claim if @end is :through(:project_month(number)) { result.to - project.start == number }
  claim if @end is :after(count) { result.to - result.from == count }
  claim if @end is :with_project { result.to - project.start == project.months }

  from = @start.month(calendar)
  to = match @end {
    :after(count) => from + count
    :through(point) => point.month(calendar) + 1
    :with_project => calendar.project.span().to
  }

  Span { from, to }
}

// The months that it has now, as if they'd been set by hand, so that they follow no term.
pub fn Timing.pinned(self, calendar: Calendar) -> Timing {
  Timing {
    start: @start.pinned(calendar),
    end: if @end is :through(point) { :through(point.pinned(calendar)) } else { @end },
  }
}

// What a new start date does to a line.
pub type Anchoring = relative | fixed | fixed_start | fixed_end

pub fn Timing.anchoring(self) -> Anchoring {
  is_end_fixed = match @end {
    :after(_) => @start.is_fixed()
    :through(point) => point.is_fixed()
    :with_project => false
  }

  anchoring_of(@start.is_fixed(), is_end_fixed)
}

table anchoring_of(is_start_fixed: Bool, is_end_fixed: Bool) -> Anchoring {
  true  | true  => :fixed
  true  | false => :fixed_start
  false | true  => :fixed_end
  false | false => :relative
}

// Moving the start date moves a relative line by just as much, and leaves a fixed date in place.
pub proof fn a_slip_moves_only_what_is_relative(timing: Timing, before: Calendar, after: Calendar) {
  require before.project.months == after.project.months
  require before.fiscal_year_start == after.fiscal_year_start

  spec slip = after.project.start - before.project.start
  spec was = timing.span(before)
  spec now = timing.span(after)
  claim match timing.anchoring() {
    :relative => now.from == was.from + slip and now.to == was.to + slip
    :fixed => now == was
    :fixed_start => now.from == was.from and now.to == was.to + slip
    :fixed_end => now.from == was.from + slip and now.to == was.to
  }
}

// A date that someone wrote down is the date that's used, whenever the project starts.
pub proof fn a_written_date_is_kept(timing: Timing, calendar: Calendar) {
  claim if timing.start is :date(first) { timing.span(calendar).from == first }
  claim if timing.end is :through(:date(last)) { timing.span(calendar).to == last + 1 }
}
