// When a budget line runs. Each of its ends is tied either to the project or to the calendar, and
// that alone decides what a new start date does to it.
import ./months { Month, Span }

pub const max_months = 120

pub type MonthCount = Int where 1 <= it <= max_months, "Enter from 1 to 120 months."

pub data Project { start: Month, months: MonthCount }

pub fn Project.span(self) -> Span { Span { from: @start, to: @start + @months } }

// One month. The project's first is `:project_month(1)`.
pub type Point = project_month(MonthCount) | date(Month)

pub fn Point.month(self, project: Project) -> Int {
  match self {
    :project_month(number) => project.start + number - 1
    :date(month) => month
  }
}

pub type Ending = after(MonthCount) | through(Point) | with_project

pub data Timing { start: Point, end: Ending }

pub const whole_project = Timing { start: :project_month(1), end: :with_project }

// The span is empty if the line would end before it begins.
pub fn Timing.span(self, project: Project) -> Span {
  // The other claims about a line's months rest on these.
  claim if @start is :project_month(number) { result.from - project.start + 1 == number }
  claim if @end is :through(:project_month(number)) { result.to - project.start == number }
  claim if @end is :after(count) { result.to - result.from == count }
  claim if @end is :with_project { result.to - project.start == project.months }

  from = @start.month(project)
  to = match @end {
    :after(count) => from + count
    :through(point) => point.month(project) + 1
    :with_project => project.span().to
  }

  Span { from, to }
}

// What a new start date does to a line.
pub type Anchoring = relative | fixed | fixed_start | fixed_end

pub fn Timing.anchoring(self) -> Anchoring { anchoring_of(@start, @end) }

table anchoring_of(start: Point, end: Ending) -> Anchoring {
  :date(_) | :after(_) or :through(:date(_)) => :fixed
  :date(_) | _                               => :fixed_start
  _        | :through(:date(_))              => :fixed_end
  _        | _                               => :relative
}

// Moving the start date moves a relative line by just as much, and leaves a fixed date in place.
pub proof fn a_slip_moves_only_what_is_relative(timing: Timing, before: Project, after: Project) {
  require before.months == after.months

  spec slip = after.start - before.start
  spec was = timing.span(before)
  spec now = timing.span(after)
  claim match timing.anchoring() {
    :relative => now.from == was.from + slip and now.to == was.to + slip
    :fixed => now == was
    :fixed_start => now.from == was.from and now.to == was.to + slip
    :fixed_end => now.from == was.from + slip and now.to == was.to
  }
}

// A date that someone wrote down is the date that's used, whenever the project starts.
pub proof fn a_written_date_is_kept(timing: Timing, project: Project) {
  claim if timing.start is :date(first) { timing.span(project).from == first }
  claim if timing.end is :through(:date(last)) { timing.span(project).to == last + 1 }
}
