// The fields for when a line begins and ends.
import ../rules/months { Month }
import ../rules/timing { Ending, MonthCount, Point, Project, Timing }
import ./month_field { MonthField }

table Tie       | label: Str {
  project_month | "In a project month"
  date          | "On a fixed date"
}

table EndKind   | label: Str {
  after         | "After some months"
  with_project  | "With the project"
  project_month | "In a project month"
  date          | "On a fixed date"
}

table kind_of(end: Ending) -> EndKind {
  :after(_)                   => :after
  :with_project               => :with_project
  :through(:project_month(_)) => :project_month
  :through(:date(_))          => :date
}

// Changing how an end is tied keeps it in the same month, or else the nearest that can be entered.
fn point_in(month: Int, tie: Tie, project: Project) -> Point {
  match tie {
    :project_month => :project_month((month - project.start + 1).clamp(1, timing.max_months))
    :date =>
      :date(month.clamp(months.month(months.first_year, 1), months.month(months.last_year, 12)))
  }
}

fn ending_as(kind: EndKind, when: Timing, project: Project) -> Ending {
  span = when.span(project)
  match kind {
    :after => :after(span.size().clamp(1, timing.max_months))
    :with_project => :with_project
    :project_month => :through(point_in(span.to - 1, :project_month, project))
    :date => :through(point_in(span.to - 1, :date, project))
  }
}

pub view TimingFields(edit when: Timing, project: Project) {
  live tie: Tie = if @when.start is :date(_) { :date } else { :project_month }

  <div class="field-row">
    <label>
      "Begins"
      <select
        value={@tie}
        on.change={@when.start = point_in(@when.start.month(project), value, project)}
      >
        for choice in Tie.all { <option value={choice.name}>{choice.label}</option> }
      </select>
    </label>
    <PointField label="First month" point={@when.start} on.change={@when.start = value}/>
  </div>
  <div class="field-row">
    <label>
      "Ends"
      <select value={kind_of(@when.end)} on.change={@when.end = ending_as(value, @when, project)}>
        for choice in EndKind.all { <option value={choice.name}>{choice.label}</option> }
      </select>
    </label>
    match @when.end {
      :after(count) => <CountField
        label="Number of months"
        count={count}
        on.change={@when.end = :after(value)}
      />
      :through(point) => <PointField
        label="Last month"
        point={point}
        on.change={@when.end = :through(value)}
      />
      :with_project => <span></span>
    }
  </div>
}

view PointField(label: Str, point: Point, on.change: Point) {
  match point {
    :project_month(number) => <CountField
      label={label}
      count={number}
      on.change={on.change(:project_month(value))}
    />
    :date(month) => <div class="field">
      <span>{label}</span>
      <MonthField label={label} month={month} on.change={on.change(:date(value))}/>
    </div>
  }
}

view CountField(label: Str, count: MonthCount, on.change: MonthCount) {
  var typed: MonthCount? = count

  <label>
    {label}
    <input
      inputmode="numeric"
      required
      value={edit @typed}
      on.input={if @typed is some(number) { on.change(number) }}
    />
  </label>
}
