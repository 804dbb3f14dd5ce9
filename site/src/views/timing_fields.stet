// The fields for when a line begins and ends.
import ../rules/timing { Calendar, Ending, MonthCount, Point, Timing }
import ./month_field { MonthField }

table Tie       | label: Str {
  project_month | "In a project month"
  date          | "On a fixed date"
}

table EndKind   | label: Str {
  after         | "After some months"
  with_project  | "With the project"
  project_month | "In a project month"
  date          | "On a fixed date"
}

fn kind_of(end: Ending) -> EndKind {
  match end {
    :after(_) => :after
    :with_project => :with_project
    :through(point) => if point.is_fixed() { :date } else { :project_month }
  }
}

// Changing how an end is tied keeps it in the same month, or else the nearest that can be entered.
fn point_in(month: Int, tie: Tie, calendar: Calendar) -> Point {
  match tie {
    :project_month => :project_month(timing.nearest_project_month(month, calendar.project))
    :date => :date(timing.nearest_date(month))
  }
}

fn ending_as(kind: EndKind, when: Timing, calendar: Calendar) -> Ending {
  span = when.span(calendar)
  match kind {
    :after => :after(span.size().clamp(1, timing.max_months))
    :with_project => :with_project
    :project_month => :through(point_in(span.to - 1, :project_month, calendar))
    :date => :through(point_in(span.to - 1, :date, calendar))
  }
}

pub view TimingFields(edit when: Timing, calendar: Calendar) {
  live tie: Tie = if @when.start.is_fixed() { :date } else { :project_month }

  // Once either end is set by hand, both stay as the fields show them.
  fn set_start(start: Point) { @when = Timing { ..@when.pinned(calendar), start } }
  fn set_end(end: Ending) { @when = Timing { ..@when.pinned(calendar), end } }

  <div class="field-row">
    <label>
      "Begins"
      <select
        value={@tie}
        on.change={set_start(point_in(@when.start.month(calendar), value, calendar))}
      >
        for choice in Tie.all { <option value={choice.name}>{choice.label}</option> }
      </select>
    </label>
    <PointField
      label="First month"
      point={@when.start}
      calendar={calendar}
      on.change={set_start(value)}
    />
  </div>
  <div class="field-row">
    <label>
      "Ends"
      <select value={kind_of(@when.end)} on.change={set_end(ending_as(value, @when, calendar))}>
        for choice in EndKind.all { <option value={choice.name}>{choice.label}</option> }
      </select>
    </label>
    match @when.end {
      :after(count) => <CountField
        label="Number of months"
        count={count}
        on.change={set_end(:after(value))}
      />
      :through(point) => <PointField
        label="Last month"
        point={point}
        calendar={calendar}
        on.change={set_end(:through(value))}
      />
      :with_project => <span></span>
    }
  </div>
  if @when != @when.pinned(calendar) {
    <small class="muted">
      "These months follow the pasted words if the length or the fiscal year changes, unless you set them here."
    </small>
  }
}

view PointField(label: Str, point: Point, calendar: Calendar, on.change: Point) {
  month = point.month(calendar)

  if point.is_fixed() {
    <div class="field">
      <span>{label}</span>
      <MonthField
        label={label}
        month={timing.nearest_date(month)}
        on.change={on.change(:date(value))}
      />
    </div>
  } else {
    <CountField
      label={label}
      count={timing.nearest_project_month(month, calendar.project)}
      on.change={on.change(:project_month(value))}
    />
  }
}

view CountField(label: Str, count: MonthCount, on.change: MonthCount) {
  var typed: MonthCount? = count

  <label>
    {label}
    <input
      inputmode="numeric"
      required
      value={edit @typed}
      on.input={if @typed is some(number) { on.change(number) }}
    />
  </label>
}
