// The project's dates and its total, which stay in sight on every screen.
import icons { Icon }
import ../desk
import ../rules/months { Month }
import ./month_field { MonthOptions, YearOptions }

pub view ProjectBar() {
  live project = desk.budget.project
  live precision = desk.budget.precision
  live project_total = desk.tables.by_project_year.total_row().total
  live fiscal_total = desk.tables.by_fiscal_year.total_row().total

  <section class="project-bar" aria-label="Project">
    <label class="title">
      "Project"
      <input
        placeholder="Untitled budget"
        value={desk.budget.title}
        on.change={desk.change(it => it.title = value.trim())}
      />
    </label>
    <StartField start={@project.start}/>
    <label class="length">
      "Months"
      <input
        inputmode="numeric"
        value={@project.months}
        on.change={desk.change(it => it.project.months = value)}
      />
    </label>
    <dl class="totals">
      <div><dt>"By project year"</dt><dd>{@precision.cost_text(@project_total)}</dd></div>
      <div class="equals" aria-hidden="true">
        if @project_total == @fiscal_total { "=" } else { "≠" }
      </div>
      <div><dt>"By fiscal year"</dt><dd>{@precision.cost_text(@fiscal_total)}</dd></div>
    </dl>
  </section>
}

// This doesn't use MonthField, since the claim can't tell the handlers that are passed to it apart.
view StartField(start: Month) {
  claim never uses Storage.set except [desk.move_start]

  (year, of_year) = (months.year_of(start), months.month_of_year(start))

  <div class="start" role="group" aria-labelledby="start-label">
    <span id="start-label">"Starts"</span>
    <div>
      <Step label="Start a month earlier" to={Month.of(start - 1)} icon={icons.chevron_left}/>
      <span class="month-field">
        <select
          aria-label="Start, month"
          value={of_year}
          on.change={desk.move_start(months.month(year, value))}
        >
          <MonthOptions/>
        </select>
        <select
          aria-label="Start, year"
          value={year}
          on.change={desk.move_start(months.month(value, of_year))}
        >
          <YearOptions/>
        </select>
      </span>
      <Step label="Start a month later" to={Month.of(start + 1)} icon={icons.chevron_right}/>
    </div>
  </div>
}

view Step(label: Str, to: Month?, icon: icons.Drawing) {
  <button
    class="icon"
    aria-label={label}
    disabled={to is none}
    on.click={if to is some(start) { desk.move_start(start) }}
  >
    <Icon name={icon}/>
  </button>
}
