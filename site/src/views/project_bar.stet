// The project's dates and its total, which stay in sight on every screen.
import icons { Icon }
import ../desk
import ../rules/money
import ../rules/months { Month }
import ./month_field { MonthField }

pub view ProjectBar() {
  live project = desk.budget.project
  live project_total = desk.tables.by_project_year.total_row().total
  live fiscal_total = desk.tables.by_fiscal_year.total_row().total

  <section class="project-bar" aria-label="Project">
    <label class="title">
      "Project"
      <input
        placeholder="Untitled budget"
        value={desk.budget.title}
        on.change={desk.change(it => it.title = value.trim())}
      />
    </label>
    <div class="start" role="group" aria-labelledby="start-label">
      <span id="start-label">"Starts"</span>
      <div>
        <Step label="Start a month earlier" to={Month.of(@project.start - 1)}>
          <Icon name={icons.chevron_left}/>
        </Step>
        <MonthField label="Start" month={@project.start} on.change={desk.move_start(value)}/>
        <Step label="Start a month later" to={Month.of(@project.start + 1)}>
          <Icon name={icons.chevron_right}/>
        </Step>
      </div>
    </div>
    <label class="length">
      "Months"
      <input
        inputmode="numeric"
        value={@project.months}
        on.change={desk.change(it => it.project.months = value)}
      />
    </label>
    <dl class="totals">
      <div><dt>"By project year"</dt><dd>{money.text(@project_total)}</dd></div>
      <div class="equals" aria-hidden="true">
        if @project_total == @fiscal_total { "=" } else { "≠" }
      </div>
      <div><dt>"By fiscal year"</dt><dd>{money.text(@fiscal_total)}</dd></div>
    </dl>
  </section>
}

view Step(label: Str, to: Month?, children: view()) {
  <button
    class="icon"
    aria-label={label}
    disabled={to is none}
    on.click={if to is some(start) { desk.move_start(start) }}
  >
    children()
  </button>
}
