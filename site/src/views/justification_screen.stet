// The written justification, a period at a time.
import icons { Icon }
import widgets/toasts
import ../desk
import ../downloads
import ../rules/periods { Period }
import ../writing/justification
import ../writing/labels
import ./budget_screen { Gaps }
import ./explainer { Parts }

action copy_text(period: Period) {
  skip if running

  if await Clipboard.write(justification.as_text([period], desk.tables, desk.budget)) {
    toasts.show("Copied.", kind: :success)
  } else {
    toasts.show("This browser wouldn't copy it. Download it instead.", kind: :error)
  }
}

pub view JustificationScreen() {
  var chosen = ""
  live all = justification.all_periods(desk.budget)
  live period =
    @all.first_where(period => period.name == @chosen) else periods.whole_project(desk.budget)
  live sections = justification.sections(@period, desk.tables, desk.budget)

  <div class="stack justification">
    <div class="row tools">
      <select aria-label="Period" value={@period.name} on.change={@chosen = value}>
        for choice in @all {
          <option value={choice.name}>{labels.period_text(choice, desk.budget)}</option>
        }
      </select>
      <button class="end" on.click={copy_text(@period)}>
        <Icon name={icons.clipboard}/>"Copy"
      </button>
      <button on.click={Window.print()}><Icon name={icons.printer}/>"Print"</button>
      <button on.click={downloads.whole_justification()}>
        <Icon name={icons.download}/>"Download every period"
      </button>
    </div>
    <Gaps/>
    <article class="panel">
      <p class="muted">"Budget justification · {labels.period_text(@period, desk.budget)}"</p>
      <h2>{labels.title(desk.budget)}</h2>
      <p class="introduction">{justification.introduction(desk.budget)}</p>
      if @sections.is_empty() { <p class="empty">"Nothing is charged in these months."</p> }
      for at, section in @sections key at {
        <section>
          <h3>
            <span>{section.title}</span>" "
            <span>{labels.amount_text(section.amount, section.unit, desk.budget.precision)}</span>
          </h3>
          <p>{section.summary}</p>
          <Parts parts={section.parts} unit={section.unit}/>
        </section>
      }
    </article>
  </div>
}
