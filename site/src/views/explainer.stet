// The panel beside the tables, which explains the figure that was last picked.
import icons { Icon }
import ../desk
import ../rules/periods { Cut }
import ../rules/tables { Heading, Unit }
import ../writing/explanation { Part, explain }
import ../writing/labels

// A cell of one of the tables. `year` is none for the column of totals.
pub data Cell { cut: Cut, heading: Heading, year: Int? }

var last_picked: Cell? = none

// A change to the budget can take a picked cell's row or column away.
pub live picked: Cell? = if @last_picked is some(cell) and exists(cell) { cell } else { none }

pub fn pick(cell: Cell) { @last_picked = cell }

fn exists(cell: Cell) -> Bool {
  table = desk.tables.by(cell.cut)
  table.rows_in(cell.heading.unit()).any(row => row.heading == cell.heading)
    and (cell.year else 0) < table.periods.size
}

pub view Explainer() {
  live cell = @picked else Cell { cut: :project_years, heading: :total, year: none }
  live period = if @cell.year is some(year) {
    desk.tables.by(@cell.cut).periods[year]
  } else {
    periods.whole_project(desk.budget)
  }

  live found = explain(@cell.heading, @period.span, desk.tables.charges, desk.budget)

  <aside class="panel explainer" class.is-open={@picked is not none} aria-label="Explanation">
    <header aria-live="polite">
      <p class="period">{labels.period_text(@period, desk.budget)}</p>
      <h2>{@found.title}</h2>
      <p class="amount">{labels.amount_text(@found.amount, @found.unit, desk.budget.precision)}</p>
    </header>
    if @picked is not none {
      <button
        class="ghost icon small close"
        aria-label="Close the explanation"
        on.click={@last_picked = none}
      >
        <Icon name={icons.x}/>
      </button>
    }
    <p class="summary">{@found.summary}</p>
    <Parts parts={@found.parts} unit={@found.unit}/>
    if @picked is none {
      <p class="hint">
        <Icon name={icons.mouse_pointer_click}/>"Pick any figure in the tables to see its working."
      </p>
    }
  </aside>
}

pub view Parts(parts: List<Part>, unit: Unit = :dollars, is_signed: Bool = false) {
  <ul class="parts">
    for at, part in parts key at {
      amount = if is_signed {
        desk.budget.precision.signed_text(part.amount)
      } else {
        labels.amount_text(part.amount, unit, desk.budget.precision)
      }
      <li>
        <div class="part"><span>{part.label}</span>" "<b>{amount}</b></div>
        for index, note in part.notes key index { <p class="note">{note}</p> }
      </li>
    }
  </ul>
}
