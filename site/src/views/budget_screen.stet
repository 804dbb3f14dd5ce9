// The recut budget.
import icons { Icon }
import ../desk
import ../downloads
import ../rules/periods { Cut }
import ../rules/tables { Unit }
import ../writing/gaps { gaps_in }
import ./explainer { Explainer }
import ./slip_panel { SlipPanel }
import ./timeline { Timeline }
import ./year_table { YearTable }

var shows_lines = false

pub view BudgetScreen() {
  <div class="stack">
    <div class="beside"><Timeline/><SlipPanel/></div>
    <Gaps/>
    <div class="row table-tools">
      <label>
        <input type="checkbox" role="switch" checked={edit @shows_lines}/>
        "Show each line"
      </label>
      <button class="end" on.click={Window.print()}><Icon name={icons.printer}/>"Print"</button>
      <button on.click={downloads.tables()}><Icon name={icons.download}/>"Download as CSV"</button>
    </div>
    <p class="tap-hint muted">"Tap any figure to see its working."</p>
    <div class="beside tables">
      <div class="stack">
        for unit in Unit.all {
          for cut in Cut.all {
            <YearTable cut={cut} unit={unit} shows_lines={@shows_lines}/>
          }
        }
      </div>
      <Explainer/>
    </div>
  </div>
}

pub view Gaps() {
  live gaps = gaps_in(desk.budget)

  if not @gaps.is_empty() {
    <ul class="gaps" aria-label="Left out">
      for at, gap in @gaps key at { <li><Icon name={icons.triangle_alert}/>{gap}</li> }
    </ul>
  }
}
