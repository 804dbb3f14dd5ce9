// The recut budget.
import ../rules/periods { Cut }
import ./explainer { Explainer }
import ./year_table { YearTable }

var shows_lines = false

pub view BudgetScreen() {
  <div class="stack">
    <div class="row table-tools">
      <label class="end">
        <input type="checkbox" role="switch" checked={edit @shows_lines}/>
        "Show each line"
      </label>
    </div>
    <div class="beside">
      <div class="stack">
        for cut in Cut.all { <YearTable cut={cut} shows_lines={@shows_lines}/> }
      </div>
      <Explainer/>
    </div>
  </div>
}
