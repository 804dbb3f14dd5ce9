// The dialog for correcting a reading, or entering a line by hand.
import widgets/dialog
import ../desk
import ../rules/budget { Line }
import ../rules/costing { Basis }
import ../rules/edits
import ../rules/ledger
import ../rules/money { Dollars }
import ../rules/quantity { Quantity }
import ../rules/seasons { Effort, Season }
import ../writing/gaps
import ../writing/readings
import ./effort_fields { EffortFields }
import ./line_card { Anchor, Quote }
import ./timing_fields { TimingFields }

var editing: Line? = none

pub fn correct(line: Line) { @editing = line }

pub fn add_by_hand() { @editing = Line { id: edits.no_id, name: "" } }

// A click outside doesn't close it, since that would lose what's been typed.
pub view LineEditor() {
  if @editing is some(line) {
    <dialog.AlertDialog
      class="line-editor"
      aria-labelledby="editor-title"
      on.close={@editing = none}
    >
      <LineForm key={line.id} original={line}/>
    </dialog.AlertDialog>
  }
}

table basis_choice(basis: Basis) -> Str {
  :yearly   => "A year, paid monthly"
  :monthly  => "A month"
  :total    => "In total, spread evenly"
  :repeated => "Once a year, in full"
}

view LineForm(original: Line) {
  var name = original.name
  var chosen_payee = original.chosen_payee
  var category_id = original.category_id
  var how_many: Quantity? = original.quantity
  var price: Dollars? = original.price
  var basis = original.basis
  var appointment = original.appointment
  var season: Season? = original.effort?.season
  var effort_months: Quantity? = original.effort?.months
  var when = original.timing

  // Outside the categories for people, the fields are only there if they already bear on the cost.
  live shows_effort = @basis.is_paid_monthly()
    and (original.effort is not none
      or @season is not none
      or original.appointment == :nine_months
      or desk.budget.categories.any(it => @category_id == it.id and it.is_for_people()))
  live lacks_effort = @shows_effort and @season is not none and @effort_months is none

  live line = Line {
    ..original,
    name: @name.trim(),
    chosen_payee: @chosen_payee,
    category_id: @category_id,
    quantity: @how_many else quantity.one,
    price: @price,
    basis: @basis,
    appointment: if @shows_effort { @appointment } else { original.appointment },
    effort: if @shows_effort and @season is some(chosen) and @effort_months is some(months) {
      Effort { season: chosen, months }
    } else {
      none
    },
    timing: @when,
  }

  live is_complete = not @name.is_blank()
    and @how_many is not none
    and not @lacks_effort
    and edits.obstacle(@line, desk.budget) is none

  fn save() {
    (shown, finished) = (copy original, copy @line)
    desk.change(it => edits.save_line(edit it, shown, finished))
    @editing = none
  }

  <form on.submit={save()}>
    <h2 id="editor-title">
      if original.id == edits.no_id { "Add a line" } else { "Edit the reading" }
    </h2>
    if not original.quote.is_empty() { <Quote line={original}/> }
    <div class="field-row">
      <label>"Name" <input required value={edit @name}/></label>
      <label>
        "Category"
        <select required value={edit @category_id}>
          <option value="">"Choose one"</option>
          for category in desk.budget.categories {
            <option value="{category.id}">{category.name}</option>
          }
        </select>
      </label>
    </div>
    if desk.budget.is_capped(@line) {
      <PayeeField chosen={edit @chosen_payee} line={@line} original={original}/>
    }
    <div class="field-row">
      <div class="field-row">
        <label>
          "How many" <input required placeholder="2, 0.5 or 1/3" value={edit @how_many}/>
        </label>
        <label>"Price in $" <input required inputmode="decimal" value={edit @price}/></label>
      </div>
      <label>
        "The price is for"
        <select value={edit @basis}>
          for choice in Basis.all {
            <option value={choice.name}>{basis_choice(choice)}</option>
          }
        </select>
      </label>
    </div>
    if @shows_effort {
      <EffortFields
        appointment={edit @appointment}
        season={edit @season}
        months={edit @effort_months}
        how_many={edit @how_many}
        span={@when.span(desk.budget.calendar())}
      />
    }
    // The fields start over if another tab changes the months that they stand for.
    <TimingFields key={desk.budget.calendar()} when={edit @when} calendar={desk.budget.calendar()}/>
    <Preview line={@line} has_quantity={@how_many is not none} lacks_effort={@lacks_effort}/>
    if original.id != edits.no_id and not desk.budget.lines.has(original) {
      <p class="alert warning" role="alert">
        "Another tab has changed or removed this line, so saving adds it as a new one."
      </p>
    }
    <footer>
      <button type="button" on.click={@editing = none}>"Cancel"</button>
      <button class="primary" disabled={not @is_complete}>"Save and confirm"</button>
    </footer>
  </form>
}

view PayeeField(edit chosen: Text?, line: Line, original: Line) {
  live unchosen = edits.with_payee_kept(Line { ..line, chosen_payee: none }, original, desk.budget)

  // A payee that was chosen is still offered when no other line here has it.
  live choices = Set.of(
    desk.budget.other_payees(@unchosen) + [original.chosen_payee, @chosen].filter_map(name => name)
  ).keys()

  <label>
    "Payee"
    <select aria-describedby="payee-hint" value={edit @chosen}>
      <option value="">{@unchosen.payee_name()}</option>
      for name in @choices { <option value={name}>{name}</option> }
    </select>
  </label>
  <small id="payee-hint" class="muted">"Lines with the same payee share one overhead cap."</small>
}

view Preview(line: Line, has_quantity: Bool, lacks_effort: Bool) {
  live warnings = gaps.gap_of(line, desk.budget).warnings(line, desk.budget)

  <div class="preview" role="status">
    <p>
      {readings.timing_text(line.timing, desk.budget.calendar())} <span>
        <Anchor anchoring={line.timing.anchoring()}/>
      </span>
    </p>
    if not has_quantity {
      <p class="problem">"It needs a quantity, such as 2, 0.5 or 1/3."</p>
    } else if lacks_effort {
      <p class="problem">"It needs its months of effort, such as 2 or 0.5."</p>
    } else if not @warnings.is_empty() {
      for at, warning in @warnings key at { <p class="problem">{warning}</p> }
    } else {
      <p class="outcome">
        "{desk.budget.precision.cost_text(ledger.charged_amount(line, desk.budget))} before benefits and overhead."
      </p>
    }
    if line.name.is_empty() { <p class="problem">"It needs a name."</p> }
  </div>
}
