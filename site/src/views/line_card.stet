// One line: the researcher's words, how they were read, and what's still to check.
import icons { Icon }
import ../desk
import ../rules/budget { Line }
import ../rules/edits
import ../rules/guesses
import ../rules/ledger
import ../rules/timing { Anchoring }
import ../writing/gaps
import ../writing/readings

pub view LineCard(line: Line, on.correct) {
  live category = desk.budget.categories.first_where(it => line.category_id == it.id)?.name
  live gap = gaps.gap_of(line, desk.budget)
  live to_check = guesses.about(line, desk.budget)
  live charged = ledger.charged_amount(line, desk.budget)

  <li class="line" class.is-waiting={not line.is_confirmed}>
    <div class="reading">
      <h3>{line.name}" "<span class="badge">{@category else "No category"}</span></h3>
      if not line.quote.is_empty() { <Quote line={line}/> }
      <ul class="facts">
        <li><Icon name={icons.coins}/>{readings.cost_text(line)}</li>
        <li>
          <Icon name={icons.calendar}/>{readings.timing_text(line.timing, desk.budget.calendar())}
        </li>
        <li><Anchor anchoring={line.timing.anchoring()}/></li>
      </ul>
      for at, guess in @to_check key at {
        icon = if guess.is_about_a_cap() { icons.link } else { icons.circle_alert }
        for index, text in readings.guess_texts(guess, line, desk.budget) key index {
          <p class="doubt"><Icon name={icon}/>{text}</p>
        }
      }
      for at, warning in @gap.warnings(line, desk.budget) key at {
        <p class="problem"><Icon name={icons.triangle_alert}/>{warning}</p>
      }
    </div>
    <div class="side">
      if not @gap.is_blocked() {
        <b class="cost">{desk.budget.precision.cost_text(@charged)}</b>
      }
      <div class="buttons">
        if not line.is_confirmed and not @gap.is_blocked() {
          <button
            class="small primary"
            aria-label="Confirm {line.name}"
            on.click={desk.change(it => edits.confirm(edit it, line.id))}
          >
            <Icon name={icons.check}/>"Confirm"
          </button>
        }
        <button
          class="small"
          class.ghost={line.is_confirmed}
          aria-label="Edit {line.name}"
          on.click={on.correct()}
        >
          <Icon name={icons.pencil}/>"Edit"
        </button>
        <button
          class="small ghost icon"
          aria-label="Remove {line.name}"
          data-tip="Remove"
          on.click={desk.change(it => edits.remove_line(edit it, line.id))}
        >
          <Icon name={icons.trash_2}/>
        </button>
      </div>
    </div>
  </li>
}

pub view Quote(line: Line) {
  <q>
    for at, piece in line.quote key at {
      if piece.role == :plain {
        {piece.text}
      } else {
        <mark class="role-{piece.role.name}">{piece.text}</mark>
      }
    }
  </q>
}

pub view Anchor(anchoring: Anchoring) {
  <Icon name={if anchoring == :relative { icons.move_horizontal } else { icons.pin }}/>
  {readings.anchoring_text(anchoring)}
}
