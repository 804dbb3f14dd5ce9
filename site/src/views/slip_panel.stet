// A slider for the start date, and what moving it has cost.
import ../desk
import ../rules/months { Month }
import ../writing/slip
import ./explainer { Parts }

// The button that was pressed goes away, so the slider takes the focus.
fn move_to(start: Month) {
  desk.move_start(start)
  Window.focus("slip")
}

pub view SlipPanel() {
  claim never uses Storage.set except [desk.move_start, desk.make_start_the_plan]

  planned = desk.budget.planned_start
  start = desk.budget.project.start
  distance = start - planned
  found = slip.explain_slip(desk.budget, desk.tables.charges)

  <section class="panel slip">
    <h2>"If the start slips"</h2>
    <Slider planned={planned} start={start}/>
    <p class="when"><b>{months.long_text(start)}</b>" "<span>{found.title}</span></p>
    if distance == 0 {
      <p class="muted">
        "Drag to try another start. Green lines move with it. Pinned lines and raises stay on the calendar, and both tables are redone."
      </p>
      <div class="trials">
        for delay in [1, 3, 6, 12] { <Trial delay={delay}/> }
      </div>
    } else {
      <p class="change">
        if found.amount == 0 {
          "No change"
        } else {
          {desk.budget.precision.signed_text(found.amount)}
        }
      </p>
      <p class="muted">{found.summary}</p>
      <Parts parts={found.parts} is_signed={true}/>
      <div class="row">
        <button class="small" on.click={move_to(planned)}>"Back to the plan"</button>
        <button class="small" on.click={desk.make_start_the_plan()}>"Make this the plan"</button>
      </div>
    }
  </section>
}

// The slider counts months from `origin`.
data Scale { origin: Month, earliest: Int, latest: Int }

// A move can change the scale, which would put another month under the pointer. So it's held for as
// long as a drag lasts. Inside the view, a var would widen SlipPanel's claim to the whole page.
var held: Scale? = none

view Slider(planned: Month, start: Month) {
  scale = @held else Scale {
    origin: planned,
    earliest: min(-6, start - planned),
    latest: max(18, start - planned),
  }

  <input
    type="range"
    id="slip"
    aria-label="Months from the planned start"
    aria-valuetext={months.long_text(start)}
    min={scale.earliest}
    max={scale.latest}
    value={start - scale.origin}
    on.input={if Month.of(scale.origin + value) is some(month) { desk.move_start(month) }}
    on.pointerdown={@held = scale}
    on.pointerup={@held = none}
    on.pointercancel={@held = none}
    on.blur={@held = none}
  />
}

// A likely delay and its cost, which a press tries out. A cost that drops out is no saving.
view Trial(delay: Int) {
  start = Month.of(desk.budget.project.start + delay) else return
  cost = slip.cost_of_starting(start, desk.budget, desk.tables.charges)

  <button class="ghost" on.click={move_to(start)}>
    <span>{slip.distance_text(delay)}</span>" "
    <b>{desk.budget.precision.signed_text(cost)}</b>
    if slip.left_out_text(start, desk.budget) is some(note) {
      " "<small class="left-out">{note}</small>
    }
    if slip.cut_short_text(start, desk.budget) is some(note) {
      " "<small class="cut-short">{note}</small>
    }
    for at, note in slip.squeezed_texts(start, desk.budget) key at {
      " "<small class="squeezed">{note}</small>
    }
  </button>
}
