// The budget that's open, and what's worked out from it. It's saved in the browser at each change.
import storage
import extra/undo
import ./example
import ./files
import ./rules/budget { Budget }
import ./rules/money { Precision }
import ./rules/months { Month }
import ./rules/tables { tables_of }

// Undoing past another tab's change would erase that tab's work.
live store = storage.slot(
  "budget",
  example.budget(),
  from_text: files.read,
  on.outside_change: forget_history(),
)

var history = undo.History<Budget>.new(max_steps: 200)

// Several moves of the start date in a row are one step to undo.
var is_moving_start = false

pub live budget = @store.value
pub live tables = tables_of(@budget)
pub live can_undo = @history.can_undo()
pub live can_redo = @history.can_redo()
pub live is_unreadable = @store.is_unreadable

// This is for anything but the start date, so that no control can get round `move_start`'s claims.
pub fn change(make_change: pure fn(edit Budget)) {
  change_in_one_step(it => {
    start = copy it.project.start
    make_change(edit it)
    if it.project.start != start { panic("only move_start may move the start") }
  })
}

pub fn replace(next: Budget) { change_in_one_step(it => it = copy next) }

fn change_in_one_step(make_change: pure fn(edit Budget)) {
  before = copy @budget
  save(make_change)
  if @budget != before {
    @history.record(before)
    @is_moving_start = false
  }
}

// A closure that's passed straight to the store can't have claims.
fn save(make_change: pure fn(edit Budget)) { @store.change(make_change) }

pub fn move_start(start: Month) {
  claim never uses Storage.set except [save_start]

  if start == @budget.project.start { return }
  before = copy @budget
  save_start(start)
  if not @is_moving_start and @budget != before { @history.record(before) }
  @is_moving_start = true
}

fn save_start(start: Month) {
  save(it => {
    claim it.project.start == start and it.is_only_moved_from(old it)

    it.move_start(start)
  })
}

pub fn make_start_the_plan() {
  change(it => {
    claim identical(it, Budget { ..old it, planned_start: old it.project.start })

    it.planned_start = it.project.start
  })
}

// No price is rounded in the budget itself, so going back to cents brings back every figure.
pub fn set_precision(precision: Precision) {
  change(it => {
    claim identical(it, Budget { ..old it, precision })

    it.precision = precision
  })
}

pub fn undo() {
  var restored = copy @budget
  if @history.undo(edit restored) { restore(restored) }
}

pub fn redo() {
  var restored = copy @budget
  if @history.redo(edit restored) { restore(restored) }
}

fn restore(restored: Budget) {
  @store.set(restored)
  @is_moving_start = false
}

fn forget_history() {
  @history.clear()
  @is_moving_start = false
}
