// The budget that's open, and what's worked out from it. It's saved in the browser at each change.
import storage
import extra/undo
import ./example
import ./files
import ./rules/budget { Budget }
import ./rules/months { Month }
import ./rules/tables { tables_of }

// Undoing past another tab's change would erase that tab's work.
live store = storage.slot(
  "budget",
  example.budget(),
  from_text: files.read,
  on.outside_change: forget_history(),
)

var history = undo.History<Budget>.new(max_steps: 200)

// Several moves of the start date in a row are one step to undo.
var is_moving_start = false

pub live budget = @store.value
pub live tables = tables_of(@budget)
pub live can_undo = @history.can_undo()
pub live can_redo = @history.can_redo()
pub live is_unreadable = @store.is_unreadable

pub fn change(make_change: pure fn(edit Budget)) {
  before = copy @budget
  @store.change(make_change)
  if @budget != before {
    @history.record(before)
    @is_moving_start = false
  }
}

pub fn move_start(start: Month) {
  if start == @budget.project.start { return }
  if @is_moving_start {
    @store.change(it => it.move_start(start))
  } else {
    change(it => it.move_start(start))
  }

  @is_moving_start = true
}

pub fn undo() {
  var restored = copy @budget
  if @history.undo(edit restored) { restore(restored) }
}

pub fn redo() {
  var restored = copy @budget
  if @history.redo(edit restored) { restore(restored) }
}

fn restore(restored: Budget) {
  @store.set(restored)
  @is_moving_start = false
}

fn forget_history() {
  @history.clear()
  @is_moving_start = false
}
