// The top bar, for what's done to the budget as a whole.
import icons { Icon }
import uploads
import widgets/dialog
import widgets/toasts
import ../desk
import ../downloads
import ../example
import ../files
import ../rules/budget { Budget }
import ../rules/edits
import ../rules/months { Month }
import ../today
import ./screens

// The browser keeps one budget, and Undo doesn't outlast a reload, so it asks before replacing
// work.
fn replace_with(next: Budget) {
  detail =
    "This browser keeps one budget at a time. To come back to this one, save it as a file first."
  if would_lose_work(desk.budget, next)
      and not await dialog.confirm("Replace the open budget?", detail: detail, accept: "Replace") {
    return
  }

  desk.replace(next)
  screens.show(:lines)
}

// What came with the page isn't work, and rules aren't lost if the next budget has them too.
fn would_lose_work(open: Budget, next: Budget) -> Bool {
  if open == example.budget() { return false }
  (start, quoted) = (open.project.start, open.pay_quoted_as_of)
  given = [next.pay_quoted_as_of, example.budget().pay_quoted_as_of, today.this_month()]
  if quoted is not none and not given.has(quoted) { return true }
  open != edits.fresh(next, start, quoted) and open != edits.fresh(example.budget(), start, quoted)
}

action start_afresh() {
  skip if running

  start = six_months_from_now() else desk.budget.project.start
  await replace_with(edits.fresh(desk.budget, start, today.this_month()))
}

fn six_months_from_now() -> Month? { Month.of((try today.this_month()) + 6) }

action open_example() {
  skip if running

  await replace_with(example.budget())
}

action open_file(file: File) {
  skip if running

  text = await Files.read_text(file) else ""
  if files.read(text) is some(opened) {
    await replace_with(opened)
  } else {
    toasts.show("That isn't a budget that was saved from this page.", kind: :error)
  }
}

pub view Masthead() {
  <header class="masthead">
    <h1><Icon name={icons.scissors}/>"Grant Budget Recutter"</h1>
    <div class="tools">
      <button
        class="ghost"
        aria-label="New"
        data-tip="Start a budget with the same rules"
        on.click={start_afresh()}
      >
        <Icon name={icons.file_plus}/><span class="wide-only">"New"</span>
      </button>
      <uploads.FileButton
        class="ghost"
        aria-label="Open"
        accept=".json"
        multiple={false}
        on.files={for file in value { open_file(file) }}
      >
        <Icon name={icons.folder_open}/><span class="wide-only">"Open"</span>
      </uploads.FileButton>
      <button
        class="ghost"
        aria-label="Save"
        data-tip="Save the budget as a file"
        on.click={downloads.budget()}
      >
        <Icon name={icons.save}/><span class="wide-only">"Save"</span>
      </button>
      <button class="ghost" aria-label="Example" on.click={open_example()}>
        <Icon name={icons.sprout}/><span class="wide-only">"Example"</span>
      </button>
      <button
        class="ghost icon"
        aria-label="Undo"
        data-tip="Undo"
        disabled={not desk.can_undo}
        on.click={desk.undo()}
      >
        <Icon name={icons.undo_2}/>
      </button>
      <button
        class="ghost icon"
        aria-label="Redo"
        data-tip="Redo"
        disabled={not desk.can_redo}
        on.click={desk.redo()}
      >
        <Icon name={icons.redo_2}/>
      </button>
    </div>
  </header>
}
