import widgets/dialog
import widgets/shortcuts
import widgets/toasts
import widgets/tooltips
import ./desk
import ./views/screens { Screens }
import ./views/line_editor { LineEditor }
import ./views/masthead { Masthead }
import ./views/project_bar { ProjectBar }

// The start only moves by `desk.move_start`, or with the whole budget.
claim never uses Storage.set except [
  desk.change,
  desk.move_start,
  desk.replace,
  desk.undo,
  desk.redo,
]

claim never uses desk.replace except [masthead.replace_with]

type Shortcut = undo | redo

const commands: List<shortcuts.Command<Shortcut>> = [
  shortcuts.Command { id: Shortcut.undo, label: "Undo", keys: "mod+z" },
  shortcuts.Command { id: Shortcut.redo, label: "Redo", keys: "mod+shift+z" },
]

view Page() {
  var listener = shortcuts.Listener()

  <div
    class="app"
    on.keydown={match @listener.press(event, commands) else return {
      :undo => desk.undo()
      :redo => desk.redo()
    }}
  >
    <Masthead/>
    <main class="stack">
      if desk.is_unreadable {
        <p class="alert warning">
          "The budget that was saved in this browser couldn't be read, so this is the example."
        </p>
      }
      <ProjectBar/>
      <Screens/>
    </main>
    <LineEditor/>
    <dialog.ConfirmDialog/>
    <toasts.ToastList/>
    <tooltips.Tooltips/>
  </div>
}
