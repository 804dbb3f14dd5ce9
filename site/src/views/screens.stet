// The row of tabs, which go in the order that the work does.
import widgets/tabs
import ../desk
import ../writing/gaps
import ./budget_screen { BudgetScreen }
import ./justification_screen { JustificationScreen }
import ./lines_screen { LinesScreen }
import ./rules_screen { RulesScreen }

pub table Screen | label: Str {
  lines          | "Lines"
  rules          | "Rules"
  budget         | "Recut budget"
  justification  | "Justification"
}

var current = Screen.lines

pub fn show(screen: Screen) { @current = screen }

pub view Screens() {
  live waiting = desk.budget.lines.count(line => not line.is_confirmed)
  live left_out = gaps.count_in(desk.budget)

  <tabs.Tabs
    id="screens"
    aria-label="Steps"
    items={Screen.all}
    selected={@current}
    on.select={show(value)}
  >
    view label(screen) {
      <span class="step-number" aria-hidden="true">"{Int(screen) + 1}"</span>
      <span class="step-name">{screen.label}</span>
      if screen == :lines and @waiting > 0 {
        <span class="badge warning">
          "{@waiting}"<span class="badge-words">" to confirm"</span>
        </span>
      }
      if screen == :budget and @left_out > 0 {
        <span class="badge danger">"{@left_out}"<span class="badge-words">" left out"</span></span>
      }
    }
  </tabs.Tabs>
  <tabs.Panel id="screens">
    match @current {
      :lines => <LinesScreen/>
      :rules => <RulesScreen/>
      :budget => <BudgetScreen/>
      :justification => <JustificationScreen/>
    }
  </tabs.Panel>
}
