// Where lines are pasted, and their readings confirmed.
import icons { Icon }
import ../desk
import ../reading/reader
import ../rules/edits
import ./line_card { LineCard }
import ./line_editor

// This outlasts the screen, so that a look at the rules doesn't lose what was pasted.
var pasted = ""

fn read_pasted() {
  text = copy @pasted
  desk.change(it => it.lines.append(reader.read_lines(text, it, edits.next_line_id(it))))
  @pasted = ""
}

pub view LinesScreen() {
  live waiting = desk.budget.lines.filter(line => not line.is_confirmed)
  live confirmed = desk.budget.lines.filter(line => line.is_confirmed)
  live clear_count = @waiting.count(line => edits.is_clear(line, desk.budget))

  <div class="lines-screen">
    <PasteBox/>
    <div class="stack" tabindex="-1">
      if not @waiting.is_empty() {
        <section class="panel" id="waiting">
          <header class="panel-head">
            <hgroup>
              <h2>"{@waiting.size.with_noun("reading")} to confirm"</h2>
              <p>"A line counts in the tables once you confirm it."</p>
            </hgroup>
            if @clear_count > 1 {
              <button on.click={desk.change(it => edits.confirm_clear_lines(edit it))}>
                "Confirm the {@clear_count} with no guesses"
              </button>
            }
          </header>
          <ul>
            for line in @waiting {
              <LineCard line={line} on.correct={line_editor.correct(line)}/>
            }
          </ul>
        </section>
      }
      <section class="panel" id="confirmed">
        <header class="panel-head">
          <hgroup>
            <h2>"Confirmed lines"</h2>
            <p>"Amounts include raises, but not benefits or overhead."</p>
          </hgroup>
          <button on.click={line_editor.add_by_hand()}>
            <Icon name={icons.plus}/>"Add a line by hand"
          </button>
        </header>
        if @confirmed.is_empty() {
          <p class="empty">
            "Nothing is confirmed yet. Paste the researcher's lines, and check how each was read."
          </p>
        }
        <ul>
          for line in @confirmed {
            <LineCard line={line} on.correct={line_editor.correct(line)}/>
          }
        </ul>
      </section>
    </div>
  </div>
}

view PasteBox() {
  <form class="panel paste" on.submit={read_pasted()}>
    <h2>"Paste what the researcher sent"</h2>
    <textarea
      aria-label="Budget lines"
      placeholder="One cost to a line, in their own words:\n\ntwo half-time students at $2,800/month in year 2\nfreezer, $14k, March 2028\nconference $2,500 every October"
      value={edit @pasted}
    ></textarea>
    <button class="primary" disabled={@pasted.is_blank()}>
      <Icon name={icons.scan_text}/>"Read the lines"
    </button>
    <p class="legend">
      "Each reading shows which words gave "
      <mark class="role-quantity">"how many"</mark>", "
      <mark class="role-price">"the price"</mark>" and "
      <mark class="role-timing">"when"</mark>", and which "
      <mark class="role-unused">"went unused"</mark>"."
    </p>
    <p class="legend">
      "“Year 2” or “month 7” moves when the start date slips. A named month, such as “March”, stays put."
    </p>
  </form>
}
