// The funder's rules and the university's.
import icons { Icon }
import ../desk
import ../rules/budget { UsualPay }
import ../rules/costing { Raise }
import ../rules/edits
import ../rules/months { Month }
import ../today
import ./categories { Categories }
import ./month_field { MonthField, MonthNames }

pub view RulesScreen() {
  <div class="beside">
    <Categories/>
    <div class="stack">
      <section class="panel">
        <h2>"The university"</h2>
        <div class="field-row">
          <label>
            "Overhead %"
            <input
              inputmode="decimal"
              value={desk.budget.overhead_rate}
              on.change={desk.change(it => it.overhead_rate = value)}
            />
          </label>
          <label>
            "Fiscal year begins"
            <MonthNames
              chosen={desk.budget.fiscal_year_start}
              on.pick={desk.change(it => it.fiscal_year_start = value)}
            />
          </label>
        </div>
      </section>
      <WholeDollars/>
      <SalaryCap/>
      <Raises/>
      <PayScale/>
    </div>
  </div>
}

view WholeDollars() {
  claim never uses Storage.set except [desk.set_precision]

  <section class="panel">
    <header class="panel-head">
      <hgroup>
        <h2>"The funder's form"</h2>
        <p>
          "If it takes no cents, each cost can be rounded to a dollar. Prices keep their cents."
        </p>
      </hgroup>
    </header>
    <label>
      <input
        type="checkbox"
        role="switch"
        checked={desk.budget.precision == :dollars}
        on.change={desk.set_precision(if checked { :dollars } else { :cents })}
      />
      "Whole dollars"
    </label>
  </section>
}

view SalaryCap() {
  <section class="panel">
    <header class="panel-head">
      <hgroup>
        <h2>"The funder's salary cap"</h2>
        <p>
          "This is for a twelve-month salary, so a month's pay is charged up to a twelfth of it. It gets no raises."
        </p>
      </hgroup>
    </header>
    <div class="input">
      <span>"$"</span>
      <input
        aria-label="Salary cap"
        inputmode="decimal"
        placeholder="No cap"
        value={desk.budget.salary_cap}
        on.change={desk.change(it => it.salary_cap = value)}
      />
    </div>
  </section>
}

view Raises() {
  <section class="panel" tabindex="-1">
    <header class="panel-head">
      <hgroup>
        <h2>"Raise dates"</h2>
        <p>
          "Only those after the month that pay is quoted as of apply, and a sum that's given as a total gets none. They stay on the calendar when the start moves."
        </p>
      </hgroup>
    </header>
    <QuotedMonth/>
    for at, raise in desk.budget.raises { <RaiseRow raise={raise} name="Raise {at + 1}"/> }
    <button on.click={desk.change(it => edits.add_raise(edit it))}>
      <Icon name={icons.plus}/>"Add a raise"
    </button>
  </section>
}

fn quote_pay_as_of(month: Month) { desk.change(it => it.pay_quoted_as_of = month) }

view QuotedMonth() {
  <div class="field quoted">
    <span>"Pay is quoted as of"</span>
    if desk.budget.pay_quoted_as_of is some(month) {
      <MonthField label="Pay is quoted as of" month={month} on.change={quote_pay_as_of(value)}/>
    } else {
      <p class="muted">"No month is set, so every raise applies."</p>
      <button on.click={quote_pay_as_of(today.this_month() else desk.budget.project.start)}>
        "Set it to this month"
      </button>
    }
  </div>
}

fn change_raise(id: Int, change: pure fn(edit Raise)) {
  desk.change(it => edits.change_raise(edit it, id, change))
}

view RaiseRow(raise: Raise, name: Str) {
  id = raise.id

  <div class="raise">
    <div class="input">
      <input
        aria-label="{name}, percent"
        inputmode="decimal"
        value={raise.rate}
        on.change={change_raise(id, it => it.rate = value)}
      />
      <span>"%"</span>
    </div>
    <MonthField
      label={name}
      month={raise.from}
      on.change={change_raise(id, it => it.from = value)}
    />
    <label>
      <input
        type="checkbox"
        aria-label="{name}, and every year after"
        checked={raise.is_yearly}
        on.change={change_raise(id, it => it.is_yearly = checked)}
      />
      "and every year after"
    </label>
    <button
      class="ghost icon"
      aria-label="Remove {name.lower_ascii()}"
      on.click={desk.change(it => it.raises.retain(other => other.id != id))}
    >
      <Icon name={icons.trash_2}/>
    </button>
  </div>
}

view PayScale() {
  <section class="panel" tabindex="-1">
    <header class="panel-head">
      <hgroup>
        <h2>"Usual yearly pay"</h2>
        <p>"This fills in the pay when you paste a line that names a role and no amount."</p>
      </hgroup>
    </header>
    for at, usual in desk.budget.pay_scale { <PayRow usual={usual} name="Role {at + 1}"/> }
    <button on.click={desk.change(it => edits.add_usual_pay(edit it))}>
      <Icon name={icons.plus}/>"Add a role"
    </button>
  </section>
}

fn change_pay(id: Int, change: pure fn(edit UsualPay)) {
  desk.change(it => edits.change_usual_pay(edit it, id, change))
}

view PayRow(usual: UsualPay, name: Str) {
  id = usual.id

  <div class="pay">
    <input
      aria-label={name}
      placeholder="Role"
      value={usual.role}
      on.change={change_pay(id, it => it.role = value.trim())}
    />
    <div class="input">
      <span>"$"</span>
      <input
        aria-label="{name}, pay"
        inputmode="decimal"
        value={usual.pay}
        on.change={change_pay(id, it => it.pay = value)}
      />
    </div>
    <button
      class="ghost icon"
      aria-label="Remove {name.lower_ascii()}"
      on.click={desk.change(it => it.pay_scale.retain(other => other.id != id))}
    >
      <Icon name={icons.trash_2}/>
    </button>
  </div>
}
