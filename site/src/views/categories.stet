// The funder's categories, in the order of its form.
import icons { Icon }
import extra/sortable { Sortable }
import widgets/menus
import widgets/toasts
import ../desk
import ../reading/filing
import ../rules/budget { Budget, Category, Treatment }
import ../rules/edits
import ../rules/funders { Funder }

table TreatmentKind | label: Str {
  charged           | "On all of it"
  excluded          | "Excluded"
  capped            | "Up to a cap"
}

table kind_of(treatment: Treatment) -> TreatmentKind {
  :charged   => :charged
  :excluded  => :excluded
  :capped(_) => :capped
}

table first_treatment(kind: TreatmentKind) -> Treatment {
  :charged  => :charged
  :excluded => :excluded
  :capped   => :capped(25_000)
}

// Any change to the categories may give a home to a line that had none, or take a line's away.
fn change_categories(change: pure fn(edit Budget)) {
  before = confirmed_count()
  desk.change(it => {
    change(edit it)
    filing.refile(edit it)
  })

  unconfirmed = before - confirmed_count()
  if unconfirmed > 0 {
    toasts.show(
      "{unconfirmed.with_noun("line")} must be confirmed again, under a new category.",
      kind: :warning,
    )
  }
}

fn confirmed_count() -> Int { desk.budget.lines.count(line => line.is_confirmed) }

fn change_category(id: Int, change: pure fn(edit Category)) {
  change_categories(it => edits.change_category(edit it, id, change))
}

fn add_category() {
  change_categories(it => edits.add_category(edit it))
  if desk.budget.categories.last() is some(added) { Window.focus("category-{added.id}") }
}

pub view Categories() {
  <section class="panel">
    <header class="panel-head">
      <hgroup>
        <h2>"The funder's categories"</h2>
        <p>
          "An overhead cap is for the whole project. Each payee has its own, and a line's payee is its name unless you choose another in Edit. Salaries in a category that's marked as pay have person-months, and come under the salary cap."
        </p>
      </hgroup>
      <menus.Menu>
        view label() {
          "Replace with a usual set" <Icon name={icons.chevron_down}/>
        }
        for funder in Funder.all {
          <menus.MenuItem
            on.click={change_categories(
              it => edits.replace_categories(edit it, funder.categories())
            )}
          >
            {funder.label}
          </menus.MenuItem>
        }
      </menus.Menu>
    </header>
    if desk.budget.categories.is_empty() {
      <p class="empty">
        "Every line needs a category. Add the funder's, or start from a usual set."
      </p>
    }
    <Sortable
      class="categories"
      items={desk.budget.categories}
      id={category => category.id}
      name={category => category.name}
      label="Categories"
      by_handle_only={true}
      on.move={desk.change(it => value.apply(edit it.categories, category => category.id))}
    >
      view row(category) { <CategoryRow category={category}/> }
    </Sortable>
    <button on.click={add_category()}><Icon name={icons.plus}/>"Add a category"</button>
  </section>
}

view CategoryRow(category: Category) {
  (id, name) = (category.id, category.name)

  <div class="category">
    <label class="name">
      <span>"Name"</span>
      <input
        id="category-{id}"
        aria-label="Name of {name}"
        value={name}
        on.change={if not value.is_blank() { change_category(id, it => it.name = value.trim()) }}
      />
    </label>
    <label class="keywords">
      <span>"Words that belong here"</span>
      <input
        aria-label="Words for {name}"
        placeholder="Separate them with commas"
        value={category.keywords}
        on.change={change_category(id, it => it.keywords = copy value)}
      />
    </label>
    <label class="benefits">
      <span>"Benefits %"</span>
      <input
        aria-label="Benefits on {name}"
        inputmode="decimal"
        value={category.benefits}
        on.change={change_category(id, it => it.benefits = value)}
      />
    </label>
    <label class="raises">
      <span>"Raises"</span>
      <input
        type="checkbox"
        aria-label="Raises for {name}"
        checked={category.gets_raises}
        on.change={change_category(id, it => it.gets_raises = checked)}
      />
    </label>
    <label class="is-pay">
      <span>"Pay"</span>
      <input
        type="checkbox"
        aria-label="{name} is pay"
        checked={category.is_pay}
        on.change={change_category(id, it => it.is_pay = checked)}
      />
    </label>
    <div class="overhead">
      <span>"Overhead"</span>
      <select
        aria-label="Overhead on {name}"
        value={kind_of(category.overhead)}
        on.change={change_category(id, it => it.overhead = first_treatment(value))}
      >
        for kind in TreatmentKind.all { <option value={kind.name}>{kind.label}</option> }
      </select>
      if category.overhead is :capped(cap) {
        <div class="input">
          <span>"$"</span>
          <input
            aria-label="Cap on {name}"
            inputmode="decimal"
            value={cap}
            on.change={change_category(id, it => it.overhead = :capped(value))}
          />
        </div>
      }
    </div>
    <button
      class="ghost icon remove"
      aria-label="Remove {name}"
      on.click={change_categories(it => edits.remove_category(edit it, id))}
    >
      <Icon name={icons.trash_2}/>
    </button>
  </div>
}
