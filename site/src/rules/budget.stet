// All that the officer enters. The tables and the explanations are worked out from this afresh.
import json { Json }
import unicode
import ./costing { Basis, Raise }
import ./money { Dollars, Percent, Precision }
import ./months { Month, MonthOfYear }
import ./quantity { Quantity }
import ./seasons { Appointment, Effort, PaidMonths, Workload }
import ./timing { Calendar, Project, Timing }

// Whether a category's costs bear overhead. A cap is for the whole project, and each payee has
// its own, which all its lines share, as do the years of one subaward.
pub type Treatment = charged | excluded | capped(Dollars)

pub data Category {
  key id: Int,
  name: Text,
  // The words that put a pasted line in this category, with commas between them.
  keywords: Text = "",
  benefits: Percent = 0,
  gets_raises: Bool = false,
  // Whether its salaries have person-months, and come under the salary cap.
  is_pay: Bool = false,
  overhead: Treatment = :charged,
}

pub fn Category.is_for_people(self) -> Bool { @is_pay or @gets_raises }

// What a role is paid for a year, for a line that names the role and no price.
pub data UsualPay { key id: Int, role: Text, pay: Dollars }

// What a stretch of the researcher's words was taken to give.
pub type Role = plain | quantity | price | timing | unused

pub data Piece { text: Text, role: Role }

pub data Line {
  key id: Int,
  // The researcher's own words. It's empty for a line that was entered by hand.
  quote: List<Piece> = [],
  name: Text,
  // Whose cap it counts toward, if that doesn't go by its name.
  chosen_payee: Text? = none,
  category_id: Int? = none,
  quantity: Quantity = quantity.one,
  price: Dollars? = none,
  basis: Basis = :total,
  // These two only count if the price is paid monthly. With effort, the quantity is of people.
  appointment: Appointment = :twelve_months,
  effort: Effort? = none,
  timing: Timing = timing.whole_project,
  // What the reader had to guess, for the officer to check.
  doubts: List<Text> = [],
  is_confirmed: Bool = false,
}

pub fn Line.words(self) -> Text { @quote.map(piece => piece.text).join("") }

pub fn Line.effort_in_force(self) -> Effort? {
  if @basis.is_paid_monthly() { @effort } else { none }
}

pub fn Line.workload(self, calendar: Calendar) -> Workload {
  costing.workload(@basis, @appointment, @effort, @timing.span(calendar))
}

pub fn Line.paid_months(self, calendar: Calendar) -> PaidMonths {
  @basis.paid_months(@workload(calendar).season, @timing.span(calendar))
}

pub fn Line.payee_name(self) -> Text { @chosen_payee else @name }

// What payees are compared by.
pub fn Line.payee(self) -> Text {
  claim result == unicode.name_key(if @chosen_payee is some(chosen) { chosen } else { @name })

  unicode.name_key(@payee_name())
}

pub data Budget {
  title: Text = "",
  project: Project,
  // The start date that a slip is measured from.
  planned_start: Month,
  fiscal_year_start: MonthOfYear = 7,
  overhead_rate: Percent = 0,
  categories: List<Category> = [],
  raises: List<Raise> = [],
  // Only raises after this month apply. A budget from before there was one gets them all.
  pay_quoted_as_of: Month? = none,
  // The most that's charged for a twelve-month salary, on a line of pay.
  salary_cap: Dollars? = none,
  precision: Precision = :cents,
  pay_scale: List<UsualPay> = [],
  lines: List<Line> = [],
}

pub Budget is Json

pub fn Budget.calendar(self) -> Calendar {
  Calendar { project: @project, fiscal_year_start: @fiscal_year_start }
}

pub fn Budget.category_position(self, line: Line) -> Size? {
  claim match result {
    some(found) => found < @categories.size and line.category_id == @categories[found].id
    none => every category in @categories { line.category_id != category.id }
  }

  @categories.find_where(category => line.category_id == category.id)
}

// A line of pay is a yearly or monthly salary, in a category that's marked as pay.
pub fn Budget.is_pay(self, line: Line) -> Bool {
  claim result
    == (line.basis is :yearly | :monthly
      and line.appointment != :no_salary
      and @category_position(line) is some(found)
      and @categories[found].is_pay)

  position = @category_position(line) else return false
  @categories[position].is_pay and line.basis.is_paid_monthly() and line.appointment != :no_salary
}

pub fn Budget.is_capped(self, line: Line) -> Bool {
  @category_position(line) is some(position) and @categories[position].overhead is :capped(_)
}

// A line has one cap, whatever its quantity.
pub fn Budget.caps_several_as_one(self, line: Line) -> Bool {
  @is_capped(line) and line.quantity.top > line.quantity.bottom
}

pub fn Budget.shares_a_cap(self, line: Line) -> Bool {
  @is_capped(line)
    and @lines.any(
      other => other.id != line.id
        and other.category_id == line.category_id
        and other.payee() == line.payee()
    )
}

// Whether the officer chose this line's payee, for it or for another in its category.
pub fn Budget.is_payee_chosen(self, line: Line) -> Bool {
  @lines.any(
    other => other.chosen_payee is not none
      and other.category_id == line.category_id
      and other.payee() == line.payee()
  )
}

// The names of the payees in a line's category, apart from its own. Each is there once.
pub fn Budget.other_payees(self, line: Line) -> List<Text> {
  var names = List<Text>(), seen = Set<Text>()
  for other in @lines {
    if is_for_another_payee(other, line) and seen.add(other.payee()) {
      names.push(other.payee_name())
    }
  }

  names
}

fn is_for_another_payee(other: Line, line: Line) -> Bool {
  other.id != line.id and other.category_id == line.category_id and other.payee() != line.payee()
}

// Names aren't matched cleverly, so any other payee under a cap may be this line's own.
pub fn Budget.may_repeat_a_payee(self, line: Line) -> Bool {
  @is_capped(line) and @lines.any(other => is_for_another_payee(other, line))
}

// It has the same lines, rules and length, and differs at most in when it starts, or was to.
pub spec fn Budget.is_only_moved_from(self, was: Budget) -> Bool {
  identical(self, Budget {
    ..was,
    project: Project { ..was.project, start: @project.start },
    planned_start: @planned_start,
  })
}

pub fn Budget.starting(self, start: Month) -> Budget {
  claim result.project.start == start and result.planned_start == @planned_start
  claim result.is_only_moved_from(self)

  Budget { ..self, project: Project { start, months: @project.months } }
}

// Until a line is confirmed there's nothing to slip, so the new date is simply the plan.
pub fn Budget.move_start(edit self, start: Month) {
  claim @project.start == start and @is_only_moved_from(old self)
  claim @planned_start
    == if any line in @lines { line.is_confirmed } { old @planned_start } else { start }

  @project.start = start
  if not @lines.any(line => line.is_confirmed) { @planned_start = start }
}
