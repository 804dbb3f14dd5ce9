// The one place where the page looks at the clock.
import locale
import ./rules/months { Month }

// This is none if the clock is outside the years that a budget can have.
pub fn this_month() -> Month? {
  date = try locale.local_date(Clock.now())
  Month.of(Int(date.year) * 12 + date.month - 1)
}
