import ../rules/costing { Raise }
import ../rules/months { Month, month }
import ../rules/samples { budget_of }

const yearly = Raise { id: 1, from: month(2026, 7), rate: 3, is_yearly: true }
const once = Raise { id: 2, from: month(2027, 3), rate: 5, is_yearly: false }

// What the introduction says after the project's dates and the fiscal year.
fn about_pay(raises: [Raise], quoted: Month?) -> Text {
  text = introduction(Budget { ..budget_of([]), raises, pay_quoted_as_of: quoted })
  (text.cut_text("begins in July. ").1 else "").trim_suffix(
    " That applies to these categories: Staff."
  )
}

test "the introduction gives the month that pay is quoted as of, and only the raises after it" {
  expect about_pay([yearly, once], month(2027, 2))
    == "Pay is quoted as of February 2027. Pay rises by 5% in March 2027, and by 3% in July 2027 "
      + "and every year after."
  expect about_pay([yearly, once], month(2027, 7))
    == "Pay is quoted as of July 2027. Pay rises by 3% in July 2028 and every year after."
  expect about_pay([once], month(2027, 3))
    == "Pay is quoted as of March 2027. No raises are applied."
  expect about_pay([once, yearly], none)
    == "Pay rises by 3% in July 2026 and every year after, and by 5% in March 2027."
}
