// The budget that a first visit opens with. Its last lines are left for the visitor to confirm.
import ./reading/reader
import ./rules/budget { Budget, UsualPay }
import ./rules/costing { Raise }
import ./rules/edits
import ./rules/funders { Funder }
import ./rules/months { month }
import ./rules/timing { Project }

const confirmed = """
  PI, 2 summer months at $138,000 a year
  a postdoc at $62k/yr, years 1-2
  undergrad, 400 hours at $18/hr in summer 2028
  spectrometer, $48,000, quote is for November 2027
  conference trips, 2 at $2,400 each per year
  reagents $900/month throughout
  subaward to Coastal State, $40,000 a year in years 2-3
  """

const waiting = """
  half a technician for eighteen months starting in March
  publication fees $6,000 in the final year
  """

pub fn budget() -> Budget {
  var example = Budget {
    title: "Salt marsh carbon study",
    project: Project { start: month(2027, 9), months: 36 },
    planned_start: month(2027, 9),
    overhead_rate: 54.5,
    categories: Funder.federal.categories(),
    raises: [Raise { id: 1, from: month(2028, 7), rate: 3, is_yearly: true }],
    pay_quoted_as_of: month(2027, 1),
    pay_scale: [
      UsualPay { id: 1, role: "technician", pay: 52_000 },
      UsualPay { id: 2, role: "postdoc", pay: 62_000 },
    ],
  }

  example.lines = reader.read_lines(confirmed, example, 1)
  for id in 1..=example.lines.size { edits.confirm(edit example, id) }
  example.lines.append(reader.read_lines(waiting, example, example.lines.size + 1))
  example
}
