// Both tables, and their person-months, as a CSV file, for a funder's form or the university's
// books.
import csv
import ../rules/budget { Budget }
import ../rules/money { TwoPlaces }
import ../rules/periods { Cut }
import ../rules/tables { Tables, Unit }
import ./gaps { gaps_in }
import ./labels

// A line's amounts are already in its category's, so lines are left out, lest a sum count them
// twice.
pub fn as_csv(tables: Tables, budget: Budget) -> Text {
  var out = csv.Writer.for_people(',')
  out.write_row([labels.title(budget)])
  for gap in gaps_in(budget) { out.write_row([gap]) }
  for unit in Unit.all {
    for cut in Cut.all {
      table = tables.by(cut)
      rows = table.rows_in(unit)
      if rows.is_empty() { continue }
      out.write_row([""])
      out.write_row(
        [labels.table_title(cut, unit)]
          + table.periods.map(period => "{period.name} ({period.span.text()})")
          + ["Total"]
      )
      for row in rows {
        if row.heading is :line(_) { continue }
        amounts = (row.cells + [row.total]).map(
          hundredths => unit.trimmed(TwoPlaces.units(hundredths).text(), budget.precision)
        )
        out.write_row([labels.heading_text(row.heading, budget)] + amounts)
      }
    }
  }

  out.take_text()
}
