// One of the two tables, or its person-months.
import fields
import extra/data_table
import ../desk
import ../rules/money
import ../rules/periods { Cut, Period }
import ../rules/tables { Heading, Unit }
import ../writing/labels
import ./explainer { Cell }

// `amounts` has a figure for each year, and then their total.
data TableLine { position: Size, label: Text, amounts: List<Int> }
TableLine is fields.Fields

table row_class(heading: Heading) -> Literal {
  :line(_)                               => "row-line"
  :category(_) or :benefits or :overhead => "row-cost"
  :direct                                => "row-subtotal"
  :eligible or :above_cap                => "row-aside"
  :total or :person_months               => "row-total"
  :months_of(_)                          => "row-cost"
}

pub view YearTable(cut: Cut, unit: Unit, shows_lines: Bool) {
  live source = desk.tables.by(cut)
  live rows = @source.rows_in(unit)
  live title = labels.table_title(cut, unit)
  live years = @source.periods + [periods.whole_project(desk.budget)]
  live lines = List
    .filled_by(@rows.size, position => TableLine {
      position,
      label: labels.heading_text(@rows[position].heading, desk.budget),
      amounts: @rows[position].cells + [@rows[position].total],
    })
    .filter(line => shows_lines or @rows[line.position].heading is not :line(_))
  live row_kind: Text = if unit == :dollars { "Category" } else { "Line and season" }
  live columns = [data_table.column("label", @row_kind, sortable: false, cell_class: "wrap")]
    + @years.map(column_for)
  live table = data_table.table(@lines, line => "{line.position}", @columns, is_paged: false)

  if @rows.is_empty() { return }

  <section
    class="panel year-table"
    id="{if unit == :dollars { "table" } else { "months" }}-{cut.name}"
  >
    <h2>{@title}</h2>
    <data_table.Table table={@table} label={@title} cards={false} class="pin-first">
      view header(index, column) {
        if @years.first_where(year => year.name == column.field) is some(year) {
          <th scope="col" class="year">{year.name} <small>{year.span.text()}</small></th>
        } else {
          <data_table.Header table={@table} index={index} column={column}/>
        }
      }
      // Every row is drawn, and not just those in view, so that the table prints and copies whole.
      view body() {
        for index, position in @table.positions key position {
          row = @table.row_at(position) else continue
          heading = @rows.get(row.record.position)?.heading else continue
          <data_table.TableRow table={@table} index={index} row={row} class={row_class(heading)}>
            view cell(line, field) {
              if @years.find_where(year => year.name == field) is some(at) {
                amount = line.amounts.get(at) else return
                year = if at < @source.periods.size { some(Int(at)) } else { none }
                <Figure
                  amount={amount}
                  cell={Cell { cut, heading, year }}
                  name="{line.label}, {field}"
                />
              } else {
                {line.label}
              }
            }
          </data_table.TableRow>
        }
      }
    </data_table.Table>
  </section>
}

fn column_for(year: Period) -> data_table.Column {
  data_table.column(year.name, year.name, sortable: false, numeric: true, has_data: false)
}

view Figure(amount: Int, cell: Cell, name: Str) {
  live precision = desk.budget.precision
  unit = cell.heading.unit()

  <button
    class="plain figure"
    aria-label="{name}: {labels.amount_text(amount, unit, @precision)}"
    aria-pressed={explainer.picked == cell}
    on.click={explainer.pick(cell)}
  >
    if amount == 0 { "–" } else { {unit.trimmed(money.plain_text(amount), @precision)} }
  </button>
}
