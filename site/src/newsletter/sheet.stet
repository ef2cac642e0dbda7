// The frame that both of the newsletter's tables are drawn in.
import fields
import extra/data_table { Query }
import ../poll { max_answers }

// The table's columns depend on the poll, so a row is only a position in `names`.
data Row { line: Int }
Row is fields.Fields

// A long name is cut short on the screen, so its mark is kept apart from it.
pub data Name { text: Text, mark: Text = "" }

// `entry` draws what's in a line, at a place that's counted from the first after its name.
pub view Sheet(headings: List<Text>, names: List<Name>, entry: view(Int, Int)) {
  live rows = List.filled_by(names.size, line => Row { line })
  live columns = List.filled_by(
    headings.size,
    at => data_table.column("{at}", headings[at], numeric: at > 0, has_data: false),
  )

  live table =
    data_table.table(@rows, row => "{row.line}", @columns, Query { page_size: max_answers + 1 })

  <data_table.Table table={@table} label="The poll" cards={false} class="pin-first">
    view cell(row, field) {
      name = names.get(row.line) else return
      column = field.to_int() else return
      if column == 0 {
        <b class.marked={not name.mark.is_empty()}><span>{name.text}</span>{name.mark}</b>
      } else {
        entry(row.line, column - 1)
      }
    }
  </data_table.Table>
}
