// Every line of the new pack, with the numbers that the planner can override.
import extra/data_table
import ../rules/line { LineKey }
import ../rules/override { Part, suggestions }
import ../rules/sides { Side }
import ../session
import ./line_cells { LineCost, LineName, LineUse }
import ./line_dialog { LineDialog }
import ./line_order { line_order }
import ./stepper { Stepper }

type Cell = name | use(Side) | amount(Part) | cost

table cell_under(field: Str) -> Cell {
  "name"       => :name
  "first_use"  => :use(:first)
  "first"      => :amount(:addition(:first))
  "core"       => :amount(:core)
  "second"     => :amount(:addition(:second))
  "second_use" => :use(:second)
  else         => :cost
}

pub view LineTable() { <SortedLines key={line_order.lines_shown}/> }

view SortedLines() {
  var explained: LineKey? = none
  live order = line_order()
  live suggested = suggestions(session.study, session.lines)
  live columns = [
    data_table.column("name", "Product", cell_class: "wrap"),
    data_table.column("first_use", "Use at {session.name_of(:first)}", has_data: false),
    data_table.column("first", "+ {session.name_of(:first)}", has_data: false),
    data_table.column("core", "Shared core", has_data: false),
    data_table.column("second", "+ {session.name_of(:second)}", has_data: false),
    data_table.column("second_use", "Use at {session.name_of(:second)}", has_data: false),
    data_table.column("cost", "Yearly cost"),
  ]

  live table = data_table.table(
    @order.rows,
    row => row.id,
    @columns,
    line_order.query,
    on.query: @order.sort(value),
  )

  <data_table.Table table={@table} label="Lines">
    view cell(row, field) {
      planned = session.lines.get(row.at) else return
      suggestion = @suggested.get(row.at) else return
      match cell_under(field) {
        :name => <LineName planned={planned} on.explain={@explained = planned.line.key}/>
        :use(side) => <LineUse planned={planned} side={side}/>
        :amount(part) => <Stepper planned={planned} suggested={suggestion.quantities} part={part}/>
        :cost => <LineCost planned={planned} suggestion={suggestion}/>
      }
    }
  </data_table.Table>
  if session.lines.first_where(planned => @explained == planned.line.key) is some(planned) {
    <LineDialog planned={planned} on.close={@explained = none}/>
  }
}
