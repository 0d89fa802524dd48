// Every line of the new pack, with the numbers that the planner can override.
import fields
import extra/data_table { Query }
import ../rules/costs { Dollars }
import ../rules/line { LineKey }
import ../rules/override { Part, suggestions }
import ../rules/sides { Side }
import ../session
import ./line_cells { LineCost, LineName, LineUse, cost_of }
import ./line_dialog { LineDialog }
import ./parts { line_id }
import ./stepper { Stepper }
import ./whole_table { page_size }

// `at` is the line's position in the plan, and `cost` is what it cost when the lines were sorted.
data LineRow { id: Text, at: Int, name: Text, cost: Dollars }
LineRow is fields.Fields

fn line_rows() -> List<LineRow> {
  List.filled_by(session.lines.size, at => {
    planned = session.lines[at]
    LineRow { id: line_id(planned.line), at, name: planned.line.title, cost: cost_of(planned) }
  })
}

type Cell = name | use(Side) | amount(Part) | cost

table cell_under(field: Str) -> Cell {
  "name"       => :name
  "first_use"  => :use(:first)
  "first"      => :amount(:addition(:first))
  "core"       => :amount(:core)
  "second"     => :amount(:addition(:second))
  "second_use" => :use(:second)
  else         => :cost
}

// The sort is still there when the planner comes back to the step.
var query = Query { page_size }

// The table starts over when it has other lines to show.
pub view LineTable() {
  lines = session.lines.map(planned => "{line_id(planned.line)} {planned.line.title}")

  <SortedLines key="{session.serial_number} {lines.join("\n")}"/>
}

view SortedLines() {
  var explained: LineKey? = none

  // These don't follow the costs, or a press would move its line from under the pointer.
  var rows = line_rows()
  live suggested = suggestions(session.study, session.lines)
  live columns = [
    data_table.column("name", "Product", cell_class: "wrap"),
    data_table.column("first_use", "Use at {session.name_of(:first)}", has_data: false),
    data_table.column("first", "+ {session.name_of(:first)}", has_data: false),
    data_table.column("core", "Shared core", has_data: false),
    data_table.column("second", "+ {session.name_of(:second)}", has_data: false),
    data_table.column("second_use", "Use at {session.name_of(:second)}", has_data: false),
    data_table.column("cost", "Yearly cost"),
  ]

  live table = data_table.table(@rows, row => row.id, @columns, @query, on.query: sort(value))

  // A third press of a heading ends its sort, but not while that sort is behind the costs.
  fn sort(asked: Query) {
    fresh = line_rows()
    is_behind = @query.sort == "-cost" and fresh != @rows
    @query = if asked.sort.is_empty() and is_behind { asked.with_sort("cost") } else { asked }
    @rows = fresh
  }

  <data_table.Table table={@table} label="Lines">
    view cell(row, field) {
      planned = session.lines.get(row.at) else return
      suggestion = @suggested.get(row.at) else return
      match cell_under(field) {
        :name => <LineName planned={planned} on.explain={@explained = planned.line.key}/>
        :use(side) => <LineUse planned={planned} side={side}/>
        :amount(part) => <Stepper planned={planned} suggested={suggestion.quantities} part={part}/>
        :cost => <LineCost planned={planned} suggestion={suggestion}/>
      }
    }
  </data_table.Table>
  if session.lines.first_where(planned => @explained == planned.line.key) is some(planned) {
    <LineDialog planned={planned} on.close={@explained = none}/>
  }
}
