// The order of the lines on Quantities. It doesn't follow their costs, or a press of + would move
// its line from under the pointer. The lines are sorted afresh just when:
// - a heading is pressed, which calls `sort`;
// - the planner comes back to the step, which starts a new `line_order`;
// - there are other lines to show, which changes `lines_shown`, and so starts a new one too.
import fields
import extra/data_table { Query }
import ../rules/costs { Dollars }
import ../rules/line { LineKey }
import ../session
import ./line_cells { cost_of }
import ./parts { all_rows_query, line_id }

// `at` is the line's position in the plan, and `cost` is what it cost when the lines were sorted.
pub data LineRow { id: Text, at: Int, name: Text, cost: Dollars }
pub LineRow is fields.Fields

fn line_rows() -> List<LineRow> {
  List.filled_by(session.lines.size, at => {
    planned = session.lines[at]
    LineRow { id: line_id(planned.line), at, name: planned.line.title, cost: cost_of(planned) }
  })
}

// This has the sort. It's outside the views, so that it's still there when the planner comes back.
pub var query = all_rows_query()

data LinesShown { serial_number: Int, lines: List<(LineKey, Text)> }

// The view that has the `line_order` takes this as its key.
pub live lines_shown = LinesShown {
  serial_number: session.serial_number,
  lines: session.lines.map(planned => (planned.line.key, planned.line.title)),
}

// These are how a Query spells the two sorts by cost.
const cheapest_first: Str = "cost"
const dearest_first: Str = "-cost"

pub helper line_order() {
  pub var rows = line_rows()

  // A third press of a heading ends its sort, but not a sort by cost that's behind the costs.
  pub fn sort(asked: Query) {
    fresh = line_rows()
    is_third_press = @query.sort == dearest_first and asked.sort.is_empty()
    is_behind = fresh != @rows
    @query = if is_third_press and is_behind { asked.with_sort(cheapest_first) } else { asked }
    @rows = fresh
  }
}
