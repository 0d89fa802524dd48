// Every line of the new pack, with the numbers that the planner can override.
import fields
import icons { Icon }
import extra/data_table { Query }
import widgets/toasts
import ../rules/costs { Dollars, yearly_cost }
import ../rules/line { Line, LineKey, Quantities }
import ../rules/override {
  Part, Refusal, Suggestion, adjust, amount_in, set_quantities, suggestions,
}
import ../rules/planned_line { PlannedLine }
import ../rules/replay { max_quantity }
import ../rules/sides { Side }
import ../rules/suggest { most_needed }
import ../session
import ./format { price_digits, whole_dollars }
import ./histogram { Histogram }
import ./line_dialog { LineDialog }
import ./parts { EssentialBadge, TargetBadge, line_id, line_label }
import ./whole_table { page_size }

// `at` is the line's position in the plan, and `cost` is what it cost when the lines were sorted.
data LineRow { id: Text, at: Int, name: Text, cost: Dollars }
LineRow is fields.Fields

fn cost_of(planned: PlannedLine) -> Dollars {
  yearly_cost(planned.line, planned.quantities, session.study.rates)
}

fn line_rows() -> List<LineRow> {
  List.filled_by(session.lines.size, at => {
    planned = session.lines[at]
    LineRow { id: line_id(planned.line), at, name: planned.line.title, cost: cost_of(planned) }
  })
}

// The sort is still there when the planner comes back to the step.
var query = Query { page_size }

// The table starts over when it has other lines to show.
pub view LineTable() {
  lines = session.lines.map(planned => "{line_id(planned.line)} {planned.line.title}")

  <SortedLines key="{session.serial_number} {lines.join("\n")}"/>
}

view SortedLines() {
  var explained: LineKey? = none

  // These don't follow the costs, or a press would move its line from under the pointer.
  var rows = line_rows()
  live suggested = suggestions(session.study, session.lines)
  live columns = [
    data_table.column("name", "Product", cell_class: "wrap"),
    data_table.column("first_use", "Use at {session.name_of(:first)}", has_data: false),
    data_table.column("first", "+ {session.name_of(:first)}", has_data: false),
    data_table.column("core", "Shared core", has_data: false),
    data_table.column("second", "+ {session.name_of(:second)}", has_data: false),
    data_table.column("second_use", "Use at {session.name_of(:second)}", has_data: false),
    data_table.column("cost", "Yearly cost"),
  ]

  live table = data_table.table(@rows, row => row.id, @columns, @query, on.query: sort(value))

  // A third press of a heading ends its sort, but not while that sort is behind the costs.
  fn sort(asked: Query) {
    fresh = line_rows()
    is_behind = @query.sort == "-cost" and fresh != @rows
    @query = if asked.sort.is_empty() and is_behind { asked.with_sort("cost") } else { asked }
    @rows = fresh
  }

  <data_table.Table table={@table} label="Lines">
    view cell(row, field) {
      planned = session.lines.get(row.at) else return
      suggestion = @suggested.get(row.at) else return
      match field {
        "name" => <LineName planned={planned} on.explain={@explained = planned.line.key}/>
        "first_use" => <LineUse planned={planned} side={:first}/>
        "first" => <Stepper
          planned={planned}
          suggested={suggestion.quantities}
          part={:addition(:first)}
          class="side-first"
        />
        "core" => <Stepper
          planned={planned}
          suggested={suggestion.quantities}
          part={:core}
          class="side-core"
        />
        "second" => <Stepper
          planned={planned}
          suggested={suggestion.quantities}
          part={:addition(:second)}
          class="side-second"
        />
        "second_use" => <LineUse planned={planned} side={:second}/>
        else => <LineCost planned={planned} suggestion={suggestion}/>
      }
    }
  </data_table.Table>
  if session.lines.first_where(planned => @explained == planned.line.key) is some(planned) {
    <LineDialog planned={planned} on.close={@explained = none}/>
  }
}

view LineName(planned: PlannedLine, on.explain) {
  line = planned.line

  <div class="line-name" class.overridden={planned.is_overridden}>
    <button
      class="link"
      aria-label="Explain {line_label(line)}"
      data-tip="See every quantity replayed"
      on.click={on.explain()}
    >
      <b>{line.title}</b>
    </button>
    <span class="muted">"${price_digits(line.price)}"</span>
    <EssentialBadge required={line.most_required()}/>
  </div>
}

view LineUse(planned: PlannedLine, side: Side) {
  packed = planned.quantities.packed.at(side)

  if planned.line.is_stocked_at(side) {
    <Histogram
      counts={planned.line.demand.at(side).counts}
      packed={packed}
      reach={most_needed(planned.line)}
    />
  } else if packed > 0 {
    <small class="warning">"Not used here, so discarded"</small>
  } else {
    <small class="muted">"Not used here"</small>
  }
}

view LineCost(planned: PlannedLine, suggestion: Suggestion) {
  <div class="cost-cell">
    <span class="line-cost">{whole_dollars(cost_of(planned))}</span>
    if planned.is_overridden {
      (suggested, extra) = (suggestion.quantities, suggestion.override_adds)
      <small class="note override-cost">
        if extra < 0 {
          "Override saves {whole_dollars(extra.abs())} "
        } else {
          "Override adds {whole_dollars(extra)} "
        }
        <button
          class="link"
          aria-label="Reset {line_label(planned.line)}"
          on.click={session.change(
            study => set_quantities(edit study, planned.line.key, suggested, suggested)
          )}
        >
          "Reset"
        </button>
      </small>
    } else if planned.quantities != planned.without_targets() {
      <small class="note"><TargetBadge/></small>
    }
  </div>
}

view Stepper(planned: PlannedLine, suggested: Quantities, part: Part, ...div) {
  fn set(wanted: Int) {
    adjusted = adjust(planned.line, planned.quantities, part, wanted) catch refusal {
      toasts.show(explain(refusal, planned.line))
      return
    }

    session.change(study => set_quantities(edit study, planned.line.key, suggested, adjusted))
  }

  amount = amount_in(planned.quantities, part)
  label = match part {
    :core => "{line_label(planned.line)} in the core"
    :addition(side) => "{line_label(planned.line)} added for {session.name_of(side)}"
  }

  <div class="stepper" class.zero={amount == 0} ...>
    <button
      class="plain"
      aria-label="Fewer {label}"
      disabled={amount == 0}
      on.click={set(amount - 1)}
    >
      <Icon name={icons.minus}/>
    </button>
    <input aria-label={label} inputmode="numeric" value={amount} on.change={set(value)}/>
    <button class="plain" aria-label="More {label}" on.click={set(amount + 1)}>
      <Icon name={icons.plus}/>
    </button>
  </div>
}

fn explain(refusal: Refusal, line: Line) -> Text {
  required = line.most_required()
  match refusal {
    :below_required => "{line.name} is essential, so a pack needs at least {required}."
    :out_of_range => "A pack can hold from 0 to {max_quantity} of a product."
  }
}
