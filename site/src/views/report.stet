// The expected waste and yearly cost that go with the pack lists.
import fields
import extra/data_table
import ../rules/costs { Cost, Dollars }
import ../rules/forecast { Flow, Outcome, item_planned, item_today }
import ../rules/planned_line { PlannedLine }
import ../rules/sides { Side }
import ../rules/uncounted { uncounted_at }
import ../session
import ./format { dollars }
import ./parts { Caution, label_of, line_id, line_label }
import ./whole_table { WholeTable }

fn gaps_at(side: Side) -> List<Text> {
  hospital = session.study.hospitals.at(side)
  opened = hospital.opened.size.with_noun("pack", "packs")
  uncounted_at(hospital).map(product => {
    "{label_of(product.name, side)} wasn’t counted in {product.packs.with_commas()} of {opened}."
  })
}

pub view UncountedNote() {
  gaps = Side.all.flat_map(gaps_at)

  if not gaps.is_empty() {
    <Caution role="note" points={gaps}>
      "Those packs are taken to have used just what today’s pack holds, so waste and trips may be understated."
    </Caution>
  }
}

table Measure | label: Str {
  used        | "Supplies used"
  waste       | "Supplies discarded"
  trip_cost   | "Time on shelf trips"
  additions   | "Making local additions"
  total       | "Yearly cost"
  pieces      | "Pieces discarded"
  trips       | "Shelf trips"
  sufficient  | "Packs sufficient"
}

fn Measure.show(self, cost: Cost, flow: Flow, percent_sufficient: Int) -> Text {
  match self {
    :used => dollars(cost.used)
    :waste => dollars(cost.waste)
    :trip_cost => dollars(cost.trips)
    :additions => dollars(cost.additions)
    :total => dollars(cost.total())
    :pieces => flow.discarded.with_commas()
    :trips => flow.trips.with_commas()
    :sufficient => "{percent_sufficient}%"
  }
}

// `side` is none for the two hospitals together.
fn Measure.of(self, outcome: Outcome, side: Side?) -> Text {
  forecast = outcome.hospitals.at(
    side else return @show(outcome.cost(), outcome.flow(), outcome.percent_sufficient())
  )
  @show(forecast.cost, forecast.flow, forecast.percent_sufficient())
}

data YearRow { measure: Measure }
YearRow is fields.Fields

pub view YearTable() {
  live columns = [
    data_table.column("measure", "In a year", sortable: false),
    amounts("first_today", "{session.name_of(:first)} today"),
    amounts("first_new", "{session.name_of(:first)} new"),
    amounts("second_today", "{session.name_of(:second)} today"),
    amounts("second_new", "{session.name_of(:second)} new"),
    amounts("both_today", "Both today"),
    amounts("both_new", "Both new"),
  ]

  rates = session.study.rates

  <section class="panel year">
    <header>
      <h3>"Yearly cost"</h3>
      <small class="muted">
        "With a trip at {dollars(rates.trip)}, and a local addition at {dollars(rates.addition)}"
      </small>
    </header>
    <WholeTable
      rows={Measure.all.map(measure => YearRow { measure })}
      id={row => row.measure.name}
      columns={@columns}
      label="Yearly cost"
      cards={false}
    >
      view cell(row, field) {
        (place, time) = field.cut('_')
        outcome = if time == "today" { session.today } else { session.planned }
        <span class.grand={row.measure == :total} class.muted={time == "today"}>
          if time is none {
            {row.measure.label}
          } else {
            {row.measure.of(outcome, Side.from_name(place))}
          }
        </span>
      }
    </WholeTable>
  </section>
}

fn amounts(field: Str, label: Str) -> data_table.Column {
  data_table.column(field, label, numeric: true, has_data: false)
}

data WasteRow {
  id: Text,
  name: Text,
  waste_today: Dollars = 0,
  waste: Dollars = 0,
  discarded: Int = 0,
  fetched: Int = 0,
}

WasteRow is fields.Fields

fn waste_row(planned: PlannedLine) -> WasteRow {
  rates = session.study.rates
  var row = WasteRow { id: line_id(planned.line), name: line_label(planned.line) }
  for side in Side.all {
    if item_today(planned.line, side) is some(item) { row.waste_today += item.cost(rates).waste }
    if item_planned(planned, side, rates) is some(item) {
      flow = item.flow()
      row.waste += item.cost(rates).waste
      row.discarded += flow.discarded
      row.fetched += flow.fetched
    }
  }

  row
}

pub view WasteTable() {
  live rows = session.lines.map(waste_row).sorted_by(row => -row.waste.units)
  live columns = [
    data_table.column("name", "Product", cell_class: "wrap"),
    data_table.column("waste_today", "Waste today"),
    data_table.column("waste", "Expected waste"),
    data_table.column("discarded", "Pieces discarded"),
    data_table.column("fetched", "Pieces fetched"),
  ]

  <section class="panel waste">
    <header>
      <h3>"Expected waste, product by product"</h3>
      <small class="muted">
        "For both hospitals over a year, if the counted packs are typical"
      </small>
    </header>
    <WholeTable
      rows={@rows}
      id={row => row.id}
      columns={@columns}
      label="Expected waste"
      cards={false}
    >
      view cell(row, field) {
        match field {
          "name" => "{row.name}"
          "waste_today" => <span class="muted">{dollars(row.waste_today)}</span>
          "waste" => "{dollars(row.waste)}"
          "discarded" => "{row.discarded.with_commas()}"
          else => "{row.fetched.with_commas()}"
        }
      }
    </WholeTable>
  </section>
}
