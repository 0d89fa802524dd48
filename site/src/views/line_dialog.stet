// Why a line got its suggestion: what a year would be like with each quantity that could be packed.
import fields
import extra/data_table
import widgets/dialog { Dialog }
import ../rules/costs { Dollars, per_year, stocking_cost }
import ../rules/planned_line { PlannedLine }
import ../rules/replay { Quantity, tally }
import ../rules/sides { Side }
import ../rules/suggest { most_needed }
import ../session
import ./format { whole_dollars }
import ./parts { HospitalName }
import ./whole_table { WholeTable }

data Candidate { packed: Quantity, trips: Int, waste_cost: Dollars, trip_cost: Dollars }
Candidate is fields.Fields

fn Candidate.loss(self) -> Dollars { @waste_cost + @trip_cost }

fn candidates_for(planned: PlannedLine, side: Side) -> List<Candidate> {
  line = planned.line
  demand = line.demand.at(side)
  List.filled_by(max(most_needed(line), planned.quantities.packed.at(side)) + 1, packed => {
    cost = stocking_cost(demand, line.price, packed, session.study.rates.trip)
    trips = per_year(demand, tally(packed, demand.counts).trips)
    Candidate { packed, trips, waste_cost: cost.waste, trip_cost: cost.trips }
  })
}

pub view LineDialog(planned: PlannedLine, on.close) {
  <Dialog aria-label="Every quantity" class="wide-dialog" on.close={on.close()}>
    <form on.submit={on.close()}>
      <h2 tabindex="-1" autofocus>"{planned.line.name}, replayed at every quantity"</h2>
      for side in Side.all if planned.line.is_stocked_at(side) {
        <Candidates planned={planned} side={side}/>
      }
      <p class="legend">
        <span><i class="swatch discarded"></i>"Cost of what’s discarded"</span>
        <span><i class="swatch fetched"></i>"Cost of trips"</span>
      </p>
      <footer><button>"Close"</button></footer>
    </form>
  </Dialog>
}

view Candidates(planned: PlannedLine, side: Side) {
  live rows = candidates_for(planned, side)
  live columns = [
    data_table.column("packed", "Packed", sortable: false),
    data_table.column("trips", "Trips", sortable: false),
    data_table.column("waste_cost", "Discarded", sortable: false),
    data_table.column("loss", "Waste and trips together", has_data: false),
  ]

  longest = max(1, @rows.map(row => row.loss().units).max() else 0)
  fee = session.study.rates.addition * planned.line.demand.at(side).yearly_packs

  <section class="candidates side-{side.name}">
    <h3>
      <HospitalName side={side}/> <small>
        "A local addition would cost another {whole_dollars(fee)} a year."
      </small>
    </h3>
    <WholeTable
      rows={@rows}
      id={row => "{row.packed}"}
      columns={@columns}
      label="A year at {session.name_of(side)}"
      cards={false}
    >
      view cell(row, field) {
        match field {
          "packed" => "{row.packed}"
          "trips" => "{row.trips.with_commas()}"
          "waste_cost" => "{whole_dollars(row.waste_cost)}"
          else => <div class="loss">
            <span class="track" aria-hidden="true">
              <i class="waste" style.width="{100 * row.waste_cost.units / longest}%"></i>
              <i class="trips" style.width="{100 * row.trip_cost.units / longest}%"></i>
            </span>
            <span class="sum">{whole_dollars(row.loss())}</span>
            <span class="verdict">
              if row.packed == planned.quantities.packed.at(side) {
                <span class="badge primary">"In the pack"</span>
              } else if row.packed < planned.line.required(side) {
                <span class="badge">"Too few"</span>
              }
            </span>
          </div>
        }
      }
    </WholeTable>
  </section>
}
