// Waste against trips: where today's packs are, where the new ones are, and where else they could
// be.
import ../rules/costs { Rates }
import ../rules/study { Study }
import ../rules/tradeoff { Balance, balance_of, tradeoff }
import ../session
import ./format { dollars, whole_dollars }

// An axis runs from 0 to `steps` times a round `step`.
data Axis { step: Int, steps: Int }

fn axis_for(largest: Int) -> Axis {
  var power = 1
  loop {
    for factor in [1, 2, 5] {
      step = factor * power
      if largest < 4 * step { return Axis { step, steps: largest / step + 1 } }
    }

    power *= 10
  }
}

fn Axis.percent(self, amount: Int) -> F64 { 100.0 * F64(amount) / F64(@step * @steps) }

data Plot { waste: Axis, trips: Axis }

fn plot_for(balances: [Balance]) -> Plot {
  Plot {
    waste: axis_for(balances.map(waste_of).max() else 0),
    trips: axis_for(balances.map(balance => balance.trips).max() else 0),
  }
}

fn waste_of(balance: Balance) -> Int { balance.waste.to_int(:half_up) }

fn Plot.x(self, balance: Balance) -> F64 { @waste.percent(waste_of(balance)) }

fn Plot.y(self, balance: Balance) -> F64 { 100.0 - @trips.percent(balance.trips) }

fn describe(balance: Balance) -> Text {
  trips = balance.trips.with_commas()
  "{whole_dollars(balance.waste)} discarded, {trips} trips, {balance.percent_sufficient}% sufficient"
}

pub view TradeoffChart() {
  // The curve doesn't depend on the price of a trip, so that's left out, and dragging its slider
  // doesn't work the curve out again.
  live unpriced = Study { ..session.study, rates: Rates { ..session.study.rates, trip: 0 } }
  live options = tradeoff(@unpriced)

  trip = session.study.rates.trip
  (today, planned) = (balance_of(session.today, trip), balance_of(session.planned, trip))
  curve = (@options + [planned]).sorted_by(balance => balance.trip.units)
  plot = plot_for(curve + [today])

  <div class="chart">
    <span class="y-title">"Shelf trips a year"</span>
    <div class="plot">
      <Gridlines plot={plot}/>
      <svg viewBox="0 0 100 100" preserveAspectRatio="none" aria-hidden="true">
        <polyline points={curve.map(balance => "{plot.x(balance)},{plot.y(balance)}").join(" ")}/>
      </svg>
      <Marker title="Today" balance={today} plot={plot} class="today"/>
      <Marker title="New" balance={planned} plot={plot} class="new"/>
      for option in @options {
        <button
          class="plain option"
          style.left="{plot.x(option)}%"
          style.top="{plot.y(option)}%"
          aria-label="Price a trip at {dollars(option.trip)}"
          data-tip="At {dollars(option.trip)} a trip: {describe(option)}"
          on.click={session.change(study => study.rates.trip = option.trip)}
        ></button>
      }
    </div>
    <span class="x-title">"Supplies discarded a year"</span>
  </div>
}

view Gridlines(plot: Plot) {
  for step in 0..=plot.trips.steps {
    trips = step * plot.trips.step
    <span class="y-tick" style.bottom="{plot.trips.percent(trips)}%">
      <small>{trips.with_commas()}</small>
    </span>
  }
  for step in 0..=plot.waste.steps {
    waste = step * plot.waste.step
    <small class="x-tick" style.left="{plot.waste.percent(waste)}%">"${waste.with_commas()}"</small>
  }
}

view Marker(title: Str, balance: Balance, plot: Plot, ...span) {
  <span
    class="marker"
    role="img"
    aria-label="{title}: {describe(balance)}"
    data-tip={describe(balance)}
    style.left="{plot.x(balance)}%"
    style.top="{plot.y(balance)}%"
    ...
  >
    <b>{title}</b>
  </span>
}
