// Replays a hospital's opened packs against today's pack or the new one, and scales up to a year.
import ./costs { Cost, Dollars, Rates, addition_cost, per_year, stocking_cost }
import ./hospital { Price }
import ./line { Demand, Line }
import ./plan { PlannedLine }
import ./replay { Quantity, ReplayedPack, Use, tally }
import ./sides { Both, Side, both }
import ./study { Study }

// One product in one hospital's pack. `additions` is what it costs in a year to add it locally.
pub data Item { name: Text, price: Price, packed: Quantity, demand: Demand, additions: Dollars = 0 }

pub fn Item.cost(self, rates: Rates) -> Cost {
  Cost { ..stocking_cost(@demand, @price, @packed, rates.trip), additions: @additions }
}

// What becomes of a product in a year, in pieces and in trips.
pub data Flow { discarded: Int = 0, fetched: Int = 0, trips: Int = 0 }

pub fn Flow.plus(self, other: Flow) -> Flow {
  Flow {
    discarded: @discarded + other.discarded,
    fetched: @fetched + other.fetched,
    trips: @trips + other.trips,
  }
}

pub fn Item.flow(self) -> Flow {
  replayed = tally(@packed, @demand.counts)
  Flow {
    discarded: per_year(@demand, replayed.discarded),
    fetched: per_year(@demand, replayed.fetched),
    trips: per_year(@demand, replayed.trips),
  }
}

// Returns none if the hospital has no product on this line.
pub fn item_today(line: Line, side: Side) -> Item? {
  demand = line.demand.at(side)
  product = try demand.product
  Item { name: product.name, price: product.price, packed: product.packed, demand }
}

// Returns none if the hospital neither has a product on this line nor is going to get one.
pub fn item_planned(planned: PlannedLine, side: Side, rates: Rates) -> Item? {
  line = planned.line
  packed = planned.quantities.packed.at(side)
  if packed == 0 and not line.is_stocked_at(side) { return none }
  additions = addition_cost(line, side, planned.quantities, rates)
  Item { name: line.name, price: line.price, packed, demand: line.demand.at(side), additions }
}

// `sufficient` is how many of the `opened` packs needed nothing fetched. The rest are for a year.
pub data Forecast {
  items: List<Item>,
  opened: Size,
  sufficient: Size,
  yearly_packs: Int,
  cost: Cost,
  flow: Flow,
}

pub fn Forecast.percent_sufficient(self) -> Int {
  if @opened == 0 { 0 } else { 100 * @sufficient / @opened }
}

// Replays the opened pack that's at this position in the hospital's counts.
pub fn replay_pack(items: [Item], at: Size) -> ReplayedPack {
  claim result.uses.size == items.size
  claim every index, item in items {
    result.uses[index].packed == item.packed and result.uses[index].used == item.demand.counts[at]
  }

  ReplayedPack { uses: items.map(item => Use(item.packed, item.demand.counts[at])) }
}

spec fn ran_short(items: [Item], at: Int) -> Bool {
  any item in items {
    item.demand.counts.get(at) is some(used) and used > item.packed
  }
}

fn count_sufficient(items: [Item], opened: Size) -> Size {
  claim result == range_list(0, opened).count(at => not ran_short(items, at))

  var sufficient = 0
  for at in 0..opened {
    if replay_pack(items, at).is_sufficient() { sufficient += 1 }
  }

  sufficient
}

fn forecast(study: Study, side: Side, take items: List<Item>) -> Forecast {
  var cost = Cost {}, flow = Flow {}
  for item in items {
    cost = cost.plus(item.cost(study.rates))
    flow = flow.plus(item.flow())
  }

  hospital = study.hospitals.at(side)
  opened = hospital.opened.size
  sufficient = count_sufficient(items, opened)
  Forecast { items, opened, sufficient, yearly_packs: hospital.yearly_packs, cost, flow }
}

// The forecasts for both hospitals.
pub data Outcome { hospitals: Both<Forecast> }

pub fn outcome_today(study: Study) -> Outcome {
  lines = study.lines()
  Outcome {
    hospitals: both(
      side => forecast(study, side, lines.filter_map(line => item_today(line, side)))
    ),
  }
}

pub fn outcome_of(study: Study, lines: [PlannedLine]) -> Outcome {
  Outcome {
    hospitals: both(
      side => forecast(study, side, lines.filter_map(line => item_planned(line, side, study.rates)))
    ),
  }
}

pub fn Outcome.cost(self) -> Cost { @hospitals.first.cost.plus(@hospitals.second.cost) }

pub fn Outcome.flow(self) -> Flow { @hospitals.first.flow.plus(@hospitals.second.flow) }

// The share of a year's packs that are sufficient, so a busier hospital weighs more. It's rounded
// down, so that 100 means every one.
pub fn Outcome.percent_sufficient(self) -> Int {
  (first, second) = (@hospitals.first, @hospitals.second)
  if first.opened == 0 or second.opened == 0 { return 0 }
  sufficient = first.sufficient * first.yearly_packs * second.opened
    + second.sufficient * second.yearly_packs * first.opened
  100 * sufficient / ((first.yearly_packs + second.yearly_packs) * first.opened * second.opened)
}
