// Replays a hospital's opened packs against today's pack or the new one, and scales up to a year.
import ./costs {
  Cost, Dollars, Rates, addition_cost, cents_at, cents_in, is_yearly, per_year, stocking_cost,
  yearly_cost,
}
import ./hospital { Hospital, OpenedPack, Price, Product, ProductId, YearlyPacks }
import ./line { Demand, Line }
import ./plan { plan }
import ./planned_line { PlannedLine }
import ./replay { Quantity, ReplayedPack, Use, tally }
import ./sides { Both, Side, both }
import ./study { Study, is_demand_of }
import ./suggest { is_cheapest, may_suggest }

// This has the spec functions that the claims name, and the proofs.
part proofs/forecast

// One product in one hospital's pack. `additions` is what it costs in a year to add it locally.
pub data Item { name: Text, price: Price, packed: Quantity, demand: Demand, additions: Dollars = 0 }

pub fn Item.cost(self, rates: Rates) -> Cost {
  Cost { ..stocking_cost(@demand, @price, @packed, rates.trip), additions: @additions }
}

// What becomes of a product in a year, in pieces and in trips.
pub data Flow { discarded: Int = 0, fetched: Int = 0, trips: Int = 0 }

pub fn Flow.plus(self, other: Flow) -> Flow {
  Flow {
    discarded: @discarded + other.discarded,
    fetched: @fetched + other.fetched,
    trips: @trips + other.trips,
  }
}

pub fn Item.flow(self) -> Flow {
  spec counts = @demand.counts
  claim is_yearly(result.discarded, @demand, counts.sum(used => max(@packed - used, 0)), 1)
  claim is_yearly(result.fetched, @demand, counts.sum(used => max(used - @packed, 0)), 1)
  claim is_yearly(result.trips, @demand, counts.count(used => used > @packed), 1)

  replayed = tally(@packed, @demand.counts)
  Flow {
    discarded: per_year(@demand, replayed.discarded),
    fetched: per_year(@demand, replayed.fetched),
    trips: per_year(@demand, replayed.trips),
  }
}

// Returns none if the hospital has no product on this line.
pub fn item_today(line: Line, side: Side) -> Item? {
  demand = line.demand.at(side)
  product = try demand.product
  Item { name: product.name, price: product.price, packed: product.packed, demand }
}

// Returns none if the hospital neither has a product on this line nor is going to get one.
pub fn item_planned(planned: PlannedLine, side: Side, rates: Rates) -> Item? {
  line = planned.line
  packed = planned.quantities.packed.at(side)
  if packed == 0 and not line.is_stocked_at(side) { return none }
  additions = addition_cost(line, side, planned.quantities, rates)
  Item { name: line.title, price: line.price, packed, demand: line.demand.at(side), additions }
}

// `sufficient` is how many of the `opened` packs needed nothing fetched. The rest are for a year.
pub data Forecast {
  items: List<Item>,
  opened: Size,
  sufficient: Size,
  yearly_packs: YearlyPacks,
  cost: Cost,
  flow: Flow,
} where sufficient <= opened

pub fn Forecast.percent_sufficient(self) -> Int {
  claim if @opened > 0 {
    result * @opened <= 100 * @sufficient < (result + 1) * @opened
  }

  claim (result == 100) == (@opened > 0 and @sufficient == @opened)

  if @opened == 0 { 0 } else { 100 * @sufficient / @opened }
}

// Replays the opened pack that's at this position in the hospital's counts.
pub fn replay_pack(items: [Item], at: Size) -> ReplayedPack {
  claim result.is_sufficient() == not ran_short(items, at)
  claim result.uses.size == items.size
  claim every index, item in items {
    result.uses[index].packed == item.packed and result.uses[index].used == item.demand.counts[at]
  }

  ReplayedPack { uses: items.map(item => Use(item.packed, item.demand.counts[at])) }
}

fn count_sufficient(items: [Item], opened: Size) -> Size {
  claim result == range_list(0, opened).count(at => not ran_short(items, at))

  var sufficient = 0
  for at in 0..opened {
    if replay_pack(items, at).is_sufficient() { sufficient += 1 }
  }

  sufficient
}

fn forecast(study: Study, side: Side, take items: List<Item>) -> Forecast {
  claim identical(result.items, old items)
  claim result.opened == study.hospitals.at(side).opened.size
  claim result.yearly_packs == study.hospitals.at(side).yearly_packs
  claim result.sufficient == range_list(0, result.opened).count(at => not ran_short(old items, at))
  claim cents_in(result.cost) == (old items).sum(item => cents_in(item.cost(study.rates)))
  claim result.cost.waste.units == (old items).sum(item => item.cost(study.rates).waste.units)
  claim result.flow.trips == (old items).sum(item => item.flow().trips)

  var cost = Cost {}, flow = Flow {}
  for item in items {
    cost = cost.plus(item.cost(study.rates))
    flow = flow.plus(item.flow())
  }

  hospital = study.hospitals.at(side)
  opened = hospital.opened.size
  sufficient = count_sufficient(items, opened)
  Forecast { items, opened, sufficient, yearly_packs: hospital.yearly_packs, cost, flow }
}

// The forecasts for both hospitals.
pub data Outcome { hospitals: Both<Forecast> }

pub fn outcome_today(study: Study) -> Outcome {
  claim every side: Side {
    hospital = study.hospitals.at(side)
    result.hospitals.at(side).judges(hospital.opened, pack => was_enough_today(hospital, pack))
  }

  lines = study.lines()
  Outcome { hospitals: both(side => forecast(study, side, items_today(study, side, lines))) }
}

fn items_today(study: Study, side: Side, lines: [Line]) -> List<Item> {
  proved require study.has_lines(lines)
  spec hospital = study.hospitals.at(side)
  claim runs_short_as_today(result, hospital)
  claim result.size == lines.count(line => line.key.at(side) is not none)
  claim has_each_product(result, hospital)

  lines.filter_map(line => item_today(line, side))
}

pub fn outcome_of(study: Study, lines: [PlannedLine]) -> Outcome {
  claim if is_plan_for(study, lines) {
    every side: Side {
      result.hospitals.at(side)
        .judges(study.hospitals.at(side).opened, pack => would_be_enough(study, side, lines, pack))
    }
  }

  // The totals on the page are the lines' yearly costs, which are what the suggestion goes by.
  claim if is_plan_for(study, lines) {
    cents_in(result.hospitals.first.cost) + cents_in(result.hospitals.second.cost)
      == lines.sum(planned => yearly_cost(planned.line, planned.quantities, study.rates).units)
  }

  Outcome { hospitals: both(side => forecast(study, side, items_planned(study, side, lines))) }
}

// All that the hospital uses or is sent is replayed, once, at the planned quantity.
fn items_planned(study: Study, side: Side, lines: [PlannedLine]) -> List<Item> {
  claim result.size == lines.count(planned => is_replayed(planned, side))
  claim has_each_replayed_line(result, lines, side)
  claim has_only_lines(result, lines, side)
  claim if is_plan_for(study, lines) { runs_short_as_planned(result, study, side, lines) }
  claim if is_plan_for(study, lines) { costs_as_lines(result, lines, side, study.rates) }

  var items = List<Item>()
  for at, planned in lines {
    invariant if is_plan_for(study, lines) { costs_as_lines(items, lines[..at], side, study.rates) }

    proof item_costs_as_its_line(planned, side, study.rates)
    if item_planned(planned, side, study.rates) is some(item) { items.push(item) }
  }

  proof items_stand_for_products(study, side, lines, items)
  items
}

pub fn Outcome.cost(self) -> Cost {
  claim cents_in(result) == cents_in(@hospitals.first.cost) + cents_in(@hospitals.second.cost)

  @hospitals.first.cost.plus(@hospitals.second.cost)
}

pub fn Outcome.flow(self) -> Flow { @hospitals.first.flow.plus(@hospitals.second.flow) }

// The share of a year's packs that are sufficient, so a busier hospital weighs more. It's rounded
// down, so that 100 means every one.
pub fn Outcome.percent_sufficient(self) -> Int {
  claim 0 <= result <= 100
  claim (result == 100) == every side: Side {
    @hospitals.at(side).opened > 0 and @hospitals.at(side).sufficient == @hospitals.at(side).opened
  }

  (first, second) = (@hospitals.first, @hospitals.second)
  if first.opened == 0 or second.opened == 0 { return 0 }
  sufficient = first.sufficient * first.yearly_packs * second.opened
    + second.sufficient * second.yearly_packs * first.opened
  100 * sufficient / ((first.yearly_packs + second.yearly_packs) * first.opened * second.opened)
}
