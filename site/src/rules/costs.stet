// What a line costs in a year. The counted packs stand for all that a hospital opens.
import json { Json }
import ./hospital { Price }
import ./line { Demand, Line, Quantities }
import ./replay { Quantity, tally }
import ./sides { Side }

pub type Dollars = Decimal(2)
pub type Rate = Dollars where 0 <= it <= 100, "Enter an amount from 0 to 100."

// `trip` is what a walk to the shelf costs. `addition` is what it costs to add one product to one
// pack locally, in any quantity.
pub data Rates { trip: Rate = 2.00, addition: Rate = 0.10 }
Rates is Json

// Supplies are paid for whether they're packed or fetched, and each ends up used or discarded.
pub data Cost { used: Dollars = 0, waste: Dollars = 0, trips: Dollars = 0, additions: Dollars = 0 }

pub spec fn cents_in(cost: Cost) -> Int {
  cost.used.units + cost.waste.units + cost.trips.units + cost.additions.units
}

pub fn Cost.total(self) -> Dollars {
  claim result.units == cents_in(self)

  @used + @waste + @trips + @additions
}

pub fn Cost.plus(self, other: Cost) -> Cost {
  claim cents_in(result) == cents_in(self) + cents_in(other)
  claim result.used == @used + other.used and result.waste == @waste + other.waste
  claim result.trips == @trips + other.trips and result.additions == @additions + other.additions

  Cost {
    used: @used + other.used,
    waste: @waste + other.waste,
    trips: @trips + other.trips,
    additions: @additions + other.additions,
  }
}

// `amount` is the whole number that's nearest to a year's worth of `total`, and a half goes up.
pub spec fn is_yearly(amount: Int, demand: Demand, total: Int, unit: Int) -> Bool {
  if demand.counts.is_empty() { return amount == 0 }
  divisor = demand.counts.size * unit
  0 - divisor <= 2 * (total * demand.yearly_packs - amount * divisor) < divisor
}

// Scales a total over the counted packs up to a year, and rounds it to the nearest `unit`.
pub fn per_year(demand: Demand, total: Int, unit: Int = 1) -> Int {
  require total >= 0 and unit >= 1
  claim is_yearly(result, demand, total, unit)

  if demand.counts.is_empty() { return 0 }
  divisor = demand.counts.size * unit
  (total * demand.yearly_packs + divisor / 2) / divisor
}

const price_units_per_cent = 100

// This is a million full packs of the dearest product. It shows that sums of costs can't overflow.
const max_cost: Dollars = 99_000_000_000

// The yearly cost of one hospital's packs holding `packed`, before any charge for adding them.
pub fn stocking_cost(demand: Demand, price: Price, packed: Quantity, trip: Rate) -> Cost {
  claim 0 <= result.used <= max_cost and 0 <= result.waste <= max_cost
  claim 0 <= result.trips <= max_cost and result.additions == 0

  // Every piece that's used or left over is paid for, and so is each pack that runs out.
  spec used = demand.counts.sum(count => Int(count))
  spec left_over = demand.counts.sum(count => max(packed - count, 0))
  spec ran_out = demand.counts.count(count => count > packed)
  claim is_yearly(result.used.units, demand, used * price.units, 100)
  claim is_yearly(result.waste.units, demand, left_over * price.units, 100)
  claim is_yearly(result.trips.units, demand, ran_out * trip.units, 1)

  replayed = tally(packed, demand.counts)
  Cost {
    used: Dollars.units(per_year(demand, replayed.used * price.units, unit: price_units_per_cent)),
    waste: Dollars.units(
      per_year(demand, replayed.discarded * price.units, unit: price_units_per_cent)
    ),
    trips: Dollars.units(per_year(demand, replayed.trips * trip.units)),
  }
}

pub fn addition_cost(line: Line, side: Side, quantities: Quantities, rates: Rates) -> Dollars {
  claim result.units
    == if quantities.packed.at(side) > quantities.core {
      rates.addition.units * line.demand.at(side).yearly_packs
    } else {
      0
    }

  if quantities.added(side) == 0 { 0 } else { rates.addition * line.demand.at(side).yearly_packs }
}

pub fn cost_at(line: Line, side: Side, quantities: Quantities, rates: Rates) -> Cost {
  stocking = stocking_cost(line.demand.at(side), line.price, quantities.packed.at(side), rates.trip)
  Cost { ..stocking, additions: addition_cost(line, side, quantities, rates) }
}

// All that one hospital pays for a line in a year, in cents.
pub spec fn cents_at(line: Line, side: Side, quantities: Quantities, rates: Rates) -> Int {
  cost = stocking_cost(line.demand.at(side), line.price, quantities.packed.at(side), rates.trip)
  cost.used.units
    + cost.waste.units
    + cost.trips.units
    + addition_cost(line, side, quantities, rates).units
}

pub fn yearly_cost(line: Line, quantities: Quantities, rates: Rates) -> Dollars {
  claim result.units
    == cents_at(line, :first, quantities, rates) + cents_at(line, :second, quantities, rates)

  cost_at(line, :first, quantities, rates).total()
    + cost_at(line, :second, quantities, rates).total()
}
