// What a line costs in a year. The counted packs stand for all that a hospital opens.
import json { Json }
import ./hospital { Price }
import ./line { Demand, Line, Quantities }
import ./replay { Quantity, tally }
import ./sides { Side }

pub type Dollars = Decimal(2)
pub type Rate = Dollars where 0 <= it <= 100, "Enter an amount from 0 to 100."

// `trip` is what a walk to the shelf costs. `addition` is what it costs to add one product to one
// pack locally, in any quantity.
pub data Rates { trip: Rate = 2.00, addition: Rate = 0.10 }
Rates is Json

// Supplies are paid for whether they're packed or fetched, and each ends up used or discarded.
pub data Cost { used: Dollars = 0, waste: Dollars = 0, trips: Dollars = 0, additions: Dollars = 0 }

pub fn Cost.total(self) -> Dollars { @used + @waste + @trips + @additions }

pub fn Cost.plus(self, other: Cost) -> Cost {
  claim result.total() == @total() + other.total()

  Cost {
    used: @used + other.used,
    waste: @waste + other.waste,
    trips: @trips + other.trips,
    additions: @additions + other.additions,
  }
}

// Scales a total over the counted packs up to a year, and rounds it to the nearest `unit`.
pub fn per_year(demand: Demand, total: Int, unit: Int = 1) -> Int {
  require total >= 0 and unit >= 1

  if demand.counts.is_empty() { return 0 }
  divisor = demand.counts.size * unit
  (total * demand.yearly_packs + divisor / 2) / divisor
}

const price_units_per_cent = 100

// This is a million full packs of the dearest product. It shows that sums of costs can't overflow.
const max_cost: Dollars = 99_000_000_000

// The yearly cost of one hospital's packs holding `packed`, before any charge for adding them.
pub fn stocking_cost(demand: Demand, price: Price, packed: Quantity, trip: Rate) -> Cost {
  claim 0 <= result.used <= max_cost and 0 <= result.waste <= max_cost
  claim 0 <= result.trips <= max_cost and result.additions == 0

  replayed = tally(packed, demand.counts)
  Cost {
    used: Dollars.units(per_year(demand, replayed.used * price.units, unit: price_units_per_cent)),
    waste: Dollars.units(
      per_year(demand, replayed.discarded * price.units, unit: price_units_per_cent)
    ),
    trips: Dollars.units(per_year(demand, replayed.trips * trip.units)),
  }
}

pub fn addition_cost(line: Line, side: Side, quantities: Quantities, rates: Rates) -> Dollars {
  if quantities.added(side) == 0 { 0 } else { rates.addition * line.demand.at(side).yearly_packs }
}

pub fn cost_at(line: Line, side: Side, quantities: Quantities, rates: Rates) -> Cost {
  stocking = stocking_cost(line.demand.at(side), line.price, quantities.packed.at(side), rates.trip)
  Cost { ..stocking, additions: addition_cost(line, side, quantities, rates) }
}

pub fn yearly_cost(line: Line, quantities: Quantities, rates: Rates) -> Dollars {
  cost_at(line, :first, quantities, rates).total()
    + cost_at(line, :second, quantities, rates).total()
}
