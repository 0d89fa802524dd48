// Finds the cheapest quantities for a line, by replaying its counts against each one that's
// possible. No line's cost depends on another's, so together they make the cheapest pack.
import ./costs { Dollars, Rate, Rates, addition_cost, stocking_cost, yearly_cost }
import ./hospital { Price }
import ./line { Demand, Line, Quantities }
import ./replay { Quantity, tally }
import ./sides { Side }

// Only the planner may send a hospital a product that it has never had.
pub spec fn may_suggest(line: Line, quantities: Quantities) -> Bool {
  every side: Side {
    quantities.packed.at(side) >= line.required(side)
      and (line.is_stocked_at(side) or quantities.packed.at(side) == 0)
  }
}

pub spec fn is_cheapest(line: Line, quantities: Quantities, rates: Rates) -> Bool {
  every other: Quantities {
    if may_suggest(line, other) {
      yearly_cost(line, quantities, rates) <= yearly_cost(line, other, rates)
    }
  }
}

// Of two that cost the same, it takes the fuller pack, which saves someone a walk.
pub fn suggest(line: Line, rates: Rates) -> Quantities {
  claim line.keeps_essentials(result)
  claim may_suggest(line, result)
  claim is_cheapest(line, result, rates)

  first_costs = stocking_costs(line, :first, rates)
  second_costs = stocking_costs(line, :second, rates)

  var best = Quantities.sharing(line.required(:first), line.required(:second))
  var lowest = yearly_cost(line, best, rates)
  for first in line.required(:first)..first_costs.size {
    // The best so far is allowed, and none that was tried is cheaper.
    invariant may_suggest(line, best) and lowest == yearly_cost(line, best, rates)
    invariant every a in line.required(:first)..first {
      every b in line.required(:second)..second_costs.size { lowest <= cost_of(line, a, b, rates) }
    }

    spec lowest_before = lowest
    for second in line.required(:second)..second_costs.size {
      invariant may_suggest(line, best) and lowest == yearly_cost(line, best, rates)
      invariant lowest <= lowest_before
      invariant every b in line.required(:second)..second {
        lowest <= cost_of(line, first, b, rates)
      }

      candidate = Quantities.sharing(first, second)
      stocking = first_costs[first] + second_costs[second]
      cost = stocking
        + addition_cost(line, :first, candidate, rates)
        + addition_cost(line, :second, candidate, rates)
      if cost <= lowest { (best, lowest) = (candidate, cost) }
    }
  }

  prove every other: Quantities {
    if may_suggest(line, other) { lowest <= yearly_cost(line, other, rates) }
  } by {
    trimming_costs_no_more(line, other, rates)
  }

  best
}

// What it costs a hospital to pack none, one, two and so on, up to all that could be of use.
pub fn stocking_costs(line: Line, side: Side, rates: Rates) -> List<Dollars> {
  most = if line.is_stocked_at(side) { most_needed(line) } else { 0 }
  List.filled_by(most + 1, packed => {
    stocking_cost(line.demand.at(side), line.price, packed, rates.trip).total()
  })
}

// Anything above this would be discarded from every pack at both hospitals.
pub fn most_needed(line: Line) -> Quantity {
  most_used = max(line.demand.first.counts.max() else 0, line.demand.second.counts.max() else 0)
  max(most_used, line.most_required())
}

spec fn cost_of(line: Line, first: Quantity, second: Quantity, rates: Rates) -> Dollars {
  yearly_cost(line, Quantities.sharing(first, second), rates)
}

// This is why the search can stop at `most_needed`, and never tries a smaller core than it must.
proof fn trimming_costs_no_more(line: Line, other: Quantities, rates: Rates) {
  spec most = most_needed(line)
  claim cost_of(line, min(other.packed.first, most), min(other.packed.second, most), rates)
    <= yearly_cost(line, other, rates)

  if other.packed.first > most {
    spares_only_cost(line.demand.first, line.price, most, other.packed.first, rates.trip)
  }

  if other.packed.second > most {
    spares_only_cost(line.demand.second, line.price, most, other.packed.second, rates.trip)
  }
}

proof fn spares_only_cost(
  demand: Demand,
  price: Price,
  enough: Quantity,
  more: Quantity,
  trip: Rate,
) {
  require enough <= more and every used in demand.counts { used <= enough }
  claim stocking_cost(demand, price, enough, trip).total()
    <= stocking_cost(demand, price, more, trip).total()

  spec lean = tally(enough, demand.counts)
  spec full = tally(more, demand.counts)

  // Neither pack ever runs out, so they differ only in what's discarded.
  prove lean.trips == 0 and full.trips == 0
  prove lean.discarded * price.units <= full.discarded * price.units
  prove stocking_cost(demand, price, enough, trip).waste
    <= stocking_cost(demand, price, more, trip).waste
}
