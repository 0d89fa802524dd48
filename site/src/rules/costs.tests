import ./examples { demand, line_of, quantities }

test "a year's cost is scaled up from each hospital's own counts" {
  line = line_of(0.25, demand([1, 3, 7, 4], yearly_packs: 1000), demand([2, 0], yearly_packs: 10))
  rates = Rates { trip: 2, addition: 0.10 }

  // Of three packed, 15 are used and 2 discarded in four packs, and two of those run out.
  expect cost_at(line, :first, quantities(2, 1, 0), rates)
    == Cost { used: 937.50, waste: 125, trips: 1000, additions: 100 }
  expect cost_at(line, :second, quantities(2, 1, 0), rates) == Cost { used: 2.50, waste: 2.50 }
  expect yearly_cost(line, quantities(2, 1, 0), rates) == 2167.50
}

test "fractions of a cent add up before they're rounded" {
  cost = stocking_cost(demand([1, 0, 0], yearly_packs: 1000), 0.0040, 1, 0)
  expect cost == Cost { used: 1.33, waste: 2.67 }
}

test "the largest numbers that can be entered don't overflow" {
  busiest = demand(List.filled(2000, 99), yearly_packs: 1_000_000)
  expect stocking_cost(busiest, 1000, 0, 100) == Cost { used: 99_000_000_000, trips: 100_000_000 }
}

expect stocking_cost(demand([]), 1, 5, 1) == Cost {}
