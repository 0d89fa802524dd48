import ./examples { demand, line_of, no_demand, quantities }

test "a dear trip buys more spares, and a cheap one fewer" {
  line = line_of(1, demand([1, 2, 2, 5]), demand([1, 2, 2, 5]))
  expect suggest(line, Rates { trip: 0.10 }) == quantities(1, 0, 0)
  expect suggest(line, Rates { trip: 2 }) == quantities(2, 0, 0)
  expect suggest(line, Rates { trip: 20 }) == quantities(5, 0, 0)
}

test "a difference is added locally only if that's cheaper than wasting it" {
  (more, fewer) = (demand([4, 4]), demand([2, 2]))
  rates = Rates { trip: 2, addition: 0.10 }
  expect suggest(line_of(0.50, more, fewer), rates) == quantities(2, 2, 0)
  expect suggest(line_of(0.50, fewer, more), rates) == quantities(2, 0, 2)
  expect suggest(line_of(0.04, more, fewer), rates) == quantities(4, 0, 0)
}

test "an essential stays though nobody used it and trips are free" {
  line = line_of(50, demand([0, 0], required: 2), demand([0]))
  expect suggest(line, Rates { trip: 0 }) == quantities(2, 0, 0)
}

test "an unpaired product stays at its own hospital, even if sharing it would be cheaper" {
  line = line_of(0.01, demand([1, 1]), no_demand())
  expect suggest(line, Rates { trip: 2, addition: 0.50 }) == quantities(0, 1, 0)
}

test "a tie goes to the fuller pack, but never past what was used" {
  line = line_of(0, demand([1, 3]), demand([2]))
  expect suggest(line, Rates { trip: 0, addition: 0 }) == quantities(3, 0, 0)
}
