import ./examples { demand, line_of, no_demand, quantities }

test "a pair has the stricter requirement at both hospitals" {
  line = line_of(1, demand([], required: 1), demand([], required: 3))
  expect line.raise_to_required(quantities(0, 0, 0)) == quantities(3, 0, 0)
  expect line.raise_to_required(quantities(1, 4, 0)) == quantities(1, 4, 2)
}

test "one hospital's essential isn't forced on the other" {
  line = line_of(1, demand([], required: 2), no_demand())
  expect line.raise_to_required(quantities(0, 0, 0)) == quantities(0, 2, 0)
}
