import ./examples { demand, line_of, quantities }

const gloves = line_of(1, demand([], required: 2), demand([]))

expect adjust(gloves, quantities(3, 1, 0), :core, 2) == quantities(2, 1, 0)
expect adjust(gloves, quantities(2, 1, 1), :core, 1) == quantities(1, 1, 1)
expect adjust(gloves, quantities(2, 1, 0), :addition(:second), 97) == quantities(2, 1, 97)
expect adjust(gloves, quantities(2, 1, 0), :core, 1) fails Refusal.below_required

expect adjust(
  gloves,
  quantities(2, 1, 0),
  :core,
  each(-1, 99, Int.max_value()),
) fails Refusal.out_of_range
