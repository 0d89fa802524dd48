import ./examples { hospital_of, quantities, small_study }
import ./plan { plan }

test "today's packs are replayed with each hospital's own products and prices" {
  today = outcome_today(small_study())
  expect today.hospitals.first.cost == Cost { used: 1100, waste: 2150, trips: 125 }
  expect today.hospitals.second.cost == Cost { used: 500, waste: 275, trips: 125 }
  expect (today.flow().discarded, today.flow().trips) == (3750 + 750, 250 + 250)

  // That's three in four of North's 1,000 packs, and half of South's 500.
  expect today.percent_sufficient() == 66
}

test "the new packs are replayed with the standard product" {
  study = small_study()
  planned = outcome_of(study, plan(study))
  expect planned.hospitals.first.cost == Cost { used: 675, waste: 800, trips: 125, additions: 50 }
  expect planned.hospitals.second.cost == Cost { used: 500, waste: 100, additions: 25 }
  expect planned.percent_sufficient() == 83
}

test "a product that's put in the core is wasted at a hospital that never uses it" {
  var study = small_study()
  study.overrides[study.line_keys()[3]] = quantities(1, 0, 0)
  expect outcome_of(study, plan(study)).hospitals.first.cost.waste == 800 + 500
}

test "a blank study has nothing to replay" {
  blank = outcome_today(Study.blank())
  expect blank.cost() == Cost {} and blank.percent_sufficient() == 0
}

test "a pack isn't sufficient if it used a product that the new pack holds none of" {
  var study = small_study()
  study.overrides[study.line_keys()[2]] = quantities(0, 0, 0)
  south = outcome_of(study, plan(study)).hospitals.second
  expect south.items.map(item => (item.name, item.packed))
    == [("Swab", 4), ("Forceps (from South)", 0), ("Tape", 0)]
  expect south.sufficient == 0 and south.flow.fetched == 500
}

test "nor is one of today's, if it used a product that's only kept on the shelf" {
  var study = small_study()
  study.hospitals.second.update_product(2, Product { name: "Forceps", price: 0.80, packed: 0 })
  expect outcome_today(study).hospitals.second.sufficient == 0
}

test "one short pack in two thousand is less than 100%" {
  rows = List.filled_by(2000, at => List.filled(1, Quantity(if at == 1999 { 2 } else { 1 })))
  products = [Product { name: "Gauze", price: 1, packed: 1 }]
  first = hospital_of("Small", 1, products, rows)
  second = hospital_of("Large", 1_000_000, products, [[1]])
  today = outcome_today(Study { hospitals: Both { first, second } })
  expect today.hospitals.first.percent_sufficient() == 99 and today.percent_sufficient() == 99
}
