// Small lines and a small study, whose figures can be worked out by hand.
import ./costs { Rates }
import ./hospital { Hospital, OpenedPack, Price, Product, YearlyPacks }
import ./line { Demand, Line, Quantities }
import ./replay { Quantity }
import ./sides { Both }
import ./study { Study }

pub fn demand(
  counts: [Quantity],
  yearly_packs: YearlyPacks = 100,
  required: Quantity = 0,
) -> Demand {
  Demand { product: Product { name: "Gauze", price: 1, packed: 4, required }, counts, yearly_packs }
}

pub fn no_demand() -> Demand { Demand { product: none, counts: [0, 0], yearly_packs: 100 } }

pub fn line_of(price: Price, first: Demand, second: Demand) -> Line {
  Line {
    key: Both { first: 1, second: 2 },
    name: "Gauze",
    title: "Gauze",
    price,
    demand: Both { first, second },
  }
}

pub fn quantities(core: Quantity, add_first: Quantity, add_second: Quantity) -> Quantities {
  Quantities { core, packed: Both { first: core + add_first, second: core + add_second } }
}

// Each row has the counts for the products, in their order.
pub fn hospital_of(
  name: Str,
  yearly_packs: YearlyPacks,
  products: [Product],
  rows: [List<Quantity>],
) -> Hospital {
  var hospital = Hospital(name, yearly_packs)
  ids = products.map(product => hospital.add_product(product))
  for row in rows {
    var used = Map<Int, Quantity>()
    for at, count in row { used[ids[at]] = count }
    hospital.opened.push(OpenedPack { used })
  }

  hospital
}

// Gauze is paired with Swab. Both hospitals have Forceps, which haven't been paired.
pub fn small_study() -> Study {
  north = hospital_of(
    "North",
    1000,
    [
      Product { name: "Gauze", price: 0.20, packed: 6 },
      Product { name: "Forceps", price: 1.00, packed: 2, required: 1 },
    ],
    [[2, 0], [4, 1], [4, 0], [7, 0]],
  )
  south = hospital_of(
    "South",
    500,
    [
      Product { name: "Swab", price: 0.10, packed: 2 },
      Product { name: "Forceps", price: 0.80, packed: 1 },
      Product { name: "Tape", price: 0.50, packed: 1 },
    ],
    [[1, 1, 0], [3, 1, 0]],
  )

  var study = Study {
    hospitals: Both { first: north, second: south },
    rates: Rates { trip: 0.50, addition: 0.05 },
  }

  study.pair(Both { first: 1, second: 1 })
  study
}

// A year costs $57,000. The core is 6 Gauze and 1 Scalpel, and A adds 2 Tape, which nobody counted.
pub fn scalpel_study() -> Study {
  first = hospital_of(
    "Hospital A",
    10_000,
    [
      Product { name: "Gauze", price: 0.05, packed: 10 },
      Product { name: "Scalpel", price: 2.00, packed: 1, required: 1 },
      Product { name: "Tape", price: 0.50, packed: 2 },
    ],
    [[4, 0], [6, 0], [4, 0], [6, 0]],
  )
  second = hospital_of(
    "Hospital B",
    10_000,
    [
      Product { name: "Swab", price: 0.06, packed: 8 },
      Product { name: "Blade", price: 2.50, packed: 1 },
    ],
    [[4, 0], [4, 0], [4, 0], [4, 0]],
  )

  var study = Study { hospitals: Both { first, second } }
  for id in 1..=2 { study.pair(Both { first: id, second: id }) }
  study
}

// A year costs $79,000. The core is 4 Gauze, and A adds 1 Gloves. That takes A from 90% sufficient
// to 60%, and leaves B at 80%.
pub fn gauze_study() -> Study {
  first = hospital_of(
    "Hospital A",
    10_000,
    [
      Product { name: "Gauze", price: 0.50, packed: 10 },
      Product { name: "Gloves", price: 1.00, packed: 1, required: 1 },
      Product { name: "Scissors", price: 3.00, packed: 1 },
    ],
    List<List<Quantity>>.filled(6, [4, 1, 0]) + [[6, 1, 0], [4, 2, 0], [6, 1, 1], [6, 1, 1]],
  )
  second = hospital_of(
    "Hospital B",
    10_000,
    [Product { name: "Swab", price: 0.60, packed: 4 }],
    List<List<Quantity>>.filled(8, [4]) + [[6], [6]],
  )

  var study = Study { hospitals: Both { first, second } }
  study.pair(Both { first: 1, second: 1 })
  study
}
