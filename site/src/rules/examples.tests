// Small lines for the tests of the rules.
import ./hospital { Price, Product, YearlyPacks }
import ./line { Demand, Line, Quantities }
import ./replay { Quantity }
import ./sides { Both }

pub fn demand(
  counts: [Quantity],
  yearly_packs: YearlyPacks = 100,
  required: Quantity = 0,
) -> Demand {
  Demand { product: Product { name: "Gauze", price: 1, packed: 4, required }, counts, yearly_packs }
}

pub fn no_demand() -> Demand { Demand { product: none, counts: [0, 0], yearly_packs: 100 } }

pub fn line_of(price: Price, first: Demand, second: Demand) -> Line {
  Line { key: Both { first: 1, second: 2 }, name: "Gauze", price, demand: Both { first, second } }
}

pub fn quantities(core: Quantity, add_first: Quantity, add_second: Quantity) -> Quantities {
  Quantities { core, packed: Both { first: core + add_first, second: core + add_second } }
}
