import ./costs { Dollars, yearly_cost }
import ./examples { demand, line_of, no_demand, quantities }
import ./hospital { ExactDollars }
import ./suggest { suggest }

type Few = Int where 0 <= it <= 4

test "an offer is the cheapest that holds enough, and with no needs it's the suggestion" (
  first: List<Few>,
  second: List<Few>,
  required: Few,
  dimes: Few,
  trip: Few,
  addition: Few,
) {
  line = line_of(
    ExactDollars.units(1000 * dimes),
    demand(first.map(count => count), required: required),
    demand(second.map(count => count), yearly_packs: 30),
  )
  rates = Rates { trip: Dollars.units(20 * trip), addition: Dollars.units(5 * addition) }
  menu = Menu(line, rates)
  expect menu.quantities(menu.at_least(0, 0)) == suggest(line, rates)

  for a in first {
    for b in second {
      offer = menu.at_least(a, b)
      offered = menu.quantities(offer)
      expect offered.packed.first >= max(a, required) and offered.packed.second >= max(b, required)
      expect menu.cost(offer) == yearly_cost(line, offered, rates).units
      for x in max(a, required)..=5 {
        for y in max(b, required)..=5 {
          expect menu.cost(offer) <= yearly_cost(line, Quantities.sharing(x, y), rates).units
        }
      }
    }
  }
}

test "one hospital's need can make a larger core the cheapest for both" {
  menu = Menu(line_of(0.04, demand([2, 2, 2, 4]), demand([2, 2])), Rates { trip: 0 })
  expect menu.quantities(menu.at_least(0, 0)) == quantities(2, 0, 0)
  expect menu.quantities(menu.at_least(4, 0)) == quantities(4, 0, 0)
}

test "even the fullest offer keeps an unpaired product at its own hospital" {
  menu = Menu(line_of(0.01, demand([1, 3]), no_demand()), Rates {})
  expect menu.quantities(menu.fullest()) == quantities(0, 3, 0)
}
