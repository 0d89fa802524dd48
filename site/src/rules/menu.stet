// A line's cheapest quantities, for each least number that the two hospitals might need. The search
// for a plan that reaches the targets asks this very often, so every answer is worked out ahead.
import ./costs { Rates, addition_cost }
import ./line { Line, Quantities }
import ./sides { Side }
import ./suggest { stocking_costs }

// Offers are numbered by how many the first hospital gets, and then by how many the second does.
pub type Offer = Size

// `cents` has each offer's yearly cost, and `cheapest` the best offer that holds at least as much.
pub type Menu { width: Size, cents: List<Int>, cheapest: List<Offer> }

// Like `suggest`, it keeps the essentials, sends no hospital a product that it has never had, and
// settles a tie for the fuller pack.
pub fn Menu.new(line: Line, rates: Rates) -> Menu {
  first_costs = stocking_costs(line, :first, rates)
  second_costs = stocking_costs(line, :second, rates)
  (height, width) = (first_costs.size, second_costs.size)
  (first_required, second_required) = (line.required(:first), line.required(:second))

  var cents = List.filled(height * width, 0), cheapest = List<Offer>.filled(height * width, 0)
  for first in reverse 0..height {
    for second in reverse 0..width {
      offer = first * width + second
      if first < first_required or second < second_required {
        cheapest[offer] =
          cheapest[max(first, first_required) * width + max(second, second_required)]
        continue
      }

      quantities = Quantities.sharing(first, second)
      cost = first_costs[first]
        + second_costs[second]
        + addition_cost(line, :first, quantities, rates)
        + addition_cost(line, :second, quantities, rates)
      cents[offer] = cost.units

      var best: Offer = offer
      if second + 1 < width { best = better(cents, best, cheapest[offer + 1]) }
      if first + 1 < height { best = better(cents, best, cheapest[offer + width]) }
      cheapest[offer] = best
    }
  }

  Menu { width, cents, cheapest }
}

fn better(cents: [Int], one: Offer, other: Offer) -> Offer {
  if cents[one] == cents[other] { return max(one, other) }
  if cents[one] < cents[other] { one } else { other }
}

// Neither number may be above what that hospital could use.
pub fn Menu.at_least(self, first: Size, second: Size) -> Offer {
  @cheapest[first * @width + second]
}

pub fn Menu.fullest(self) -> Offer { @cents.size - 1 }

pub fn Menu.cost(self, offer: Offer) -> Int { @cents[offer] }

pub fn Menu.packed(self, offer: Offer, side: Side) -> Size {
  if side == :first { offer / @width } else { offer % @width }
}

pub fn Menu.quantities(self, offer: Offer) -> Quantities {
  Quantities.sharing(@packed(offer, :first), @packed(offer, :second))
}
