// A line of the merged pack is one product, or two that the planner has paired.
import json { Json }
import ./hospital { Price, Product, ProductId, YearlyPacks, max_opened_packs }
import ./replay { Quantity }
import ./sides { Both, Side }

// A line is known by the product that each hospital has on it.
pub type LineKey = Both<ProductId?>

// What one hospital asks of a line. If it has no product there, all of its counts are zero.
pub data Demand { product: Product?, counts: List<Quantity>, yearly_packs: YearlyPacks }
  where counts.size <= max_opened_packs

// `name` and `price` are those of the product that will be packed. `title` is what a list calls it,
// which says whose it is if both hospitals have a product of that name.
pub data Line { key: LineKey, name: Text, title: Text, price: Price, demand: Both<Demand> }

pub fn Line.is_stocked_at(self, side: Side) -> Bool {
  claim if side == :first { result == (@demand.first.product is not none) }
  claim if side == :second { result == (@demand.second.product is not none) }

  @demand.at(side).product is not none
}

pub fn Line.is_paired(self) -> Bool { @is_stocked_at(:first) and @is_stocked_at(:second) }

// The fewest that a hospital's pack may hold. A pair is one item, so it has the stricter of its two
// requirements at both hospitals.
pub fn Line.required(self, side: Side) -> Quantity {
  claim result == match (@demand.at(side).product, @demand.at(side.other()).product) {
    (none, _) => 0
    (some(own), none) => own.required
    (some(own), some(partner)) => max(own.required, partner.required)
  }

  if @is_stocked_at(side) { @most_required() } else { 0 }
}

pub fn Line.most_required(self) -> Quantity {
  // Nothing is forced into a pack that the planner didn't ask for.
  claim result == 0 or any side: Side { @demand.at(side).product?.required == result }
  claim every side: Side {
    if @demand.at(side).product is some(product) { result >= product.required }
  }

  max(@demand.first.product?.required else 0, @demand.second.product?.required else 0)
}

// Each hospital's pack holds the shared `core`, and its own addition makes that up to `packed`.
pub data Quantities { core: Quantity, packed: Both<Quantity> }
  where core <= packed.first and core <= packed.second

Quantities is Json

pub fn Quantities.added(self, side: Side) -> Quantity {
  claim @core + result == @packed.at(side)

  @packed.at(side) - @core
}

// Puts all that the two packs have in common in the core.
pub fn Quantities.sharing(first: Quantity, second: Quantity) -> Quantities {
  claim result.packed == Both { first, second }
  claim result.core == first or result.core == second

  Quantities { core: min(first, second), packed: Both { first, second } }
}

pub fn Line.keeps_essentials(self, quantities: Quantities) -> Bool {
  claim result == every side: Side { quantities.packed.at(side) >= @required(side) }
  claim if result {
    every side: Side {
      if @demand.at(side).product is some(product) {
        quantities.packed.at(side) >= product.required
      }
    }
  }

  quantities.packed.first >= @required(:first) and quantities.packed.second >= @required(:second)
}

// Raises quantities just as far as the line requires. What both packs gain goes in the core.
pub fn Line.raise_to_required(self, wanted: Quantities) -> Quantities {
  claim @keeps_essentials(result)
  claim if @keeps_essentials(wanted) { result == wanted }
  claim every side: Side {
    result.packed.at(side) == max(wanted.packed.at(side), @required(side))
  }

  first = max(wanted.packed.first, @required(:first))
  second = max(wanted.packed.second, @required(:second))
  shared_gain = min(first - wanted.packed.first, second - wanted.packed.second)
  Quantities { core: wanted.core + shared_gain, packed: Both { first, second } }
}
