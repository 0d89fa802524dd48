// The products that the planner has declared to be equivalent, one for one.
import json { Json }
import ./hospital { ProductId }
import ./sides { Both, Side }

// `standard` is the hospital whose product both will get.
pub data Pair { products: Both<ProductId>, standard: Side }
Pair is Json

fn Pair.overlaps(self, products: Both<ProductId>) -> Bool {
  claim result == any side: Side { @products.at(side) == products.at(side) }

  @products.first == products.first or @products.second == products.second
}

pub type Pairs { pub readonly all: List<Pair> = [] }
  // No product has two partners.
  // allow(slow-guard): A pack has a few dozen products.
  claim every later in 0..@all.size {
    every earlier in 0..later { not @all[earlier].overlaps(@all[later].products) }
  }

pub Pairs is Json

pub fn Pairs.new() -> Pairs { Pairs {} }

pub fn Pairs.has(self, products: Both<ProductId>) -> Bool {
  claim result == any pair in @all {
    pair.products.first == products.first and pair.products.second == products.second
  }

  @all.any(pair => pair.products == products)
}

pub fn Pairs.find(self, side: Side, id: ProductId) -> Pair? {
  @all.first_where(pair => pair.products.at(side) == id)
}

// This is the only way to make a pair. It does nothing if either product already has a partner.
pub fn Pairs.add(edit self, pair: Pair) {
  spec is_free = not (old @all).any(other => other.overlaps(pair.products))
  claim @all == if is_free { old @all + [pair] } else { old @all }

  if not @all.any(other => other.overlaps(pair.products)) { @all.push(pair) }
}

pub fn Pairs.remove(edit self, side: Side, ids: [ProductId]) {
  claim @all == (old @all).filter(pair => not ids.has(pair.products.at(side)))

  @all.retain(pair => not ids.has(pair.products.at(side)))
}

pub fn Pairs.choose_standard(edit self, products: Both<ProductId>, standard: Side) {
  claim @all.size == old @all.size
  claim every at, pair in old @all { @all[at].products == pair.products }
  claim every at, pair in old @all {
    @all[at].standard == if pair.products == products { standard } else { pair.standard }
  }

  at = @all.find_where(pair => pair.products == products) else return
  @all[at] = Pair { products, standard }
}
