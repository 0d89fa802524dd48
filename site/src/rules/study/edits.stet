// The edits that merge, split or remove lines.
part of study

// The cheaper product starts as the standard, and the planner can choose the other.
pub fn Study.pair(edit self, products: Both<ProductId>) {
  spec are_free = every side: Side {
    (old @hospitals).at(side).products.has(products.at(side))
      and every pair in old @pairs.all { pair.products.at(side) != products.at(side) }
  }

  claim @pairs.all.size == old @pairs.all.size + if are_free { 1 } else { 0 }
  claim (old @pairs.all).is_prefix_of(@pairs.all)
  claim if are_free { @pairs.all.last()?.products == products }
  claim identical(@hospitals, old @hospitals)
  claim names_lost_overrides(old self, self)

  first = @hospitals.first.products.get(products.first) else return
  second = @hospitals.second.products.get(products.second) else return
  @pairs.add(Pair { products, standard: if second.price < first.price { :second } else { :first } })
  @drop_stale_overrides()
}

pub fn Study.unpair(edit self, side: Side, id: ProductId) {
  claim @pairs.all == (old @pairs.all).filter(pair => pair.products.at(side) != id)
  claim identical(@hospitals, old @hospitals)
  claim names_lost_overrides(old self, self)

  @pairs.remove(side, [id])
  @drop_stale_overrides()
}

// This is what a product's form calls. It has its own name so that the claims in app.stet can tell
// the form, which may remove an essential, from a paste, which may not.
pub fn Study.remove_product(edit self, side: Side, id: ProductId) {
  claim @pairs.all == (old @pairs.all).filter(pair => pair.products.at(side) != id)
  claim not @hospitals.at(side).products.has(id)
  claim every owner: Side {
    every other: ProductId {
      (owner == side and other == id)
        or @hospitals.at(owner).products.get(other)
          == (old @hospitals).at(owner).products.get(other)
    }
  }

  claim names_lost_overrides(old self, self)

  @remove_products(side, [id])
}

pub fn Study.remove_products(edit self, side: Side, ids: [ProductId]) {
  claim has_removed(ids, (old @hospitals).at(side), @hospitals.at(side))
  claim identical(@hospitals.at(side.other()), (old @hospitals).at(side.other()))
  claim unpairs_just(side, ids, old @pairs, @pairs)
  claim @pairs.all == (old @pairs.all).filter(pair => not ids.has(pair.products.at(side)))
  claim every key: LineKey {
    @overrides.get(key) == if @line_keys().has(key) { (old @overrides).get(key) } else { none }
  }

  for at, id in ids {
    invariant has_removed(ids[..at], (old @hospitals).at(side), @hospitals.at(side))
    invariant identical(@hospitals.at(side.other()), (old @hospitals).at(side.other()))

    @hospitals.at(side).remove_product(id)
  }

  @pairs.remove(side, ids)
  @drop_stale_overrides()
}

// Those products have gone, and the others are as they were, with their counts.
spec fn has_removed(ids: [ProductId], before: Hospital, after: Hospital) -> Bool {
  after.opened.size == before.opened.size and every id: ProductId {
    if ids.has(id) {
      not after.products.has(id)
    } else {
      after.products.get(id) == before.products.get(id)
        and every at, pack in before.opened { after.opened[at].used.get(id) == pack.used.get(id) }
    }
  }
}

pub spec fn unpairs_just(side: Side, ids: [ProductId], before: Pairs, after: Pairs) -> Bool {
  every pair: Pair {
    after.all.has(pair) == (before.all.has(pair) and not ids.has(pair.products.at(side)))
  }
}
