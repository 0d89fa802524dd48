// Builds the merged pack's lines from the products and their pairs.
part of study

spec fn share_a_product(one: LineKey, other: LineKey) -> Bool {
  (one.first is not none and one.first == other.first)
    or (one.second is not none and one.second == other.second)
}

// The key names at least one product, and none that isn't there.
pub spec fn Study.has_line(self, key: LineKey) -> Bool {
  (key.first is not none or key.second is not none)
    and (if key.first is some(id) { @hospitals.first.products.has(id) })
    and (if key.second is some(id) { @hospitals.second.products.has(id) })
}

// The first hospital's products come first, with their partners, and then the second's others.
pub fn Study.line_keys(self) -> List<LineKey> {
  // Two products share a line only if the planner paired them.
  claim every key in result {
    if key.first is some(first) and key.second is some(second) {
      @pairs.has(Both { first, second })
    }
  }

  // And two that she paired always do.
  claim every pair in @pairs.all {
    (first, second) = (pair.products.first, pair.products.second)
    if @hospitals.first.products.has(first) and @hospitals.second.products.has(second) {
      result.any(key => key.first == first and key.second == second)
    }
  }

  // No product is left out of the merged pack.
  claim every id, _ in @hospitals.first.products { result.any(key => key.first == id) }
  claim every id, _ in @hospitals.second.products { result.any(key => key.second == id) }

  // Nor is one on two lines, where it would be packed and paid for twice.
  claim every later in 0..result.size {
    every earlier in 0..later { not share_a_product(result[earlier], result[later]) }
  }

  claim every key in result { @has_line(key) }

  var keys = List<LineKey>()
  for id, _ in @hospitals.first.products {
    keys.push(Both { first: id, second: @partner_of_first(id) })
  }

  for id, _ in @hospitals.second.products {
    if not keys.any(key => key.second == id) { keys.push(Both { first: none, second: id }) }
  }

  keys
}

fn Study.partner_of_first(self, id: ProductId) -> ProductId? {
  claim every pair in @pairs.all {
    if pair.products.first == id and @hospitals.second.products.has(pair.products.second) {
      result == pair.products.second
    }
  }

  partner = (try @pairs.find(:first, id)).products.second
  if @has_product(:second, partner) { partner } else { none }
}

// Each product is on one of these lines, with its own counts, and the lines have no other counts.
pub spec fn Study.has_lines(self, lines: [Line]) -> Bool {
  every side: Side {
    hospital = @hospitals.at(side)
    (every id, _ in hospital.products {
      any line in lines { line.key.at(side) == id }
    })
      and (every line in lines {
        is_demand_of(line.demand.at(side), hospital, line.key.at(side))
      })
      and every later in 0..lines.size {
        every earlier in 0..later {
          lines[later].key.at(side) is none
            or lines[later].key.at(side) != lines[earlier].key.at(side)
        }
      }
  }
}

pub spec fn is_demand_of(demand: Demand, hospital: Hospital, key: ProductId?) -> Bool {
  if demand.counts.size != hospital.opened.size or demand.yearly_packs != hospital.yearly_packs {
    return false
  }

  id = key else return demand.product is none and demand.counts.all(used => used == 0)
  product = hospital.products.get(id) else return false
  demand.product == product and every at, pack in hospital.opened {
    demand.counts[at] == (pack.used.get(id) else product.packed)
  }
}

pub fn Study.lines(self) -> List<Line> {
  claim never panics
  claim @has_lines(result)
  claim result.map(line => line.key) == @line_keys()

  @line_keys().map(key => @line(key))
}

pub fn Study.line(self, key: LineKey) -> Line {
  claim result.key == key
  claim every side: Side {
    result.is_stocked_at(side)
      == (key.at(side) is some(id) and @hospitals.at(side).products.has(id))
  }

  // A line has each hospital's own counts of its own product, and never those of a look-alike.
  claim every side: Side {
    if key.at(side) is some(id) {
      result.demand.at(side).product == @hospitals.at(side).products.get(id)
        and result.demand.at(side).counts == @hospitals.at(side).counts(id)
    } else {
      result.demand.at(side).product is none
        and result.demand.at(side).counts.all(used => used == 0)
    }
  }

  claim every side: Side {
    result.demand.at(side).yearly_packs == @hospitals.at(side).yearly_packs
      and result.demand.at(side).counts.size == @hospitals.at(side).opened.size
  }

  // What's packed and paid for is the product that the planner chose as the standard.
  claim result.demand.at(@standard_side(key)).product is some(chosen)
    and result.name == chosen.name
    and result.price == chosen.price

  // The lists give that product's name, and give it alone only if it can't mean the other's.
  spec chosen_side = @standard_side(key)
  claim result.title == "{result.name} (from {@hospitals.at(chosen_side).name})"
    or (result.title == result.name
      and every _, other in @hospitals.at(chosen_side.other()).products {
        not is_same_name(other.name, result.name)
      })

  demand = both(side => demand_for(@hospitals.at(side), key.at(side)))
  owner = @standard_side(key)
  standard = demand.at(owner).product else panic("a line has a product")
  name = standard.name
  has_namesake = @hospitals.at(owner.other()).find_named(name) is not none
  title = if has_namesake { "{name} (from {@hospitals.at(owner).name})" } else { name }
  Line { key, name, title, price: standard.price, demand }
}

// The hospital whose product is packed on this line.
pub fn Study.standard_side(self, key: LineKey) -> Side {
  claim if key.first is none { result == :second } else if key.second is none { result == :first }
  claim every pair in @pairs.all {
    if key.first == pair.products.first and key.second == pair.products.second {
      result == pair.standard
    }
  }

  first = key.first else return :second
  if key.second is none { return :first }
  @pairs.find(:first, first)?.standard else :first
}

fn demand_for(hospital: Hospital, id: ProductId?) -> Demand {
  yearly_packs = hospital.yearly_packs
  match id {
    some(own) => Demand {
      product: hospital.products.get(own),
      counts: hospital.counts(own),
      yearly_packs,
    }
    none => Demand {
      product: none,
      counts: List.filled(hospital.opened.size, Quantity(0)),
      yearly_packs,
    }
  }
}
