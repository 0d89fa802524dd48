// All that the planner has entered and decided. Everything else on the page is worked out from it.
import json { Json }
import ./costs { Rates }
import ./hospital { Hospital, ProductId }
import ./line { Demand, Line, LineKey, Quantities }
import ./pairs { Pair, Pairs }
import ./replay { Quantity }
import ./sides { Both, Side, both }

pub data Study {
  hospitals: Both<Hospital>,
  pairs: Pairs = Pairs(),
  overrides: Map<LineKey, Quantities> = Map(),
  rates: Rates = Rates {},
}

Study is Json

pub fn Study.blank() -> Study {
  Study {
    hospitals: Both {
      first: Hospital("Hospital A", 10_000),
      second: Hospital("Hospital B", 10_000),
    },
  }
}

pub fn Study.has_product(self, side: Side, id: ProductId) -> Bool {
  @hospitals.at(side).products.has(id)
}

// Returns none for anything that the page couldn't have saved.
pub fn read_study(text: Str) -> Study? {
  study = try json.try_decode<Study>(text)
  is_whole = study.pairs.all.all(
    pair => Side.all.all(side => study.has_product(side, pair.products.at(side)))
  )
  if is_whole { study } else { none }
}

// The cheaper product starts as the standard, and the planner can choose the other.
pub fn Study.pair(edit self, products: Both<ProductId>) {
  first = @hospitals.first.products.get(products.first) else return
  second = @hospitals.second.products.get(products.second) else return
  @pairs.add(Pair { products, standard: if second.price < first.price { :second } else { :first } })
  @drop_stale_overrides()
}

pub fn Study.unpair(edit self, side: Side, id: ProductId) {
  @pairs.remove(side, id)
  @drop_stale_overrides()
}

pub fn Study.remove_product(edit self, side: Side, id: ProductId) {
  @hospitals.at(side).remove_product(id)
  @unpair(side, id)
}

// An override was chosen for one line, so it goes when that line is merged or split.
fn Study.drop_stale_overrides(edit self) {
  keys = @line_keys()
  @overrides.retain((key, _) => keys.has(key))
}

// The first hospital's products come first, with their partners, and then the second's others.
pub fn Study.line_keys(self) -> List<LineKey> {
  // Two products share a line only if the planner paired them.
  claim every key in result {
    if key.first is some(first) and key.second is some(second) {
      @pairs.has(Both { first, second })
    }
  }

  // No product is left out of the merged pack.
  claim every id, _ in @hospitals.first.products { result.any(key => key.first == id) }
  claim every id, _ in @hospitals.second.products { result.any(key => key.second == id) }

  var keys = List<LineKey>()
  for id, _ in @hospitals.first.products {
    keys.push(Both { first: id, second: @partner_of_first(id) })
  }

  for id, _ in @hospitals.second.products {
    if not keys.any(key => key.second == id) { keys.push(Both { first: none, second: id }) }
  }

  keys
}

fn Study.partner_of_first(self, id: ProductId) -> ProductId? {
  partner = (try @pairs.find(:first, id)).products.second
  if @has_product(:second, partner) { partner } else { none }
}

pub fn Study.lines(self) -> List<Line> { @line_keys().map(key => @line(key)) }

pub fn Study.line(self, key: LineKey) -> Line {
  claim result.key == key

  // A line has each hospital's own counts of its own product, and never those of a look-alike.
  claim every side: Side {
    if key.at(side) is some(id) {
      result.demand.at(side).product == @hospitals.at(side).products.get(id)
        and result.demand.at(side).counts == @hospitals.at(side).counts(id)
    } else {
      result.demand.at(side).product is none
        and result.demand.at(side).counts.all(used => used == 0)
    }
  }

  demand = both(side => demand_for(@hospitals.at(side), key.at(side)))
  standard = demand.at(@standard_side(key)).product else panic("a line has a product")
  Line { key, name: standard.name, price: standard.price, demand }
}

// The hospital whose product is packed on this line.
pub fn Study.standard_side(self, key: LineKey) -> Side {
  first = key.first else return :second
  if key.second is none { return :first }
  @pairs.find(:first, first)?.standard else :first
}

fn demand_for(hospital: Hospital, id: ProductId?) -> Demand {
  yearly_packs = hospital.yearly_packs
  match id {
    some(own) => Demand {
      product: hospital.products.get(own),
      counts: hospital.counts(own),
      yearly_packs,
    }
    none => Demand {
      product: none,
      counts: List.filled(hospital.opened.size, Quantity(0)),
      yearly_packs,
    }
  }
}
