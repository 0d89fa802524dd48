// A pasted list that stands for a hospital's whole pack, so that what it leaves out is removed.
import unicode
import ../rules/hospital { Hospital, Product, ProductId, is_same_name }
import ../rules/sides { Side }
import ../rules/study { Study, names_lost_overrides, unpairs_just }
import ./contents { Listed, has_no_repeats, is_taken_in, merge_into }

// What the preview says of a product that will go. `partner` is the one that it leaves unpaired.
pub data Removal { id: ProductId, name: Text, partner: Text? }

// The study has changed since the preview, which no longer says what would be removed.
pub data OutdatedPreview {}

spec fn is_listed(product: Product, products: [Listed]) -> Bool {
  any listed in products { is_same_name(listed.name, product.name) }
}

fn is_left_out(product: Product, products: [Listed]) -> Bool {
  claim result != is_listed(product, products)

  wanted = unicode.name_key(product.name)
  products.all(listed => unicode.name_key(listed.name) != wanted)
}

// These stay. Removing one would end its requirement, which only its form may do.
pub fn essentials_left_out(hospital: Hospital, products: [Listed]) -> List<Product> {
  hospital.products.values().filter(own => own.is_essential() and is_left_out(own, products))
}

pub fn removals(study: Study, side: Side, products: [Listed]) -> List<Removal> {
  // It has each product that's neither listed nor essential, and no other.
  claim every id, own in study.hospitals.at(side).products {
    result.any(removal => removal.id == id) == (own.required == 0 and not is_listed(own, products))
  }

  claim every removal in result { is_described_by(removal, study, side) }

  var found = List<Removal>()
  for id, own in study.hospitals.at(side).products {
    if not own.is_essential() and is_left_out(own, products) {
      found.push(Removal { id, name: own.name, partner: partner_name(study, side, id) })
    }
  }

  found
}

// It has the product's own name, and its partner's if it has one.
spec fn is_described_by(removal: Removal, study: Study, side: Side) -> Bool {
  own_pairs = study.pairs.all.filter(pair => pair.products.at(side) == removal.id)
  others = study.hospitals.at(side.other()).products
  study.hospitals.at(side).products.get(removal.id)?.name == removal.name
    and (if own_pairs.is_empty() { removal.partner is none })
    and every pair in own_pairs {
      removal.partner == others.get(pair.products.at(side.other()))?.name
    }
}

fn partner_name(study: Study, side: Side, id: ProductId) -> Text? {
  pair = try study.pairs.find(side, id)
  study.hospitals.at(side.other()).products.get(pair.products.at(side.other()))?.name
}

pub fn replace_pack(edit study: Study, side: Side, products: [Listed], previewed: [Removal])
    fails OutdatedPreview {
  spec before = (old study).hospitals.at(side)
  claim fails == (previewed != removals(old study, side, products))
  claim if fails { identical(study, old study) }

  // Whatever it's given, it removes no product that the preview didn't name, and no essential.
  claim removes_only(previewed, before, study.hospitals.at(side))
  claim keeps_essentials(before, study.hospitals.at(side))

  claim if succeeds and has_no_repeats(products) {
    every listed in products { is_taken_in(listed, before, study.hospitals.at(side)) }
  }

  claim if succeeds { leaves_just(products, before, study.hospitals.at(side)) }
  claim keeps_counts(before, study.hospitals.at(side))
  claim if succeeds {
    unpairs_just(side, previewed.map(removal => removal.id), old study.pairs, study.pairs)
  }

  claim identical(study.hospitals.at(side.other()), (old study).hospitals.at(side.other()))
  claim study.targets == old study.targets and study.rates == old study.rates
  claim names_lost_overrides(old study, study)

  if previewed != removals(study, side, products) { fail OutdatedPreview {} }

  // New products come in first, so that none can take the id of one that goes.
  merge_into(edit study.hospitals.at(side), products)
  ids = previewed.map(removal => removal.id)
  prove every id, now in study.hospitals.at(side).products {
    ids.has(id) == (now.required == 0 and not is_listed(now, products))
  }

  study.remove_products(side, ids)
}

pub spec fn keeps_essentials(before: Hospital, after: Hospital) -> Bool {
  every id, was in before.products { (after.products.get(id)?.required else 0) >= was.required }
}

spec fn removes_only(named: [Removal], before: Hospital, after: Hospital) -> Bool {
  every id, was in before.products {
    (after.products.get(id) is some(now) and is_same_name(now.name, was.name))
      or named.any(removal => removal.id == id and removal.name == was.name)
  }
}

// No listed product is swapped for a new one, and all else that's left is an untouched essential.
spec fn leaves_just(products: [Listed], before: Hospital, after: Hospital) -> Bool {
  (every id, was in before.products { after.products.has(id) or not is_listed(was, products) })
    and every id, now in after.products {
      is_listed(now, products) or (now.required > 0 and before.products.get(id) == now)
    }
}

spec fn keeps_counts(before: Hospital, after: Hospital) -> Bool {
  after.opened.size == before.opened.size and every id, _ in after.products {
    every at, pack in before.opened { after.opened[at].used.get(id) == pack.used.get(id) }
  }
}
