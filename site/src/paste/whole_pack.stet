// A pasted list that stands for a hospital's whole pack, so that what it leaves out is removed.
import unicode
import ../rules/hospital { Hospital, Product, ProductId }
import ../rules/sides { Side }
import ../rules/study { Study }
import ./contents { Listed, merge_into }

// What the preview says of a product that will go. `partner` is the one that it leaves unpaired.
pub data Removal { id: ProductId, name: Text, partner: Text? }

// The study has changed since the preview, which no longer says what would be removed.
pub data OutdatedPreview {}

fn is_left_out(product: Product, products: [Listed]) -> Bool {
  wanted = unicode.name_key(product.name)
  products.all(listed => unicode.name_key(listed.name) != wanted)
}

// These stay. Removing one would end its requirement, which only its form may do.
pub fn essentials_left_out(hospital: Hospital, products: [Listed]) -> List<Product> {
  hospital.products.values().filter(own => own.is_essential() and is_left_out(own, products))
}

pub fn removals(study: Study, side: Side, products: [Listed]) -> List<Removal> {
  var found = List<Removal>()
  for id, own in study.hospitals.at(side).products {
    if not own.is_essential() and is_left_out(own, products) {
      found.push(Removal { id, name: own.name, partner: partner_name(study, side, id) })
    }
  }

  found
}

fn partner_name(study: Study, side: Side, id: ProductId) -> Text? {
  pair = try study.pairs.find(side, id)
  study.hospitals.at(side.other()).products.get(pair.products.at(side.other()))?.name
}

pub fn replace_pack(edit study: Study, side: Side, products: [Listed], previewed: [Removal])
    fails OutdatedPreview {
  if previewed != removals(study, side, products) { fail OutdatedPreview {} }

  // New products come in first, so that none can take the id of one that goes.
  merge_into(edit study.hospitals.at(side), products)
  study.remove_products(side, previewed.map(removal => removal.id))
}
