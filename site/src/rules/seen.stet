// Is this still the product that the planner chose? An id alone doesn't say, since another study
// uses the same ids, and so does this one after an Undo. So the page keeps the product as she saw
// it, and asks `is_as_seen` before it pairs, removes or saves over one.
import ./hospital { Product, ProductId }
import ./sides { Side }
import ./study { Study }

pub fn product_in(study: Study, side: Side, id: ProductId) -> Product? {
  study.hospitals.at(side).products.get(id)
}

// Any difference counts, since an edit in another tab looks just like another study's product.
// `seen` is none if she saw no product there.
pub fn is_as_seen(study: Study, side: Side, id: ProductId, seen: Product?) -> Bool {
  product_in(study, side, id) == seen
}

// A product as the planner saw it, and where.
pub data SeenProduct { side: Side, key id: ProductId, product: Product }

pub fn seen_in(study: Study, side: Side, id: ProductId) -> SeenProduct? {
  SeenProduct { side, id, product: try product_in(study, side, id) }
}

pub fn seen_unpaired_in(study: Study, side: Side, id: ProductId) -> SeenProduct? {
  if study.pairs.find(side, id) is none { seen_in(study, side, id) } else { none }
}

pub fn SeenProduct.can_be_paired_in(self, study: Study) -> Bool {
  is_as_seen(study, @side, @id, @product) and study.pairs.find(@side, @id) is none
}
