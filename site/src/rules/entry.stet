// A product as the planner saw it. An id alone doesn't say which product that was, since another
// study uses the same ids, and so does this one after an Undo.
import ./hospital { Product, ProductId }
import ./sides { Side }
import ./study { Study }

pub data Entry { side: Side, key id: ProductId, product: Product }

pub fn entry_in(study: Study, side: Side, id: ProductId) -> Entry? {
  Entry { side, id, product: try study.hospitals.at(side).products.get(id) }
}

pub fn unpaired_entry_in(study: Study, side: Side, id: ProductId) -> Entry? {
  if study.pairs.find(side, id) is none { entry_in(study, side, id) } else { none }
}

pub fn Entry.is_unpaired_in(self, study: Study) -> Bool {
  unpaired_entry_in(study, @side, @id) == self
}
