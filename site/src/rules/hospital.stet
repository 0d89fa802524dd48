// One hospital's pack as it is today, and the counts of what was used from it.
import json { Json }
import unicode
import ./replay { Quantity }

// A swab can cost a fraction of a cent, so a price has four decimals.
pub type ExactDollars = Decimal(4)
pub type Price = ExactDollars where 0 <= it <= 1000

// With these limits, no yearly cost can overflow.
pub const max_opened_packs = 2000
pub type YearlyPacks = Int where 1 <= it <= 1_000_000, "Enter a whole number from 1 to 1,000,000."

pub type ProductId = Int

// `packed` is how many today's pack holds. A product is essential if it has a `required` quantity.
pub data Product { name: Text, price: Price, packed: Quantity, required: Quantity = 0 }
Product is Json

pub fn Product.is_essential(self) -> Bool { @required > 0 }

// Counts are all that's kept of an opened pack, so it can't be traced to a patient or a nurse.
pub data OpenedPack { used: Map<ProductId, Quantity> }
OpenedPack is Json

pub type OpenedPacks = List<OpenedPack> where it.size <= max_opened_packs

pub type Hospital {
  pub name: Text,
  pub yearly_packs: YearlyPacks,
  pub readonly products: Map<ProductId, Product> = Map(),
  pub opened: OpenedPacks = [],
  next_id: ProductId = 1,
}
  // Ids count up, so that a new product isn't mistaken for one that was removed.
  claim every id, _ in @products { id < @next_id }

pub Hospital is Json

pub fn Hospital.new(name: Str, yearly_packs: YearlyPacks) -> Hospital {
  Hospital { name, yearly_packs }
}

pub spec fn is_same_name(one: Str, other: Str) -> Bool {
  unicode.name_key(one) == unicode.name_key(other)
}

pub fn Hospital.find_named(self, name: Str) -> ProductId? {
  claim if result is some(id) {
    @products.get(id) is some(product) and is_same_name(product.name, name)
  } else {
    every _, product in @products { not is_same_name(product.name, name) }
  }

  wanted = unicode.name_key(name)
  for id, product in @products {
    if unicode.name_key(product.name) == wanted { return id }
  }

  none
}

pub fn Hospital.add_product(edit self, take product: Product) -> ignorable ProductId {
  claim not (old @products).has(result) and @products.get(result) == old product
  claim every other: ProductId {
    other == result or @products.get(other) == (old @products).get(other)
  }

  // Nobody has counted a new product, whatever ids a file came with.
  claim every pack in @opened { not pack.used.has(result) }

  id = @free_id()
  @next_id = max(@next_id, id + 1)
  @products[id] = product
  id
}

// A file that was edited by hand may have counts for an id that's still to come, or no ids to come.
// Then the search goes on, and starts again from 1.
fn Hospital.free_id(self) -> ProductId {
  for first in [@next_id, 1] {
    for id in first..Int.max_value() {
      if not @products.has(id) and @opened.all(pack => not pack.used.has(id)) { return id }
    }
  }

  panic("no pack has a product for every id")
}

// Does nothing if the product has been removed meanwhile, as it may be from another tab.
pub fn Hospital.update_product(edit self, id: ProductId, take product: Product) {
  claim if (old @products).has(id) {
    @products.get(id) == old product
  } else {
    not @products.has(id)
  }

  claim every other: ProductId {
    other == id or @products.get(other) == (old @products).get(other)
  }

  if @products.has(id) { @products[id] = product }
}

pub fn Hospital.remove_product(edit self, id: ProductId) {
  // The other products keep their counts.
  claim @opened.size == old @opened.size
  claim every at, pack in old @opened {
    every kept: ProductId {
      kept == id or @opened[at].used.get(kept) == pack.used.get(kept)
    }
  }

  @products.retain((other, _) => other != id)
  for edit pack in @opened { pack.used.retain((other, _) => other != id) }
}

// How many of a product each opened pack used. Where nobody counted it, all of today's quantity is
// taken as used, so that a missing column can't make a product look unwanted.
pub fn Hospital.counts(self, id: ProductId) -> List<Quantity> {
  claim result.size == @opened.size
  claim every at, pack in @opened {
    if pack.used.get(id) is some(used) {
      result[at] == used
    } else if @products.get(id) is some(product) {
      result[at] == product.packed
    }
  }

  assumed: Quantity = @products.get(id)?.packed else 0
  @opened.map(pack => pack.used.get(id) else assumed)
}

pub fn Hospital.uncounted_packs(self, id: ProductId) -> Size {
  @opened.count(pack => not pack.used.has(id))
}
