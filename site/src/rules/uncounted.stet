// The products whose use is assumed rather than counted, which a report has to own up to.
import ./hospital { Hospital }

// `packs` is how many of the hospital's opened packs have no count of the product.
pub data Uncounted { name: Text, packs: Size }

pub fn uncounted_at(hospital: Hospital) -> List<Uncounted> {
  // If even one pack is replayed with an assumed count, the product is named.
  claim every id, product in hospital.products {
    if hospital.opened.any(pack => pack.used.get(id) is none) {
      result.has(Uncounted {
        name: product.name,
        packs: hospital.opened.count(pack => pack.used.get(id) is none),
      })
    }
  }

  // One that was always counted never is.
  claim every named in result {
    named.packs > 0 and any id, product in hospital.products {
      named.name == product.name
        and named.packs == hospital.opened.count(pack => pack.used.get(id) is none)
    }
  }

  var found = List<Uncounted>()
  for id, product in hospital.products {
    packs = hospital.uncounted_packs(id)
    if packs > 0 { found.push(Uncounted { name: product.name, packs }) }
  }

  found
}
