// Reads a study from a file, or from what the browser has saved.
import json
import unicode
import ./sides { Side }
import ./study { Study }

// Returns none for text that isn't a study, or for a pair that names a missing product.
pub fn read_study(text: Str) -> Study? {
  // Opening a study changes nothing in it.
  claim if result is some(opened) {
    any json.try_decode<Study>(source) returned some(saved) {
      source == text and identical(opened, saved)
    }
  }

  study = try json.try_decode<Study>(text)
  is_whole = study.pairs.all.all(
    pair => Side.all.all(side => study.has_product(side, pair.products.at(side)))
  )
  if is_whole { study } else { none }
}

// A paste finds a product by its name, and the packers tell the hospitals apart by theirs.
pub fn has_distinct_names(study: Study) -> Bool {
  unicode.name_key(study.hospitals.first.name) != unicode.name_key(study.hospitals.second.name)
    and Side.all.all(side => {
      hospital = study.hospitals.at(side)
      hospital.products.all((id, product) => hospital.find_named(product.name) == id)
    })
}
