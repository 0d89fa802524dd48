import ./examples { hospital_of, quantities, small_study }
import ./hospital { Product }
import ./replay { Quantity }
import ./sides { Both, both }

fn read_back(study: Study) -> List<List<Text>> {
  csv.rows(lists_as_csv(study), ',')[1..].map(row => row.map(cell => csv.unescape_formula(cell)))
}

test "a requirement that rose above an override is what the file asks for" {
  var study = small_study()
  study.overrides[study.line_keys()[0]] = quantities(0, 0, 1)
  study.hospitals.first.update_product(1, Product {
    name: "Gauze",
    price: 0.20,
    packed: 6,
    required: 3,
  })

  expect read_back(study).filter(row => row[1] == "Swab") == [
    ["Shared core", "Swab", "2", "0.1000", "3", "Gauze"],
    ["Added for North", "Swab", "1", "0.1000", "3", "Gauze"],
    ["Added for South", "Swab", "1", "0.1000", "3", "Gauze"],
  ]
}

test "an awkward name keeps to its own cell, and doesn't run as a formula" {
  var study = small_study()
  name = each("Gauze, 4\" x 4\"", "=1+1", "two\nlines")
  study.hospitals.second.update_product(1, Product { name, price: 0.10, packed: 2 })
  expect read_back(study)[0] == ["Shared core", name, "4", "0.1000", "", "Gauze"]
  expect not csv.rows(lists_as_csv(study), ',')[1][1].starts_with("=")
}

expect read_back(Study.blank()).is_empty()

// Every product that a packer could take these words for. She goes by the product's name, in any
// case, and by the hospital's if it's given.
fn products_meant(words: Str, study: Study) -> List<(Side, ProductId?)> {
  var meant = List<(Side, ProductId?)>()
  for side in Side.all {
    if words.contains(study.hospitals.at(side.other()).name) { continue }
    for id, product in study.hospitals.at(side).products {
      if words.lower_ascii().contains(product.name.lower_ascii()) { meant.push((side, id)) }
    }
  }

  meant
}

type Slot = Int where 1 <= it <= 3

test "whatever is paired, each name on a list can only mean the product that was chosen" (
  pairs: List<(Both<Slot>, Side)>,
) {
  var study = Study {
    hospitals: both(side => {
      names = if side == :first { ["Gauze", "Tape", "Bowl"] } else { ["TAPE", "Swab", "Gauze"] }
      hospital_of(side.name, 1, names.map(name => Product { name, price: 1, packed: 1 }), [])
    }),
  }

  for (slots, standard) in pairs {
    products = Both<ProductId> { first: slots.first, second: slots.second }
    study.pair(products)
    study.pairs.choose_standard(products, standard)
  }

  keys = study.line_keys()
  for key in keys {
    side = study.standard_side(key)
    chosen = [(side, key.at(side))]

    for other in keys {
      study.overrides[other] = quantities(if other == key { 1 } else { 0 }, 0, 0)
    }

    expect products_meant(read_back(study)[0][1], study) == chosen

    for other in keys {
      study.overrides[other] = quantities(if other == key { 0 } else { 1 }, 0, 0)
    }

    expect products_meant(shelf_only(plan(study), side)[0], study) == chosen
  }
}

test "a hospital's list gives the minimum that no override can take its pack below" (
  required: Both<Quantity>,
  is_paired: Bool,
) {
  var study = Study {
    hospitals: both(side => {
      product = Product { name: side.name, price: 1, packed: 1, required: required.at(side) }
      hospital_of(side.name, 1, [product], [])
    }),
  }

  if is_paired { study.pair(Both { first: 1, second: 1 }) }
  for key in study.line_keys() { study.overrides[key] = quantities(0, 0, 0) }
  fewest = plan(study).map(planned => planned.quantities.packed)

  // The core goes to both hospitals, so it gives the higher of the two.
  for key in study.line_keys() { study.overrides[key] = quantities(98, 1, 1) }
  expect read_back(study).map(row => row[4].to_int() else 0)
    == fewest.map(packed => Int(max(packed.first, packed.second)))
      + fewest.map(packed => Int(packed.first))
      + fewest.map(packed => Int(packed.second))
}
