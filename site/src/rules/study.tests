import json
import ./examples { quantities, small_study }
import ./hospital { Product }
import ./study_file { read_study }

fn names(study: Study) -> List<Text> { study.lines().map(line => line.name) }

test "products with the same name stay apart until they're paired" {
  var study = small_study()
  expect names(study) == ["Swab", "Forceps", "Forceps", "Tape"]
  expect study.lines()[1].demand.second.counts == [0, 0]

  study.pair(Both { first: 2, second: 2 })
  expect names(study) == ["Swab", "Forceps", "Tape"]
  expect study.lines()[1].demand.second.counts == [1, 1]
}

test "the planner can choose the dearer product as the standard" {
  var study = small_study()
  study.pairs.choose_standard(Both { first: 1, second: 1 }, :first)
  expect study.lines()[0].name == "Gauze" and study.lines()[0].price == 0.20
}

test "a product can't have two partners" {
  var study = small_study()
  study.pair(Both { first: 2, second: 1 })
  study.pair(Both { first: 1, second: 3 })
  expect study == small_study()
}

test "splitting a line drops its override, and leaves the others" {
  var study = small_study()
  for key in study.line_keys() { study.overrides[key] = quantities(1, 0, 0) }
  study.unpair(:first, 1)
  study.pair(Both { first: 1, second: 1 })
  expect study.line_keys().map(key => study.overrides.has(key)) == [false, true, true, true]
}

test "a new product inherits nothing from one that was removed" {
  var study = small_study()
  study.remove_product(:second, 1)
  id = study.hospitals.second.add_product(Product { name: "Swab", price: 0.10, packed: 9 })
  expect names(study) == ["Gauze", "Forceps", "Forceps", "Tape", "Swab"]
  expect study.hospitals.second.counts(id) == [9, 9]
}

// South's ids are 1 and 2, and its packs still have counts for a third that was taken out by hand.
test "whatever its next_id, a file is refused or takes new products, which have no counts" (
  drawn: Int,
) {
  next_id = each(drawn, 3, Int.max_value() - 1, Int.max_value())
  text = json.encode(small_study())
    .replace(`,[3,{"name":"Tape","price":0.5000,"packed":1,"required":0}]`, "")
    .replace(`"next_id":4`, "\"next_id\":{next_id}")
  expect (read_study(text) is none) == (next_id < 3)

  var study = read_study(text) else return
  for name in ["Bowl", "Ruler", "Towel"] {
    id = study.hospitals.second.add_product(Product { name, price: 1, packed: 9 })
    expect study.hospitals.second.counts(id) == [9, 9]
    expect read_study(json.encode(study)) == study
  }

  expect names(study) == ["Swab", "Forceps", "Forceps", "Bowl", "Ruler", "Towel"]
}

type Slot = Int where 1 <= it <= 4
type Step = pair(Slot, Slot) | unpair(Side, Slot) | remove(Side, Slot) | add(Side)

test "whatever is done, each product is on exactly one line" (steps: List<Step>) {
  var study = small_study()
  for step in steps {
    match step {
      :pair(first, second) => study.pair(Both { first, second })
      :unpair(side, id) => study.unpair(side, id)
      :remove(side, id) => study.remove_product(side, id)
      :add(side) =>
        study.hospitals.at(side).add_product(Product { name: "Swab", price: 1, packed: 1 })
    }
  }

  lines = study.lines()
  expect lines.count(line => line.is_paired()) == study.pairs.all.size
  for side in Side.all {
    expect lines.filter_map(line => line.key.at(side)).sorted()
      == study.hospitals.at(side).products.keys()
  }

  expect read_study(json.encode(study)) == study
}
