import json
import ../rules/examples { gauze_study, quantities, scalpel_study }
import ../rules/replay { Quantity }
import ../rules/sides { Both }
import ../rules/study { dropped_lines }
import ../rules/study_file { read_study }
import ./contents { read_contents }

fn paste(edit study: Study, side: Side, text: Str) {
  products = read_contents(text).products
  replace_pack(edit study, side, products, removals(study, side, products))
}

fn names(hospital: Hospital) -> List<Text> { hospital.products.values().map(own => own.name) }

test "a listed product keeps its counts and its pair, and the others go with theirs" {
  var study = gauze_study()
  paste(edit study, :first, "GAUZE, 8, 0.40\nGloves, 1, 1.00, 1\nTape, 2, 0.25")
  first = study.hospitals.first
  expect names(first) == ["GAUZE", "Gloves", "Tape"]
  expect first.counts(1) == [4, 4, 4, 4, 4, 4, 6, 4, 6, 6]
  expect first.opened.all(pack => pack.used.keys() == [1, 2])
  expect study.pairs == gauze_study().pairs
}

test "a removed product's partner is named, and stays as it was" {
  (side, list, name, partner) = each(
    (Side.first, "Gloves, 1, 1.00\nScissors, 1, 3.00", "Gauze", "Swab"),
    (Side.second, "Tape, 2, 0.25", "Swab", "Gauze"),
  )

  var study = gauze_study()
  expect removals(study, side, read_contents(list).products) == [Removal { id: 1, name, partner }]
  paste(edit study, side, list)
  expect study.pairs.all.is_empty()
  expect study.hospitals.at(side.other()) == gauze_study().hospitals.at(side.other())
}

test "an essential that's left out stays, with its counts and its pair" {
  var study = scalpel_study()
  scalpel = copy study.hospitals.first.products[2]
  list = "Bowl, 1, 0.30"
  expect essentials_left_out(study.hospitals.first, read_contents(list).products) == [scalpel]
  paste(edit study, :first, list)
  expect names(study.hospitals.first) == ["Scalpel", "Bowl"]
  expect study.hospitals.first.products[2] == scalpel
  expect study.hospitals.first.uncounted_packs(2) == 0
  expect study.pairs.all.map(pair => pair.products) == [Both { first: 2, second: 2 }]
}

test "an essential's partner can go, and the essential keeps its requirement" {
  var study = scalpel_study()
  paste(edit study, :second, "Swab, 8, 0.06")
  expect names(study.hospitals.second) == ["Swab"]
  expect study.hospitals.first == scalpel_study().hospitals.first
}

test "a preview that's out of date saves nothing" {
  var study = gauze_study()
  products = read_contents("Gloves, 2, 1.00").products
  previewed = removals(study, :first, products)
  bowl = Product { name: "Bowl", price: 1, packed: 1 }
  match each(1..=5) {
    1 => study.hospitals.first.add_product(bowl)
    2 => study.hospitals.first.update_product(3, bowl)
    3 => study.hospitals.first.update_product(3, Product { ..bowl, name: "Scissors", required: 1 })
    4 => study.hospitals.second.update_product(1, bowl)
    else => study.unpair(:first, 1)
  }

  before = copy study
  expect replace_pack(edit study, :first, products, previewed) fails OutdatedPreview {}
  expect study == before
}

// A file that was edited by hand can have no ids to come, and then the free ones are used again.
test "a new product doesn't take over a removed one's override" {
  text = json.encode(gauze_study()).replace(`"next_id":4`, "\"next_id\":{Int.max_value()}")
  var study = read_study(text) else panic("the file is a study")
  scissors = Both<ProductId?> { first: 3, second: none }
  study.overrides[scissors] = quantities(0, 1, 0)
  before = copy study
  paste(edit study, :first, "Gauze, 10, 0.50\nGloves, 1, 1.00\nTape, 2, 0.25")
  expect study.overrides.is_empty() and dropped_lines(before, study) == [scissors]
}

type Name = gauze | scalpel | tape | swab | blade | bowl

test "it's the same as an unticked paste, and then removing the rest by hand" (
  side: Side,
  rows: Map<Name, Quantity?>,
) {
  var study = scalpel_study()
  for key in study.line_keys() { study.overrides[key] = quantities(1, 0, 0) }
  products = rows.map((name, required) => Listed { name: name.name, packed: 3, price: 1, required })

  var by_hand = copy study, removed = List<Text>()
  merge_into(edit by_hand.hospitals.at(side), products)
  for id, own in study.hospitals.at(side).products {
    if own.required == 0 and not products.any(listed => listed.name == own.name.lower_ascii()) {
      by_hand.remove_product(side, id)
      removed.push(own.name)
    }
  }

  previewed = removals(study, side, products)
  expect previewed.map(removal => removal.name) == removed
  replace_pack(edit study, side, products, previewed)
  expect json.encode(study) == json.encode(by_hand)
}
