import ./examples { quantities, small_study }
import ./sides { Both }

test "a file that pairs a product that isn't there is refused" {
  var study = small_study()
  study.hospitals.second.remove_product(1)
  expect read_study(json.encode(study)) is none
}

// The proofs take these limits for granted, so a file that was edited by hand mustn't get past
// them.
test "a file with a number out of range, or a product with two partners, is refused" {
  var study = small_study()
  study.pair(Both { first: 2, second: 2 })
  study.overrides[Both { first: 2, second: 2 }] = quantities(3, 0, 0)
  text = json.encode(study)
  expect read_study(text) == study

  (sound, broken) = each(
    ("\"required\":1", "\"required\":100"),
    ("\"required\":1", "\"required\":-1"),
    ("\"core\":3", "\"core\":4"),
    ("\"first\":1,\"second\":1", "\"first\":1,\"second\":2"),
  )
  expect read_study(text.replace(sound, broken)) is none
}
