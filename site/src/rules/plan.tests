import ./examples { quantities, small_study }
import ./hospital { Product }

test "each line gets its suggestion" {
  // South would do with three swabs, but its fourth costs no more than adding one at North.
  expect plan(small_study()).map(planned => planned.quantities)
    == [quantities(4, 0, 0), quantities(0, 1, 0), quantities(0, 0, 1), quantities(0, 0, 0)]
}

test "an override stands until the product is made essential" {
  var study = small_study()
  study.overrides[study.line_keys()[0]] = quantities(1, 0, 1)
  expect plan(study)[0].quantities == quantities(1, 0, 1) and plan(study)[0].is_overridden

  study.hospitals.first.update_product(1, Product {
    name: "Gauze",
    price: 0.20,
    packed: 6,
    required: 3,
  })

  expect plan(study)[0].quantities == quantities(2, 1, 1)
}
