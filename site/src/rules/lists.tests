import ./examples { quantities, small_study }
import ./hospital { Product }

fn read_back(study: Study) -> List<List<Text>> {
  csv.rows(lists_as_csv(study), ',')[1..].map(row => row.map(cell => csv.unescape_formula(cell)))
}

test "a requirement that rose above an override is what the file asks for" {
  var study = small_study()
  study.overrides[study.line_keys()[0]] = quantities(0, 0, 1)
  study.hospitals.first.update_product(1, Product {
    name: "Gauze",
    price: 0.20,
    packed: 6,
    required: 3,
  })

  expect read_back(study).filter(row => row[1] == "Swab") == [
    ["Shared core", "Swab", "2", "0.1000", "3", "Gauze"],
    ["Added for North", "Swab", "1", "0.1000", "3", "Gauze"],
    ["Added for South", "Swab", "1", "0.1000", "3", "Gauze"],
  ]
}

test "an awkward name keeps to its own cell, and doesn't run as a formula" {
  var study = small_study()
  name = each("Gauze, 4\" x 4\"", "=1+1", "two\nlines")
  study.hospitals.second.update_product(1, Product { name, price: 0.10, packed: 2 })
  expect read_back(study)[0] == ["Shared core", name, "4", "0.1000", "", "Gauze"]
  expect not csv.rows(lists_as_csv(study), ',')[1][1].starts_with("=")
}

expect read_back(Study.blank()).is_empty()
