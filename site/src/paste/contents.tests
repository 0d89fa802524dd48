import ../rules/examples { small_study }

test "a heading is skipped, and a fourth column marks what's essential" {
  expect read_contents("Item,Qty,Price\nGauze,6,$0.20\nForceps,2,1,1") == Contents {
    products: [
      Listed { name: "Gauze", packed: 6, price: 0.20, required: none },
      Listed { name: "Forceps", packed: 2, price: 1, required: 1 },
    ],
  }
}

test "every bad row is reported" {
  contents = read_contents("Gauze,six,1\nTape,1\nBag,1,free\nTray,1,1\ntray,2,1\n,1,1\nPad,1,1,yes")
  expect contents.problems.map(problem => problem.line) == [1, 2, 3, 5, 6, 7]
}

test "a new price list leaves counts and essentials as they were" {
  var north = small_study().hospitals.first
  merge_into(edit north, read_contents("forceps,3,0.90\nTape,1,0.50").products)
  expect north.products.values().map(product => product.name) == ["Gauze", "forceps", "Tape"]
  expect north.products[2] == Product { name: "forceps", price: 0.90, packed: 3, required: 1 }
  expect north.counts(2) == [0, 1, 0, 0]
}

test "a pasted required quantity goes to a product that's already listed" {
  (row, id, required) = each(
    ("gauze,6,0.20,3", 1, 3),
    ("Forceps,2,1,2", 2, 2),
    ("Forceps,2,1,0", 2, 0),
    ("Forceps,2,1,", 2, 1),
  )

  var north = small_study().hospitals.first
  merge_into(edit north, read_contents(row).products)
  expect north.products.size == 2 and north.products[id].required == required
}

test "a first product whose numbers are missing isn't passed over as a heading" {
  first = each("Sterile drape\t\t", "Sterile gloves\ttwo\tTBC\tyes")
  expect read_contents("{first}\nGauze\t6\t0.20").problems.map(problem => problem.line) == [1]
}

test "headings that call the columns something else are refused" {
  text = each("Product,Price,Quantity\nForceps,1,2", "Product,Quantity,Price,Total\nBowl,2,1.50,3")
  expect read_contents(text).problems.map(problem => problem.line) == [1]
}
