import ../rules/examples { small_study }

test "a heading is skipped, and a fourth column marks what's essential" {
  expect read_contents("Item,Qty,Price\nGauze,6,$0.20\nForceps,2,1,1") == Contents {
    products: [
      Listed { name: "Gauze", packed: 6, price: 0.20, required: none },
      Listed { name: "Forceps", packed: 2, price: 1, required: 1 },
    ],
  }
}

expect read_contents("Gauze\t6\t0.20\n\t\t\nTape\t1\t0.50")
  == read_contents("Gauze,6,0.20\nTape,1,0.50")

test "every bad row is reported" {
  contents = read_contents("Gauze,six,1\nTape,1\nBag,1,free\nTray,1,1\ntray,2,1\n,1,1\nPad,1,1,yes")
  expect contents.problems.map(problem => problem.line) == [1, 2, 3, 5, 6, 7]
}

test "a new price list leaves counts and essentials as they were" {
  var north = small_study().hospitals.first
  merge_into(edit north, read_contents("forceps,3,0.90\nTape,1,0.50").products)
  expect north.products.values().map(product => product.name) == ["Gauze", "forceps", "Tape"]
  expect north.products[2] == Product { name: "forceps", price: 0.90, packed: 3, required: 1 }
  expect north.counts(2) == [0, 1, 0, 0]
}

test "a pasted required quantity goes to a product that's already listed, unless it's lower" {
  (row, id, required) = each(
    ("gauze,6,0.20,3", 1, 3),
    ("Forceps,2,1,2", 2, 2),
    ("Forceps,2,1,0", 2, 1),
    ("Forceps,2,1,", 2, 1),
  )

  var north = small_study().hospitals.first
  merge_into(edit north, read_contents(row).products)
  expect north.products.size == 2 and north.products[id].required == required
}

test "each row is saved with the requirement that its preview gave" (
  had: Quantity,
  pasted: List<Quantity?>,
) {
  var north = small_study().hospitals.first
  north.update_product(2, Product { ..north.products[2], required: had })
  names = ["gauze", "FORCEPS", "Bowl"]
  rows = List.filled_by(3, at => Listed {
    name: names[at],
    packed: 1,
    price: 1,
    required: pasted.get(at) else none,
  })

  previewed = rows.map(row => row.required_at(north))
  merge_into(edit north, rows)
  expect north.products.values().map(product => product.required) == previewed
}

test "a first product whose numbers are missing isn't passed over as a heading" {
  first = each("Sterile drape\t\t", "Sterile gloves\ttwo\tTBC\tyes")
  expect read_contents("{first}\nGauze\t6\t0.20").problems.map(problem => problem.line) == [1]
}

test "headings that call the columns something else are refused" {
  text = each("Product,Price,Quantity\nForceps,1,2", "Product,Quantity,Price,Total\nBowl,2,1.50,3")
  expect read_contents(text).problems.map(problem => problem.line) == [1]
}

test "the usual ways to word the headings are accepted" {
  headings = each(
    "Product\tQuantity\tPrice\tRequired",
    "\tQty. per pack\tUnit cost ($)\tMin. quantity",
    "DESCRIPTION\tPIECES\tPRICE EACH\t",
  )
  contents = read_contents("{headings}\nGauze\t6\t0.20")
  expect contents.problems.is_empty() and contents.products.size == 1
}

type Cell = blank | word | count | price

table written(cell: Cell) -> Str {
  :blank => ""
  :word  => "ask"
  :count => "2"
  :price => "0.45"
}

test "a product's row is read the same wherever it comes" (cells: List<Cell>) {
  row = "Drape" + cells.map(cell => "\t{written(cell)}").join("")
  first = read_contents("{row}\nGauze\t6\t0.20")
  last = read_contents("Gauze\t6\t0.20\n{row}")
  expect first.products == last.products.reversed()
  expect first.problems.size == last.problems.size
}

type Heading = quantity | price | required | total

test "under any headings, a list is refused or each number means what its heading says" {
  headings = List.filled_by(each(2, 3), _ => each(Heading.all))
  numbers = headings.map(heading => "{Int(heading) + 1}").join("\t")
  contents =
    read_contents("Product\t{headings.map(heading => heading.name).join("\t")}\nBowl\t{numbers}")
  if contents.problems.is_empty() {
    required: Quantity? = if headings.has(:required) { 3 } else { none }
    expect contents.products == [Listed { name: "Bowl", packed: 1, price: 2, required }]
  }
}

test "a price's own comma doesn't make a required quantity" {
  row = each("Forceps, 2, 1,00", "Graft, 1, $1,000", "Gauze, 10, 0,45", "Gauze,10,0,045")
  expect read_contents(row).problems.map(problem => problem.line) == [1]
}

test "however its decimals and cells are marked, a row is read as it was meant or refused" (
  price: Price,
  required: Quantity?,
) {
  separator = each("\t", ";", ",", ", ")
  mark = each(".", ",")
  digits = price.text()
  amount = (digits.strip_suffix("00") else digits).replace(".", mark)
  fourth = required.map(number => "{separator}{number}") else ""
  contents = read_contents("Bowl{separator}2{separator}{amount}{fourth}")
  if contents.problems.is_empty() {
    expect contents.products == [Listed { name: "Bowl", packed: 2, price, required }]
  } else {
    expect separator.starts_with(mark)
  }
}

test "a price that's in range but can't be read is told how to be written" {
  price = each("$1,000.00", "0.083333")
  expect read_contents("Graft\t1\t{price}").problems.map(problem => problem.message)
    == ["“{price}” isn't a price from 0 to 1000 with up to four decimals, such as 0.45."]
}

test "a row is refused as a total just if that's its whole name, in any capitals or punctuation" {
  word = each(
    "Total",
    "totals",
    "Subtotal",
    "Sub-Total",
    "Grand total",
    "Grand-total",
    "Grand\u{a0}total",
  )
  name = each(word, word.upper_ascii(), "{word}:", "** {word} **", "— {word} ($)")
  more = each("", " knee drape", " 2", " ½", " 膝")
  at = each(0..=2)
  var rows: List<Text> = ["Gauze\t6\t0.20", "Tape\t1\t0.50"]
  rows.insert(at, "{name}{more}\t7\t1.70")
  expect read_contents(rows.join("\n")).problems.map(problem => problem.line)
    == if more.is_empty() { [at + 1] } else { [] }
}
