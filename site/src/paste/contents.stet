// Reads a pack's contents: a row for each product, with its name, quantity and price, and then its
// required quantity if it's essential.
import unicode
import ../rules/hospital { Hospital, Price, Product }
import ../rules/replay { Quantity, max_quantity }
import ./cells { Problem, Row, read_price, read_quantity, read_rows }

pub data Listed { name: Text, packed: Quantity, price: Price, required: Quantity? }
pub data Contents { products: List<Listed> = [], problems: List<Problem> = [] }

pub fn read_contents(text: Str) -> Contents {
  rows = read_rows(text) catch problem { return Contents { problems: [problem] } }
  var contents = Contents {}, names = Set<Text>()
  for at, row in rows {
    if at == 0 and is_header(row) { continue }
    listed = read_listed(row) catch problem {
      contents.problems.push(problem)
      continue
    }

    if names.add(unicode.name_key(listed.name)) {
      contents.products.push(listed)
    } else {
      contents.problems.push(Problem { line: row.line, message: "{listed.name} is listed twice." })
    }
  }

  contents
}

fn is_header(row: Row) -> Bool {
  row.cells.size >= 3 and row.cells[1..].all(cell => not cell.bytes.any(byte => byte.is_digit()))
}

fn read_listed(row: Row) -> Listed fails Problem {
  (line, cells) = (row.line, row.cells)
  if cells.size < 3 or cells[0].is_empty() or cells[min(4, cells.size)..].any(cell => cell != "") {
    fail Problem {
      line,
      message: "It needs a name, a quantity, a price and at most one more number.",
    }
  }

  packed = quantity_in(row, 1)
  price = read_price(cells[2])
    else fail Problem { line, message: "“{cells[2]}” isn't a price from $0 to $1,000." }
  required: Quantity? = if cells.size > 3 and cells[3] != "" { quantity_in(row, 3) } else { none }
  Listed { name: cells[0], packed, price, required }
}

fn quantity_in(row: Row, at: Size) -> Quantity fails Problem {
  read_quantity(row.cells[at]) else fail Problem {
    line: row.line,
    message: "“{row.cells[at]}” isn't a whole number from 0 to {max_quantity}.",
  }
}

// A product that's already there keeps its counts and its partner. It also stays essential unless
// the list says otherwise, so that a new price list can't quietly take that off.
pub fn merge_into(edit hospital: Hospital, products: [Listed]) {
  for listed in products {
    product = Product { name: listed.name, price: listed.price, packed: listed.packed }
    if hospital.find_named(listed.name) is some(id) {
      required = listed.required else hospital.products[id].required
      hospital.update_product(id, Product { ..product, required })
    } else {
      hospital.add_product(Product { ..product, required: listed.required else 0 })
    }
  }
}
