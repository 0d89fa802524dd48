// Reads a pack's contents: a row for each product, with its name, quantity and price, and then its
// required quantity if it's essential.
import unicode
import ../rules/hospital { Hospital, Price, Product, is_same_name }
import ../rules/replay { Quantity, max_quantity }
import ./cells {
  Problem, Row, read_price, read_quantity, read_rows, readable_price, separator_of, label_words,
}

pub data Listed { name: Text, packed: Quantity, price: Price, required: Quantity? }
pub data Contents { products: List<Listed> = [], problems: List<Problem> = [] }

pub spec fn has_no_repeats(products: [Listed]) -> Bool {
  every later in 0..products.size {
    every earlier in 0..later {
      not is_same_name(products[earlier].name, products[later].name)
    }
  }
}

// The row's fourth cell, if that's a number.
spec fn required_in(row: Row) -> Int? {
  if row.cells.size > 3 { row.cells[3].to_int() } else { none }
}

spec fn has_a_quantity(row: Row) -> Bool {
  required_in(row) is not none or (row.cells.size > 1 and row.cells[1].to_int() is not none)
}

spec fn is_read_from(listed: Listed, row: Row) -> Bool {
  row.cells.size >= 3
    and listed.name == row.cells[0]
    and row.cells[1].to_int() == listed.packed
    and read_price(row.cells[2]) == listed.price
    and listed.required == required_in(row)
}

spec fn is_accounted_for(row: Row, products: [Listed]) -> Bool {
  not has_a_quantity(row) or any listed in products { is_read_from(listed, row) }
}

pub fn read_contents(text: Str) -> Contents {
  claim has_no_repeats(result.products)

  // Unless the paste is refused, no product in it is dropped or misread.
  claim if result.problems.is_empty() and read_rows(text) returns rows {
    every row in rows { is_accounted_for(row, result.products) }
  }

  rows = read_rows(text) catch problem { return Contents { problems: [problem] } }
  is_split_at_commas = separator_of(text) == ','
  var contents = Contents {}, names = Set<Text>()
  for at, row in rows {
    // No name gets in twice, because `names` has all those that got in.
    invariant has_no_repeats(contents.products)
    invariant every earlier in contents.products { names.has(unicode.name_key(earlier.name)) }

    // Each row so far has become a product or a problem, unless it had no quantity.
    invariant if contents.problems.is_empty() {
      every done in rows[..at] { is_accounted_for(done, contents.products) }
    }

    if row.is_blank() { continue }
    if at == 0 and has_no_numbers(row) {
      if not is_header(row) {
        contents.problems.push(Problem {
          line: row.line,
          message: "A product needs numbers, and headings have to be Product, Quantity, Price and Required, in that order.",
        })
      }

      continue
    }

    listed = read_listed(row, is_split_at_commas) catch problem {
      contents.problems.push(problem)
      continue
    }

    if names.add(unicode.name_key(listed.name)) {
      contents.products.push(listed)
    } else {
      contents.problems.push(Problem { line: row.line, message: "{listed.name} is listed twice." })
    }
  }

  contents
}

fn has_no_numbers(row: Row) -> Bool {
  claim if result { not has_a_quantity(row) }

  row.cells.size >= 3 and row.cells[1..].all(cell => not cell.bytes.any(byte => byte.is_digit()))
}

// Columns are read by their position, so headings mustn't say that they hold something else.
fn is_header(row: Row) -> Bool {
  [_, quantity, price, ..] = row.cells else return false
  required = row.cells.get(3) else ""
  says(quantity, ["quantity", "qty", "count", "number", "packed", "pieces"], also: ["per", "pack"])
    and says(price, ["price", "cost"], also: ["each", "per", "unit", "usd"])
    and (required.is_empty()
      or says(required, ["required", "essential", "minimum", "min"], also: ["quantity", "qty"]))
}

// The heading has one of these names, and no other word that could change its meaning.
fn says(heading: Str, names: [Str], also: [Str] = []) -> Bool {
  words = label_words(heading)
  words.any(word => names.has(word)) and words.all(word => names.has(word) or also.has(word))
}

// Only the whole name counts, since "Total knee drape" and "Total 2" are products.
fn is_total(name: Str) -> Bool {
  var bare = ""
  for char in unicode.lower(name).chars {
    is_filler = unicode.is_punctuation_or_symbol(char) or unicode.trim("{char}").is_empty()
    if not is_filler { bare.push_char(char) }
  }

  bare is "total" | "totals" | "subtotal" | "grandtotal"
}

fn read_listed(row: Row, is_split_at_commas: Bool) -> Listed fails Problem {
  claim if succeeds { is_read_from(result, row) }

  (line, cells) = (row.line, row.cells)
  if cells.size < 3 or cells[0].is_empty() or cells[min(4, cells.size)..].any(cell => cell != "") {
    fail Problem {
      line,
      message: "It needs a name, a quantity, a price and at most one more number.",
    }
  }

  if is_total(cells[0]) {
    fail Problem { line, message: "This looks like a total, not a product. Take it out." }
  }

  packed = quantity_in(row, 1)
  price = read_price(cells[2])
    else fail Problem { line, message: "“{cells[2]}” isn't {readable_price}." }
  required: Quantity? = if cells.size > 3 and cells[3] != "" { quantity_in(row, 3) } else { none }
  if is_split_at_commas and required is not none and cells[3].size >= 2 and not cells[2].has('.') {
    fail Problem {
      line,
      message: "“{cells[2]},{cells[3]}” could be one number or two. Write the price with a point, as in 1.00.",
    }
  }

  Listed { name: cells[0], packed, price, required }
}

fn quantity_in(row: Row, at: Size) -> Quantity fails Problem {
  read_quantity(row.cells[at]) else fail Problem {
    line: row.line,
    message: "“{row.cells[at]}” isn't a whole number from 0 to {max_quantity}.",
  }
}

// What will be required of the row's product once it's saved. A row can only raise that.
pub fn Listed.required_at(self, hospital: Hospital) -> Quantity {
  had: Quantity = hospital.find_named(@name).map(id => hospital.products[id].required) else 0
  max(@required else 0, had)
}

// A product that's already there keeps its counts and its partner, and is required no less.
pub fn merge_into(edit hospital: Hospital, products: [Listed]) {
  claim lowers_no_requirement(old hospital, hospital)
  claim if has_no_repeats(products) {
    every listed in products { is_taken_in(listed, old hospital, hospital) }
  }

  claim keeps_products(products, old hospital, hospital)
  claim adds_no_namesake(old hospital, hospital)
  claim identical(hospital.opened, old hospital.opened)
  claim every id, now in hospital.products {
    (old hospital.products).get(id) == now
      or any listed in products { is_same_name(listed.name, now.name) }
  }

  for at, listed in products {
    invariant if has_no_repeats(products) {
      every done in products[..at] { is_taken_in(done, old hospital, hospital) }
    }

    invariant keeps_products(products[..at], old hospital, hospital)
    invariant adds_no_namesake(old hospital, hospital)
    invariant every id, now in hospital.products {
      (old hospital.products).get(id) == now
        or any done in products[..at] { is_same_name(done.name, now.name) }
    }

    required = listed.required_at(hospital)
    product = Product { name: listed.name, price: listed.price, packed: listed.packed, required }
    if hospital.find_named(listed.name) is some(id) {
      hospital.update_product(id, product)
    } else {
      hospital.add_product(product)
    }
  }
}

pub spec fn lowers_no_requirement(before: Hospital, after: Hospital) -> Bool {
  every id, was in before.products {
    after.products.get(id) is some(now) and now.required >= was.required
  }
}

// A row has become a product, with the row's required quantity, unless it had a higher one.
pub spec fn is_taken_in(listed: Listed, before: Hospital, after: Hospital) -> Bool {
  any id, product in after.products {
    product.name == listed.name
      and product.price == listed.price
      and product.packed == listed.packed
      and product.required == max(listed.required else 0, before.products.get(id)?.required else 0)
  }
}

// No product is lost or swapped for another, and only its own row can change it.
spec fn keeps_products(rows: [Listed], before: Hospital, after: Hospital) -> Bool {
  every id, was in before.products {
    after.products.get(id) is some(now)
      and is_same_name(now.name, was.name)
      and (now == was or any listed in rows { is_same_name(listed.name, was.name) })
      and (now.required == was.required or any listed in rows {
        is_same_name(listed.name, was.name) and listed.required == now.required
      })
  }
}

// A product that's already there isn't added again, without its counts or its partner.
spec fn adds_no_namesake(before: Hospital, after: Hospital) -> Bool {
  every id, now in after.products {
    before.products.has(id)
      or every _, was in before.products { not is_same_name(was.name, now.name) }
  }
}
