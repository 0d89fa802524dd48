// The lists that the distribution center packs from: the core, and each hospital's additions.
import csv
import ./forecast { Item }
import ./hospital { ProductId }
import ./line { Line }
import ./override { Part, amount_in }
import ./plan { plan }
import ./planned_line { PlannedLine }
import ./replay { Quantity }
import ./sides { Side }
import ./study { Study }

pub const all_parts: List<Part> = [:core, :addition(:first), :addition(:second)]

// `required` is the minimum for the list's hospital. In the core, it's the higher of the two.
// `is_for_target` says that the list would have another quantity if there were no targets.
pub data Entry { line: Line, quantity: Int, required: Quantity, is_for_target: Bool }

// How many pieces a list has of a hospital's product, or of the standard that stands in for it.
spec fn pieces_of(entries: [Entry], side: Side, id: ProductId) -> Int {
  entries.sum(entry => if entry.line.key.at(side) == id { entry.quantity } else { 0 })
}

pub fn pack_list(lines: [PlannedLine], part: Part) -> List<Entry> {
  claim every planned in lines {
    if amount_in(planned.quantities, part) > 0 {
      result.any(
        entry => identical(entry.line, planned.line)
          and entry.quantity == amount_in(planned.quantities, part)
      )
    }
  }

  claim result.size == lines.count(planned => amount_in(planned.quantities, part) > 0)

  // It asks for just as many of each hospital's product as the plan has in this part.
  claim every side: Side {
    every id: ProductId {
      pieces_of(result, side, id) == lines.sum(planned => {
        if planned.line.key.at(side) == id { amount_in(planned.quantities, part) } else { 0 }
      })
    }
  }

  var entries = List<Entry>()
  for planned in lines {
    quantity = amount_in(planned.quantities, part)
    required = match part {
      :core => planned.line.most_required()
      :addition(side) => planned.line.required(side)
    }

    if quantity > 0 {
      is_for_target = quantity != amount_in(planned.without_targets(), part)
      entries.push(Entry { line: planned.line, quantity, required, is_for_target })
    }
  }

  entries
}

// The core list and a hospital's additions together hold all that it requires of each product.
pub proof fn lists_hold_the_essentials(study: Study, side: Side, id: ProductId) {
  claim if study.hospitals.at(side).products.get(id) is some(product)
      and plan(study) returns lines {
    pieces_of(pack_list(lines, :core), side, id)
        + pieces_of(pack_list(lines, :addition(side)), side, id)
      >= product.required
  }
}

// The products that a hospital has, but that its new pack won't hold.
pub fn shelf_only(lines: [PlannedLine], side: Side) -> List<Text> {
  claim every planned in lines {
    if planned.line.is_stocked_at(side) and planned.quantities.packed.at(side) == 0 {
      result.has(planned.line.title)
    }
  }

  stocked = lines.filter(planned => planned.line.is_stocked_at(side))
  stocked
    .filter(planned => planned.quantities.packed.at(side) == 0)
    .map(planned => planned.line.title)
}

// `pieces` is for a year.
pub data Fetched { name: Text, pieces: Int }

// All that a hospital is expected to fetch, whether or not its pack holds some, most first.
pub fn expected_fetches(items: [Item]) -> List<Fetched> {
  claim every item in items {
    pieces = item.flow().fetched
    pieces == 0 or result.has(Fetched { name: item.name, pieces })
  }

  claim every named in result {
    named.pieces > 0 and any item in items {
      named.name == item.name and named.pieces == item.flow().fetched
    }
  }

  claim every at in 1..result.size { result[at - 1].pieces >= result[at].pieces }

  var fetches = List<Fetched>()
  for item in items {
    pieces = item.flow().fetched
    if pieces > 0 { fetches.push(Fetched { name: item.name, pieces }) }
  }

  fetches.sorted_by(fetched => -fetched.pieces)
}

// The name of the paired product that gives way to this line's, unless that's the same name.
pub fn replaced_by(line: Line) -> Text? {
  Side.all
    .filter_map(side => line.demand.at(side).product?.name)
    .first_where(name => name != line.name)
}

pub fn title_of(part: Part, study: Study) -> Text {
  match part {
    :core => "Shared core"
    :addition(side) => "Added for {study.hospitals.at(side).name}"
  }
}

// It makes the plan itself, so that no caller can hand it only some of the lines.
pub fn lists_as_csv(study: Study) -> Text {
  // A program that reads the file finds just these rows.
  claim result.starts_with("\u{feff}")
    and csv.is_written_table(result.bytes[3..], sheet_rows(study), ',', true)

  rows = sheet_rows(study)
  var sheet = csv.Writer.for_people(',')
  for at, row in rows {
    // The text so far is the rows so far.
    invariant csv.is_written_table(sheet.pending_text(), rows[..at], ',', true)

    spec before = sheet.pending_text()
    sheet.write_row(row)
    proof csv.written_table_grows(sheet.pending_text(), before, rows, at, sheet)
  }

  // Without this mark, Excel misreads accents.
  "\u{feff}{sheet.take_text()}"
}

// The sheet tells the packers to put this many of a product in a list. For none, it needs no row.
spec fn asks_for(rows: [List<Text>], list: [u8], product: Str, quantity: Int) -> Bool {
  quantity == 0 or any row in rows {
    row.size == 6 and row[0] == list and row[1] == product and row[2] == signed_decimal(quantity)
  }
}

fn sheet_rows(study: Study) -> List<List<Text>> {
  // Packers who follow the core's rows and a hospital's own give it all that it requires.
  claim every side: Side {
    every id, product in study.hospitals.at(side).products {
      any planned in plan(study) {
        (name, core) = (planned.line.title, planned.quantities.core)
        added = planned.quantities.packed.at(side) - core
        planned.line.key.at(side) == id
          and core + added >= product.required
          and asks_for(result, "Shared core", name, core)
          and asks_for(result, "Added for {study.hospitals.at(side).name}", name, added)
      }
    }
  }

  // Below the headings there's a row for each entry of the three lists, and nothing else.
  claim result.size > 0
    and result[1..]
      == rows_for(study, plan(study), :core)
        + rows_for(study, plan(study), :addition(:first))
        + rows_for(study, plan(study), :addition(:second))

  claim every row in result { row.size == 6 }

  lines = plan(study)
  var rows: List<List<Text>> = [
    ["List", "Product", "Quantity", "Price each", "Required", "Replaces"],
  ]
  rows.append(rows_for(study, lines, :core))
  rows.append(rows_for(study, lines, :addition(:first)))
  rows.append(rows_for(study, lines, :addition(:second)))
  prove every planned in lines {
    asks_for(rows, "Shared core", planned.line.title, planned.quantities.core)
  }

  prove every side: Side {
    every planned in lines {
      asks_for(
        rows,
        "Added for {study.hospitals.at(side).name}",
        planned.line.title,
        planned.quantities.packed.at(side) - planned.quantities.core,
      )
    }
  }

  rows
}

fn rows_for(study: Study, lines: [PlannedLine], part: Part) -> List<List<Text>> {
  claim every planned in lines {
    asks_for(result, title_of(part, study), planned.line.title, amount_in(planned.quantities, part))
  }

  claim result.size == pack_list(lines, part).size
  claim every row in result { row.size == 6 }
  claim every at, entry in pack_list(lines, part) {
    result[at][0] == title_of(part, study)
      and result[at][1] == entry.line.title
      and result[at][2] == signed_decimal(entry.quantity)
  }

  pack_list(lines, part).map(entry => {
    line = entry.line
    required = if entry.required > 0 { "{entry.required}" } else { "" }
    [
      title_of(part, study),
      line.title,
      "{entry.quantity}",
      "{line.price}",
      required,
      replaced_by(line) else "",
    ]
  })
}
