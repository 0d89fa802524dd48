// Reads usage counts: a row of product names, and then a row for each opened pack.
import ../rules/hospital { Hospital, OpenedPack, ProductId, is_same_name }
import ../rules/replay { Quantity, max_quantity }
import ./cells { Problem, Row, read_quantity, label_words }

// The product that each column counts. A column with none, such as a date or a name, is ignored.
pub type Columns = List<ProductId?>

// A heading has to be a product's whole name. Anything less is for the planner to decide.
pub fn match_columns(headings: [Text], hospital: Hospital) -> Columns {
  claim result.size == headings.size
  claim every at, heading in headings {
    if result[at] is some(id) {
      hospital.products.get(id) is some(product) and is_same_name(product.name, heading)
    } else {
      every _, product in hospital.products { not is_same_name(product.name, heading) }
    }
  }

  headings.map(heading => hospital.find_named(heading))
}

// The packs may only be kept if there are no problems, since to skip a row would skew the rest.
pub data Counts { packs: List<OpenedPack> = [], problems: List<Problem> = [], blank_cells: Int = 0 }

// The pack has each column's count under that column's product, and nothing else from the row.
spec fn is_read_from(pack: OpenedPack, row: Row, columns: Columns) -> Bool {
  row.cells.size >= columns.size
    and (every id, _ in pack.used { columns.has(id) })
    and every at, column in columns {
      if column is some(id) {
        pack.used.get(id) is some(used)
          and if row.cells[at].is_empty() { used == 0 } else { row.cells[at].to_int() == used }
      }
    }
}

spec fn has_no_repeats(columns: Columns) -> Bool {
  every later, column in columns {
    every earlier in 0..later { column is none or columns[earlier] != column }
  }
}

spec fn has_a_count(row: Row, columns: Columns) -> Bool {
  any at, column in columns { column is not none and row.cells[at].to_int() is not none }
}

pub fn read_counts(header: Row, rows: [Row], columns: Columns) -> Counts {
  require columns.size == header.cells.size
  claim if result.problems.is_empty() {
    result.packs.size == rows.size
      and every at, row in rows { is_read_from(result.packs[at], row, columns) }
  }

  // No pack is made out of blanks alone.
  claim if result.problems.is_empty() {
    every row in rows { has_a_count(row, columns) }
  }

  if column_problem(header, columns) is some(message) {
    return Counts { problems: [Problem { line: header.line, message }] }
  }

  var counts = Counts {}
  for at, row in rows {
    pack = read_pack(row, columns, counts.packs, is_last: at == rows.size - 1) catch reason {
      counts.problems.push(Problem { line: row.line, message: explain(reason, row, header) })
      continue
    }

    counts.blank_cells += pack.used.size - count_filled(row, columns)
    counts.packs.push(pack)
  }

  counts
}

fn column_problem(header: Row, columns: Columns) -> Text? {
  claim if result is none { has_no_repeats(columns) }

  if columns.all(column => column is none) {
    return "The first row should name the products. Say which product each column counts."
  }

  if is_like_a_pack(header, columns) {
    return "This looks like an opened pack. Put a row of product names above it."
  }

  for at, column in columns {
    if column is not none and columns[..at].find(column) is some(earlier) {
      return "“{header.cells[earlier]}” and “{header.cells[at]}” count the same product."
    }
  }

  none
}

// Headings that are all blank are left for the planner to name.
fn is_like_a_pack(header: Row, columns: Columns) -> Bool {
  var has_count = false
  for at, heading in header.cells {
    if columns[at] is none or heading.is_empty() { continue }
    if read_quantity(heading) is none { return false }
    has_count = true
  }

  has_count
}

type NotAPack = wrong_width | blank | summary | unfilled | bad_count(column: Size) | total

// These are all the rules for a row below the headings. The first that it breaks is its reason.
fn read_pack(row: Row, columns: Columns, above: [OpenedPack], is_last: Bool) -> OpenedPack
    fails NotAPack {
  claim if succeeds and has_no_repeats(columns) { is_read_from(result, row, columns) }
  claim if succeeds and has_no_repeats(columns) { has_a_count(row, columns) }

  if not has_width(row, columns.size) { fail NotAPack.wrong_width }

  // It could be a gap in the sheet, or a pack from which nothing was used.
  if row.is_blank() { fail NotAPack.blank }
  if label_ends_in_summary_word(row) { fail NotAPack.summary }

  // A sheet may be numbered further down than it has been filled in.
  if count_filled(row, columns) == 0 { fail NotAPack.unfilled }

  var used = Map<ProductId, Quantity>()
  for at, column in columns {
    id = column else continue
    used[id] = read_count(row.cells[at]) else fail NotAPack.bad_count(at)
  }

  // A real pack's notes may say Total too, so the word isn't enough by itself.
  pack = OpenedPack { used }
  if is_last and mentions_total_anywhere(row) and is_sum_of(pack, above) { fail NotAPack.total }
  pack
}

fn explain(reason: NotAPack, row: Row, header: Row) -> Text {
  match reason {
    :wrong_width => "It has {row.cells.size.with_noun("cell", "cells")}, but the first row has {header.cells.size}."
    :blank => "This row is blank. Put a 0 in it if it's a pack, or take it out."
    :summary => "This looks like a summary, not an opened pack. Take it out."
    :unfilled => "This row has no counts. Take it out, or type a 0 if that pack used nothing."
    :bad_count(at) =>
      "“{row.cells[at]}” under {header.cells[at]} isn't a whole number from 0 to {max_quantity}."
    :total => "This looks like the total of the packs above it. Take it out."
  }
}

// Blank cells past the last heading don't count.
fn has_width(row: Row, width: Size) -> Bool {
  row.cells.size >= width and row.cells[width..].all(cell => cell.is_empty())
}

const summary_words: List<Text> = [
  "total", "totals", "subtotal", "sum", "average", "avg", "mean", "median",
]

// It goes by the last word of the row's first label, since "Total knee replacement" is no summary.
fn label_ends_in_summary_word(row: Row) -> Bool {
  label = row.cells.first_where(cell => not cell.is_empty()) else return false
  words = label_words(label).filter(word => word is not ("used" | "per" | "pack"))
  words.last() is some(word) and summary_words.has(word)
}

// How many of the row's cells under a product aren't blank.
fn count_filled(row: Row, columns: Columns) -> Size {
  require row.cells.size >= columns.size
  claim (result > 0)
    == any at, column in columns { column is not none and not row.cells[at].is_empty() }

  var filled = 0
  for at, column in columns {
    if column is not none and not row.cells[at].is_empty() { filled += 1 }
  }

  filled
}

fn read_count(cell: Str) -> Quantity? {
  if cell.is_empty() { 0 } else { read_quantity(cell) }
}

fn mentions_total_anywhere(row: Row) -> Bool {
  row.cells.any(cell => label_words(cell).any(word => word is "total" | "totals"))
}

// Two packs often use the same, so it takes more than one to make a total.
fn is_sum_of(last: OpenedPack, above: [OpenedPack]) -> Bool {
  above.size >= 2 and last.used.all((id, used) => used == above.sum(pack => Int(pack.used[id])))
}
