// Reads usage counts: a row of product names, and then a row for each opened pack.
import ../rules/hospital { Hospital, OpenedPack, ProductId, is_same_name }
import ../rules/replay { Quantity, max_quantity }
import ./cells { Problem, Row, read_quantity, words_in }

// The product that each column counts. A column with none, such as a date or a name, is ignored.
pub type Columns = List<ProductId?>

// A heading has to be a product's whole name. Anything less is for the planner to decide.
pub fn match_columns(headings: [Text], hospital: Hospital) -> Columns {
  claim result.size == headings.size
  claim every at, heading in headings {
    if result[at] is some(id) {
      hospital.products.get(id) is some(product) and is_same_name(product.name, heading)
    } else {
      every _, product in hospital.products { not is_same_name(product.name, heading) }
    }
  }

  headings.map(heading => hospital.find_named(heading))
}

// The packs may only be kept if there are no problems, since to skip a row would skew the rest.
pub data Counts { packs: List<OpenedPack> = [], problems: List<Problem> = [], blank_cells: Int = 0 }

// The pack has each column's count under that column's product, and nothing else from the row.
spec fn is_read_from(pack: OpenedPack, row: Row, columns: Columns) -> Bool {
  row.cells.size >= columns.size
    and (every id, _ in pack.used { columns.has(id) })
    and every at, column in columns {
      if column is some(id) {
        pack.used.get(id) is some(used)
          and if row.cells[at].is_empty() { used == 0 } else { row.cells[at].to_int() == used }
      }
    }
}

spec fn has_no_repeats(columns: Columns) -> Bool {
  every later, column in columns {
    every earlier in 0..later { column is none or columns[earlier] != column }
  }
}

spec fn has_a_count(row: Row, columns: Columns) -> Bool {
  any at, column in columns { column is not none and row.cells[at].to_int() is not none }
}

pub fn read_counts(header: Row, rows: [Row], columns: Columns) -> Counts {
  require columns.size == header.cells.size
  claim if result.problems.is_empty() {
    result.packs.size == rows.size
      and every at, row in rows { is_read_from(result.packs[at], row, columns) }
  }

  // No pack is made out of blanks alone.
  claim if result.problems.is_empty() {
    every row in rows { has_a_count(row, columns) }
  }

  if column_problem(header, columns) is some(message) {
    return Counts { problems: [Problem { line: header.line, message }] }
  }

  var counts = Counts {}
  for at, row in rows {
    pack = read_pack(header, row, columns) catch problem {
      counts.problems.push(problem)
      continue
    }

    if at == rows.size - 1 and says_total(row) and adds_up(pack, counts.packs) {
      counts.problems.push(Problem {
        line: row.line,
        message: "This looks like the total of the packs above it. Take it out.",
      })

      continue
    }

    counts.packs.push(pack)
    counts.blank_cells += count_blanks(row, columns)
  }

  counts
}

fn column_problem(header: Row, columns: Columns) -> Text? {
  claim if result is none { has_no_repeats(columns) }

  if columns.all(column => column is none) {
    return "The first row should name the products. Say which product each column counts."
  }

  if is_like_a_pack(header, columns) {
    return "This looks like an opened pack. Put a row of product names above it."
  }

  for at, column in columns {
    if column is not none and columns[..at].find(column) is some(earlier) {
      return "“{header.cells[earlier]}” and “{header.cells[at]}” count the same product."
    }
  }

  none
}

// Headings that are all blank are left for the planner to name.
fn is_like_a_pack(header: Row, columns: Columns) -> Bool {
  var has_count = false
  for at, heading in header.cells {
    if columns[at] is none or heading.is_empty() { continue }
    if read_quantity(heading) is none { return false }
    has_count = true
  }

  has_count
}

const summary_words: List<Text> = [
  "total", "totals", "subtotal", "sum", "average", "avg", "mean", "median",
]

// It goes by the last word of the row's first label, since "Total knee replacement" is no summary.
fn is_summary(row: Row) -> Bool {
  label = row.cells.first_where(cell => not cell.is_empty()) else return false
  words = words_in(label).filter(word => word is not ("used" | "per" | "pack"))
  words.last() is some(word) and summary_words.has(word)
}

fn says_total(row: Row) -> Bool {
  row.cells.any(cell => words_in(cell).any(word => word is "total" | "totals"))
}

// Two packs often use the same, so it takes more than one to make a total.
fn adds_up(last: OpenedPack, above: [OpenedPack]) -> Bool {
  above.size >= 2 and last.used.all((id, used) => used == above.sum(pack => Int(pack.used[id])))
}

fn is_unfilled(row: Row, columns: Columns) -> Bool {
  for at, column in columns {
    if column is not none and not row.cells[at].is_empty() { return false }
  }

  true
}

fn read_pack(header: Row, row: Row, columns: Columns) -> OpenedPack fails Problem {
  claim if succeeds and has_no_repeats(columns) { is_read_from(result, row, columns) }
  claim if succeeds and has_no_repeats(columns) { has_a_count(row, columns) }

  line = row.line
  if row.cells.size < columns.size or row.cells[columns.size..].any(cell => not cell.is_empty()) {
    cells = row.cells.size.with_noun("cell", "cells")
    fail Problem { line, message: "It has {cells}, but the first row has {columns.size}." }
  }

  // It could be a gap in the sheet, or a pack from which nothing was used.
  if row.is_blank() {
    fail Problem {
      line,
      message: "This row is blank. Put a 0 in it if it's a pack, or take it out.",
    }
  }

  if is_summary(row) {
    fail Problem { line, message: "This looks like a summary, not an opened pack. Take it out." }
  }

  // A sheet may be numbered further down than it has been filled in.
  if is_unfilled(row, columns) {
    fail Problem {
      line,
      message: "This row has no counts. Take it out, or type a 0 if that pack used nothing.",
    }
  }

  var used = Map<ProductId, Quantity>()
  for at, column in columns {
    id = column else continue
    cell = row.cells[at]
    used[id] = if cell.is_empty() {
      0
    } else {
      read_quantity(cell) else fail Problem {
        line,
        message: "“{cell}” under {header.cells[at]} isn't a whole number from 0 to {max_quantity}.",
      }
    }
  }

  OpenedPack { used }
}

fn count_blanks(row: Row, columns: Columns) -> Size {
  var blanks = 0
  for at, column in columns {
    if column is not none and row.cells[at].is_empty() { blanks += 1 }
  }

  blanks
}
