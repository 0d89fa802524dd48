// Reads cells that were copied from a spreadsheet, or typed with commas between them.
import csv
import unicode
import ../rules/hospital { ExactDollars, Price }
import ../rules/replay { Quantity }

// `line` counts from 1, as the person sees it in what they pasted.
pub data Row { line: Int, cells: List<Text> }
pub data Problem { line: Int, message: Text }

pub fn Row.is_blank(self) -> Bool { @cells.all(cell => cell.is_empty()) }

// A spreadsheet copies with tabs, and a name such as "Gauze, sterile" mustn't outvote them.
pub fn separator_of(text: Str) -> csv.Separator {
  if text.has('\t') { '\t' } else { csv.guess_separator(text) }
}

// Cells are trimmed. Blank lines are left out, but a whole row of blank cells inside the table is
// kept, since it may stand for something.
pub fn read_rows(text: Str) -> List<Row> fails Problem {
  separator = separator_of(text)
  unmarked = text.strip_prefix("\u{feff}") else text

  // Sizes in inches, as in 4" x 4", put quotes in cells that aren't quoted.
  repaired = csv.repair(unmarked, separator, csv.Leniency { quotes: :allow_bare })
  var reader = csv.reader_with_blank_lines(repaired, separator), rows = List<Row>()
  while next_row(edit reader) {
    // Two stray quotes, such as ditto marks, make one cell of all the rows between them.
    if reader.row.any(cell => cell.has('\n') and cell.has(separator)) {
      fail bad_quotes(reader.line)
    }

    row = Row { line: reader.line, cells: reader.row.map(cell => Text(unicode.trim(cell))) }
    is_whole = rows.first() is some(first) and row.cells.size >= first.cells.size
    if is_whole or not row.is_blank() { rows.push(row) }
  }

  while rows.last() is some(last) and last.is_blank() { _ = rows.pop() }
  rows
}

fn next_row(edit reader: csv.Reader) -> Bool fails Problem {
  reader.next() catch error { fail bad_quotes(error.line) }
}

fn bad_quotes(line: Int) -> Problem {
  Problem { line, message: "This can't be split into cells. Check its quotes." }
}

// A label's words in lower case, without its digits or punctuation.
pub fn label_words(cell: Str) -> List<Text> {
  var letters = ""
  for char in cell.lower_ascii().chars {
    letters.push_char(if char is 'a'..='z' { char } else { ' ' })
  }

  letters.words().list().map(word => Text(word))
}

pub fn read_quantity(cell: Str) -> Quantity? { Quantity.of(try cell.to_int()) }

pub const readable_price: Str = "a price from 0 to 1000 with up to four decimals, such as 0.45"

// Takes "$0.04" and "0,04". It refuses "1,000", which could be either one or a thousand.
pub fn read_price(cell: Str) -> Price? {
  trimmed = unicode.trim(cell)
  number = (trimmed.strip_prefix("$") else trimmed).trim()
  if number.cut(',') is (whole, some(rest)) and rest.size == 3 and whole != "0" { return none }
  Price.of(try ExactDollars.read(number.replace(",", ".")))
}
