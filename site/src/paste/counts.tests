import ../rules/examples { small_study }
import ./cells { read_rows }

// North's products are Gauze and Forceps, whose ids are 1 and 2.
fn read_north(text: Str) -> Counts {
  rows = read_rows(text)
  read_counts(rows[0], rows[1..], match_columns(rows[0].cells, small_study().hospitals.first))
}

fn problem_lines(text: Str) -> List<Int> { read_north(text).problems.map(problem => problem.line) }

test "columns are found by name in any order, and the rest are ignored" {
  counts = read_north("Patient\tFORCEPS\tgauze\nAda\t1\t4\n\t\t2")
  expect counts.packs.map(pack => (pack.used.get(1), pack.used.get(2), pack.used.size))
    == [(4, 1, 2), (2, 0, 2)]
  expect counts.problems.is_empty() and counts.blank_cells == 1
}

test "the other hospital's name for a product isn't matched, even though they're paired" {
  expect match_columns(["Swab", "Gauze pad", "Gauze"], small_study().hospitals.first)
    == [none, none, 1]
}

test "every bad row is reported" {
  expect problem_lines("Gauze,Forceps\n1,x\n2,2\n3\n4,4,4\n-1,0\n5,5,") == [2, 4, 5, 6]
  expect problem_lines("Pack,Gauze\n1,4\nTotal,4") == [3]
}

expect problem_lines("1,2\n3,4") == [1]
expect problem_lines("Gauze,gauze\n3,4") == [1]

test "any counts read back as they were written" (rows: List<(Quantity, Quantity)>) {
  text = "Forceps\tGauze\n" + rows.map(row => "{row.0}\t{row.1}").join("\n")
  expect read_north(text).packs.map(pack => (pack.used[2], pack.used[1])) == rows
}

test "a pack whose cells were all left blank isn't dropped" {
  expect problem_lines("Gauze\tForceps\n4\t1\n\t\n6\t1") == [3]
  expect problem_lines("Gauze\n4\n\n\n6\n") == [3, 4]
}

test "ditto marks in an ignored column don't run two packs together" {
  expect read_rows("Day\tGauze\nMonday\t4\n\"\t5\n\"\t6") fails Problem { line: 3, .. }
}

test "with no headings, the first pack isn't used up as one" {
  rows = read_rows("9\t1\n4\t0")
  expect read_counts(rows[0], rows[1..], [1, 2]).problems.map(problem => problem.line) == [1]
}

type Note = nothing | day | ditto | inches | two_lines

table written(note: Note) -> Str {
  :nothing   => ""
  :day       => "Monday"
  :ditto     => "\""
  :inches    => "a 2\" wound"
  :two_lines => "\"two\nlines\""
}

test "however a log was kept, it gives just its packs or is refused" (
  log: List<(Note, Quantity)>,
  has_headings: Bool,
  has_notes: Bool,
  writes_zeros: Bool,
) {
  // Blank rows round a table aren't part of it, so this one starts and ends with a count.
  var packs = copy log
  packs.insert(0, (:day, 1))
  packs.push((:day, 1))

  var text = if not has_headings { "" } else if has_notes { "Note\tGauze\n" } else { "Gauze\n" }
  for (note, used) in packs {
    if has_notes { text.add("{written(note)}\t") }
    text.add(if used > 0 or writes_zeros { "{used}\n" } else { "\n" })
  }

  columns: Columns = if has_notes { [none, 1] } else { [1] }
  counts = {
    rows = read_rows(text)
    read_counts(rows[0], rows[1..], columns)
  } catch problem {
    Counts { problems: [problem] }
  }

  if counts.problems.is_empty() {
    expect counts.packs.map(pack => pack.used[1]) == packs.map(pack => pack.1)
  } else {
    expect not has_headings or not writes_zeros or packs.any(pack => pack.0 == :ditto)
  }
}

test "a row of totals isn't replayed as one very large pack" {
  label = each("Grand Total\t", "Total:\t", "\tTotal")
  expect problem_lines("Day\tPack\tGauze\nMonday\t1\t4\nMonday\t2\t6\n{label}\t10") == [4]
}

test "a summary is known by its label, however that's placed, worded and punctuated" {
  word = each("Total", "TOTALS", "Subtotal", "sum", "Average", "Avg.", "Mean", "Median")
  label = each(word, "{word}:", "Grand {word}", "Ward 3 {word}", "{word} used", "{word} per pack")
  cells = each("{label}\t", "\t{label}")
  expect problem_lines("Day\tNote\tGauze\nMonday\t\t4\n{cells}\t4") == [3]
}

test "but a pack isn't one just because its notes have such a word" {
  cells = each("Total knee replacement\t", "Monday\tAverage", "Summer\t", "Pack 2\t", "\t")
  expect problem_lines("Day\tNote\tGauze\n{cells}\t4") == []
}

type Few = Int where 0 <= it <= 2
type Counted = (Few?, Few?)

// Gauze and Forceps, between two columns that are ignored.
fn sheet_row(before: Str, counted: Counted, after: Str) -> Text {
  cells = [counted.0, counted.1].map(count => count.map(used => "{used}") else "")
  "\n{before}\t{cells.join("\t")}\t{after}"
}

const sheet_headings: Text = "Pack\tGauze\tForceps\tNote"

test "just the rows with no count at all are refused, however they're labeled" (
  log: List<Counted>,
) {
  (before, after) = each(("7", ""), ("Week 1", ""), ("", "Ada"))
  rows = log.map(counted => sheet_row(before, counted, after))
  unfilled = List.filled_by(log.size, at => at).filter(at => log[at] == (none, none))
  expect problem_lines(sheet_headings + rows.join("")) == unfilled.map(at => at + 2)
}

test "a row is refused as a total just if it says so, comes last and adds up two packs or more" (
  log: List<(Few, Few)>,
) {
  packs = log[..min(log.size, 6)]
  (label, says_total) = each(
    ("Total for March", true),
    ("TOTALS (n=10)", true),
    ("March/total: all wards", true),
    ("Totally used", false),
    ("11", false),
  )

  (too_much_gauze, too_many_forceps) = each((0, 0), (1, 0), (0, 1))
  gauze = packs.sum(pack => Int(pack.0)) + too_much_gauze
  forceps = packs.sum(pack => Int(pack.1)) + too_many_forceps
  cells = "{gauze}\t{if forceps == 0 { "" } else { "{forceps}" }}"
  var text = sheet_headings + packs.map(pack => sheet_row("", (pack.0, pack.1), "")).join("")
  text.add(each("\n{label}\t{cells}\t", "\n11\t{cells}\t{label}"))
  is_last = each(true, false)
  if not is_last { text.add(sheet_row("12", (1, 1), "")) }

  adds_up = packs.size >= 2 and too_much_gauze + too_many_forceps == 0
  expect problem_lines(text)
    == if says_total and is_last and adds_up { [packs.size + 2] } else { [] }
}

test "a row that breaks two rules gets the earlier one's reason" {
  (row, reason) = each(
    (",,,,4", "It has 5 cells"),
    ("Average,4", "It has 2 cells"),
    ("Average,,", "This looks like a summary"),
    ("Average,4.5,1", "This looks like a summary"),
    ("Total,10,2", "This looks like a summary"),
    ("Total for March,,", "This row has no counts."),
    ("Total for March,10,two", "“two” under Forceps"),
  )

  problems = read_north("Pack,Gauze,Forceps\n1,4,1\n2,6,1\n{row}").problems
  expect problems.size == 1 and problems[0].message.starts_with(reason)
}
