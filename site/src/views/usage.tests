import json
import test_tabs { css, wait }
import ../pages {
  column, cost, figures, lists, open_study, paste_counts, preview_counts, problems, saved,
}
import ../rules/examples { gauze_study, small_study }

with test_tabs

// The gauze study's ten packs at A. `label` gives each one's first cell, from its number.
fn sheet_rows(label: fn(Int) -> Text) -> List<Text> {
  used = List<Text>.filled(6, "4, 1, 0") + ["6, 1, 0", "4, 2, 0", "6, 1, 1", "6, 1, 1"]
  List.filled_by(10, at => "{label(at + 1)}, {used[at]}")
}

fn sheet(rows: [Text], more_headings: Str = "") -> Text {
  "Pack, Gauze, Gloves, Scissors{more_headings}\n{rows.join("\n")}"
}

fn expect_refused(counts: Str, first_problem: Text) {
  tab = open_study(gauze_study())
  preview_counts(tab, "Hospital A", counts)
  expect problems(tab).first() == first_problem
  expect tab.is_disabled("Replace counts") and tab.is_disabled("Add to the 10")
  tab.press("escape")
  expect cost(tab) == "$79,000"
}

fn expect_saved(counts: Str, packs: Int, yearly_cost: Str) {
  tab = open_study(gauze_study())
  paste_counts(tab, "Hospital A", counts, "Replace counts")
  expect tab.texts(css(".side-first hgroup p")) == ["{packs} opened packs counted"]
  expect cost(tab) == yearly_cost
}

test "each product's counts are summed up and drawn" {
  tab = open_study(small_study(), at: "Usage")
  expect column(tab, ".side-first", 2) == ["6", "2"]
  expect column(tab, ".side-first", 3) == ["4.3", "0.3"]
  expect column(tab, ".side-first", 4) == ["1", "0"]

  gauze = ".side-first tr:has([aria-label^='With 6'])"
  expect tab.count(css("{gauze} .covered")) == 7
  expect tab.attribute(css("{gauze} .bin:not(.covered)"), "data-tip") == "1 pack used 7"
  bars = tab.bounding_boxes(css("{gauze} i.some"))
  expect bars.size == 3 and (bars[1].height - 2.0 * bars[0].height).abs() < 0.1
}

test "pasted counts replace the old ones, and nothing else that was pasted is kept" {
  tab = open_study(small_study())
  preview_counts(tab, "North", "Patient\tGauze\tTweezers\nAda Byron\t3\t1\nAlan Kay\t\t1\n")

  // Until Tweezers is matched, the second row has no count.
  expect tab.has_text(css(".problems"), "Line 3: This row has no counts.")
  tab.type("Product for Tweezers", "Forceps")
  expect tab.is_visible("Found 2 opened packs. Read 1 blank cell as 0.")
  tab.click("Replace counts")
  expect column(tab, ".side-first", 3) == ["1.5", "1.0"]
  saved = saved(tab) else ""
  expect saved.contains("Gauze") and not saved.contains("Ada")
}

test "counts can be added to, and a product with no column is flagged" {
  tab = open_study(small_study())
  preview_counts(tab, "North", "Gauze\n8")
  expect tab.is_visible(
    "Found 1 opened pack. With no column, these are taken as all used: Forceps."
  )
  tab.click("Add to the 4")
  expect column(tab, ".side-first", 3) == ["5.0", "0.6"]
  expect tab.is_visible("Not counted in 1 pack, so taken as all used")
}

test "a bad cell holds up the whole paste" {
  tab = open_study(small_study())
  preview_counts(tab, "South", "Swab,Tape\n1,1\n2,lots")
  expect tab.is_visible("Line 3: “lots” under Tape isn't a whole number from 0 to 99.")
  expect tab.is_disabled("Replace counts") and tab.is_disabled("Add to the 2")
}

test "more packs than the limit are refused" {
  tab = open_study(small_study())
  paste_counts(tab, "South", "Swab\n" + "1\n".repeat(1999), "Add to the 2")
  expect tab.is_visible("A hospital can have up to 2,000 opened packs.")
  expect cost(tab) == "$2,275"
}

test "the headings can be copied, to start a spreadsheet" {
  tab = open_study(small_study(), at: "Usage")
  tab.click("Paste counts for South")
  tab.click("Copy headings")
  expect tab.copied() == "Swab\tForceps\tTape"
}

test "clearing a hospital's counts takes the forecast away" {
  tab = open_study(small_study(), at: "Usage")
  tab.click("Clear counts for South")
  expect tab.is_visible("0 opened packs counted") and figures(tab).is_empty()
}

test "the keyboard can find out how many packs each bar stands for" {
  tab = open_study(small_study(), at: "Usage")
  tab.focus("Paste counts for North")
  var tips = List<Text>()
  for _ in 0..8 {
    tab.press("tab")
    wait(1s)
    tips.extend(tab.texts(css("[role=tooltip]")))
  }

  expect tips.first() == "1 pack used 2, 2 packs used 4, 1 pack used 7"
}

test "a last row that totals the packs is refused, wherever it says so" {
  set_time_limit(2m)
  (heading, note, last) = each(
    ("", "", "Total for March, 46, 11, 2"),
    ("", "", "Totals (n=10), 46, 11, 2"),
    (", Note", ",", "11, 46, 11, 2, Total"),
  )

  rows = sheet_rows(number => "{number}").map(row => "{row}{note}")
  expect_refused(
    sheet(rows + [last], more_headings: heading),
    "Line 12: This looks like the total of the packs above it. Take it out.",
  )
}

test "packs for a total knee replacement are still packs" {
  expect_saved(sheet(sheet_rows(_ => "Total knee replacement")), 10, "$79,000")
}

test "numbered rows that nobody has filled in are refused, and one with a 0 is a pack" {
  rows = sheet_rows(number => "{number}")
  expect_refused(
    sheet(rows + List.filled_by(10, at => "{11 + at},,,")),
    "Line 12: This row has no counts. Take it out, or type a 0 if that pack used nothing.",
  )
  expect_saved(sheet(rows + ["11, 0,,"]), 11, "$77,000")
}

test "a column that was given to Forceps doesn't pass to the Bowl that another tab has opened" {
  tab = open_study(small_study())
  preview_counts(tab, "North", "Gauze,Tweezers\n3,9")
  tab.type("Product for Tweezers", "Forceps")
  tab.store(:local, "study", json.encode(small_study()).replace("Forceps", "Bowl"))
  expect tab.texts(css("dialog [role=status]"))
    == ["Found 1 opened pack. With no column, these are taken as all used: Bowl."]
}

test "each bad row gets one reason, and the dialog gives the first four" {
  tab = open_study(gauze_study())
  rows: List<Text> = [
    "1, 4, 1", ",,,", "Average, 5, 1, 0", "4, 100, 1, 0", "5, 4, x, 0", "6, , ,", "7, 4, 1, 0",
  ]

  preview_counts(tab, "Hospital A", sheet(rows))
  expect problems(tab) == [
    "Line 2: It has 3 cells, but the first row has 4.",
    "Line 3: This row is blank. Put a 0 in it if it's a pack, or take it out.",
    "Line 4: This looks like a summary, not an opened pack. Take it out.",
    "Line 5: “100” under Gauze isn't a whole number from 0 to 99.",
    "And 2 more.",
  ]

  expect tab.is_disabled("Replace counts") and tab.is_disabled("Add to the 10")
  expect tab.count(css("dialog [role=status]")) == 0
}

test "two columns can't count one product, but either can be ignored" {
  tab = open_study(gauze_study())
  preview_counts(tab, "Hospital A", "Gauze, Sponges, Gloves, Scissors\n4, 6, 1, 0\n4, 6, 1, 0")
  expect tab.texts(css("dialog [role=status]")) == ["Found 2 opened packs."]
  tab.type("Product for Sponges", "Gauze")
  expect problems(tab) == ["Line 1: “Gauze” and “Sponges” count the same product."]
  tab.type("Product for Gauze", "Ignore this column")
  tab.click("Replace counts")
  expect lists(tab) == ["4× Gauze", "2× Gauze 1× Gloves", ""] and cost(tab) == "$68,000"
}
