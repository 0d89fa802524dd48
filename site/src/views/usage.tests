import test_tabs { BrowserTab, css, wait }
import ../pages { column, figures, open_study }
import ../rules/examples { small_study }

with test_tabs

fn open_usage() -> BrowserTab {
  tab = open_study(small_study())
  tab.click("Usage")
  tab
}

test "each product's counts are summed up and drawn" {
  tab = open_usage()
  expect column(tab, ".side-first", 2) == ["6", "2"]
  expect column(tab, ".side-first", 3) == ["4.3", "0.3"]
  expect column(tab, ".side-first", 4) == ["1", "0"]

  gauze = ".side-first tr:has([aria-label^='With 6'])"
  expect tab.count(css("{gauze} .covered")) == 7
  expect tab.attribute(css("{gauze} .bin:not(.covered)"), "data-tip") == "1 pack used 7"
  bars = tab.bounding_boxes(css("{gauze} i.some"))
  expect bars.size == 3 and (bars[1].height - 2.0 * bars[0].height).abs() < 0.1
}

test "pasted counts replace the old ones, and nothing else that was pasted is kept" {
  tab = open_usage()
  tab.click("Paste counts for North")
  tab.paste("Counts", "Patient\tGauze\tTweezers\nAda Byron\t3\t1\nAlan Kay\t\t1\n")
  expect tab.is_visible(
    "Found 2 opened packs. Read 1 blank cell as 0. With no column, these are taken as all used: Forceps."
  )
  tab.type("Product for Tweezers", "Forceps")
  tab.click("Replace counts")
  expect column(tab, ".side-first", 3) == ["1.5", "1.0"]
  saved = tab.stored(:local, "study") else ""
  expect saved.contains("Gauze") and not saved.contains("Ada")
}

test "counts can be added to, and a product with no column is flagged" {
  tab = open_usage()
  tab.click("Paste counts for North")
  tab.paste("Counts", "Gauze\n8")
  tab.click("Add to the 4")
  expect column(tab, ".side-first", 3) == ["5.0", "0.6"]
  expect tab.is_visible("Not counted in 1 pack, so taken as all used")
}

test "a bad cell holds up the whole paste" {
  tab = open_usage()
  tab.click("Paste counts for South")
  tab.paste("Counts", "Swab,Tape\n1,1\n2,lots")
  expect tab.is_visible("Line 3: “lots” under Tape isn't a whole number from 0 to 99.")
  expect tab.is_disabled("Replace counts") and tab.is_disabled("Add to the 2")
}

test "more packs than the limit are refused" {
  tab = open_usage()
  tab.click("Paste counts for South")
  tab.paste("Counts", "Swab\n" + "1\n".repeat(1999))
  tab.click("Add to the 2")
  expect tab.is_visible("A hospital can have up to 2,000 opened packs.")
  expect figures(tab)[0] == "$2,275"
}

test "the headings can be copied, to start a spreadsheet" {
  tab = open_usage()
  tab.click("Paste counts for South")
  tab.click("Copy headings")
  expect tab.copied() == "Swab\tForceps\tTape"
}

test "clearing a hospital's counts takes the forecast away" {
  tab = open_usage()
  tab.click("Clear counts for South")
  expect tab.is_visible("0 opened packs counted") and figures(tab).is_empty()
}

test "the keyboard can find out how many packs each bar stands for" {
  tab = open_usage()
  tab.focus("Paste counts for North")
  var tips = List<Text>()
  for _ in 0..8 {
    tab.press("tab")
    wait(1s)
    tips.extend(tab.texts(css("[role=tooltip]")))
  }

  expect tips.first() == "1 pack used 2, 2 packs used 4, 1 pack used 7"
}
