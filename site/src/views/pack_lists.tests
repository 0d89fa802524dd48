import test_tabs { css, open_tab }
import ../pages { column, cost, lists, open_study }
import ../rules/examples { gauze_study, small_study }

with test_tabs

test "the lists have the core, the additions and what stays on the shelf, with overrides applied" {
  tab = open_study(small_study(), at: "Quantities")
  tab.type("Swab added for South", "2")
  tab.click("Pack lists")
  expect tab.texts(css(".label h3")) == ["Shared core", "Added for North", "Added for South"]
  expect tab.texts(css(".label b"))
    == ["Swab", "Forceps (from North)", "Swab", "Forceps (from South)"]
  expect tab.texts(css(".quantity")) == ["4×", "1×", "2×", "1×"]
  expect tab.texts(css(".total")) == ["4 pieces · $0.40", "1 piece · $1.00", "3 pieces · $1.00"]
  expect tab.texts(css(".side-second .shelf-only")) == ["Not packed, so keep on the shelf: Tape."]
}

test "the download has the same lists" {
  tab = open_study(small_study(), at: "Pack lists")
  tab.click("Download CSV")
  expect tab.downloads()[0].body.starts_with("\u{feff}")
  expect tab.downloads()[0].text().lines() == [
    "List,Product,Quantity,Price each,Required,Replaces",
    "Shared core,Swab,4,0.1000,,Gauze",
    "Added for North,Forceps (from North),1,1.0000,1,",
    "Added for South,Forceps (from South),1,0.8000,,",
  ]
}

test "an overridden essential is on the lists and in the download" {
  tab = open_study(small_study())
  tab.click("Pair Forceps at North")
  tab.click("Pair Forceps at South")
  tab.click("Quantities")
  tab.click("More Forceps (from South) added for North")
  tab.click("More Forceps (from South) added for North")

  // Only North marked its forceps essential, but South's pack can't lose them either.
  tab.click("Fewer Forceps (from South) in the core")
  expect tab.is_visible("Forceps is essential, so a pack needs at least 1.")
  tab.click("More Forceps (from South) added for South")
  tab.click("Fewer Forceps (from South) in the core")

  tab.click("Pack lists")
  expect tab.texts(css(".label b")) == ["Swab", "Forceps (from South)", "Forceps (from South)"]
  expect tab.texts(css(".quantity")) == ["4×", "2×", "1×"]
  expect tab.texts(css(".label .essential")) == ["Essential, min. 1", "Essential, min. 1"]
  tab.click("Download CSV")
  expect tab.downloads()[0].text().lines()[1..] == [
    "Shared core,Swab,4,0.1000,,Gauze",
    "Added for North,Forceps (from South),2,0.8000,1,",
    "Added for South,Forceps (from South),1,0.8000,1,",
  ]
}

test "when two products of one name are paired, the lists say whose is the standard" {
  tab = open_study(small_study())
  tab.click("Pair Forceps at North")
  tab.click("Pair Forceps at South")
  hospital = each("North", "South")
  tab.click("Make Forceps at {hospital} the standard")
  tab.click("Pack lists")
  expect tab.texts(css(".label b")) == ["Swab", "Forceps (from {hospital})"]
}

test "two unpaired products of one name can be told apart in one pack" {
  tab = open_study(small_study(), at: "Quantities")
  tab.click("More Forceps at North added for South")
  forceps: List<Text> = ["Forceps (from North)", "Forceps (from South)"]
  expect tab.texts(css(".line-name b"))[1..3] == forceps
  tab.click("Replay")
  tab.click("South")
  expect column(tab, ".panel.new", 1)[1..3] == forceps
  tab.click("Pack lists")
  expect tab.texts(css(".label.side-second b")) == forceps
}

test "one hospital's essential isn't called essential on the other's list" {
  tab = open_study(small_study(), at: "Quantities")
  tab.click("More Forceps at North added for South")
  tab.click("Pack lists")
  expect tab.texts(css(".label.side-first .essential")) == ["Essential, min. 1"]
  expect tab.texts(css(".label.side-second .essential")) == []
}

test "each list names all that its hospital will fetch, most first, on screen and in print" {
  tab = open_study(gauze_study(), at: "Pack lists")
  tab.set_printing(each(false, true))
  expect tab.texts(css(".side-first .fetches li"))
    == ["6,000 Gauze", "2,000 Scissors", "1,000 Gloves"]
  expect tab.texts(css(".side-second .fetches li")) == ["4,000 Gauze"]
  expect tab.is_visible("1,000 Gloves") and tab.is_visible("4,000 Gauze")
}

test "a hospital that fetches nothing has no such list" {
  tab = open_study(small_study(), at: "Pack lists")
  expect tab.texts(css(".side-first .fetches li")) == ["750 Swab"]
  expect tab.count(css(".side-second .fetches")) == 0
}

test "the example names the gloves that Eastgate will fetch, though they're packed too" {
  tab = open_tab("/")
  tab.click("Pack lists")
  expect tab.texts(css(".side-first .fetches li")).has("3,200 Sterile gloves")
}

test "a list that's empty says why" {
  tab = open_study(gauze_study(), at: "Pack lists")
  expect tab.texts(css(".label.side-second ul li")) == ["Nothing needs adding."]
  for button in ["Contents", "Unpair Gauze"] { tab.click(button) }
  expect lists(tab) == ["", "4× Gauze 1× Gloves", "4× Swab"] and cost(tab) == "$85,400"
  expect tab.texts(css(".label.side-core ul li"))
    == ["Nothing is shared. Pair some products under Contents."]
}
