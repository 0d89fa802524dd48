import json
import random
import test_tabs { BrowserTab, css, open_tab, role, wait }
import ../pages { choose_file, cost, enter, figures, open_study }
import ../rules/examples { gauze_study, small_study }

with test_tabs

fn numbers(tab: BrowserTab, line: Str) -> List<Text> {
  ["added for North", "in the core", "added for South"].map(part => tab.value("{line} {part}"))
}

fn names(tab: BrowserTab) -> List<Text> { tab.texts(css(".line-name b")) }

fn line_costs(tab: BrowserTab) -> List<Int> {
  tab.texts(css(".line-cost")).map(dollars => {
    dollars.replace("$", "").replace(",", "").to_int() else panic("a cost is in whole dollars")
  })
}

test "each line shows its suggestion, its cost and how often it runs out" {
  tab = open_study(small_study(), at: "Quantities")
  expect numbers(tab, "Swab") == ["0", "4", "0"]
  expect numbers(tab, "Forceps at North") == ["1", "0", "0"]
  expect numbers(tab, "Forceps at South") == ["0", "0", "1"]
  expect tab.texts(css(".line-cost")) == ["$800", "$1,050", "$425", "$0"]
  expect tab.is_visible(role(:img, "With 4 packed, 1 of 4 packs run out."))
  expect tab.is_visible(role(:img, "With 4 packed, 0 of 2 packs run out."))
}

test "an override says what it costs, and can be reset" {
  tab = open_study(small_study(), at: "Quantities")
  enter(tab, "Swab added for North", "3")

  // North wastes $225 more and pays $50 for the addition, and saves $125 in trips.
  expect figures(tab) == ["$2,425", "$1,125", "0", "100%"]
  expect tab.texts(css(".override-cost")) == ["Override adds $150 Reset"]
  tab.click("Reset Swab")
  expect numbers(tab, "Swab") == ["0", "4", "0"] and tab.is_disabled("No overrides")
}

test "stepping back to the suggestion ends the override" {
  tab = open_study(small_study(), at: "Quantities")
  tab.click("More Swab in the core")
  tab.click("More Tape at South in the core")
  expect tab.is_visible("Not used here, so discarded") and tab.is_visible("Reset 2 overrides")
  tab.click("Fewer Swab in the core")
  tab.click("Reset 1 override")
  expect cost(tab) == "$2,275"
}

test "an essential can't be stepped or typed below its required quantity" {
  tab = open_study(small_study(), at: "Quantities")
  tab.click("Fewer Forceps at North added for North")
  expect tab.is_visible("Forceps is essential, so a pack needs at least 1.")
  enter(tab, "Forceps at North added for North", "0")
  expect numbers(tab, "Forceps at North") == ["1", "0", "0"] and tab.is_disabled("No overrides")
}

test "a number that's out of range is turned down" {
  tab = open_study(small_study(), at: "Quantities")
  enter(tab, "Swab added for South", each("96", "-1"))
  expect tab.is_visible("A pack can hold from 0 to 99 of a product.")
  expect numbers(tab, "Swab") == ["0", "4", "0"]
}

test "an override stays with its line when the table is sorted" {
  tab = open_study(small_study(), at: "Quantities")
  tab.click("Yearly cost")
  tab.click("More Swab in the core")
  expect tab.texts(css(".overridden b")) == ["Swab"] and numbers(tab, "Swab") == ["0", "5", "0"]
}

test "a line's drawing counts the local addition as well as the core" {
  tab = open_study(small_study(), at: "Quantities")
  enter(tab, "Swab added for North", "3")
  expect tab.is_visible(role(:img, "With 7 packed, 0 of 4 packs run out."))
}

test "with the lines sorted by cost, two presses of + in one place go to one product" {
  set_time_limit(2m)
  tab = open_tab("/")
  tab.click("Quantities")
  is_reversed = each(false, true)
  for _ in 0..if is_reversed { 2 } else { 1 } { tab.click("Yearly cost") }
  order = names(tab)
  tab.point_at("More Absorbent pad in the core", 15.0, 16.0)
  for _ in 0..2 {
    tab.pointer_down()
    tab.pointer_up()
    wait(1s)
  }

  expect tab.texts(css(".overridden b")) == ["Absorbent pad"] and names(tab) == order
  expect tab.value("Absorbent pad in the core") == "3" and cost(tab) == "$176,991"

  tab.click("Yearly cost")
  expect line_costs(tab)
    == if is_reversed { line_costs(tab).sorted() } else { line_costs(tab).sorted().reversed() }
}

test "however the lines are sorted, nothing on the step moves them, and coming back sorts them" {
  set_time_limit(5m)
  headings: List<Text> = each([], ["Product"], ["Yearly cost"], ["Yearly cost", "Yearly cost"])
  var rng = random.new(each(1, 2))
  tab = open_study(small_study(), at: "Quantities")
  for heading in headings { tab.click(heading) }
  order = names(tab)
  for _ in 0..20 {
    line = ["Swab", "Forceps at North", "Forceps at South", "Tape at South"][rng.below(4)]
    part = ["added for North", "in the core", "added for South"][rng.below(3)]
    match rng.below(7) {
      0 | 1 => enter(tab, "{line} {part}", "{rng.below(20)}")
      2 => tab.click("More {line} {part}")
      3 => if tab.is_visible("Reset {line}") { tab.click("Reset {line}") }
      4 => if tab.is_enabled("Undo") { tab.click("Undo") }
      5 => enter(tab, "A trip to the shelf", "{rng.below(10)}")
      else => enter(tab, "Target for North", "{rng.below(101)}")
    }

    expect names(tab) == order
  }

  for step in ["Replay", "Quantities"] { tab.click(step) }
  match headings {
    ["Yearly cost"] => expect line_costs(tab) == line_costs(tab).sorted()
    [_, _] => expect line_costs(tab) == line_costs(tab).sorted().reversed()
    else => expect names(tab) == order
  }
}

test "in any window, a run of presses leaves the button under the pointer" {
  set_time_limit(5m)
  (width, height) = each((360, 640), (800, 600), (1024, 768), (1280, 800), (1920, 2000))
  tab = open_tab("/")
  tab.resize(width, height)
  tab.click("Quantities")
  tab.point_at("More Absorbent pad in the core", 15.0, 16.0)
  for _ in 0..12 {
    tab.pointer_down()
    tab.pointer_up()
    wait(1s)
  }

  expect tab.value("Absorbent pad in the core") == "13" and tab.is_visible("Reset 1 override")
}

test "a third press of a heading ends the sort, if no cost has changed since the second" {
  tab = open_study(small_study(), at: "Quantities")
  order = names(tab)
  tab.click("More Tape at South in the core")
  for _ in 0..3 { tab.click("Yearly cost") }
  expect names(tab) == order
}

test "other lines, from Undo or from another study, are sorted as they come" {
  tab = open_study(small_study())
  for button in ["Unpair Gauze", "Quantities", "Yearly cost", "Undo"] { tab.click(button) }
  expect line_costs(tab) == [0, 425, 800, 1050]

  choose_file(tab, json.encode(gauze_study()))
  tab.click("Replace it")
  expect names(tab) == ["Scissors", "Gloves", "Gauze"]
}

test "the sort outlasts a visit to another step, but not a reload" {
  tab = open_study(gauze_study(), at: "Quantities")
  tab.click("Yearly cost")
  expect names(tab) == ["Scissors", "Gloves", "Gauze"]
  expect line_costs(tab) == [10_000, 14_000, 55_000]
  for step in ["Pack lists", "Quantities"] { tab.click(step) }
  expect names(tab) == ["Scissors", "Gloves", "Gauze"]
  tab.reload()
  tab.click("Quantities")
  expect names(tab) == ["Gauze", "Gloves", "Scissors"]
}
