import json
import test_tabs { BrowserTab, css, open_tab }
import ./pages {
  add_product, choose_file, cost, figures, lists, open_saved, open_study, paste_counts, paste_list,
  preview_counts, remove_product, saved,
}
import ./rules/examples { gauze_study, scalpel_study, small_study }
import ./rules/hospital { Hospital, OpenedPack }
import ./rules/sides { both }
import ./rules/study { Study }

with test_tabs

// Opens a file over two empty packs, which the page replaces without asking.
fn open_as_file(text: Str) -> BrowserTab {
  tab = open_study(Study.blank())
  choose_file(tab, text)
  tab
}

// The scalpel study as a file, with each hospital's products numbered from `first`.
fn numbered_from(first: Int) -> Text {
  original = scalpel_study()
  hospitals = both(side => {
    was = original.hospitals.at(side)
    empty = json.encode(Hospital(was.name, was.yearly_packs))
    var hospital = json.decode<Hospital>(empty.replace(`"next_id":1`, "\"next_id\":{first}"))
    for _, product in was.products { hospital.add_product(product) }
    hospital.opened = was.opened.map(pack => OpenedPack {
      used: Map.of(pack.used.keys(), id => (first + (id - 1), pack.used[id])),
    })

    hospital
  })

  var study = Study { hospitals }
  for id in first..first + 2 { study.pair(both(_ => id)) }
  json.encode(study)
}

// The second press makes Swab dearer than Gauze, and their rows change places before the third.
fn step_swab_past_gauze(tab: BrowserTab) {
  tab.click("Contents")
  tab.click("Unpair Gauze")
  tab.click("Quantities")
  tab.click("Yearly cost")
  tab.focus("More Swab at Hospital B added for Hospital B")
  for _ in 0..2 { tab.press("enter") }
  for _ in 0..2 { tab.click("Yearly cost") }
  tab.click("More Swab at Hospital B added for Hospital B")
}

// What each step shows after work that finds products by their ids.
fn screens_after_work(file: Str) -> List<Text> {
  tab = open_as_file(file)
  add_product(tab, "Hospital A", "Bowl", "0.30")
  preview_counts(tab, "Hospital A", "Pads,Bowl\n5,1")
  tab.type("Product for Pads", "Gauze")
  tab.click("Add to the 4")
  step_swab_past_gauze(tab)

  var screens = List<Text>()
  for step in Step.all {
    tab.click(step.title)
    screens.append(tab.texts(css(".summary, main")))
  }

  screens
}

// The row of tabs scrolls by itself, so it can hide one without making the page any wider.
fn shows_every_step(tab: BrowserTab, width: Int) -> Bool {
  tab.resize(width, 800)
  boxes = tab.bounding_boxes(css(".steps [role=tab], .steps .notice"))
  not tab.overflows_horizontally(css("[role=tablist]"))
    and not tab.overflows_horizontally(css("html"))
    and boxes.all(box => 0.0 <= box.x and box.x + box.width <= F64(width))
    and boxes.all(box => boxes.count(other => other.overlaps(box)) == 1)
}

test "a planner goes from two empty packs to a pack list" {
  tab = open_tab("/")
  tab.click("Start with your own packs")
  tab.click("Pack lists")
  tab.click("Go to Usage")
  expect tab.is_disabled("Paste counts for Hospital A")

  paste_list(tab, "Hospital A", "Gauze\t10\t0.05")
  paste_counts(tab, "Hospital A", "Gauze\n4\n6", "Save counts")
  paste_list(tab, "Hospital B", "Sponge\t2\t0.08")
  paste_counts(tab, "Hospital B", "Sponge\n5\n3", "Save counts")
  tab.click("Contents")
  tab.click("Pair Gauze at Hospital A")
  tab.click("Pair Sponge at Hospital B")
  for next in ["Usage", "Quantities", "Replay", "Pack lists"] { tab.click("Next: {next}") }
  expect tab.texts(css(".side-core .quantity")) == ["6×"]
  expect figures(tab) == ["$6,000", "$1,500", "0", "100%"]
}

test "the worked example in README.md runs as it's shown" {
  set_time_limit(2m)
  tab = open_tab("/")
  tab.click("Start with your own packs")
  paste_list(tab, "Hospital A", "Gauze, 10, 0.50\nGloves, 1, 1.00, 1\nScissors, 1, 3.00")
  paste_list(tab, "Hospital B", "Swab, 4, 0.60")
  for product in ["Gauze at Hospital A", "Swab at Hospital B"] { tab.click("Pair {product}") }
  counts = "Gauze, Gloves, Scissors\n4, 1, 0\n4, 1, 0\n4, 1, 0\n6, 1, 0\n4, 1, 1"
  paste_counts(tab, "Hospital A", counts, "Save counts")
  paste_counts(tab, "Hospital B", "Swab\n4\n4\n4\n4\n6", "Save counts")
  expect figures(tab) == ["$73,000", "$0", "6,000", "70%"]
  expect tab.texts(css(".was")) == ["Today $120,400", "Today $52,000", "Today 2,000", "Today 90%"]

  tab.click("Quantities")
  tab.click("More Scissors at Hospital A added for Hospital A")
  expect cost(tab) == "$94,000"
  expect tab.texts(css(".override-cost")) == ["Override adds $21,000 Reset"]
  tab.click("Reset Scissors at Hospital A")

  tab.click("Replay")
  tab.click("The new pack, number 4")
  expect tab.texts(css(".verdict b")) == ["Pack 4 was sufficient", "Pack 4 took 1 trip"]
  expect tab.is_visible("5 packed + 2 fetched = 7 used + 0 discarded")

  expect lists(tab) == ["4× Gauze", "1× Gloves", ""] and cost(tab) == "$73,000"
  expect tab.is_visible("replaces Swab")
  expect tab.texts(css(".side-first .fetches li")) == ["4,000 Gauze", "2,000 Scissors"]
  expect tab.texts(css(".side-second .fetches li")) == ["4,000 Gauze"]
}

test "a slider's drag is undone in one step" {
  tab = open_study(small_study(), at: "Quantities")
  slider = "A trip to the shelf, slider"
  box = tab.bounding_box(slider)
  tab.point_at(slider, box.width * 0.3, box.height / 2.0)
  tab.pointer_down()
  for share in [0.6, 1.0] {
    tab.point_at(slider, box.width * share - 1.0, box.height / 2.0)
  }

  tab.pointer_up()
  var dragged = small_study()
  dragged.rates.trip = 10.00
  expect saved(tab) == json.encode(dragged)
  tab.click("More Swab in the core")
  tab.press("ctrl+z")
  expect tab.value("A trip to the shelf") == "10.00" and tab.is_disabled("No overrides")
  tab.click("Undo")
  expect tab.value("A trip to the shelf") == "0.50" and tab.is_disabled("Undo")
  tab.click("Redo")
  expect tab.value("A trip to the shelf") == "10.00"
}

test "a saved copy opens again, and a wrong file changes nothing" {
  tab = open_study(small_study())
  tab.click("Save a copy")
  tab.click("New")
  tab.click("The example")
  tab.click("Replace it")
  expect tab.texts(css("h3")) == ["Eastgate", "St Brendan’s"]

  choose_file(tab, `{"hospitals":3}`)
  expect tab.is_visible("That file isn’t a study that was saved from this page.")

  choose_file(tab, tab.downloads()[0].body)
  expect figures(tab) == ["$2,275", "$900", "250", "83%"]
  tab.click("Undo")
  expect tab.texts(css("h3")) == ["Eastgate", "St Brendan’s"]
}

test "a file that lists a product twice isn't opened" {
  tab = open_as_file(json.encode(small_study()).replace("Tape", "Swab"))
  expect tab.texts(css("h3")) == ["Hospital A", "Hospital B"]
  expect tab.is_visible("That file gives one name to both hospitals, or to two products in a pack.")
}

test "a file may have just the names that the forms allow" {
  set_time_limit(2m)
  (button, was) =
    each(("Edit Gauze at North", "Gauze"), ("Edit Tape at South", "Tape"), ("Edit North", "North"))
  name = each("FORCEPS", "swab", "south")
  form = open_study(small_study())
  form.click(button)
  form.type("Name", name)
  form.click("Save")
  is_allowed = form.count(css("dialog")) == 0

  tab = open_as_file(json.encode(small_study()).replace(was, name))
  expect tab.is_visible("Opened the file.") == is_allowed
}

test "a file that has used up its ids still takes products, and a copy of it opens again" {
  next_id = each(4, Int.max_value() - 1, Int.max_value())
  tab = open_as_file(json.encode(scalpel_study()).replace(`"next_id":4`, "\"next_id\":{next_id}"))
  expect cost(tab) == "$57,000"
  for name in ["Bowl", "Ruler"] { add_product(tab, "Hospital A", name, "0.30") }
  expect tab.texts(css(".loose b")) == ["Tape", "Bowl", "Ruler"]

  tab.click("Save a copy")
  again = open_as_file(tab.downloads()[0].text())
  add_product(again, "Hospital A", "Towel", "0.30")
  expect again.texts(css(".loose b")) == ["Tape", "Bowl", "Ruler", "Towel"]
}

test "two unpaired products that are both numbered 0 each keep their own row" {
  tab = open_as_file(numbered_from(0))
  expect cost(tab) == "$57,000"
  step_swab_past_gauze(tab)
  expect tab.value("Swab at Hospital B added for Hospital B") == "7"
  expect tab.value("Gauze at Hospital A added for Hospital B") == "0"
}

// JavaScript's numbers can't tell ids apart from 2^53 up.
test "however a file numbers its products, the page works just the same" {
  set_time_limit(5m)
  first = each(0, -1, 1 << 53, Int.min_value(), Int.max_value() - 3)
  expect screens_after_work(numbered_from(first)) == screens_after_work(numbered_from(1))
}

test "a look at the example doesn't cost the planner her study" {
  tab = open_study(small_study())
  tab.click("New")
  tab.click("The example")
  tab.reload()
  expect tab.texts(css("h3")) == ["North", "South"]
}

test "a study is replaced, by empty packs or by a file, only if the planner agrees" {
  tab = open_study(small_study())
  if each(true, false) {
    tab.click("New")
    tab.click("Two empty packs")
  } else {
    choose_file(tab, json.encode(Study.blank()))
  }

  (answer, hospital) = each(("Cancel", "North"), ("Replace it", "Hospital A"))
  tab.click(answer)
  expect tab.texts(css("h3"))[0] == hospital
}

test "two tabs share a study, and neither can undo the other's work" {
  first = open_study(small_study())
  second = open_tab("/")
  first.click("Make Gauze at North the standard")
  first.click("Pair Forceps at North")
  first.click("Edit Tape at South")
  remove_product(second, "Tape at South")
  first.click("Pair Forceps at South")
  expect second.texts(css(".pair b")) == ["Gauze", "Swab", "Forceps", "Forceps"]
  expect second.is_disabled("Undo")
  first.click("Undo")
  expect first.is_disabled("Undo") and first.texts(css(".loose b")) == ["Forceps", "Forceps"]
}

test "work goes on when the browser's storage is full" {
  tab = open_study(small_study())
  tab.set_storage_full(true)
  tab.click("Pair Forceps at North")
  tab.click("Pair Forceps at South")
  tab.click("Unpair Gauze")
  expect tab.texts(css(".pair b")) == ["Forceps", "Forceps"]
}

test "a damaged save is owned up to" {
  tab = open_saved("\{oops")
  expect tab.is_visible("What this browser had saved couldn’t be read, so this is the example.")
}

test "no step is wider than a phone" {
  tab = open_tab("/")
  tab.resize(375, 800)
  for title in ["Contents", "Usage", "Quantities", "Replay", "Pack lists"] {
    tab.click(title)
    expect not tab.overflows_horizontally(css("html"))
  }
}

test "a narrow window shows all five steps and the example's notice" {
  tab = open_tab("/")
  expect tab.count(css(".steps [role=tab]")) == 5 and tab.is_visible("Start with your own packs")
  expect [360, 480, 600].filter(width => not shows_every_step(tab, width)) == []
}

test "at any width from 360 px, every step shows, beside either notice or none" {
  set_time_limit(5m)
  saved = each(json.encode(sample_study()), "\{oops", json.encode(small_study()))
  tab = open_saved(saved)
  widths = List.filled_by(45, at => 360 + 20 * at) + [639, 1920]
  expect widths.filter(width => not shows_every_step(tab, width)) == []
}

test "with the longest names that hospitals may have, every table fits a laptop" {
  var study = small_study()
  study.hospitals.first.name = "Eastgate and District General Teaching Hospital, North Wards"
  study.hospitals.second.name = "St Brendan’s University Hospital for Women and Children West"
  tab = open_study(study)
  tab.resize(1280, 720)
  for step in Step.all {
    tab.click(step.title)
    expect tab.bounding_boxes(css("table, .board")).all(box => box.x + box.width <= 1280.0)
  }
}

// The piles' tips are repeated in the pack lists, and the chart's markers' in the summary.
test "on every step, what has a tooltip is a stop for Tab, or part of one that has its own" {
  tab = open_study(small_study())
  for step in Step.all {
    tab.click(step.title)
    reached = "button, [tabindex='0'], [data-tip][tabindex='0'] *"
    expect tab.count(css("[data-tip]:not({reached}, .pile, .marker)")) == 0
  }
}

test "clicking about at random never panics" {
  set_time_limit(5m)
  simulate(only: [], () => open_study(small_study()).run_random_steps(25))
}

// These figures come from a separate program, which tried every mix in exact fractions.
test "the example's forecast agrees with one that was worked out apart from this code" {
  tab = open_tab("/")
  expect figures(tab) == ["$155,460", "$27,969", "14,500", "67%"]
  expect tab.texts(css(".was")) == ["Today $222,656", "Today $78,359", "Today 25,125", "Today 51%"]
}

test "Undo and Redo work from the keyboard" {
  tab = open_study(gauze_study())
  tab.click("Unpair Gauze")
  tab.focus("Pack lists")
  tab.press("ctrl+z")
  expect cost(tab) == "$79,000"
  tab.press("ctrl+shift+z")
  expect cost(tab) == "$85,400"
}
