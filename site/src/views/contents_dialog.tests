import json
import test_tabs { BrowserTab, css, open_tab }
import ../pages {
  column, cost, enter, lists, open_study, override_notices, paste_list, preview_list, problems,
  saved,
}
import ../rules/examples { gauze_study, quantities, scalpel_study }
import ../rules/hospital { Product }

with test_tabs

const tick_box: Str = "This is the whole pack"
const short_list: Str = "Gauze, 10, 0.50\nGloves, 1, 1.00, 1"

// The core's quantities, and the yearly cost.
fn result_of(tab: BrowserTab) -> Text {
  tab.click("Pack lists")
  "{tab.texts(css(".side-core .quantity")).join(" ")} {cost(tab)}"
}

fn named(tab: BrowserTab) -> List<Text> { tab.texts(css(".removals li")) }

// The paired products, and then the others.
fn board(tab: BrowserTab) -> (List<Text>, List<Text>) {
  tab.click("Contents")
  (tab.texts(css(".pair b")), tab.texts(css(".loose b")))
}

fn uncounted(tab: BrowserTab) -> List<Text> {
  tab.click("Pack lists")
  tab.texts(css(".caution[role=note] li"))
}

test "a pasted 0 isn't taken, the preview says so, and the row's price is saved" {
  tab = open_study(scalpel_study())
  preview_list(tab, "Hospital A", "Scalpel, 1, 2.10, 0")
  expect column(tab, "dialog", 4) == ["1"]
  expect tab.texts(css(".caution li, .caution p")) == [
    "Scalpel stays at 1 required. The 0 wasn’t taken.",
    "Only a product’s form can lower its requirement. The pencil beside the product opens it.",
  ]

  tab.click("Save products")
  expect tab.is_visible("$2.10")
  expect result_of(tab) == "6× 1× $59,000"
}

test "a paste can raise a requirement, and only the form can lower it" {
  tab = open_study(scalpel_study())
  for required in [2, 1] {
    paste_list(tab, "Hospital A", "Scalpel, 1, 2.00, {required}")
    expect result_of(tab) == "6× 2× $97,000"
  }

  tab.click("Contents")
  tab.click("Edit Scalpel at Hospital A")
  tab.type("Required quantity", "1")
  tab.click("Save")
  expect result_of(tab) == "6× 1× $57,000"

  tab.click("Contents")
  tab.click("Edit Scalpel at Hospital A")
  tab.click("Essential")
  tab.click("Save")
  expect result_of(tab) == "6× $17,000"
}

test "a blank, the same number or a higher one is previewed with no remark" {
  set_time_limit(2m)
  (fourth, shown) = each(("", "1"), ("1", "1"), ("3", "3"))
  tab = open_study(scalpel_study())
  preview_list(
    tab,
    "Hospital A",
    "scalpel, 1, 2.00, {fourth}\nGauze, 10, 0.05, 0\nBowl, 1, 0.30, 2",
  )
  expect column(tab, "dialog", 4) == [shown, "0", "2"]
  expect tab.count(css(".caution")) == 0
}

test "a paste that was left open doesn't lower what another tab has raised" {
  first = open_study(scalpel_study())
  preview_list(first, "Hospital A", "Scalpel, 1, 2.00, 1")
  second = open_tab("/")
  paste_list(second, "Hospital A", "Scalpel, 1, 2.00, 2")
  expect first.texts(css(".caution li")) == ["Scalpel stays at 2 required. The 1 wasn’t taken."]
  first.click("Save products")
  expect result_of(first) == "6× 2× $97,000"
}

test "the preview names what will go only while the box is ticked" {
  tab = open_study(gauze_study())
  preview_list(tab, "Hospital A", short_list, is_whole_pack: true)
  expect named(tab) == ["Scissors will be removed."]
  tab.click(tick_box)
  expect tab.count(css(".removals")) == 0
  tab.click("Save products")
  expect board(tab) == (["Gauze", "Swab"], ["Gloves", "Scissors"]) and cost(tab) == "$79,000"
}

test "a whole pack is one step to undo, and what it removed comes back uncounted if it's pasted" {
  set_time_limit(2m)
  tab = open_study(gauze_study())
  paste_list(tab, "Hospital A", short_list, is_whole_pack: true)
  expect board(tab) == (["Gauze", "Swab"], ["Gloves"]) and cost(tab) == "$69,000"
  tab.click("Undo")
  expect saved(tab) == json.encode(gauze_study()) and cost(tab) == "$79,000"
  expect tab.is_disabled("Undo")
  tab.click("Redo")
  expect cost(tab) == "$69,000"
  tab.reload()
  expect cost(tab) == "$69,000"

  tab.click("Paste list for Hospital A")
  expect not tab.is_checked(tick_box)
  tab.paste("Pack list", "Scissors, 1, 3.00")
  tab.click("Save products")
  expect uncounted(tab) == ["Scissors at Hospital A wasn’t counted in 10 of 10 packs."]
  expect cost(tab) == "$100,000"
}

test "the box is unticked each time that the dialog opens" {
  tab = open_study(gauze_study())
  for button in ["Cancel", "Save products"] {
    preview_list(tab, "Hospital A", short_list, is_whole_pack: true)
    expect tab.is_checked(tick_box)
    tab.click(button)
    tab.click("Paste list for Hospital A")
    expect not tab.is_checked(tick_box)
    tab.click("Cancel")
  }
}

test "a removed product's partner is left unpaired, under its own name and price" {
  tab = open_study(gauze_study())
  preview_list(tab, "Hospital A", "Gloves, 1, 1.00, 1\nScissors, 1, 3.00", is_whole_pack: true)
  expect named(tab) == ["Gauze will be removed. Swab at Hospital B will be left unpaired."]
  tab.click("Save products")
  expect tab.texts(css(".loose .side-second .muted")) == ["$0.60"]
  expect lists(tab) == ["", "1× Gloves", "4× Swab"] and cost(tab) == "$55,400"
  tab.click("Undo")
  expect board(tab).0 == ["Gauze", "Swab"] and cost(tab) == "$79,000"
  expect tab.is_checked("Make Gauze at Hospital A the standard")
}

test "one paste updates, adds and removes" {
  tab = open_study(gauze_study())
  preview_list(
    tab,
    "Hospital A",
    "GAUZE, 8, 0.40\nGloves, 1, 1.00, 1\nTape, 2, 0.25",
    is_whole_pack: true,
  )
  expect named(tab) == ["Scissors will be removed."]
  tab.click("Save products")
  expect board(tab) == (["GAUZE", "Swab"], ["Gloves", "Tape"])
  expect lists(tab) == ["4× GAUZE", "1× Gloves 2× Tape", ""] and cost(tab) == "$66,000"
  expect uncounted(tab) == ["Tape at Hospital A wasn’t counted in 10 of 10 packs."]
  tab.click("Undo")
  expect saved(tab) == json.encode(gauze_study())
}

test "a target and an override stay, and the plan follows the new contents" {
  tab = open_study(gauze_study(), at: "Quantities")
  for (field, text) in [("Target for Hospital A", "80"), ("Gauze added for Hospital B", "1")] {
    enter(tab, field, text)
  }

  gloves = "Gloves at Hospital A added for Hospital A"
  expect tab.value(gloves) == "2" and cost(tab) == "$93,000"
  paste_list(tab, "Hospital A", short_list, is_whole_pack: true)
  expect override_notices(tab) == []
  tab.click("Quantities")
  expect tab.value("Target for Hospital A") == "80" and tab.is_visible("Reset Gauze")
  expect tab.value("Gauze added for Hospital B") == "1" and tab.value(gloves) == "1"
  expect tab.texts(css(".reaches"))[0] == "Reaches 90%" and cost(tab) == "$76,000"
}

test "a hospital keeps its counted packs, even if all that was counted goes" {
  tab = open_study(gauze_study())
  paste_list(tab, "Hospital B", "Tape, 2, 0.25", is_whole_pack: true)
  tab.reload()
  expect board(tab) == ([], ["Gauze", "Gloves", "Scissors", "Tape"])
  expect uncounted(tab) == ["Tape at Hospital B wasn’t counted in 10 of 10 packs."]
  expect cost(tab) == "$60,000"
}

test "the preview follows the text, and a bad or empty paste removes nothing" {
  set_time_limit(2m)
  tab = open_study(gauze_study())
  preview_list(tab, "Hospital A", "{short_list}\nScissors, 1, 3.00", is_whole_pack: true)
  expect tab.texts(css(".removals")) == ["Nothing will be removed."]
  tab.type("Pack list", short_list)
  expect named(tab) == ["Scissors will be removed."]
  tab.type("Pack list", "{short_list}\nScissors, one, 3.00")
  expect tab.is_disabled("Save products") and tab.count(css(".removals")) == 0
  tab.press_in(tick_box, "enter")
  tab.click("Cancel")

  tab.click("Paste list for Hospital B")
  tab.click(tick_box)
  for text in ["", "Product, Quantity, Price"] {
    tab.type("Pack list", text)
    expect tab.is_disabled("Save products")
  }

  tab.click("Cancel")
  expect saved(tab) == json.encode(gauze_study()) and cost(tab) == "$79,000"
}

test "an essential that's left out stays, and the preview points to its form" {
  tab = open_study(gauze_study())
  preview_list(tab, "Hospital A", "Gauze, 10, 0.50", is_whole_pack: true)
  expect named(tab) == ["Scissors will be removed."]
  expect tab.texts(css(".essentials-kept :is(li, p)")) == [
    "Gloves isn’t in this list, but stays at 1 required.",
    "Only its form can remove an essential product. The pencil beside the product opens it.",
  ]

  tab.click("Save products")
  expect lists(tab) == ["4× Gauze", "1× Gloves", ""] and cost(tab) == "$69,000"
  expect uncounted(tab) == []
}

test "the overrides that go with a paste are named, and one Undo brings them back" {
  var study = gauze_study()
  for key in study.line_keys() { study.overrides[key] = quantities(2, 0, 0) }
  tab = open_study(study)
  paste_list(tab, "Hospital A", "Gloves, 1, 1.00", is_whole_pack: true)
  notice = "The overrides on Gauze and Scissors were dropped. Undo brings them back."
  expect override_notices(tab) == [notice]
  tab.click("Undo")
  expect saved(tab) == json.encode(study) and override_notices(tab) == []
  tab.click("Redo")
  expect override_notices(tab) == [notice]
}

test "a preview that was left open follows what another tab does" {
  first = open_study(gauze_study())
  preview_list(first, "Hospital A", short_list, is_whole_pack: true)
  second = open_tab("/")
  paste_list(second, "Hospital A", "Bowl, 1, 0.30\nScissors, 1, 3.00, 1")
  expect named(first) == ["Bowl will be removed."]
  first.click("Save products")
  expect board(second).1 == ["Gloves", "Scissors"]
}

test "if the preview missed another tab's change, it's shown again before anything is saved" {
  tab = open_study(gauze_study())
  preview_list(tab, "Hospital A", short_list, is_whole_pack: true)
  var changed = gauze_study()
  changed.hospitals.first.add_product(Product { name: "Bowl", price: 1, packed: 1 })
  tab.store(:local, "study", json.encode(changed), is_heard: false)
  expect named(tab) == ["Scissors will be removed."]

  tab.click("Save products")
  expect saved(tab) == json.encode(changed)
  expect tab.has_text(css("dialog [role=alert]"), "Nothing was saved")
  expect named(tab) == ["Scissors will be removed.", "Bowl will be removed."]
  tab.click("Save products")
  expect board(tab).1 == ["Gloves"]
  tab.click("Undo")
  expect saved(tab) == json.encode(changed)
}

test "after a whole pack that changed nothing, Undo doesn't take back the change before it" {
  tab = open_study(gauze_study())
  paste_list(tab, "Hospital A", short_list, is_whole_pack: true)
  before = saved(tab)
  paste_list(tab, "Hospital A", short_list, is_whole_pack: true)
  tab.click("Undo")
  expect saved(tab) == before and cost(tab) == "$69,000"
  tab.click("Undo")
  expect cost(tab) == "$79,000" and tab.is_disabled("Undo")
}

test "an unticked paste that changes nothing is no step" {
  tab = open_study(gauze_study())
  paste_list(tab, "Hospital A", short_list)
  expect tab.is_disabled("Undo")
}

test "a list's row of totals is refused, but not a product whose name starts with Total" {
  set_time_limit(2m)
  list = "Gauze, 10, 0.50\nGloves, 1, 1.00, 1\nScissors, 1, 3.00"
  tab = open_study(gauze_study())
  preview_list(tab, "Hospital A", "{list}\nTotal, 12, 9.00", is_whole_pack: each(false, true))
  expect problems(tab) == ["Line 4: This looks like a total, not a product. Take it out."]
  expect tab.is_disabled("Save products") and cost(tab) == "$79,000"

  tab.type("Pack list", "{list}\nTotal knee drape, 1, 9.00")
  tab.click("Save products")
  expect cost(tab) == "$170,000"
}

test "a short row, a price that could be two numbers and headings out of order are refused" {
  set_time_limit(2m)
  (list, problem) = each(
    ("Gauze, 10", "It needs a name, a quantity, a price and at most one more number."),
    (
      "Gauze, 10, 0,45",
      "“0,45” could be one number or two. Write the price with a point, as in 1.00.",
    ),
    (
      "Product, Price, Quantity\nGauze, 0.50, 10",
      "A product needs numbers, and headings have to be Product, Quantity, Price and Required, in that order.",
    ),
  )

  tab = open_study(gauze_study())
  preview_list(tab, "Hospital A", list)
  expect problems(tab).first() == "Line 1: {problem}" and tab.is_disabled("Save products")
}
