import json
import test_tabs { css, open_tab }
import ../pages { cost, figures, open_study, paste_list, remove_product, saved }
import ../rules/examples { gauze_study, small_study }
import ../rules/hospital { Product }

with test_tabs

test "a half-filled product says what it lacks, and is added once it's whole" {
  tab = open_study(small_study())
  tab.click("Add product at North")
  tab.click("Save")
  expect tab.is_visible("Give the product a name.")
  tab.type("Name", "gauze ")
  tab.click("Save")
  expect tab.is_visible("Enter a price from 0 to 1000 with up to four decimals, such as 0.45.")
  tab.type("Price each, in $", "$0.30")
  tab.click("Save")
  expect tab.is_visible("North already has a product with that name.")
  tab.type("Name", "Ruler")
  tab.click("Save")
  expect tab.texts(css(".loose b")) == ["Forceps", "Ruler", "Forceps", "Tape"]

  // Nobody has counted rulers, so 1,000 are taken as used, and each costs 5 cents to add.
  expect cost(tab) == "$2,625"
}

test "a product that's marked essential goes back in the pack" {
  tab = open_study(small_study())
  tab.click("Edit Tape at South")
  tab.click("Essential")
  tab.type("Required quantity", "0")
  tab.click("Save")
  expect tab.is_visible("An essential product needs a required quantity of at least 1.")
  tab.type("Required quantity", "2")
  tab.click("Save")
  expect tab.is_visible("Essential, min. 2")
  expect figures(tab) == ["$2,800", "$1,400", "250", "83%"]
}

test "an edit that's canceled leaves nothing behind" {
  tab = open_study(small_study())
  tab.click("Edit Swab at South")
  tab.type("Price each, in $", "9")
  tab.press("escape")
  tab.click("Edit Swab at South")
  expect tab.value("Price each, in $") == "0.10" and cost(tab) == "$2,275"
}

test "a stray click beside a form doesn't throw away what was typed" {
  set_time_limit(2m)
  (step, button, field) = each(
    ("Contents", "Paste list for North", "Pack list"),
    ("Contents", "Add product at North", "Name"),
    ("Contents", "Edit North", "Name"),
    ("Usage", "Paste counts for North", "Counts"),
  )

  tab = open_study(small_study(), at: step)
  tab.click(button)
  tab.type(field, "Bowl")
  tab.point_at(css("dialog"), -30.0, 10.0)
  tab.pointer_down()
  tab.pointer_up()
  expect tab.count(css("dialog")) == 1 and tab.value(field) == "Bowl"
  tab.press("escape")
  expect tab.count(css("dialog")) == 0
}

test "removing a paired product frees its partner" {
  tab = open_study(small_study())
  remove_product(tab, "Swab at South")
  expect tab.texts(css(".loose b")) == ["Gauze", "Forceps", "Forceps", "Tape"]
  expect tab.count(css("dialog")) == 0
}

test "a hospital's yearly packs scale its forecast" {
  tab = open_study(small_study())
  tab.click("Edit North")
  tab.type("Name", "south")
  tab.click("Save")
  expect tab.is_visible("The other hospital has that name.")
  tab.type("Name", "Hilltop")
  tab.type("Packs opened a year", "2000")
  tab.click("Save")
  expect tab.texts(css("h3")) == ["Hilltop", "South"]
  expect figures(tab) == ["$3,925", "$1,700", "500", "80%"]
}

test "a pasted list is only saved once every row can be read" {
  tab = open_study(small_study())
  tab.click("Paste list for North")
  tab.type("Pack list", "Gauze,8,0.25\nBag,one,0.05")
  expect tab.is_visible("Line 2: “one” isn't a whole number from 0 to 99.")
  expect tab.is_disabled("Save products")
  tab.type("Pack list", "Gauze,8,0.25\nBag,1,0.05,1")
  expect tab.texts(css("dialog tbody td:last-child")) == ["Update", "New"]
  tab.click("Save products")
  expect tab.texts(css(".side-first .packed")) == ["2×", "1×", "8×"]
}

test "a pasted list makes a listed product essential, at its own hospital and its partner's" {
  tab = open_study(small_study())
  paste_list(tab, "South", "Swab,2,0.10,9\nTape,1,0.50,2")
  tab.click("Pack lists")
  expect tab.texts(css(".side-core .quantity")) == ["9×"]
  expect tab.texts(css(".side-second .what b")) == ["Forceps (from South)", "Tape"]
  expect tab.texts(css(".side-second .quantity")) == ["1×", "2×"]
}

test "an essential keeps its required quantity when it's repriced, and loses it only when unticked" {
  var study = small_study()
  study.hospitals.first.update_product(2, Product {
    name: "Forceps",
    price: 1,
    packed: 2,
    required: 3,
  })

  tab = open_study(study)
  tab.click("Edit Forceps at North")
  tab.type("Price each, in $", "1.50")
  tab.click("Save")
  expect tab.texts(css(".essential")) == ["Essential, min. 3"]
  tab.click("Edit Forceps at North")
  tab.click("Essential")
  tab.click("Save")
  expect tab.count(css(".essential")) == 0
}

test "a form that was left open doesn't take off what another tab made essential" {
  first = open_study(small_study())
  first.click("Edit Tape at South")
  second = open_tab("/")
  second.click("Edit Tape at South")
  second.click("Essential")
  second.click("Save")
  first.type("Price each, in $", "0.60")
  first.click("Save")
  expect second.texts(css(".side-second .essential")) == ["Essential, min. 1"]
}

test "a form saves over another tab's change to any of its fields only after a warning" {
  (button, field) = each(
    ("Edit Forceps at North", "Name"),
    ("Edit Forceps at North", "In today’s pack"),
    ("Edit Forceps at North", "Price each, in $"),
    ("Edit Forceps at North", "Required quantity"),
    ("Edit North", "Name"),
    ("Edit North", "Packs opened a year"),
  )

  first = open_study(small_study())
  original = saved(first)
  first.click(button)
  second = open_tab("/")
  second.click(button)
  second.type(field, "7")
  second.click("Save")
  changed = saved(second)
  expect changed != original

  first.click("Save")
  expect saved(first) == changed
  expect first.has_text(css("dialog .alert"), "another tab")
  first.click("Save")
  expect saved(first) == original
}

test "Remove in Scissors' form doesn't remove the Scalpel that another tab has opened" {
  tab = open_study(gauze_study())
  tab.click("Edit Scissors at Hospital A")
  var other = gauze_study()
  other.hospitals.first.update_product(3, Product {
    name: "Scalpel",
    price: 2,
    packed: 1,
    required: 1,
  })

  tab.store(:local, "study", json.encode(other))
  tab.click("Remove")
  expect tab.texts(css(".loose b")) == ["Gloves", "Scalpel"]

  tab.click("Save")
  expect tab.texts(css("dialog .alert")) == [
    "In another tab, this has become Scalpel. Cancel to keep that change, or save again to replace it.",
  ]
}

test "Remove takes out the product just if it's still as its form opened, and nothing else" {
  set_time_limit(2m)
  scissors = gauze_study().hospitals.first.products[3]
  now = each(
    scissors,
    Product { ..scissors, name: "Scalpel" },
    Product { ..scissors, price: 2 },
    Product { ..scissors, packed: 2 },
    Product { ..scissors, required: 1 },
  )

  var study = gauze_study()
  study.hospitals.first.update_product(3, now)
  study.rates.trip = 3
  tab = open_study(gauze_study())
  tab.click("Edit Scissors at Hospital A")
  tab.store(:local, "study", json.encode(study), is_heard: each(true, false))
  tab.click("Remove")
  if now == scissors {
    study.remove_product(:first, 3)
  } else {
    expect tab.has_text(css("dialog .alert"), "nothing was removed")

    // Neither a warning from Save nor pressing again gets round it.
    for button in ["Save", "Remove"] { tab.click(button) }
  }

  expect saved(tab) == json.encode(study)
  expect tab.count(css("dialog")) == if now == scissors { 0 } else { 1 }
}

test "a hospital needs a name and its packs a year, and its list is headed by that name" {
  tab = open_study(gauze_study())
  tab.click("Edit Hospital A")
  tab.type("Name", "")
  tab.click("Save")
  expect tab.texts(css("dialog .alert")) == ["Give the hospital a name."]

  tab.type("Name", "Riverside")
  tab.type("Packs opened a year", "")
  tab.click("Save")
  expect tab.texts(css("dialog .alert")) == ["Say how many packs it opens in a year."]
  expect cost(tab) == "$79,000"

  tab.type("Packs opened a year", "5000")
  tab.click("Save")
  tab.click("Pack lists")
  expect cost(tab) == "$52,500"
    and tab.texts(css(".label.side-first h3")) == ["Added for Riverside"]
}
