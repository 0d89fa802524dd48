import json
import test_tabs { css }
import ../pages { choose_file, cost, open_study, paste_list }
import ../rules/examples { gauze_study, hospital_of, small_study }
import ../rules/hospital { Product }
import ../rules/sides { Both }
import ../rules/study { Study }

with test_tabs

fn towel_study() -> Study {
  named = (["Tape", "Drape", "Scalpel", "Towel"]).map(name => Product { name, price: 1, packed: 1 })
  Study {
    hospitals: Both {
      first: hospital_of("Hospital A", 10_000, named[..3], []),
      second: hospital_of("Hospital B", 10_000, named[3..], []),
    },
  }
}

test "two products with the same name are only merged once they're paired" {
  tab = open_study(small_study())
  expect tab.texts(css(".loose b")) == ["Forceps", "Forceps", "Tape"]

  tab.click("Pair Forceps at South")
  expect tab.count(css(".badge", text: "Similar name")) == 1
  expect tab.texts(css(".pair b")) == ["Gauze", "Swab"]

  tab.click("Pair Forceps at North")
  expect tab.texts(css(".pair b")) == ["Gauze", "Swab", "Forceps", "Forceps"]
  expect tab.is_visible("Every product here is paired.")

  // North's 1,000 forceps are 20 cents cheaper, and neither hospital pays to add them.
  expect cost(tab) == "$2,000"
  tab.click("Unpair Forceps")
  expect cost(tab) == "$2,275"
}

test "a choice can be changed or given up without pairing anything" {
  tab = open_study(small_study())
  tab.click("Pair Forceps at South")
  tab.click("Pair Tape at South")
  expect tab.texts(css(".held b")) == ["Tape"]
  tab.click("Pair Tape at South")
  tab.click("Pair Forceps at North")
  tab.press("escape")
  expect tab.count(css(".held")) == 0 and tab.count(css(".pair")) == 1
}

test "the standard product sets the price, and is remembered" {
  tab = open_study(small_study())
  expect tab.is_checked("Make Swab at South the standard")
  tab.click("Make Gauze at North the standard")
  tab.reload()
  expect tab.is_checked("Make Gauze at North the standard")
  expect tab.attribute(css(".core .pile"), "data-tip") == "3 × Gauze"
}

test "a pack's heading adds up its pieces" {
  expect open_study(small_study()).texts(css(".pack-heading p"))
    == ["8 pieces a pack · 1,000 a year", "4 pieces a pack · 500 a year"]
}

test "just the two that were chosen are paired, whichever was chosen first" {
  tab = open_study(small_study())
  buttons = ["Pair Forceps at North", "Pair Tape at South"]
  first = each(0, 1)
  tab.click(buttons[first])
  tab.click(buttons[1 - first])
  expect tab.texts(css(".pair b")) == ["Gauze", "Swab", "Forceps", "Tape"]
  expect tab.texts(css(".loose .side-second b")) == ["Forceps"]
}

test "a pasted product isn't paired with its namesake, whether it's new or already listed" {
  tab = open_study(small_study())
  paste_list(tab, "North", "Forceps,1,0.80\nTape,1,0.50\nGauze,6,0.20")
  tab.reload()
  expect tab.texts(css(".pair b")) == ["Gauze", "Swab"]
  expect tab.texts(css(".loose b")) == ["Forceps", "Tape", "Forceps", "Tape"]
}

test "nor is one that's typed in or renamed" {
  tab = open_study(small_study())
  tab.click("Add product at North")
  tab.type("Name", "Tape")
  tab.type("Price each, in $", "0.50")
  tab.click("Save")
  tab.click("Edit Forceps at South")
  tab.type("Name", "forceps")
  tab.click("Save")
  expect tab.texts(css(".pair b")) == ["Gauze", "Swab"]
  expect tab.texts(css(".loose b")) == ["Forceps", "Tape", "forceps", "Tape"]
}

test "a choice doesn't pass to a product of the next study" {
  set_time_limit(2m)
  tab = open_study(gauze_study())
  tab.click("Pair Scissors at Hospital A")
  if each(true, false) {
    for button in ["New", "Two empty packs", "Replace it"] { tab.click(button) }
    paste_list(tab, "Hospital A", "Tape, 1, 0.2\nDrape, 1, 0.3\nScalpel, 1, 2")
    paste_list(tab, "Hospital B", "Towel, 1, 0.1")
  } else {
    choose_file(tab, json.encode(towel_study()))
    tab.click("Replace it")
  }

  expect tab.texts(css(".held b")) == []
  tab.click("Pair Towel at Hospital B")
  expect tab.texts(css(".held b")) == ["Towel"] and tab.count(css(".pair")) == 0
}

test "nor to one that Redo brings back, after an Open that changed nothing" {
  tab = open_study(gauze_study())
  choose_file(tab, json.encode(towel_study()))
  for button in ["Replace it", "Undo"] { tab.click(button) }
  choose_file(tab, json.encode(gauze_study()))
  for button in ["Replace it", "Pair Scissors at Hospital A", "Redo"] { tab.click(button) }
  expect tab.texts(css(".loose b")) == ["Tape", "Drape", "Scalpel", "Towel"]
  expect tab.texts(css(".held b")) == []
}

test "nor to one that another tab has opened just before the second press" {
  tab = open_study(small_study())
  tab.click("Pair Forceps at North")
  tab.store(:local, "study", json.encode(small_study()).replace("Forceps", "Bowl"), is_heard: false)
  tab.click("Pair Tape at South")
  expect tab.texts(css(".loose b")) == ["Bowl", "Bowl", "Tape"] and tab.count(css(".held")) == 0
}

test "nor to the product that's pasted after Undo has taken the chosen one away" {
  tab = open_study(gauze_study())
  paste_list(tab, "Hospital A", "Tape, 1, 0.2")
  tab.click("Pair Tape at Hospital A")
  tab.click("Undo")
  paste_list(tab, "Hospital A", "Scalpel, 1, 2")
  expect tab.texts(css(".loose b")) == ["Gloves", "Scissors", "Scalpel"]
  expect tab.texts(css(".held b")) == []
}

test "a choice lasts through a paste of its product, and ends with the step" {
  tab = open_study(small_study())
  tab.click("Pair Tape at South")
  paste_list(tab, "South", "tape, 2, 0.60")
  expect tab.texts(css(".held b")) == ["tape"]
  for step in ["Usage", "Contents"] { tab.click(step) }
  expect tab.count(css(".held")) == 0
}
