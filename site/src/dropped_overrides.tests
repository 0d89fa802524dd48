// The notice that names the overrides that a change has dropped.
import test_tabs { BrowserTab, css, wait }
import ./pages { cost, enter, open_study, override_notices, remove_product }
import ./rules/examples { scalpel_study }

with test_tabs

const gauze_went: Text = "The override on Gauze was dropped. Undo brings it back."

fn override(tab: BrowserTab, field: Str, amount: Int) {
  tab.click("Quantities")
  enter(tab, field, "{amount}")
  tab.click("Contents")
}

fn amount_in(tab: BrowserTab, field: Str) -> Text {
  tab.click("Quantities")
  amount = tab.value(field)
  tab.click("Contents")
  amount
}

test "unpairing says when an override goes, and one Undo brings it back" {
  tab = open_study(scalpel_study())
  override(tab, "Gauze in the core", 8)
  expect cost(tab) == "$59,000"
  tab.click("Unpair Gauze")
  expect override_notices(tab) == [gauze_went]

  tab.click("Undo")
  expect tab.texts(css(".pair b")) == ["Gauze", "Swab", "Scalpel", "Blade"]
  expect cost(tab) == "$59,000"
  tab.click("Unpair Scalpel")
  expect override_notices(tab) == [] and amount_in(tab, "Gauze in the core") == "8"
}

test "pairing names both lines' overrides, and removing a partner names the pair's" {
  tab = open_study(scalpel_study())
  tab.click("Unpair Gauze")
  override(tab, "Gauze at Hospital A added for Hospital A", 7)
  override(tab, "Swab at Hospital B added for Hospital B", 5)
  tab.click("Pair Gauze at Hospital A")
  tab.click("Pair Swab at Hospital B")
  expect override_notices(tab)
    == ["The overrides on Gauze and Swab were dropped. Undo brings them back."]
  expect amount_in(tab, "Gauze in the core") == "6"

  tab.click("OK")
  override(tab, "Gauze in the core", 8)
  remove_product(tab, "Swab at Hospital B")
  expect override_notices(tab) == [gauze_went]
  expect amount_in(tab, "Gauze at Hospital A added for Hospital A") == "6"
}

test "a notice has its five seconds, however quickly the next changes come" {
  tab = open_study(scalpel_study())
  override(tab, "Gauze in the core", 8)
  override(tab, "Tape at Hospital A added for Hospital A", 3)
  tab.click("Unpair Gauze")
  for product in ["Tape at Hospital A", "Swab at Hospital B", "Blade at Hospital B"] {
    remove_product(tab, product)
  }

  wait(4s)
  expect override_notices(tab)
    == ["The override on Tape was dropped. Undo brings it back.", gauze_went]
  wait(2s)
  expect override_notices(tab) == []
}

test "Redo drops the override again, and says so again" {
  tab = open_study(scalpel_study())
  override(tab, "Gauze in the core", 8)
  for button in ["Unpair Gauze", "Undo", "Redo"] { tab.click(button) }
  expect override_notices(tab) == [gauze_went]
}

test "there's no notice for an override that the planner resets, or replaces with the study" {
  tab = open_study(scalpel_study())
  override(tab, "Gauze in the core", 8)
  buttons: List<Text> = each(["Quantities", "Reset Gauze"], ["New", "The example", "Replace it"])
  for button in buttons { tab.click(button) }
  expect cost(tab) != "$59,000" and override_notices(tab) == []
}
