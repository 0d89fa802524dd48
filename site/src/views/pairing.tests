import test_tabs { css }
import ../pages { figures, open_study }
import ../rules/examples { small_study }

with test_tabs

test "two products with the same name are only merged once they're paired" {
  tab = open_study(small_study())
  expect tab.texts(css(".loose b")) == ["Forceps", "Forceps", "Tape"]

  tab.click("Pair Forceps at South")
  expect tab.count(css(".badge", text: "Similar name")) == 1
  expect tab.texts(css(".pair b")) == ["Gauze", "Swab"]

  tab.click("Pair Forceps at North")
  expect tab.texts(css(".pair b")) == ["Gauze", "Swab", "Forceps", "Forceps"]
  expect tab.is_visible("Every product here is paired.")

  // North's 1,000 forceps are 20 cents cheaper, and neither hospital pays to add them.
  expect figures(tab)[0] == "$2,000"
  tab.click("Unpair Forceps")
  expect figures(tab)[0] == "$2,275"
}

test "a choice can be changed or given up without pairing anything" {
  tab = open_study(small_study())
  tab.click("Pair Forceps at South")
  tab.click("Pair Tape at South")
  expect tab.texts(css(".held b")) == ["Tape"]
  tab.click("Pair Tape at South")
  tab.click("Pair Forceps at North")
  tab.press("escape")
  expect tab.count(css(".held")) == 0 and tab.count(css(".pair")) == 1
}

test "the standard product sets the price, and is remembered" {
  tab = open_study(small_study())
  expect tab.is_checked("Make Swab at South the standard")
  tab.click("Make Gauze at North the standard")
  tab.reload()
  expect tab.is_checked("Make Gauze at North the standard")
  expect tab.attribute(css(".core .pile"), "data-tip") == "3 × Gauze"
}

test "a pack's heading adds up its pieces" {
  expect open_study(small_study()).texts(css(".pack-heading p"))
    == ["8 pieces a pack · 1,000 a year", "4 pieces a pack · 500 a year"]
}
