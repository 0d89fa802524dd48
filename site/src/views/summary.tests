import test_tabs { css }
import ../pages { figures, open_study }
import ../rules/examples { small_study }

with test_tabs

test "the summary compares the new packs with today's" {
  tab = open_study(small_study())
  expect figures(tab) == ["$2,275", "$900", "250", "83%"]
  expect tab.texts(css(".was")) == ["Today $4,275", "Today $2,425", "Today 500", "Today 66%"]
  expect tab.texts(css(".change.better")) == ["↓ $2,000", "↓ $1,525", "↓ 250", "↑ 17 points"]
}

test "the picture has a square for each piece" {
  tab = open_study(small_study())
  expect tab.texts(css(".tray b")) == ["+ North", "Shared core", "+ South"]
  expect tab.texts(css("figcaption span")) == ["1 piece", "4 pieces", "1 piece"]
  expect tab.count(css(".core i")) == 4
  expect tab.attribute(css(".core .pile"), "data-tip") == "4 × Swab"
}

test "there's no forecast until both hospitals have counts" {
  var study = small_study()
  study.hospitals.second.opened = []
  tab = open_study(study)
  expect figures(tab).is_empty() and tab.is_visible(css(".waiting"))
}
