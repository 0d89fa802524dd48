import test_tabs { css }
import ../pages { column, open_study }
import ../rules/examples { small_study }

with test_tabs

test "a pack that ran out of one thing isn't sufficient, though it had spares of another" {
  tab = open_study(small_study(), at: "Replay")
  tab.click("The new pack, number 4")
  expect tab.texts(css(".verdict b")) == ["Pack 4 took 1 trip", "Pack 4 took 1 trip"]
  expect tab.texts(css(".verdict span")) == [
    "8 packed + 1 fetched = 7 used + 2 discarded",
    "5 packed + 3 fetched = 7 used + 1 discarded",
  ]
  expect [1, 3, 4, 5, 6].map(number => column(tab, ".panel.new", number))
    == [["Swab", "Forceps (from North)"], ["4", "1"], ["3", "0"], ["7", "0"], ["0", "1"]]
  expect ["used", "fetched", "discarded"].map(fate => tab.count(css(".panel.new .pieces .{fate}")))
    == [4, 3, 1]
  expect tab.is_disabled("Next pack")
}

test "the matrix marks what became of each product in each pack" {
  tab = open_study(small_study(), at: "Replay")
  expect ["exact", "discarded", "fetched"].map(fate => tab.count(css(".new [data-fate={fate}]")))
    == [3, 4, 1]
  expect tab.attribute(css(".new .pack:not(.sufficient)"), "aria-label") == "The new pack, number 4"
}

test "the other hospital has its own packs, even if it has fewer" {
  tab = open_study(small_study(), at: "Replay")
  tab.click("Today’s pack, number 4")
  tab.click("South")
  expect tab.texts(css(".score")) == ["1 of 2 sufficient", "2 of 2 sufficient"]
  expect tab.texts(css(".verdict b")) == ["Pack 2 took 1 trip", "Pack 2 was sufficient"]
  tab.click("Previous pack")
  expect tab.is_visible("Pack 1 of 2")
}

test "a long log is shown a page at a time" {
  var study = small_study()
  packs = copy study.hospitals.first.opened
  study.hospitals.first.opened = List.filled_by(62, at => packs[at % 4])
  tab = open_study(study, at: "Replay")
  tab.click("The new pack, number 60")
  tab.click("Next pack")
  expect tab.is_visible("Pack 61 of 62") and tab.count(css(".new .pack")) == 2
}
