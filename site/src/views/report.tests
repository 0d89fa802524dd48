import test_tabs { css, open_tab }
import ../pages { column, cost, open_study, paste_counts }
import ../rules/examples { scalpel_study, small_study }

with test_tabs

test "the year is broken down for each hospital and for both" {
  tab = open_study(small_study(), at: "Pack lists")
  expect [2, 3, 4, 5, 6, 7].map(number => column(tab, ".year", number).join(" ")) == [
    "$1,100.00 $2,150.00 $125.00 $0.00 $3,375.00 3,750 250 75%",
    "$675.00 $800.00 $125.00 $50.00 $1,650.00 1,250 250 75%",
    "$500.00 $275.00 $125.00 $0.00 $900.00 750 250 50%",
    "$500.00 $100.00 $0.00 $25.00 $625.00 1,000 0 100%",
    "$1,600.00 $2,425.00 $250.00 $0.00 $4,275.00 4,500 500 66%",
    "$1,175.00 $900.00 $125.00 $75.00 $2,275.00 2,250 250 83%",
  ]
}

test "the most wasteful product comes first" {
  tab = open_study(small_study(), at: "Pack lists")
  expect [1, 2, 3, 4, 5].map(number => column(tab, ".waste", number)) == [
    ["Forceps at North", "Swab", "Forceps at South", "Tape at South"],
    ["$1,750.00", "$425.00", "$0.00", "$250.00"],
    ["$750.00", "$150.00", "$0.00", "$0.00"],
    ["750", "1,500", "0", "0"],
    ["0", "750", "0", "0"],
  ]
}

test "the yearly cost fits on A4 when the hospitals have their full names" {
  var study = small_study()
  study.hospitals.first.name = "Eastgate General Hospital"
  study.hospitals.second.name = "St Brendan’s University Hospital"
  tab = open_study(study, at: "Pack lists")
  tab.resize(718, 1000)
  tab.set_printing(true)
  expect not tab.overflows_horizontally(css("html"))
}

test "the report says what nobody counted, on screen and in print" {
  tab = open_study(scalpel_study(), at: "Pack lists")
  tab.set_printing(each(false, true))
  expect tab.is_visible("Tape at Hospital A wasn’t counted in 4 of 4 packs.")
  expect tab.is_visible(
    "Those packs are taken to have used just what today’s pack holds, so waste and trips may be understated."
  )
}

test "it says how many of the packs lack the count, and nothing once they all have it" {
  tab = open_study(scalpel_study())
  counts = "Gauze,Scalpel,Tape\n4,0,2\n6,0,2"
  paste_counts(tab, "Hospital A", counts, "Add to the 4")
  tab.click("Pack lists")
  expect tab.texts(css(".caution li")) == ["Tape at Hospital A wasn’t counted in 4 of 6 packs."]
  expect cost(tab) == "$57,000"
  paste_counts(tab, "Hospital A", counts, "Replace counts")
  tab.click("Pack lists")
  expect tab.count(css(".caution")) == 0
}

test "an uncounted product has its own hospital's name for it, and not the standard's" {
  tab = open_study(scalpel_study())
  paste_counts(tab, "Hospital B", "Swab\n4\n4\n4\n4", "Replace counts")
  tab.click("Pack lists")
  expect tab.texts(css(".caution li")) == [
    "Tape at Hospital A wasn’t counted in 4 of 4 packs.",
    "Blade at Hospital B wasn’t counted in 4 of 4 packs.",
  ]
  expect cost(tab) == "$57,000"
}

test "the example has no such note" {
  tab = open_tab("/")
  tab.click("Pack lists")
  expect tab.is_visible("The new pack lists") and tab.count(css(".caution")) == 0
}
