import test_tabs { css, open_tab }
import ../pages { bar_lengths, cost, figures, open_study }
import ../rules/costs { Rates }
import ../rules/examples { gauze_study, hospital_of, small_study }
import ../rules/hospital { Product }
import ../rules/replay { Quantity }
import ../rules/sides { Both }
import ../rules/study { Study }

with test_tabs

test "the summary compares the new packs with today's" {
  tab = open_study(small_study())
  expect figures(tab) == ["$2,275", "$900", "250", "83%"]
  expect tab.texts(css(".was")) == ["Today $4,275", "Today $2,425", "Today 500", "Today 66%"]
  expect tab.texts(css(".change.better")) == ["↓ $2,000", "↓ $1,525", "↓ 250", "↑ 17 points"]
}

test "each hospital's share is beside today's, and only a fall is marked" {
  tab = open_study(gauze_study())
  expect cost(tab) == "$79,000"
  expect tab.texts(css(".share b")) == ["Hospital A", "Hospital B"]
  expect tab.texts(css(".reached")) == ["60% sufficient (today 90%)", "80% sufficient (today 80%)"]
  expect tab.texts(css(".first .flag")) == ["↓ 30 points"] and tab.count(css(".second .flag")) == 0
}

test "the example's gain for both hospitals doesn't hide Eastgate's fall" {
  tab = open_tab("/")
  expect tab.texts(css(".first .reached")) == ["66% sufficient (today 75%)"]
  expect tab.texts(css(".flag")) == ["↓ 9 points"]
}

test "the picture has a square for each piece" {
  tab = open_study(small_study())
  expect tab.texts(css(".tray b")) == ["+ North", "Shared core", "+ South"]
  expect tab.texts(css("figcaption span")) == ["1 piece", "4 pieces", "1 piece"]
  expect tab.count(css(".core i")) == 4
  expect tab.attribute(css(".core .pile"), "data-tip") == "4 × Swab"
}

test "there's no forecast until both hospitals have counts" {
  var study = small_study()
  study.hospitals.second.opened = []
  tab = open_study(study)
  expect figures(tab).is_empty() and tab.is_visible(css(".waiting"))
}

test "the largest numbers that can be entered are still exact in the browser" {
  set_time_limit(2m)
  product = Product { name: "Graft", price: 999.9999, packed: 99 }
  rows = List.filled_by(2000, at => List.filled(1, Quantity(98 + at % 2)))
  hospital = hospital_of("Largest", 1_000_000, [product], rows)
  var study = Study { hospitals: Both { first: hospital, second: hospital } }
  study.pair(Both { first: 1, second: 1 })

  // Two million packs use 98.5 each, and half of them fetch one for $2.
  expect figures(open_study(study)) == ["$197,001,980,300", "$0", "1,000,000", "50%"]
}

test "a cost of nine digits or more stays on one line, inside its own column" {
  set_time_limit(2m)
  (packed, cost) = each((4, "$888,000,000"), (40, "$8,088,000,000"), (99, "$19,888,000,000"))
  graft = Product { name: "Graft", price: 100, packed: 99, required: Quantity(packed) }
  tape = Product { name: "Tape", price: 44, packed: 1, required: 1 }
  hospital = hospital_of("Largest", 1_000_000, [graft, tape], [[0, 0]])
  tab = open_study(Study {
    hospitals: Both { first: hospital, second: hospital },
    rates: Rates { addition: 0 },
  })

  expect figures(tab)[..2] == [cost, cost]
  for width in [360, 480, 639, 640, 800, 1023, 1024, 1280, 1920] {
    tab.resize(width, 800)
    boxes = tab.bounding_boxes(css(".amount"))
    expect boxes.all(box => box.height <= boxes[3].height)
    expect not tab.overflows_horizontally(css(".figure:first-child .amount"))
  }
}

test "each figure's bars are to scale" {
  tab = open_study(small_study())
  expect bar_lengths(tab, ".after", ".bars") == [53.0, 37.0, 50.0, 83.0]
  expect bar_lengths(tab, ".before", ".bars") == [100.0, 100.0, 100.0, 66.0]
}

test "each hospital's tray has its own additions" {
  var study = small_study()
  study.rates.trip = 2
  tab = open_study(study)
  expect ["first", "core", "second"].map(tray => tab.count(css(".tray.{tray} i"))) == [5, 3, 1]
}
