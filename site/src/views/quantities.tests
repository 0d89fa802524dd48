import test_tabs { BrowserTab, css, role }
import ../pages { cost, enter, figures, open_study }
import ../rules/examples { small_study }

with test_tabs

// Where an element's middle is in the plot, in percent from its bottom left corner.
fn position(tab: BrowserTab, selector: Str) -> (F64, F64) {
  (plot, box) = (tab.bounding_box(css(".plot")), tab.bounding_box(css(selector)))
  x = (box.x + box.width / 2.0 - plot.x) / plot.width
  y = (plot.y + plot.height - box.y - box.height / 2.0) / plot.height
  ((100.0 * x).round(), (100.0 * y).round())
}

test "a dearer trip buys spares, and reprices today's trips too" {
  tab = open_study(small_study(), at: "Quantities")
  tab.type("A trip to the shelf, slider", "200")
  expect tab.value("A trip to the shelf") == "2.00"
  expect figures(tab) == ["$2,375", "$1,075", "0", "100%"]
  expect tab.texts(css(".was"))[0] == "Today $5,025"
}

test "a dearer addition grows the core" {
  tab = open_study(small_study(), at: "Quantities")
  enter(tab, "A trip to the shelf", "2")
  expect tab.value("Swab in the core") == "3" and tab.value("Swab added for North") == "4"
  enter(tab, "A local addition", "0.50")
  expect tab.value("Swab in the core") == "7" and tab.value("Swab added for North") == "0"
}

test "a rate that can't be used changes nothing" {
  tab = open_study(small_study(), at: "Quantities")
  enter(tab, "A trip to the shelf", each("", "-1", "101", "soon"))
  expect cost(tab) == "$2,275"
}

test "the chart places today's packs and the new ones by their waste and trips" {
  tab = open_study(small_study(), at: "Quantities")
  expect tab.texts(css(".x-tick")) == ["$0", "$1,000", "$2,000", "$3,000"]
  expect tab.texts(css(".y-tick")) == ["0", "200", "400", "600"]
  expect position(tab, ".marker.today") == (81.0, 83.0)
  expect position(tab, ".marker.new") == (30.0, 42.0)
}

test "choosing a dot gives the pack that it describes" {
  tab = open_study(small_study(), at: "Quantities")
  dot = "Price a trip at $1.00"
  expect tab.attribute(dot, "data-tip")
    == "At $1.00 a trip: $1,075 discarded, 0 trips, 100% sufficient"
  tab.click(dot)
  expect tab.is_visible(role(:img, "New: $1,075 discarded, 0 trips, 100% sufficient"))
}

test "the curve runs from the leanest pack to the one that never runs out" {
  points = (open_study(small_study(), at: "Quantities").attribute(css("polyline"), "points")
      else "").split(' ')
    .list()
  corners = points.map(point => point.split(',').list().map(part => part.to_float()?.round()))

  // These are $900 with 250 trips and $1,075 with none, in percent from the top left corner.
  expect corners.first() == [30.0, 58.0] and corners.last() == [36.0, 100.0]
}
