// Large packs, in a real browser: the band has to leave room for the page under it.
import test_tabs { BrowserTab, css }
import ./pages { figures, open_study }
import ./rules/examples { hospital_of }
import ./rules/hospital { Product }
import ./rules/replay { Quantity }
import ./rules/sides { both }
import ./rules/study { Study }

with test_tabs

// Each hospital has P1 and so on, unpaired, and one counted pack that used all that it held.
fn crowded_study(products: Size, packed: Quantity) -> Study {
  listed = List.filled_by(products, at => Product { name: "P{at + 1}", price: 0.10, packed })
  Study {
    hospitals: both(side => {
      name = if side == :first { "Hospital A" } else { "Hospital B" }
      hospital_of(name, 10_000, listed, [List.filled(products, packed)])
    }),
  }
}

// How far down the window the band and the steps reach, once the page is scrolled to its end.
fn covered_height(tab: BrowserTab) -> F64 {
  tab.scroll_by(css(".steps"), 0.0, 1_000_000.0)
  box = tab.bounding_box(css(".steps"))
  box.y + box.height
}

test "with 24 unpaired products, the band takes at most a third of a small laptop's window" {
  set_time_limit(5m)
  (packed, cost, pieces, paired_cost) = each(
    (6, "$336,000", "144 pieces", "$334,000"),
    (99, "$4,800,000", "2,376 pieces", "$4,798,000"),
  )
  tab = open_study(crowded_study(24, Quantity(packed)))
  tab.resize(1024, 768)
  expect figures(tab)[0] == cost
  expect tab.texts(css("figcaption span")) == [pieces, "0 pieces", pieces]
  for step in ["Contents", "Usage", "Quantities", "Replay", "Pack lists"] {
    tab.click(step)
    expect covered_height(tab) <= 256.0
  }

  tab.click("Contents")
  tab.click("Pair P1 at Hospital A")
  tab.click("Pair P1 at Hospital B")
  expect figures(tab)[0] == paired_cost
}
