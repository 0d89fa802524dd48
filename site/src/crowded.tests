// Large packs, in a real browser: the band has to leave room for the page under it.
import random
import test_tabs { BoundingBox, BrowserTab, css }
import ./pages { cost, open_study }
import ./rules/examples { hospital_of, quantities }
import ./rules/hospital { Product }
import ./rules/replay { Quantity }
import ./rules/sides { both }
import ./rules/study { Study }

with test_tabs

// Each hospital has P1 and so on, unpaired, and one counted pack that used all that it held.
fn crowded_study(products: Size, packed: Quantity) -> Study {
  listed = List.filled_by(products, at => Product { name: "P{at + 1}", price: 0.10, packed })
  Study {
    hospitals: both(side => {
      name = if side == :first { "Hospital A" } else { "Hospital B" }
      hospital_of(name, 10_000, listed, [List.filled(products, packed)])
    }),
  }
}

// How far down the window the band and the steps reach, once the page is scrolled to its end.
fn covered_height(tab: BrowserTab) -> F64 {
  tab.scroll_by(css(".steps"), 0.0, 1_000_000.0)
  box = tab.bounding_box(css(".steps"))
  box.y + box.height
}

// Any tray may be empty or crowded. The names and the figures may be as long as they can get, and
// an override may leave both hospitals with two warnings in the band.
fn draw_study(seed: Int) -> Study {
  var rng = random.new(seed)
  (size, most) = ([1, 9, 40, 100][seed % 4], [4, 99, 99][seed % 3])
  is_wordy = rng.chance(0.7)
  var study = Study {
    hospitals: both(side => {
      products = List.filled_by(size, at => Product {
        name: if is_wordy and at == 0 { "W".repeat(80) } else { "P{at}" },
        price: if is_wordy { 1000 } else { 0.10 },
        packed: Quantity(1 + rng.below(most)),
      })

      name = if is_wordy { "{side.name} ".repeat(9).pad_end(60, 'W') } else { side.name }
      hospital_of(name, 1_000_000, products, [products.map(product => product.packed)])
    }),
  }

  for id in 1..=1 + rng.below(size) { study.pair(both(_ => id)) }
  if rng.chance(0.7) {
    study.targets = both(_ => 100)
    study.overrides[both(_ => 1)] = quantities(0, 0, 0)
  }

  study
}

fn holds(outer: BoundingBox, inner: BoundingBox) -> Bool {
  outer.x <= inner.x
    and inner.x + inner.width <= outer.x + outer.width
    and outer.y <= inner.y
    and inner.y + inner.height <= outer.y + outer.height
}

test "with 24 unpaired products, the band takes at most a third of a small laptop's window" {
  set_time_limit(5m)
  (packed, unpaired_cost, pieces, paired_cost) = each(
    (6, "$336,000", "144 pieces", "$334,000"),
    (99, "$4,800,000", "2,376 pieces", "$4,798,000"),
  )
  tab = open_study(crowded_study(24, Quantity(packed)))
  tab.resize(1024, 768)
  expect cost(tab) == unpaired_cost
  expect tab.texts(css("figcaption span")) == [pieces, "0 pieces", pieces]
  for step in ["Contents", "Usage", "Quantities", "Replay", "Pack lists"] {
    tab.click(step)
    expect covered_height(tab) <= 256.0
  }

  tab.click("Contents")
  tab.click("Pair P1 at Hospital A")
  tab.click("Pair P1 at Hospital B")
  expect cost(tab) == paired_cost
}

test "whatever the packs hold, the band shows all its numbers in a third of any window" {
  set_time_limit(5m)
  tab = open_study(draw_study(each(1..=12)))

  // This step is always long enough to scroll, and is quicker to lay out than Quantities.
  tab.click("Pack lists")
  for (width, height) in [
    (1024, 768), (1280, 800), (1920, 768), (1920, 1080), (1023, 767), (360, 640),
  ] {
    tab.resize(width, height)
    expect covered_height(tab) <= F64(height) / 3.0
    band = tab.bounding_box(css(".band"))
    expect tab.bounding_boxes(css(".figure dd, .share > *, figcaption"))
      .all(box => holds(band, box))
    expect not tab.overflows_horizontally(css(".stacks, .band"))
  }
}
