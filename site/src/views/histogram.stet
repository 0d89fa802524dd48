// How many opened packs used none of a product, one, two and so on.
import ../rules/replay { Quantity }

// Past this, the bars are too narrow for each to have a number.
const max_labeled_bars = 13

// The shaded part is what a pack of `packed` covers. The axis runs at least as far as `reach`, so
// that two drawings can share one.
pub view Histogram(counts: [Quantity], packed: Quantity, reach: Quantity = 0) {
  last = max(max(packed, reach), counts.max() else 0)
  heights = List.filled_by(last + 1, used => counts.count(count => count == used))
  tallest = max(1, heights.max() else 0)
  short = counts.count(used => used > packed)
  tips =
    List.filled_by(heights.size, used => "{heights[used].with_noun("pack", "packs")} used {used}")
  drawn = List.filled_by(heights.size, used => used).filter(used => heights[used] > 0)

  <div
    class="histogram"
    role="img"
    aria-label="With {packed} packed, {short} of {counts.size} packs run out."
    tabindex="0"
    data-tip={drawn.map(used => tips[used]).join(", ")}
  >
    for used, height in heights key used {
      <span class="bin" class.covered={used <= packed} data-tip={tips[used]}>
        <span class="well">
          <i class.some={height > 0} style.height="{100 * height / tallest}%"></i>
        </span>
        <small>
          if heights.size <= max_labeled_bars or used % 10 == 0 { "{used}" }
        </small>
      </span>
    }
  </div>
}

pub view HistogramKey() {
  <p class="legend">
    <span>"Each bar is how many opened packs used that number."</span>
    <span><i class="swatch core"></i>"The pack covers it"</span>
    <span><i class="swatch fetched"></i>"Someone goes to the shelf"</span>
  </p>
}
