// What the page tests share.
import json
import test_tabs { BrowserTab, css, open_blank_tab }
import ./rules/study { Study }

pub fn open_study(study: Study) -> BrowserTab {
  tab = open_blank_tab()
  tab.store(:local, "study", json.encode(study))
  tab.visit("/")
  tab
}

// The new pack's yearly cost, waste, trips and share of sufficient packs.
pub fn figures(tab: BrowserTab) -> List<Text> { tab.texts(css(".figure .amount")) }

pub fn override_notices(tab: BrowserTab) -> List<Text> {
  tab.texts(css("[data-kind] span")).filter(notice => notice.contains("override"))
}

// The text of each cell in one column of the tables that `selector` matches. Columns count from 1.
pub fn column(tab: BrowserTab, selector: Str, number: Int) -> List<Text> {
  tab.texts(css("{selector} tbody td:nth-child({number})"))
}

// How wide each bar is drawn, as a percentage of the first element that `track` matches.
pub fn bar_lengths(tab: BrowserTab, bars: Str, track: Str) -> List<F64> {
  whole = tab.bounding_boxes(css(track))[0].width
  tab.bounding_boxes(css(bars)).map(bar => (100.0 * bar.width / whole).round())
}
