// What the page tests share.
import json
import test_tabs { BrowserTab, css, open_blank_tab }
import ./rules/study { Study }

pub fn open_study(study: Study) -> BrowserTab {
  tab = open_blank_tab()
  tab.store(:local, "study", json.encode(study))
  tab.visit("/")
  tab
}

// The new pack's yearly cost, waste, trips and share of sufficient packs.
pub fn figures(tab: BrowserTab) -> List<Text> { tab.texts(css(".figure .amount")) }
