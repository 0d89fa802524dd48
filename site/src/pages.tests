// What the page tests share.
import json
import test_tabs { BrowserTab, css, open_blank_tab }
import ./rules/study { Study }

// Opens the page in a browser that has saved this text, which may not be a study.
pub fn open_saved(text: Str) -> BrowserTab {
  tab = open_blank_tab()
  tab.store(:local, "study", text)
  tab.visit("/")
  tab
}

// `at` is a step's title. The page starts at Contents.
pub fn open_study(study: Study, at: Str? = none) -> BrowserTab {
  tab = open_saved(json.encode(study))
  if at is some(step) { tab.click(step) }
  tab
}

// Gives the page a file, as with its Open button. The page may then ask before it replaces work.
pub fn choose_file(tab: BrowserTab, contents: [u8]) {
  tab.add_file("study.json", "application/json", contents)
  tab.type(css("input[type=file]"), "study.json")
}

pub fn enter(tab: BrowserTab, field: Str, text: Str) {
  tab.type(field, text)
  tab.press("enter")
}

pub fn add_product(tab: BrowserTab, hospital: Str, name: Str, price: Str) {
  tab.click("Add product at {hospital}")
  tab.type("Name", name)
  tab.type("Price each, in $", price)
  tab.click("Save")
}

// `label` is such as "Gauze at North".
pub fn remove_product(tab: BrowserTab, label: Str) {
  tab.click("Edit {label}")
  tab.click("Remove")
}

// Leaves the dialog open, with nothing saved.
pub fn preview_list(tab: BrowserTab, hospital: Str, list: Str, is_whole_pack: Bool = false) {
  tab.click("Contents")
  tab.click("Paste list for {hospital}")
  tab.paste("Pack list", list)
  if is_whole_pack { tab.click("This is the whole pack") }
}

pub fn paste_list(tab: BrowserTab, hospital: Str, list: Str, is_whole_pack: Bool = false) {
  preview_list(tab, hospital, list, is_whole_pack: is_whole_pack)
  tab.click("Save products")
}

// Leaves the dialog open, with nothing saved.
pub fn preview_counts(tab: BrowserTab, hospital: Str, counts: Str) {
  tab.click("Usage")
  tab.click("Paste counts for {hospital}")
  tab.paste("Counts", counts)
}

// `button` is "Save counts", "Replace counts", or such as "Add to the 4".
pub fn paste_counts(tab: BrowserTab, hospital: Str, counts: Str, button: Str) {
  preview_counts(tab, hospital, counts)
  tab.click(button)
}

pub fn saved(tab: BrowserTab) -> Text? { tab.stored(:local, "study") }

// The new pack's yearly cost, waste, trips and share of sufficient packs.
pub fn figures(tab: BrowserTab) -> List<Text> { tab.texts(css(".figure .amount")) }

pub fn cost(tab: BrowserTab) -> Text { figures(tab)[0] }

// Goes to Pack lists, and reads the core and then each hospital's additions.
pub fn lists(tab: BrowserTab) -> List<Text> {
  tab.click("Pack lists")
  ["core", "first", "second"].map(
    side => tab.texts(css(".label.side-{side} :is(.quantity, .what b)")).join(" ")
  )
}

// What a paste's dialog says is wrong.
pub fn problems(tab: BrowserTab) -> List<Text> { tab.texts(css(".problems li")) }

pub fn override_notices(tab: BrowserTab) -> List<Text> {
  tab.texts(css("[data-kind] span")).filter(notice => notice.contains("override"))
}

// The text of each cell in one column of the tables that `selector` matches. Columns count from 1.
pub fn column(tab: BrowserTab, selector: Str, number: Int) -> List<Text> {
  tab.texts(css("{selector} tbody td:nth-child({number})"))
}

// How wide each bar is drawn, as a percentage of the first element that `track` matches.
pub fn bar_lengths(tab: BrowserTab, bars: Str, track: Str) -> List<F64> {
  whole = tab.bounding_boxes(css(track))[0].width
  tab.bounding_boxes(css(bars)).map(bar => (100.0 * bar.width / whole).round())
}
