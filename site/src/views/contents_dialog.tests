import test_tabs { BrowserTab, css, open_tab }
import ../pages { column, figures, open_study }
import ../rules/examples { scalpel_study }

with test_tabs

fn preview(tab: BrowserTab, list: Str) {
  tab.click("Contents")
  tab.click("Paste list for Hospital A")
  tab.paste("Pack list", list)
}

// The core's quantities, and the yearly cost.
fn result_of(tab: BrowserTab) -> Text {
  tab.click("Pack lists")
  "{tab.texts(css(".side-core .quantity")).join(" ")} {figures(tab)[0]}"
}

test "a pasted 0 isn't taken, the preview says so, and the row's price is saved" {
  tab = open_study(scalpel_study())
  preview(tab, "Scalpel, 1, 2.10, 0")
  expect column(tab, "dialog", 4) == ["1"]
  expect tab.texts(css(".caution li, .caution p")) == [
    "Scalpel stays at 1 required. The 0 wasn’t taken.",
    "Only a product’s form can lower its requirement. The pencil beside the product opens it.",
  ]

  tab.click("Save products")
  expect tab.is_visible("$2.10")
  expect result_of(tab) == "6× 1× $59,000"
}

test "a paste can raise a requirement, and only the form can lower it" {
  tab = open_study(scalpel_study())
  for required in [2, 1] {
    preview(tab, "Scalpel, 1, 2.00, {required}")
    tab.click("Save products")
    expect result_of(tab) == "6× 2× $97,000"
  }

  tab.click("Contents")
  tab.click("Edit Scalpel at Hospital A")
  tab.type("Required quantity", "1")
  tab.click("Save")
  expect result_of(tab) == "6× 1× $57,000"

  tab.click("Contents")
  tab.click("Edit Scalpel at Hospital A")
  tab.click("Essential")
  tab.click("Save")
  expect result_of(tab) == "6× $17,000"
}

test "a blank, the same number or a higher one is previewed with no remark" {
  set_time_limit(2m)
  (fourth, shown) = each(("", "1"), ("1", "1"), ("3", "3"))
  tab = open_study(scalpel_study())
  preview(tab, "scalpel, 1, 2.00, {fourth}\nGauze, 10, 0.05, 0\nBowl, 1, 0.30, 2")
  expect column(tab, "dialog", 4) == [shown, "0", "2"]
  expect tab.count(css(".caution")) == 0
}

test "a paste that was left open doesn't lower what another tab has raised" {
  first = open_study(scalpel_study())
  preview(first, "Scalpel, 1, 2.00, 1")
  second = open_tab("/")
  preview(second, "Scalpel, 1, 2.00, 2")
  second.click("Save products")
  expect first.texts(css(".caution li")) == ["Scalpel stays at 2 required. The 1 wasn’t taken."]
  first.click("Save products")
  expect result_of(first) == "6× 2× $97,000"
}
