import json
import test_tabs { BrowserTab, css, open_tab }
import ../pages { figures, open_study }
import ../rules/examples { gauze_study }

with test_tabs

fn open_quantities() -> BrowserTab {
  tab = open_study(gauze_study())
  tab.click("Quantities")
  tab
}

fn enter(tab: BrowserTab, field: Str, text: Str) {
  tab.type(field, text)
  tab.press("enter")
}

// `hospital` is A or B.
fn set_target(tab: BrowserTab, hospital: Str, text: Str) {
  enter(tab, "Target for Hospital {hospital}", text)
}

fn targets(tab: BrowserTab) -> List<Text> {
  ["A", "B"].map(hospital => tab.value("Target for Hospital {hospital}"))
}

test "a target is a whole percentage, or blank" {
  tab = open_quantities()
  expect targets(tab) == ["", ""]
  set_target(tab, "B", "50")
  (typed, shown) = each(("0", "0"), ("100", "100"), (" 85 % ", "85"), ("", ""), (" ", ""))
  set_target(tab, "B", typed)
  tab.reload()
  tab.click("Quantities")
  expect targets(tab) == ["", shown]
}

test "any other target is refused, with a reason" {
  tab = open_quantities()
  set_target(tab, "A", "60")
  set_target(
    tab,
    "A",
    each("101", "-1", "72.5", "72,5", "most", "%", "1e2", "99999999999999999999"),
  )
  expect tab.is_visible("A target is a whole percentage from 0 to 100, or blank for none.")
  expect targets(tab) == ["60", ""]
  tab.click("Undo")
  expect targets(tab) == ["", ""]
}

test "one press takes today's share, and Undo takes it back" {
  tab = open_quantities()
  tab.click("Use today’s 90% for Hospital A")
  tab.click("Use today’s 80% for Hospital B")
  expect targets(tab) == ["90", "80"]
  tab.click("Undo")
  expect targets(tab) == ["90", ""]
}

test "the example has no targets, and nor has a copy of it from before there were any" {
  tab = open_tab("/")
  tab.click("Save a copy")
  (before_targets, _) = tab.downloads()[0].text().cut_text(`,"targets":`)
  tab.click("Quantities")
  expect tab.value("Target for Eastgate") == ""
  enter(tab, "Target for Eastgate", "90")

  tab.add_file("older.json", "application/json", "{before_targets}}".bytes)
  tab.type(css("input[type=file]"), "older.json")
  tab.click("Replace it")
  expect tab.value("Target for Eastgate") == "" and tab.value("Target for St Brendan’s") == ""
  expect figures(tab)[0] == "$155,460"
}

test "a file whose target is out of range isn't opened" {
  var study = gauze_study()
  study.targets.first = 77
  tab = open_tab("/")
  tab.add_file("edited.json", "application/json", json.encode(study).replace("77", "101").bytes)
  tab.type(css("input[type=file]"), "edited.json")
  expect tab.is_visible("That file isn’t a study that was saved from this page.")
}

fn cost(tab: BrowserTab) -> Text { figures(tab)[0] }

// What Hospital A adds of Gauze, Gloves and Scissors.
fn added(tab: BrowserTab) -> List<Text> {
  ["Gauze", "Gloves at Hospital A", "Scissors at Hospital A"].map(
    line => tab.value("{line} added for Hospital A")
  )
}

test "other lines make up for an override, which ends when it's stepped back to its suggestion" {
  tab = open_quantities()
  set_target(tab, "A", "70")
  enter(tab, "Gauze added for Hospital A", "0")
  expect added(tab) == ["0", "2", "0"] and cost(tab) == "$86,000"
  expect tab.texts(css(".override-cost")) == ["Override adds $5,000 Reset"]

  tab.click("More Gauze added for Hospital A")
  expect cost(tab) == "$90,500" and tab.is_visible("Reset 1 override")
  tab.click("More Gauze added for Hospital A")
  expect added(tab) == ["2", "1", "0"] and cost(tab) == "$81,000"
  expect tab.is_disabled("No overrides")
}
