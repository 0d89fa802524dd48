import json
import test_tabs { BrowserTab, css, open_tab }
import ../pages { choose_file, cost, enter, open_study, paste_counts }
import ../rules/examples { gauze_study }

with test_tabs

// `hospital` is A or B.
fn set_target(tab: BrowserTab, hospital: Str, text: Str) {
  enter(tab, "Target for Hospital {hospital}", text)
}

fn targets(tab: BrowserTab) -> List<Text> {
  ["A", "B"].map(hospital => tab.value("Target for Hospital {hospital}"))
}

// What Hospital A adds of Gauze, Gloves and Scissors.
fn added(tab: BrowserTab) -> List<Text> {
  ["Gauze", "Gloves at Hospital A", "Scissors at Hospital A"].map(
    line => tab.value("{line} added for Hospital A")
  )
}

fn reached(tab: BrowserTab) -> List<Text> { tab.texts(css(".reaches")) }

fn targets_cost(tab: BrowserTab) -> List<Text> { tab.texts(css(".targets-cost b")) }

fn warnings(tab: BrowserTab) -> List<Text> { tab.texts(css(".caution li")) }

fn marked(tab: BrowserTab) -> List<Text> { tab.texts(css("tr:has(.for-target) .line-name b")) }

test "a target is a whole percentage, or blank" {
  tab = open_study(gauze_study(), at: "Quantities")
  expect targets(tab) == ["", ""]
  set_target(tab, "B", "50")
  (typed, shown) = each(("0", "0"), ("100", "100"), (" 85 % ", "85"), ("", ""), (" ", ""))
  set_target(tab, "B", typed)
  tab.reload()
  tab.click("Quantities")
  expect targets(tab) == ["", shown]
}

test "any other target is refused, with a reason" {
  tab = open_study(gauze_study(), at: "Quantities")
  set_target(tab, "A", "60")
  set_target(
    tab,
    "A",
    each("101", "-1", "72.5", "72,5", "most", "%", "1e2", "99999999999999999999"),
  )
  expect tab.is_visible("A target is a whole percentage from 0 to 100, or blank for none.")
  expect targets(tab) == ["60", ""]
  tab.click("Undo")
  expect targets(tab) == ["", ""]
}

test "one press takes today's share, and Undo takes it back" {
  tab = open_study(gauze_study(), at: "Quantities")
  tab.click("Use today’s 90% for Hospital A")
  tab.click("Use today’s 80% for Hospital B")
  expect targets(tab) == ["90", "80"]
  tab.click("Undo")
  expect targets(tab) == ["90", ""]
}

test "the example has no targets, and nor has a copy of it from before there were any" {
  tab = open_tab("/")
  tab.click("Save a copy")
  (before_targets, _) = tab.downloads()[0].text().cut_text(`,"targets":`)
  tab.click("Quantities")
  expect tab.value("Target for Eastgate") == ""
  enter(tab, "Target for Eastgate", "90")

  choose_file(tab, "{before_targets}}")
  tab.click("Replace it")
  expect tab.value("Target for Eastgate") == "" and tab.value("Target for St Brendan’s") == ""
  expect cost(tab) == "$155,460"
}

test "a file whose target is out of range isn't opened" {
  var study = gauze_study()
  study.targets.first = 77
  tab = open_tab("/")
  choose_file(tab, json.encode(study).replace("77", "101"))
  expect tab.is_visible("That file isn’t a study that was saved from this page.")
}

test "targets that the cheapest plan reaches change nothing" {
  tab = open_study(gauze_study(), at: "Quantities")
  expect targets_cost(tab) == []
  set_target(tab, "A", "60")
  set_target(tab, "B", "80")
  expect added(tab) == ["0", "1", "0"] and cost(tab) == "$79,000" and marked(tab) == []
  expect tab.texts(css(".targets-cost")) == ["The targets add $0 to the yearly cost."]
}

test "a higher target buys the cheapest packs first, and says what that costs" {
  tab = open_study(gauze_study(), at: "Quantities")
  set_target(tab, "A", "61")
  expect added(tab) == ["2", "1", "0"] and cost(tab) == "$81,000"
  expect reached(tab) == ["Reaches 70%", "Reaches 80%"]
  expect tab.texts(css(".targets-cost")) == ["The target adds $2,000 to the yearly cost."]
  expect marked(tab) == ["Gauze"] and tab.is_disabled("No overrides")

  set_target(tab, "A", "80")
  expect added(tab) == ["2", "2", "0"] and cost(tab) == "$88,000"
  tab.click("Use today’s 90% for Hospital A")
  expect added(tab) == ["2", "1", "1"] and cost(tab) == "$102,000"
  tab.click("Undo")
  expect targets(tab) == ["80", ""] and cost(tab) == "$88,000"
}

test "two targets can grow the core, and the plan outlasts a reload and a saved copy" {
  tab = open_study(gauze_study(), at: "Quantities")
  set_target(tab, "A", "70")
  set_target(tab, "B", "90")
  expect tab.value("Gauze in the core") == "6" and added(tab) == ["0", "1", "0"]
  expect reached(tab) == ["Reaches 70%", "Reaches 100%"] and cost(tab) == "$84,000"
  tab.click("Pack lists")
  tab.click("Download CSV")
  expect tab.downloads()[0].text().lines()[1..]
    == ["Shared core,Gauze,6,0.5000,,Swab", "Added for Hospital A,Gloves,1,1.0000,1,"]

  tab.click("Save a copy")
  saved = tab.downloads()[1].body
  tab.reload()
  tab.click("Quantities")
  expect targets(tab) == ["70", "90"] and cost(tab) == "$84,000"
  for hospital in ["A", "B"] { set_target(tab, hospital, "") }
  expect cost(tab) == "$79,000"

  choose_file(tab, saved)
  tab.click("Replace it")
  expect targets(tab) == ["70", "90"] and cost(tab) == "$84,000"
  expect tab.value("Gauze in the core") == "6"
}

test "a requirement that reaches the target leaves it nothing to add" {
  tab = open_study(gauze_study(), at: "Quantities")
  set_target(tab, "A", "70")
  tab.click("Contents")
  tab.click("Edit Gloves at Hospital A")
  tab.type("Required quantity", "2")
  tab.click("Save")
  tab.click("Quantities")
  expect added(tab) == ["0", "2", "0"] and cost(tab) == "$86,000"
  expect reached(tab)[0] == "Reaches 70%" and targets_cost(tab) == ["$0"] and marked(tab) == []
}

test "the plan follows new counts, and the target stays" {
  tab = open_study(gauze_study(), at: "Quantities")
  set_target(tab, "A", "70")
  paste_counts(tab, "Hospital A", "Gauze,Gloves,Scissors" + "\n4,1,0".repeat(10), "Add to the 10")
  tab.click("Quantities")
  expect added(tab) == ["0", "1", "0"] and cost(tab) == "$68,000"
  expect reached(tab)[0] == "Reaches 80%" and targets(tab) == ["70", ""]
}

test "the replay and the lists follow the plan, and the report gives the targets" {
  tab = open_study(gauze_study(), at: "Quantities")
  tab.click("Pack lists")
  expect tab.count(css(".targets")) == 0
  tab.click("Quantities")
  set_target(tab, "A", "61")
  tab.click("Replay")
  expect tab.texts(css(".score")) == ["9 of 10 sufficient", "7 of 10 sufficient"]

  tab.click("Pack lists")
  tab.set_printing(each(false, true))
  expect tab.texts(css(".promised")) == ["Target 61%", "No target"] and tab.is_visible("Target 61%")
  expect reached(tab) == ["Reaches 70%", "Reaches 80%"] and targets_cost(tab) == ["$2,000"]
  expect tab.texts(css(".label .quantity")) == ["4×", "2×", "1×"]
  expect tab.texts(css("li:has(.for-target) .quantity")) == ["2×"]
  expect tab.texts(css(".side-first .fetches li")) == ["2,000 Scissors", "1,000 Gloves"]
}

test "the trade-off's dots keep the targets" {
  tab = open_study(gauze_study(), at: "Quantities")
  dot = "Price a trip at $0.25"
  expect tab.attribute(dot, "data-tip")
    == "At $0.25 a trip: $0 discarded, 8,000 trips, 70% sufficient"
  set_target(tab, "A", "70")
  set_target(tab, "B", "90")
  pack = "$15,000 discarded, 3,000 trips, 85% sufficient"
  expect tab.attribute(dot, "data-tip") == "At $0.25 a trip: {pack}"
  tab.click(dot)
  expect tab.attribute(css(".marker.new"), "data-tip") == pack
}

test "other lines make up for an override, which ends when it's stepped back to its suggestion" {
  tab = open_study(gauze_study(), at: "Quantities")
  set_target(tab, "A", "70")
  enter(tab, "Gauze added for Hospital A", "0")
  expect added(tab) == ["0", "2", "0"] and cost(tab) == "$86,000"
  expect tab.texts(css(".override-cost")) == ["Override adds $5,000 Reset"]
  expect targets_cost(tab) == ["$7,000"] and marked(tab) == ["Gloves"]
  expect reached(tab)[0] == "Reaches 70%" and warnings(tab) == []

  tab.click("More Gauze added for Hospital A")
  expect cost(tab) == "$90,500" and tab.is_visible("Reset 1 override")
  tab.click("More Gauze added for Hospital A")
  expect added(tab) == ["2", "1", "0"] and cost(tab) == "$81,000"
  expect tab.is_disabled("No overrides")
}

test "an override that puts a target out of reach stands, with a warning until it's reset" {
  set_time_limit(2m)
  tab = open_study(gauze_study(), at: "Quantities")
  set_target(tab, "A", "80")
  enter(tab, "Gauze added for Hospital A", "0")
  expect added(tab) == ["0", "2", "0"] and cost(tab) == "$86,000"
  expect tab.texts(css(".override-cost")) == ["Override saves $2,000 Reset"]
  expect tab.texts(css(".first .flag")) == ["↓ 20 points", "Misses its 80% target"]

  warning = "Hospital A reaches only 70% of its packs, against a target of 80%. The overridden line that runs out there is Gauze."
  for step in ["Pack lists", "Quantities"] {
    tab.click(step)
    for is_printing in [true, false] {
      tab.set_printing(is_printing)
      expect warnings(tab) == [warning] and tab.is_visible(warning)
    }
  }

  tab.click("Reset Gauze")
  expect warnings(tab) == [] and cost(tab) == "$88,000"
  expect tab.texts(css(".flag")) == ["↓ 10 points"]
}

test "each hospital's warning names just the overridden lines that run out there" {
  tab = open_study(gauze_study(), at: "Quantities")
  set_target(tab, "A", "100")
  set_target(tab, "B", "81")
  enter(tab, "Scissors at Hospital A added for Hospital A", "0")
  enter(tab, "Gauze in the core", "5")
  enter(tab, "Gloves at Hospital A added for Hospital A", "3")
  expect warnings(tab) == [
    "Hospital A reaches only 70% of its packs, against a target of 100%. The overridden lines that run out there are Gauze and Scissors.",
    "Hospital B reaches only 80% of its packs, against a target of 81%. The overridden line that runs out there is Gauze.",
  ]

  // Hospital B is no worse off than today, and is marked all the same.
  expect tab.texts(css(".second .flag")) == ["Misses its 81% target"]
}

test "a warning that appears doesn't move the button that's being pressed" {
  set_time_limit(2m)
  tab = open_study(gauze_study(), at: "Quantities")
  tab.resize(1280, each(720, 900))
  set_target(tab, "A", "80")
  button = "Fewer Gauze added for Hospital A"
  tab.hover("Next: Replay")
  before = tab.bounding_box(button)
  tab.click(button)
  expect warnings(tab).size == 1 and (tab.bounding_box(button).y - before.y).abs() < 4.0
}

test "the browser finds the example's cheapest plans too" {
  tab = open_tab("/")
  tab.click("Quantities")
  (target, cheapest) = each(("80", "$165,842"), ("90", "$175,714"), ("100", "$193,377"))
  for name in ["Eastgate", "St Brendan’s"] { enter(tab, "Target for {name}", target) }
  expect cost(tab) == cheapest and warnings(tab) == []
}
