// Runs made-up sessions on the page and on the model. The proofs are about the rules' functions,
// and this is what shows that the page gives them the right values and draws their answers.
import csv
import random { Rng }
import test_tabs { BrowserTab, css }
import ./model { Key, Match, Mix, Model, Name, Stock }
import ./pages {
  enter, figures, open_study, override_notices, paste_counts, preview_list, remove_product,
}
import ./rules/examples { small_study }
import ./rules/override { Part }
import ./rules/sides { Side }

with test_tabs

type Few = Int where 0 <= it <= 7

// This picks from whatever there is to choose from at the time.
type Pick = Int where 0 <= it <= 5

data Entered { side: Side, name: Name, dimes: Few, packed: Few, required: Few? }

type Step =
  | paste_product(Entered)
  | paste_whole_pack(Side, List<Entered>)
  | type_product(Entered)
  | remove(Side, Pick)
  | add_counts(Side, Pick, Few)
  | pair(Pick, Pick)
  | unpair(Pick)
  | choose_standard(Pick, Side)
  | override(Pick, Part, Few)
  | set_target(Side, Int?)
  | undo

const hospitals: List<Text> = ["North", "South"]

fn pick<T: Copy + Owned>(choices: [T], at: Pick) -> T? { choices.get(at % max(1, choices.size)) }

fn label(name: Name, side: Side) -> Text { "{name.text()} at {hospitals[Int(side)]}" }

fn put_in_stock(edit model: Model, entered: Entered, required: Int) {
  (side, name) = (entered.side, entered.name)
  if not model.names(side).has(name) {
    counts = List<Int?>.filled(model.opened[Int(side)], none)
    model.stock.push(Stock { side, name, price: 0, packed: 0, required: 0, counts })
  }

  for edit stock in model.stock {
    if stock.side != side or stock.name != name { continue }
    stock.price = 10 * entered.dimes + 1
    stock.packed = entered.packed
    stock.required = required
  }
}

fn forget(edit model: Model, side: Side, name: Name) {
  model.stock.retain(stock => stock.side != side or stock.name != name)
  model.matches.retain(pair => pair.name_at(side) != name)
}

fn Entered.row(self) -> Text {
  required = @required.map(number => "{number}") else ""
  "{@name.text()}\t{@packed}\t0.{@dimes}1\t{required}"
}

fn paste_product(tab: BrowserTab, edit model: Model, entered: Entered) {
  preview_list(tab, hospitals[Int(entered.side)], entered.row())
  known =
    model.stock.first_where(stock => stock.side == entered.side and stock.name == entered.name)
  had = known?.required else 0
  wanted = entered.required else had
  expect tab.count(css(".caution li")) == if wanted < had { 1 } else { 0 }
  tab.click("Save products")
  put_in_stock(edit model, entered, if wanted < had { had } else { wanted })
}

fn paste_whole_pack(tab: BrowserTab, edit model: Model, side: Side, rows: [Entered]) {
  tab.click("Paste list for {hospitals[Int(side)]}")

  // This ticks the box before it pastes, since `preview_list` tries the other order.
  tab.click("This is the whole pack")
  tab.paste("Pack list", rows.map(entered => entered.row()).join("\n"))
  var removed = List<Text>(), kept = 0
  for stock in copy model.stock {
    if stock.side != side { continue }
    if rows.any(entered => entered.name == stock.name) { continue }
    if stock.required > 0 {
      kept += 1
      continue
    }

    var words = "{stock.name.text()} will be removed."
    if model.matches.first_where(pair => pair.name_at(side) == stock.name) is some(pair) {
      words.add(" {label(pair.name_at(side.other()), side.other())} will be left unpaired.")
    }

    removed.push(words)
    forget(edit model, side, stock.name)
  }

  expect tab.texts(css(".removals li")) == removed and tab.count(css(".essentials-kept li")) == kept
  tab.click("Save products")
  for entered in rows {
    known = model.stock.first_where(stock => stock.side == side and stock.name == entered.name)
    required = max(known?.required else 0, entered.required else 0)
    put_in_stock(edit model, entered, required)
  }
}

fn type_product(tab: BrowserTab, edit model: Model, entered: Entered) {
  (side, name, required) = (entered.side, entered.name, entered.required else 0)
  is_known = model.names(side).has(name)
  tab.click(
    if is_known { "Edit {label(name, side)}" } else { "Add product at {hospitals[Int(side)]}" }
  )
  tab.type("Name", name.text())
  tab.type("In today’s pack", "{entered.packed}")
  tab.type("Price each, in $", "0.{entered.dimes}1")
  if tab.is_checked("Essential") != (required > 0) { tab.click("Essential") }
  if required > 0 { tab.type("Required quantity", "{required}") }
  tab.click("Save")
  put_in_stock(edit model, entered, required)
}

// Adds one opened pack, in which only this product was counted.
fn add_counts(tab: BrowserTab, edit model: Model, side: Side, name: Name, used: Int) {
  paste_counts(
    tab,
    hospitals[Int(side)],
    "{name.text()}\n{used}",
    "Add to the {model.opened[Int(side)]}",
  )
  model.opened[Int(side)] += 1
  for edit stock in model.stock {
    if stock.side == side {
      stock.counts.push(if stock.name == name { used } else { none })
    }
  }
}

fn override(tab: BrowserTab, edit model: Model, key: Key, part: Part, amount: Int) {
  was = model.mix(key)
  (column, wanted) = match part {
    :core => ("core", Mix { ..was, core: amount })
    :addition(:first) => ("first", Mix { ..was, north: amount })
    :addition(:second) => ("second", Mix { ..was, south: amount })
  }

  if wanted == was { return }
  row = 1 + (model.keys().find(key) else panic("the line is the model's"))
  tab.click("Quantities")
  tab.type(css(".lines tbody tr:nth-child({row}) .side-{column} input"), "{amount}")
  tab.press("enter")
  if not model.allows(key, wanted) { return }
  model.overrides[key] = wanted
  if wanted == model.suggested(key) { model.overrides.retain((other, _) => other != key) }
}

// A step that has nothing to pick from does nothing.
fn take_step(tab: BrowserTab, edit model: Model, step: Step) {
  match step {
    :paste_product(entered) => paste_product(tab, edit model, entered)
    :paste_whole_pack(side, rows) => paste_whole_pack(tab, edit model, side, rows)
    :type_product(entered) => type_product(tab, edit model, entered)
    :remove(side, at) => {
      name = pick(model.names(side), at) else return
      remove_product(tab, label(name, side))
      forget(edit model, side, name)
    }
    :add_counts(side, at, used) => {
      name = pick(model.names(side), at) else return
      add_counts(tab, edit model, side, name, used)
    }
    :pair(first, second) => {
      north = pick(model.unmatched(:first), first) else return
      south = pick(model.unmatched(:second), second) else return
      tab.click("Pair {label(north, :first)}")
      tab.click("Pair {label(south, :second)}")
      is_cheaper = model.standard((none, south)).price < model.standard((north, none)).price
      model.matches.push(Match {
        north,
        south,
        standard: if is_cheaper { :second } else { :first },
      })
    }
    :unpair(at) => {
      pair = pick(model.matches, at) else return
      tab.click("Unpair {pair.north.text()}")
      model.matches.retain(other => other != pair)
    }
    :choose_standard(at, side) => {
      pair = pick(model.matches, at) else return
      tab.click("Make {label(pair.name_at(side), side)} the standard")
      for edit other in model.matches {
        if other == pair { other.standard = side }
      }
    }
    :override(at, part, amount) => {
      key = pick(model.keys(), at) else return
      override(tab, edit model, key, part, amount)
    }
    :set_target(side, target) => {
      tab.click("Quantities")
      enter(tab, "Target for {hospitals[Int(side)]}", target.map(percent => "{percent}") else "")
      model.targets[Int(side)] = target
    }
    :undo => tab.click("Undo")
  }
}

fn expect_same_lists(tab: BrowserTab, model: Model) {
  var rows = List<List<Text>>()
  for at, list in ["Shared core", "Added for North", "Added for South"] {
    for key in model.keys() {
      mix = model.mix(key)
      quantity = [mix.core, mix.north, mix.south][at]
      if quantity > 0 { rows.push([list, model.title(key), "{quantity}"]) }
    }
  }

  tab.click("Pack lists")
  expect tab.texts(css(".label .what b")) == rows.map(row => row[1])
  expect tab.texts(css(".label .quantity")) == rows.map(row => "{row[2]}×")
  expect tab.texts(css(".caution[role=note] li"))
    == (model.uncounted(:first) + model.uncounted(:second)).map(stock => {
      missed = stock.counts.count(count => count is none)
      "{label(stock.name, stock.side)} wasn’t counted in {missed} of {stock.counts.size} packs."
    })

  tab.click("Download CSV")
  expect csv.rows(tab.downloads()[0].text(), ',')[1..].map(row => row[..3].list()) == rows
}

fn expect_same_shares(tab: BrowserTab, model: Model) {
  tab.click("Quantities")
  expect tab.texts(css(".reaches")) == Side.all.map(side => "Reaches {model.percent(side)}%")
  missed = Side.all.filter(side => model.percent(side) < (model.targets[Int(side)] else 0))
  warnings = tab.texts(css(".caution li"))
  expect warnings.size == missed.size
  for at, side in missed {
    expect warnings[at].starts_with("{hospitals[Int(side)]} reaches only {model.percent(side)}%")
    expect warnings[at].ends_with(" {model.short_overrides(side).join(" and ")}.")
  }
}

fn expect_notice(tab: BrowserTab, titles: [Text]) {
  notices = override_notices(tab)
  expect notices.size == min(titles.size, 1)
  expect notices.all(notice => notice.contains(" on {titles.join(" and ")} w"))
}

fn run_session(steps: [Step]) {
  tab = open_study(small_study())
  var model = Model(), history = List<Model>()
  for step in steps {
    if step == :undo and history.is_empty() { continue }
    before = copy model
    take_step(tab, edit model, step)
    keys = model.keys()
    lost = before.keys().filter(key => before.overrides.has(key) and not keys.has(key))
    expect_notice(tab, lost.map(key => before.title(key)))
    model.overrides.retain((key, _) => keys.has(key))
    if step == :undo {
      model = history.pop() else panic("there's a step to undo")
    } else if model != before or step is :paste_whole_pack(_, _) {
      history.push(before)
    }

    // A notice can cover the next button, so the planner puts it away.
    for button in ["OK", "Dismiss"] {
      if tab.is_visible(button) { tab.click(button) }
    }

    if model.targets != [none, none] { expect_same_shares(tab, model) }
    tab.click("Contents")
    expect tab.texts(css(".pair b"))
      == model.matches.flat_map(pair => [pair.north.text(), pair.south.text()])
    expect figures(tab) == model.figures()
  }

  tab.reload()
  expect_same_lists(tab, model)
  expect tab.count(css(".caution[role=alert] li"))
    == Side.all.count(side => model.percent(side) < (model.targets[Int(side)] else 0))
}

fn draw_side(edit rng: Rng) -> Side {
  if rng.chance(0.5) { :first } else { :second }
}

fn draw_entered(edit rng: Rng) -> Entered {
  Entered {
    side: draw_side(edit rng),
    name: Name.all[rng.below(Name.all.size)],
    dimes: rng.below(8),
    packed: rng.below(8),
    required: if rng.chance(0.7) { rng.below(8) } else { none },
  }
}

// One step of each kind, in any order.
fn draw_round(edit rng: Rng) -> List<Step> {
  part: Part = if rng.chance(0.5) { :core } else { :addition(draw_side(edit rng)) }
  var steps: List<Step> = [
    :paste_product(draw_entered(edit rng)),
    :type_product(draw_entered(edit rng)),
    :remove(draw_side(edit rng), rng.below(6)),
    :add_counts(draw_side(edit rng), rng.below(6), rng.below(8)),
    :pair(rng.below(6), rng.below(6)),
    :unpair(rng.below(6)),
    :choose_standard(rng.below(6), draw_side(edit rng)),
    :override(rng.below(6), part, rng.below(8)),
    :undo,
  ]

  rng.shuffle(edit steps)
  steps
}

// Few of its rows are essential, since those would then never be removed.
fn draw_whole_pack(edit rng: Rng, side: Side) -> Step {
  var names = Name.all.list()
  rng.shuffle(edit names)
  rows = names[..1 + rng.below(3)].map(name => Entered {
    ..draw_entered(edit rng),
    side,
    name,
    required: if rng.chance(0.2) { rng.below(8) } else { none },
  })

  :paste_whole_pack(side, rows)
}

// A paste's preview needs a real browser, which takes seconds for a session. So there are only a
// few, from fixed seeds.
test "in a mixed session, the pairs, figures and lists are the model's" {
  set_time_limit(5m)
  var rng = random.new(each(1..=6)), steps = List<Step>()
  for _ in 0..3 { steps.extend(draw_round(edit rng)) }
  run_session(steps)
}

// None of the drawn sessions happens to paste a lower number.
test "after pastes with lower requirements, the figures and lists are the model's" {
  set_time_limit(2m)
  forceps = Entered { side: :first, name: :forceps, dimes: 3, packed: 2, required: 5 }
  run_session([
    :type_product(forceps),
    :pair(0, 0),
    :paste_product(Entered { ..forceps, dimes: 4, required: 3 }),
    :paste_product(Entered { ..forceps, side: :second, required: 0 }),
    :paste_product(Entered { ..forceps, packed: 1, required: 0 }),
  ])
}

test "with targets, a mixed session's figures, warnings and lists are the model's" {
  set_time_limit(5m)
  var rng = random.new(each(7..=9)), steps = List<Step>()
  for _ in 0..2 {
    for side in Side.all { steps.push(:set_target(side, 60 + rng.below(41))) }
    steps.extend(draw_round(edit rng))
  }

  steps.extend([:override(0, :core, 1), :set_target(:second, none)])
  run_session(steps)
}

test "with whole packs pasted, a mixed session's previews, figures and lists are the model's" {
  set_time_limit(5m)
  var rng = random.new(each(10..=12)), steps: List<Step> = [:set_target(:first, 75)]
  for side in Side.all {
    steps.extend([:override(0, :core, 1), draw_whole_pack(edit rng, side), :undo])
    steps.push(draw_whole_pack(edit rng, side))
    steps.extend(draw_round(edit rng))
  }

  run_session(steps)
}
