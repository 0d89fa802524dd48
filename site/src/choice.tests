// Whatever happens between two presses of Pair, in this tab or another, the first press stays with
// the product that it was on. The model gives each product a number that's never used again.
import json
import random { Rng }
import test_tabs { BrowserTab, css, open_tab }
import ./pages { add_product, choose_file, open_study, remove_product }
import ./rules/examples { hospital_of }
import ./rules/hospital { Price, Product }
import ./rules/sides { Side, both }
import ./rules/study { Study }

with test_tabs

type Pick = Int where 0 <= it <= 2

type Change =
  | add(Side)
  | rename(Side, Pick)
  | remove(Side, Pick)
  | open(has_same_names: Bool)
  | undo
  | redo

type Step = press(Side, Pick) | here(Change) | in_another_tab(Change)

data Item { number: Int, side: Side, name: Text }
data Board { loose: List<Item> = [], paired: List<Text> = [] }
data History { past: List<Board> = [], future: List<Board> = [] }

data Model {
  board: Board = Board {},
  histories: List<History> = [History {}, History {}],
  chosen: Item? = none,
  numbers_used: Int = 0,
}

fn Item.label(self) -> Text { "{@name} at {@side.name}" }

fn Model.next_number(edit self) -> Int {
  @numbers_used += 1
  @numbers_used
}

fn Model.pick(self, side: Side, at: Pick) -> Item? {
  items = @board.loose.filter(item => item.side == side)
  items.get(at % max(1, items.size))
}

// `tab` is 0 for this one, and 1 for the other.
fn Model.take_step(edit self, tab: Size, next: Board) {
  @histories[tab].past.push(copy @board)
  @histories[tab].future = []
  @board = next
}

// Each file has its own prices, and two products at each hospital with the ids 1 and 2.
fn Model.next_file(edit self, has_same_names: Bool) -> (Study, Board) {
  file = @next_number()
  names: List<Text> = if has_same_names { ["Gauze", "Tape"] } else { ["A{file}", "B{file}"] }
  var board = Board {}
  for side in Side.all {
    for name in names {
      board.loose.push(Item { number: @next_number(), side, name })
    }
  }

  products = names.map(name => Product { name, price: Price(Price.units(file)), packed: 1 })
  (Study { hospitals: both(side => hospital_of(side.name, 100, products, [])) }, board)
}

fn make(change: Change, tabs: [BrowserTab], at: Size, edit model: Model) {
  tab = tabs[at]
  var board = copy model.board
  match change {
    :add(side) => {
      number = model.next_number()
      add_product(tab, side.name, "P{number}", "1")
      board.loose.push(Item { number, side, name: "P{number}" })
      model.take_step(at, board)
    }
    :rename(side, pick) => {
      item = model.pick(side, pick) else return
      tab.click("Edit {item.label()}")
      tab.type("Name", "{item.name}x")
      tab.click("Save")
      board.loose = board.loose.map(other => if other == item {
        Item { ..item, name: "{item.name}x" }
      } else {
        other
      })

      model.take_step(at, board)
    }
    :remove(side, pick) => {
      item = model.pick(side, pick) else return
      remove_product(tab, item.label())
      board.loose.retain(other => other != item)
      model.take_step(at, board)
    }
    :open(has_same_names) => {
      (study, opened) = model.next_file(has_same_names)
      choose_file(tab, json.encode(study))
      tab.click("Replace it")
      model.take_step(at, opened)
    }
    :undo => {
      model.board = model.histories[at].past.pop() else return
      model.histories[at].future.push(board)
      tab.click("Undo")
    }
    :redo => {
      model.board = model.histories[at].future.pop() else return
      model.histories[at].past.push(board)
      tab.click("Redo")
    }
  }

  // A choice follows its product through this tab's edits, and ends at another tab's.
  model.histories[1 - at] = History {}
  was = model.chosen else return
  model.chosen = model.board.loose.first_where(item => if at == 0 {
    item.number == was.number
  } else {
    item == was
  })
}

fn press(tab: BrowserTab, edit model: Model, side: Side, pick: Pick) {
  item = model.pick(side, pick) else return
  tab.click("Pair {item.label()}")
  if model.chosen is some(other) and other.side != side {
    model.take_step(0, Board {
      loose: model.board.loose.filter(kept => kept != item and kept != other),
      paired: model.board.paired
        + [item, other].sorted_by(one => Int(one.side)).map(one => one.name),
    })

    model.histories[1] = History {}
    model.chosen = none
  } else {
    model.chosen = if model.chosen == item { none } else { item }
  }
}

fn run(steps: [Step]) {
  var model = Model {}
  (study, board) = model.next_file(true)
  model.board = board
  tabs = [open_study(study), open_tab("/")]
  for step in steps {
    match step {
      :press(side, pick) => press(tabs[0], edit model, side, pick)
      :here(change) => make(change, tabs, 0, edit model)
      :in_another_tab(change) => make(change, tabs, 1, edit model)
    }

    for side in Side.all {
      held: List<Text> = if model.chosen is some(item) and item.side == side {
        [item.name]
      } else {
        []
      }

      expect tabs[0].texts(css(".held.side-{side.name} b")) == held
    }

    expect tabs[0].texts(css(".pair b")) == model.board.paired
  }
}

fn draw_step(edit rng: Rng) -> Step {
  (side, pick) = (Side.all[rng.below(2)], Pick(rng.below(3)))
  if rng.chance(0.4) { return :press(side, pick) }
  changes: List<Change> = [
    :add(side),
    :rename(side, pick),
    :remove(side, pick),
    :open(rng.chance(0.5)),
    :undo,
    :undo,
    :redo,
  ]
  change = changes[rng.below(changes.size)]
  if rng.chance(0.3) { :in_another_tab(change) } else { :here(change) }
}

// A session takes seconds, so there are only a few, from fixed seeds.
test "only the products that were pressed are chosen or paired" {
  set_time_limit(5m)
  var rng = random.new(each(1..=10))
  run(List.filled_by(40, _ => draw_step(edit rng)))
}

test "a choice ends when Undo or Redo brings back another study, even one with the same names" {
  open = Step.here(:open(true))
  steps: List<Step> = each([open], [open, :here(:undo)])
  run(steps + [:press(:first, 0), :here(if steps.size == 1 { :undo } else { :redo })])
}
