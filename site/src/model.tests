// A slow, plain planner, written from README.md. It calls none of the rules, so that it can't share
// a slip with them. Money is in cents.
import ./rules/sides { Side }

pub type Name = gauze | swab | forceps | tape

pub fn Name.text(self) -> Text { @name[..1].upper_ascii() + @name[1..] }

// A count is none where nobody counted the product.
pub data Stock {
  side: Side,
  name: Name,
  price: Int,
  packed: Int,
  required: Int,
  counts: List<Int?>,
}

pub data Match { north: Name, south: Name, standard: Side }

// The product that each hospital has on a line, North's first.
pub type Key = (Name?, Name?)
pub data Mix { core: Int, north: Int, south: Int }

pub data Model {
  stock: List<Stock>,
  opened: List<Int>,
  matches: List<Match>,
  overrides: Map<Key, Mix> = Map(),
  targets: List<Int?> = [none, none],
}

const yearly_packs = [1000, 500]
const trip_price = 50
const addition_fee = 5

// This is `small_study`.
pub fn Model.new() -> Model {
  Model {
    stock: [
      Stock { side: :first, name: :gauze, price: 20, packed: 6, required: 0, counts: [2, 4, 4, 7] },
      Stock {
        side: :first,
        name: :forceps,
        price: 100,
        packed: 2,
        required: 1,
        counts: [0, 1, 0, 0],
      },
      Stock { side: :second, name: :swab, price: 10, packed: 2, required: 0, counts: [1, 3] },
      Stock { side: :second, name: :forceps, price: 80, packed: 1, required: 0, counts: [1, 1] },
      Stock { side: :second, name: :tape, price: 50, packed: 1, required: 0, counts: [0, 0] },
    ],
    opened: [4, 2],
    matches: [Match { north: :gauze, south: :swab, standard: :second }],
  }
}

pub fn Match.name_at(self, side: Side) -> Name {
  if side == :first { @north } else { @south }
}

pub fn Mix.added(self, side: Side) -> Int {
  if side == :first { @north } else { @south }
}

fn Mix.packed(self, side: Side) -> Int { @core + @added(side) }

pub fn Model.names(self, side: Side) -> List<Name> {
  @stock.filter(stock => stock.side == side).map(stock => stock.name)
}

pub fn Model.unmatched(self, side: Side) -> List<Name> {
  @names(side).filter(name => not @matches.any(pair => pair.name_at(side) == name))
}

pub fn Model.keys(self) -> List<Key> {
  var keys = List<Key>()
  for name in @names(:first) {
    keys.push((name, @matches.first_where(pair => pair.north == name)?.south))
  }

  for name in @unmatched(:second) { keys.push((none, name)) }
  keys
}

pub fn Model.own(self, key: Key, side: Side) -> Stock? {
  name = if side == :first { key.0 } else { key.1 }
  @stock.first_where(stock => stock.side == side and name == stock.name)
}

pub fn Model.standard(self, key: Key) -> Stock {
  side = @matches.first_where(pair => key.0 == pair.north)?.standard else :first
  @own(key, side) else @own(key, :second) else panic("a line has a product")
}

pub fn Model.title(self, key: Key) -> Text {
  stock = @standard(key)
  if @stock.count(other => other.name == stock.name) == 1 { return stock.name.text() }
  "{stock.name.text()} (from {if stock.side == :first { "North" } else { "South" }})"
}

fn Model.required(self, key: Key, side: Side) -> Int {
  if @own(key, side) is none { return 0 }
  max(@own(key, :first)?.required else 0, @own(key, :second)?.required else 0)
}

pub fn Model.allows(self, key: Key, mix: Mix) -> Bool {
  Side.all.all(side => mix.packed(side) >= @required(key, side))
}

fn Model.used(self, key: Key, side: Side) -> List<Int> {
  stock = @own(key, side) else return List.filled(@opened[Int(side)], 0)
  stock.counts.map(count => count else stock.packed)
}

pub fn Model.uncounted(self, side: Side) -> List<Stock> {
  @stock.filter(stock => stock.side == side and stock.counts.has(none))
}

data Year { cost: Int = 0, waste: Int = 0, trips: Int = 0 }

fn Model.scaled(self, side: Side, total: Int) -> Int {
  opened = @opened[Int(side)]
  (2 * total * yearly_packs[Int(side)] + opened) / (2 * opened)
}

fn Model.year(self, key: Key, mix: Mix) -> Year {
  price = @standard(key).price
  var year = Year {}
  for side in Side.all {
    (used, packed) = (@used(key, side), mix.packed(side))
    trips = used.count(count => count > packed)
    waste = @scaled(side, price * used.sum(count => max(packed - count, 0)))
    year.cost += @scaled(side, price * used.sum()) + waste + @scaled(side, trip_price * trips)
    if mix.added(side) > 0 { year.cost += addition_fee * yearly_packs[Int(side)] }
    year.waste += waste
    year.trips += @scaled(side, trips)
  }

  year
}

// No count or requirement is above 7, and no price is 0, so more than 9 would never pay.
fn Model.cheapest(self, key: Key, least: [Int]) -> Mix {
  var mixes = List<Mix>()
  for north in 0..=if key.0 is none { 0 } else { 9 } {
    for south in 0..=if key.1 is none { 0 } else { 9 } {
      core = min(north, south)
      mixes.push(Mix { core, north: north - core, south: south - core })
    }
  }

  // The fuller pack wins a tie.
  allowed = mixes.reversed().filter(mix => {
    @allows(key, mix) and mix.packed(:first) >= least[0] and mix.packed(:second) >= least[1]
  })

  allowed.min_by(mix => @year(key, mix).cost) else panic("a full pack is allowed")
}

fn Model.overridden(self, key: Key) -> Mix? {
  var mix = try @overrides.get(key)
  loop {
    match Side.all.filter(side => mix.packed(side) < @required(key, side)) {
      [] => return mix
      [:first] => mix.north += 1
      [:second] => mix.south += 1
      else => mix.core += 1
    }
  }
}

// The packs in which none of these lines runs out.
fn Model.sufficient(self, lines: [(Key, Mix)], side: Side) -> List<Int> {
  packs = List.filled_by(@opened[Int(side)], at => at)
  packs.filter(at => lines.all(((key, mix)) => @used(key, side)[at] <= mix.packed(side)))
}

fn Model.overridden_lines(self) -> List<(Key, Mix)> {
  @keys().filter_map(key => (key, try @overridden(key)))
}

// Every smallest set of packs that reaches the hospital's target, or comes as near as it can.
fn Model.ways_to_reach(self, side: Side) -> List<List<Int>> {
  possible = @sufficient(@overridden_lines(), side)
  var needed = 0
  while needed < possible.size
      and 100 * needed < (@targets[Int(side)] else 0) * @opened[Int(side)] {
    needed += 1
  }

  var sets: List<List<Int>> = [[]]
  for pack in possible { sets.append(sets.map(set => set + [pack])) }
  sets.filter(set => set.size == needed)
}

// The very cheapest plan that reaches the targets, which the page should find in a study this
// small.
fn Model.plan(self) -> List<(Key, Mix)> {
  var plans = List<List<(Key, Mix)>>()
  for north in @ways_to_reach(:first) {
    for south in @ways_to_reach(:second) {
      plans.push(@keys().map(key => {
        least = [north.map(at => @used(key, :first)[at]), south.map(at => @used(key, :second)[at])]
        (key, @overridden(key) else @cheapest(key, least.map(counts => counts.max() else 0)))
      }))
    }
  }

  plans.min_by(lines => lines.sum(((key, mix)) => @year(key, mix).cost)) else panic("there's a way")
}

pub fn Model.mix(self, key: Key) -> Mix {
  (@plan().first_where(line => line.0 == key) else panic("the line is the model's")).1
}

pub fn Model.suggested(self, key: Key) -> Mix {
  var freed = copy self
  freed.overrides.retain((other, _) => other != key)
  freed.mix(key)
}

pub fn Model.percent(self, side: Side) -> Int {
  100 * @sufficient(@plan(), side).size / @opened[Int(side)]
}

// The titles of the overridden lines that run out at a hospital.
pub fn Model.short_overrides(self, side: Side) -> List<Text> {
  short = @overridden_lines().filter(line => @sufficient([line], side).size < @opened[Int(side)])
  short.map(line => @title(line.0))
}

// The yearly cost, waste, trips and share of sufficient packs, as the summary writes them.
pub fn Model.figures(self) -> List<Text> {
  lines = @plan()
  years = lines.map(((key, mix)) => @year(key, mix))
  shares = Side.all.map(side => {
    @sufficient(lines, side).size * yearly_packs[Int(side)] * @opened[1 - Int(side)]
  })

  [
    "${((years.sum(year => year.cost) + 50) / 100).with_commas()}",
    "${((years.sum(year => year.waste) + 50) / 100).with_commas()}",
    years.sum(year => year.trips).with_commas(),
    "{100 * shares.sum() / (yearly_packs.sum() * @opened[0] * @opened[1])}%",
  ]
}

test "the model gives the small study's figures, which were worked out by hand" {
  expect Model().figures() == ["$2,275", "$900", "250", "83%"]
}
