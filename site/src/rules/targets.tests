import random { Rng }
import ../sample/sample { sample_study }
import ./costs { Dollars, Rates, yearly_cost }
import ./examples { gauze_study, hospital_of }
import ./extra_cost { targets_add }
import ./forecast { outcome_of }
import ./hospital { ExactDollars, Product }
import ./line { Quantities }
import ./override { suggestions }
import ./plan { plan }
import ./replay { Quantity }
import ./sides { Both }
import ./study { Target }

fn with_targets(take study: Study, first: Target?, second: Target?) -> Study {
  study.targets = Both { first, second }
  study
}

fn cost_of(study: Study) -> Int {
  outcome_of(study, plan(study)).cost().total().to_int(:half_up)
}

fn gauze_cost(first: Target?, second: Target?) -> Int {
  cost_of(with_targets(gauze_study(), first, second))
}

test gauze_cost {
  none, none => 79_000
  0, 0       => 79_000
  60, 80     => 79_000
  61, none   => 81_000
  70, none   => 81_000
  71, none   => 88_000
  80, none   => 88_000
  81, none   => 102_000
  100, none  => 109_000
  70, 90     => 84_000
}

// These are the very cheapest. The search doesn't promise them, but it does find them.
test "the example reaches its targets at the lowest cost" {
  (target, cost) = each((80, 165_842), (90, 175_714), (100, 193_377))
  study = with_targets(sample_study(), Target(target), Target(target))
  outcome = outcome_of(study, plan(study))
  expect Side.all.all(side => outcome.hospitals.at(side).percent_sufficient() >= target)
  expect cost_of(study) == cost and (outcome.flow().trips == 0) == (target == 100)
}

test "a target with nothing to replay changes nothing" {
  expect plan(with_targets(Study.blank(), 100, 100)).is_empty()
  var study = with_targets(gauze_study(), 60, 100)
  study.hospitals.second.opened = []
  expect plan(study) == plan(with_targets(study, none, none))
}

// No count, requirement or override in a drawn study is above this.
const most = 4

fn draw_study(edit rng: Rng, max_products: Int, max_packs: Int) -> Study {
  var study = Study.blank()
  for side in Side.all {
    products = List.filled_by(1 + rng.below(max_products), at => Product {
      name: "{side.name} {at}",
      price: ExactDollars.units(1500 * rng.below(20)),
      packed: 2,
      required: if rng.chance(0.2) { rng.below(most) } else { 0 },
    })

    rows = List.filled_by(1 + rng.below(max_packs), _ => {
      products.map(_ => Quantity(min(rng.below(most + 1), rng.below(most + 1))))
    })

    study.hospitals.at(side) = hospital_of(side.name, 100 * (1 + rng.below(9)), products, rows)
    if rng.chance(0.85) { study.targets.at(side) = Target(rng.below(101)) }
  }

  study.rates = Rates {
    trip: Dollars.units(25 * rng.below(5)),
    addition: Dollars.units(20 * rng.below(5)),
  }

  for id in 1..=max_products {
    if rng.chance(0.7) { study.pair(Both { first: id, second: id }) }
  }

  for key in study.line_keys() {
    if rng.chance(0.15) {
      study.overrides[key] = Quantities.sharing(rng.below(most + 1), rng.below(most + 1))
    }
  }

  study
}

// What follows is written from README.md, and shares only a line's cost with the search.

// Each mix of quantities that the suggestion may give a line.
fn choices(planned: PlannedLine) -> List<Quantities> {
  if planned.is_overridden { return [planned.quantities] }
  line = planned.line
  var found = List<Quantities>()
  for first in line.required(:first)..=if line.is_stocked_at(:first) { most } else { 0 } {
    for second in line.required(:second)..=if line.is_stocked_at(:second) { most } else { 0 } {
      found.push(Quantities.sharing(first, second))
    }
  }

  found
}

fn count_sufficient(lines: [PlannedLine], mix: [Quantities], side: Side) -> Int {
  var is_enough = lines[0].line.demand.at(side).counts.map(_ => true)
  for at, planned in lines {
    for pack, used in planned.line.demand.at(side).counts {
      if used > mix[at].packed.at(side) { is_enough[pack] = false }
    }
  }

  is_enough.count(it => it)
}

// The mix reaches each target, or else the share that the fullest pack would.
fn is_good_enough(study: Study, lines: [PlannedLine], mix: [Quantities]) -> Bool {
  full = Quantities.sharing(most, most)
  fullest = lines.map(planned => if planned.is_overridden { planned.quantities } else { full })
  Side.all.all(side => {
    sufficient = count_sufficient(lines, mix, side)
    100 * sufficient >= (study.targets.at(side) else 0) * study.hospitals.at(side).opened.size
      or sufficient == count_sufficient(lines, fullest, side)
  })
}

fn expect_good_plan(study: Study) {
  (lines, plain) = (plan(study), plan(with_targets(study, none, none)))
  (mix, plain_mix) = (lines.map(it => it.quantities), plain.map(it => it.quantities))
  expect is_good_enough(study, lines, mix)
  if is_good_enough(study, plain, plain_mix) { expect mix == plain_mix }
  expect targets_add(lines, study.rates)
    == outcome_of(study, lines).cost().total() - outcome_of(study, plain).cost().total()

  for at, planned in plain {
    expect choices(planned).has(mix[at]) and lines[at].is_overridden == planned.is_overridden
    cost = yearly_cost(planned.line, mix[at], study.rates)
    for choice in choices(planned) {
      var other = copy mix
      other[at] = choice
      if choice == mix[at] or not is_good_enough(study, lines, other) { continue }
      expect yearly_cost(planned.line, choice, study.rates) >= cost

      // Nor is a line changed for nothing, even at no cost.
      expect choice != plain_mix[at]
    }
  }
}

test "a plan keeps its targets and overrides, and no one line of it could be cheaper" (seed: u32) {
  var rng = random.new(seed)
  study = draw_study(edit rng, 6, 30)
  expect_good_plan(study)
}

test "the same holds with dozens of lines and up to 2,000 packs" {
  set_time_limit(2m)
  var rng = random.new(each(1..=4))
  var study = with_targets(draw_study(edit rng, 40, 2000), 30, 70)

  // With so many lines, drawn overrides would leave no pack within reach.
  study.overrides = Map()
  expect_good_plan(study)
}

test "a line's suggestion is the plan without its override, and the difference is the whole pack's" (
  seed: u32,
) {
  var rng = random.new(seed)
  study = draw_study(edit rng, 6, 30)
  lines = plan(study)
  for at, suggestion in suggestions(study, lines) {
    var freed = copy study
    freed.overrides.retain((key, _) => key != lines[at].line.key)
    expect suggestion.quantities == plan(freed)[at].quantities
    expect suggestion.override_adds
      == outcome_of(study, lines).cost().total() - outcome_of(freed, plan(freed)).cost().total()
  }
}

// Tries every mix that begins with `mix`, unless it already costs `lowest` or more.
fn lowest_cost(
  study: Study,
  lines: [PlannedLine],
  mix: [Quantities],
  spent: Dollars,
  lowest: Dollars,
) -> Dollars {
  if spent >= lowest { return lowest }
  planned = lines.get(mix.size)
    else return if is_good_enough(study, lines, mix) { spent } else { lowest }
  var found = lowest
  for choice in choices(planned) {
    cost = spent + yearly_cost(planned.line, choice, study.rates)
    found = lowest_cost(study, lines, mix + [choice], cost, found)
  }

  found
}

// The search doesn't promise this, so the seeds are fixed.
test "in 500 small studies, no mix at all is cheaper than the plan" {
  set_time_limit(2m)
  var rng = random.new(1), missed = List<Int>()
  for number in 0..500 {
    study = draw_study(edit rng, 3, 12)
    lines = plan(study)
    cost = outcome_of(study, lines).cost().total()
    if lowest_cost(study, lines, [], 0, cost + 1) != cost { missed.push(number) }
  }

  expect missed == []
}
