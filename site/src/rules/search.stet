// Looks for cheap quantities that leave enough of each hospital's packs sufficient. There are far
// too many mixes to try them all. So it starts with every pack sufficient, and gives up those that
// save the most. Then it keeps taking a few packs back, to see if giving up others would save more.
import random { Rng }
import ./coverage { Coverage }
import ./line { Quantities }
import ./menu { Menu, Offer }
import ./sides { Both, Side }

// The search is limited by counting and not by the clock, and its seed is fixed, so that a study
// always gets the same plan. A unit of effort is about one offer that's looked at.
const seed = 1
const max_rounds = 300
const max_effort = 1_000_000
const effort_per_line = 30
const max_taken_back = 3

// A pass over the lines only makes the cuts that are nearly as good as the last pass's best.
const nearly = 0.85

// `line` is the line's place among the menus. A line's savings are multiplied by its `eagerness`.
data Pick { line: Size, offer: Offer, eagerness: F64 = 1.0 }

type Search { picks: List<Pick>, coverage: Both<Coverage>, effort: Int = 0 }

// Gives quantities for the `free` lines, in that order, which are the ones that `coverage` follows.
// None of them could be cheaper by itself, but there may be a cheaper mix.
pub fn cheap_mix(menus: [Menu], free: [Size], take coverage: Both<Coverage>) -> List<Quantities> {
  var search = Search {
    picks: free.map(line => Pick { line, offer: menus[line].fullest() }),
    coverage,
  }

  var rng = random.new(seed)
  search.trim(menus)
  for _ in 0..max_rounds {
    short =
      Side.all.flat_map(side => search.coverage.at(side).short_packs().map(pack => (side, pack)))
    if short.is_empty() or search.effort > max_effort { break }
    search.effort += short.size

    (best, lowest) = (copy search.picks, search.cost(menus))
    for _ in 0..=rng.below(max_taken_back) {
      (side, pack) = short[rng.below(short.size)]
      search.take_back(menus, side, pack, edit rng)
    }

    search.trim(menus)
    if search.cost(menus) > lowest {
      for at, pick in best { search.choose(menus, at, pick.offer) }
    }

    for edit pick in search.picks { pick.eagerness = 1.0 }
  }

  search.picks.map(pick => menus[pick.line].quantities(pick.offer))
}

fn Search.cost(self, menus: [Menu]) -> Int { @picks.sum(pick => menus[pick.line].cost(pick.offer)) }

fn Search.choose(edit self, menus: [Menu], at: Size, offer: Offer) {
  menu = menus[@picks[at].line]
  @picks[at].offer = offer
  @coverage.first.pack(at, menu.packed(offer, :first))
  @coverage.second.pack(at, menu.packed(offer, :second))
}

// Makes a pack sufficient. The lines that it raises become slower to cut, or the next trim would
// often just undo this.
fn Search.take_back(edit self, menus: [Menu], side: Side, pack: Size, edit rng: Rng) {
  for at in 0..@picks.size {
    (menu, offer) = (menus[@picks[at].line], @picks[at].offer)
    var least = Both { first: menu.packed(offer, :first), second: menu.packed(offer, :second) }
    used = @coverage.at(side).used(at, pack)
    if used <= least.at(side) { continue }
    least.at(side) = used
    @choose(menus, at, menu.at_least(least.first, least.second))
    @picks[at].eagerness = 1.0 - rng.float()
  }
}

// Cuts lines, the best first, until none can be cut. It ends because a menu only ever replaces an
// offer with a cheaper one, or a fuller one that costs the same.
fn Search.trim(edit self, menus: [Menu]) {
  var bar: F64? = none
  loop {
    var highest: F64? = none
    for at in 0..@picks.size {
      (offer, worth) = @best_cut(menus[@picks[at].line], at) else continue
      if bar is some(least) and worth >= least { @choose(menus, at, offer) }
      highest = max(worth, highest else worth)
    }

    bar = nearly * (highest else return)
  }
}

// The other offer that saves the most for each pack that it loses, and how much that is.
fn Search.best_cut(edit self, menu: Menu, at: Size) -> (Offer, F64)? {
  pick = copy @picks[at]
  if pick.offer == menu.at_least(0, 0) { return none }
  (first_cuts, second_cuts) = (@coverage.first.cuts(at), @coverage.second.cuts(at))
  @effort += effort_per_line + first_cuts.size * second_cuts.size

  var best = pick.offer, highest = -1.0
  for first in first_cuts {
    for second in second_cuts {
      offer = menu.at_least(first.least, second.least)
      if offer == pick.offer { continue }

      // The hundredth puts a saving that loses no pack first, without dividing by zero.
      worth = F64(menu.cost(pick.offer) - menu.cost(offer)) / (F64(first.lost + second.lost) + 0.01)
      if worth > highest { (best, highest) = (offer, worth) }
    }
  }

  if best == pick.offer { none } else { (best, highest * pick.eagerness) }
}
