// What the forecast's claims mean, and then the proofs behind them. None of this runs.
part of forecast

// Each of the study's lines is planned once.
spec fn is_plan_for(study: Study, lines: [PlannedLine]) -> Bool {
  study.has_lines(lines.map(planned => planned.line))
}

spec fn ran_short(items: [Item], at: Int) -> Bool {
  any item in items {
    item.demand.counts.get(at) is some(used) and used > item.packed
  }
}

// How many of a product an opened pack used. One that nobody counted is taken as all used.
spec fn used_from(pack: OpenedPack, id: ProductId, product: Product) -> Int {
  pack.used.get(id) else product.packed
}

spec fn was_enough_today(hospital: Hospital, pack: OpenedPack) -> Bool {
  every id, product in hospital.products { used_from(pack, id, product) <= product.packed }
}

// Every product of the hospital's counts, even one that the new pack holds none of.
pub spec fn would_be_enough(
  study: Study,
  side: Side,
  lines: [PlannedLine],
  pack: OpenedPack,
) -> Bool {
  every id, product in study.hospitals.at(side).products {
    any planned in lines {
      planned.line.key.at(side) == id
        and used_from(pack, id, product) <= planned.quantities.packed.at(side)
    }
  }
}

// The forecast replays all of these packs, and finds sufficient just those that were enough.
spec fn Forecast.judges(self, packs: [OpenedPack], is_enough: fn(OpenedPack) -> Bool) -> Bool {
  @opened == packs.size
    and @sufficient == range_list(0, packs.size).count(at => is_enough(packs[at]))
    and every at, pack in packs { ran_short(@items, at) != is_enough(pack) }
}

spec fn has_each_product(items: [Item], hospital: Hospital) -> Bool {
  every id, product in hospital.products {
    any item in items {
      item.name == product.name
        and item.price == product.price
        and item.packed == product.packed
        and item.additions == 0
        and is_demand_of(item.demand, hospital, id)
    }
  }
}

spec fn runs_short_as_today(items: [Item], hospital: Hospital) -> Bool {
  every at, pack in hospital.opened { ran_short(items, at) != was_enough_today(hospital, pack) }
}

spec fn is_replayed(planned: PlannedLine, side: Side) -> Bool {
  planned.line.demand.at(side).product is not none or planned.quantities.packed.at(side) > 0
}

spec fn is_item_for(item: Item, planned: PlannedLine, side: Side) -> Bool {
  item.name == planned.line.title
    and item.price == planned.line.price
    and item.packed == planned.quantities.packed.at(side)
    and item.demand == planned.line.demand.at(side)
}

spec fn has_each_replayed_line(items: [Item], lines: [PlannedLine], side: Side) -> Bool {
  every planned in lines {
    if is_replayed(planned, side) {
      any item in items { is_item_for(item, planned, side) }
    }
  }
}

spec fn has_only_lines(items: [Item], lines: [PlannedLine], side: Side) -> Bool {
  every item in items {
    any planned in lines { is_item_for(item, planned, side) }
  }
}

spec fn runs_short_as_planned(
  items: [Item],
  study: Study,
  side: Side,
  lines: [PlannedLine],
) -> Bool {
  every at, pack in study.hospitals.at(side).opened {
    ran_short(items, at) != would_be_enough(study, side, lines, pack)
  }
}

spec fn costs_as_lines(items: [Item], lines: [PlannedLine], side: Side, rates: Rates) -> Bool {
  items.sum(item => cents_in(item.cost(rates)))
    == lines.sum(planned => cents_at(planned.line, side, planned.quantities, rates))
}

// With no overrides and no targets, the page's yearly cost is the lowest that it could show for
// these lines, unless a hospital were sent an unpaired product of the other's.
pub proof fn no_pack_is_cheaper(study: Study, rival: [PlannedLine]) {
  spec suggested = plan(study)

  require study.overrides.is_empty() and rival.size == suggested.size
  require study.targets.first is none and study.targets.second is none
  require every at, planned in rival {
    identical(planned.line, suggested[at].line) and may_suggest(planned.line, planned.quantities)
  }

  claim if outcome_of(study, suggested) returns ours and outcome_of(study, rival) returns theirs {
    cents_in(ours.hospitals.first.cost) + cents_in(ours.hospitals.second.cost)
      <= cents_in(theirs.hospitals.first.cost) + cents_in(theirs.hospitals.second.cost)
  }

  // The rival has the same lines, so its total is a sum over them too.
  prove identical(rival.map(planned => planned.line), suggested.map(planned => planned.line))

  // Each line is the cheapest by itself, and a pack costs the sum of its lines.
  prove every planned in suggested { is_cheapest(planned.line, planned.quantities, study.rates) }
  cheaper_lines_make_a_cheaper_pack(suggested, rival, study.rates)
}

proof fn item_costs_as_its_line(planned: PlannedLine, side: Side, rates: Rates) {
  spec demand = planned.line.demand.at(side)
  claim if item_planned(planned, side, rates) is some(item) {
    cents_in(item.cost(rates)) == cents_at(planned.line, side, planned.quantities, rates)
  } else if demand.counts.all(used => used == 0) {
    cents_at(planned.line, side, planned.quantities, rates) == 0
  }
}

proof fn items_stand_for_products(study: Study, side: Side, lines: [PlannedLine], items: [Item]) {
  spec packs = study.hospitals.at(side).opened

  require has_each_replayed_line(items, lines, side) and has_only_lines(items, lines, side)

  claim if is_plan_for(study, lines) { runs_short_as_planned(items, study, side, lines) }

  if not is_plan_for(study, lines) { return }

  // The items stand for the lines, and the lines stand for the hospital's products.
  prove every at in 0..packs.size { ran_short(items, at) == a_line_ran_short(lines, side, at) }
  prove every at, pack in packs {
    a_line_ran_short(lines, side, at) != would_be_enough(study, side, lines, pack)
  } by {
    lines_stand_for_products(study, side, lines, at)
  }
}

spec fn a_line_ran_short(lines: [PlannedLine], side: Side, at: Int) -> Bool {
  any planned in lines {
    planned.line.demand.at(side).counts.get(at) is some(used)
      and used > planned.quantities.packed.at(side)
  }
}

internal proof fn lines_stand_for_products(
  study: Study,
  side: Side,
  lines: [PlannedLine],
  at: Int,
) {
  spec hospital = study.hospitals.at(side)

  require is_plan_for(study, lines) and 0 <= at < hospital.opened.size

  claim if a_line_ran_short(lines, side, at) {
    not would_be_enough(study, side, lines, hospital.opened[at])
  }

  claim if not a_line_ran_short(lines, side, at) {
    would_be_enough(study, side, lines, hospital.opened[at])
  }

  prove every planned in lines {
    is_demand_of(planned.line.demand.at(side), hospital, planned.line.key.at(side))
  }
}

proof fn cheaper_lines_make_a_cheaper_pack(
  ours: [PlannedLine],
  theirs: [PlannedLine],
  rates: Rates,
) {
  require ours.size == theirs.size
  require every at in 0..ours.size {
    yearly_cost(ours[at].line, ours[at].quantities, rates)
      <= yearly_cost(theirs[at].line, theirs[at].quantities, rates)
  }

  claim ours.sum(planned => yearly_cost(planned.line, planned.quantities, rates).units)
    <= theirs.sum(planned => yearly_cost(planned.line, planned.quantities, rates).units)

  if ours.size > 0 {
    cheaper_lines_make_a_cheaper_pack(ours[1..], theirs[1..], rates)
  }
}
