// The lemmas behind the forecast's claims.
part of forecast

proof fn item_costs_as_its_line(planned: PlannedLine, side: Side, rates: Rates) {
  spec demand = planned.line.demand.at(side)
  claim if item_planned(planned, side, rates) is some(item) {
    cents_in(item.cost(rates)) == cents_at(planned.line, side, planned.quantities, rates)
  } else if demand.counts.all(used => used == 0) {
    cents_at(planned.line, side, planned.quantities, rates) == 0
  }
}

spec fn a_line_ran_short(lines: [PlannedLine], side: Side, at: Int) -> Bool {
  any planned in lines {
    planned.line.demand.at(side).counts.get(at) is some(used)
      and used > planned.quantities.packed.at(side)
  }
}

internal proof fn lines_stand_for_products(
  study: Study,
  side: Side,
  lines: [PlannedLine],
  at: Int,
) {
  spec hospital = study.hospitals.at(side)

  require study.has_lines(lines.map(planned => planned.line)) and 0 <= at < hospital.opened.size

  claim if a_line_ran_short(lines, side, at) {
    not would_be_enough(study, side, lines, hospital.opened[at])
  }

  claim if not a_line_ran_short(lines, side, at) {
    would_be_enough(study, side, lines, hospital.opened[at])
  }

  prove every planned in lines {
    is_demand_of(planned.line.demand.at(side), hospital, planned.line.key.at(side))
  }
}

proof fn cheaper_lines_make_a_cheaper_pack(
  ours: [PlannedLine],
  theirs: [PlannedLine],
  rates: Rates,
) {
  require ours.size == theirs.size
  require every at in 0..ours.size {
    yearly_cost(ours[at].line, ours[at].quantities, rates)
      <= yearly_cost(theirs[at].line, theirs[at].quantities, rates)
  }

  claim ours.sum(planned => yearly_cost(planned.line, planned.quantities, rates).units)
    <= theirs.sum(planned => yearly_cost(planned.line, planned.quantities, rates).units)

  if ours.size > 0 {
    cheaper_lines_make_a_cheaper_pack(ours[1..], theirs[1..], rates)
  }
}
