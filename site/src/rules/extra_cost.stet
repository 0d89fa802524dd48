// Prices a change to a plan, such as the one that the targets or an override make.
import ./costs { Dollars, Rates, yearly_cost }
import ./line { Quantities }
import ./planned_line { PlannedLine }

// How much more these lines cost in a year than they would with the other quantities.
pub fn cost_above(lines: [PlannedLine], others: [Quantities], rates: Rates) -> Dollars {
  var extra: Dollars = 0
  for at, planned in lines {
    if planned.quantities == others[at] { continue }
    extra += yearly_cost(planned.line, planned.quantities, rates)
      - yearly_cost(planned.line, others[at], rates)
  }

  extra
}

// What the targets add to the yearly cost, against the same study and overrides with none.
pub fn targets_add(lines: [PlannedLine], rates: Rates) -> Dollars {
  claim result.units == lines.sum(planned => {
    yearly_cost(planned.line, planned.quantities, rates).units
      - yearly_cost(planned.line, planned.without_targets(), rates).units
  })

  cost_above(lines, lines.map(planned => planned.without_targets()), rates)
}
