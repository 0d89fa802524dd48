// Changing one of a line's three numbers by hand.
import ./costs { Dollars }
import ./extra_cost { cost_above }
import ./line { Line, LineKey, Quantities }
import ./planned_line { PlannedLine }
import ./replay { max_quantity }
import ./sides { Both, Side }
import ./study { Study }
import ./targets { TargetSearch }

pub type Part = core | addition(Side)
pub type Refusal = below_required | out_of_range

pub fn amount_in(quantities: Quantities, part: Part) -> Int {
  claim if part == :core { result == quantities.core }
  claim if part is :addition(side) { quantities.core + result == quantities.packed.at(side) }

  match part {
    :core => quantities.core
    :addition(side) => quantities.added(side)
  }
}

spec fn packed_after(quantities: Quantities, part: Part, amount: Int, side: Side) -> Int {
  is_affected = part == :core or part == :addition(side)
  quantities.packed.at(side) + if is_affected { amount - amount_in(quantities, part) } else { 0 }
}

pub fn adjust(line: Line, quantities: Quantities, part: Part, amount: Int) -> Quantities
    fails Refusal {
  claim succeeds
    == (amount >= 0 and every side: Side {
      line.required(side) <= packed_after(quantities, part, amount, side) <= max_quantity
    })

  claim if succeeds { line.keeps_essentials(result) }
  claim if succeeds {
    every other: Part {
      amount_in(result, other) == if other == part { amount } else { amount_in(quantities, other) }
    }
  }

  if not (0 <= amount <= max_quantity) { fail Refusal.out_of_range }
  core = if part == :core { amount } else { quantities.core }
  first = core + if part == :addition(:first) { amount } else { quantities.added(:first) }
  second = core + if part == :addition(:second) { amount } else { quantities.added(:second) }
  if max(first, second) > max_quantity { fail Refusal.out_of_range }

  adjusted = Quantities { core, packed: Both { first, second } }
  if not line.keeps_essentials(adjusted) { fail Refusal.below_required }
  adjusted
}

// What a line would get if its override alone ended, and what the override adds to the whole pack's
// yearly cost. Other lines may be making up for it, so the two go together.
pub data Suggestion { quantities: Quantities, override_adds: Dollars }

// `lines` is the study's plan.
pub fn suggestions(study: Study, lines: [PlannedLine]) -> List<Suggestion> {
  var search = TargetSearch()
  List.filled_by(lines.size, at => {
    if not lines[at].is_overridden {
      return Suggestion { quantities: lines[at].quantities, override_adds: 0 }
    }

    // Plan again as if there had never been this override.
    var freed = lines.list()
    for edit planned in freed { planned.undo_change_for_target() }
    freed[at].end_override()
    others = search.reach_targets(study, freed).map(planned => planned.quantities)
    Suggestion { quantities: others[at], override_adds: cost_above(lines, others, study.rates) }
  })
}

// A line that's brought back to its suggestion follows the suggestion again.
pub fn set_quantities(
  edit study: Study,
  key: LineKey,
  suggested: Quantities,
  quantities: Quantities,
) {
  claim (study.overrides.get(key) else suggested) == quantities
  claim every other: LineKey {
    other == key or study.overrides.get(other) == (old study.overrides).get(other)
  }

  // An override can't get its way by changing what's required.
  claim identical(study, Study { ..old study, overrides: study.overrides })

  if quantities == suggested {
    study.overrides.retain((other, _) => other != key)
  } else {
    study.overrides[key] = quantities
  }
}
