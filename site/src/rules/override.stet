// Changing one of a line's three numbers by hand.
import ./line { Line, LineKey, Quantities }
import ./plan { PlannedLine }
import ./replay { max_quantity }
import ./sides { Both, Side }
import ./study { Study }

pub type Part = core | addition(Side)
pub type Refusal = below_required | out_of_range

pub fn amount_in(quantities: Quantities, part: Part) -> Int {
  claim if part == :core { result == quantities.core }
  claim if part is :addition(side) { quantities.core + result == quantities.packed.at(side) }

  match part {
    :core => quantities.core
    :addition(side) => quantities.added(side)
  }
}

spec fn packed_after(quantities: Quantities, part: Part, amount: Int, side: Side) -> Int {
  is_affected = part == :core or part == :addition(side)
  quantities.packed.at(side) + if is_affected { amount - amount_in(quantities, part) } else { 0 }
}

pub fn adjust(line: Line, quantities: Quantities, part: Part, amount: Int) -> Quantities
    fails Refusal {
  claim succeeds
    == (amount >= 0 and every side: Side {
      line.required(side) <= packed_after(quantities, part, amount, side) <= max_quantity
    })

  claim if succeeds { line.keeps_essentials(result) }
  claim if succeeds {
    every other: Part {
      amount_in(result, other) == if other == part { amount } else { amount_in(quantities, other) }
    }
  }

  if not (0 <= amount <= max_quantity) { fail Refusal.out_of_range }
  core = if part == :core { amount } else { quantities.core }
  first = core + if part == :addition(:first) { amount } else { quantities.added(:first) }
  second = core + if part == :addition(:second) { amount } else { quantities.added(:second) }
  if max(first, second) > max_quantity { fail Refusal.out_of_range }

  adjusted = Quantities { core, packed: Both { first, second } }
  if not line.keeps_essentials(adjusted) { fail Refusal.below_required }
  adjusted
}

// A line that's brought back to its suggestion follows the suggestion again.
pub fn set_quantities(edit study: Study, planned: PlannedLine, quantities: Quantities) {
  claim (study.overrides.get(planned.line.key) else planned.cheapest) == quantities
  claim every key: LineKey {
    key == planned.line.key or study.overrides.get(key) == (old study.overrides).get(key)
  }

  // An override can't get its way by changing what's required.
  claim identical(study, Study { ..old study, overrides: study.overrides })

  if quantities == planned.cheapest {
    study.overrides.retain((key, _) => key != planned.line.key)
  } else {
    study.overrides[planned.line.key] = quantities
  }
}
