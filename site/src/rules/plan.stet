// The quantities that will be packed: each line's cheapest, unless it's overridden or a target
// needs others.
import ./planned_line { PlannedLine, differs_only_for_target }
import ./sides { Side }
import ./study { Study }
import ./suggest { is_cheapest }
import ./targets { TargetSearch, keeps_target }

pub fn plan(study: Study) -> List<PlannedLine> {
  // Whatever has been paired or overridden, each hospital gets all that it requires of a product.
  claim every side: Side {
    every id, product in study.hospitals.at(side).products {
      result.any(planned => {
        planned.line.key.at(side) == id and planned.quantities.packed.at(side) >= product.required
      })
    }
  }

  // A pair is one item, so each of its requirements binds the other hospital too.
  claim every pair in study.pairs.all {
    if study.hospitals.first.products.get(pair.products.first) is some(first)
        and study.hospitals.second.products.get(pair.products.second) is some(second) {
      result.any(planned => {
        planned.line.key.first == pair.products.first
          and planned.line.key.second == pair.products.second
          and min(planned.quantities.packed.first, planned.quantities.packed.second)
            >= max(first.required, second.required)
      })
    }
  }

  // Each of the study's lines is planned once, and a target never changes an overridden one.
  spec plain = plan_without_targets(study)
  claim study.has_lines(result.map(planned => planned.line))
  claim result.size == plain.size
  claim every at, planned in plain { differs_only_for_target(result[at], planned) }

  // The marks and the targets' cost are measured against the plan that there'd be with no targets.
  claim every at, planned in plain { result[at].without_targets() == planned.quantities }

  claim every side: Side { keeps_target(study, result, side) }

  // The cheapest plan stands if it can, as it always can with no targets.
  claim if every side: Side { keeps_target(study, plain, side) } { identical(result, plain) }

  TargetSearch().reach_targets(study, plan_without_targets(study))
}

pub fn plan_without_targets(study: Study) -> List<PlannedLine> {
  // Each of the study's lines is planned once, with its own override and the study's rates.
  claim study.has_lines(result.map(planned => planned.line))
  claim result.size == study.lines().size
  claim every at, line in study.lines() {
    identical(result[at], PlannedLine(line, study.overrides.get(line.key), study.rates))
  }

  claim every planned in result {
    planned.is_overridden or planned.quantities == planned.cheapest
  }

  // A pair's line has both of its requirements, for whatever quantities it's given later.
  claim every pair in study.pairs.all {
    if study.hospitals.first.products.get(pair.products.first) is some(first)
        and study.hospitals.second.products.get(pair.products.second) is some(second) {
      result.any(planned => {
        planned.line.key.first == pair.products.first
          and planned.line.key.second == pair.products.second
          and min(planned.line.required(:first), planned.line.required(:second))
            >= max(first.required, second.required)
      })
    }
  }

  // A line that isn't overridden is as cheap as it can be.
  claim every planned in result {
    if not study.overrides.has(planned.line.key) {
      is_cheapest(planned.line, planned.quantities, study.rates)
    }
  }

  study.lines().map(line => PlannedLine(line, study.overrides.get(line.key), study.rates))
}
