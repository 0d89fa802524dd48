// The warning for a hospital that overrides keep from its target.
import ./forecast { Forecast, lines_stand_for_products, outcome_of, would_be_enough }
import ./plan { plan }
import ./planned_line { PlannedLine }
import ./sides { Side }
import ./study { Study, Target }
import ./targets { is_lost_to_override, is_sufficient }

// A hospital that gets only `percent` of its packs, and the overridden lines that run out there.
pub data Shortfall { target: Target, percent: Int, overridden: List<Text> }

spec fn is_blamed(planned: PlannedLine, side: Side) -> Bool {
  planned.is_overridden and any used in planned.line.demand.at(side).counts {
    used > planned.quantities.packed.at(side)
  }
}

// This goes by the replay, and not by what the search was told.
pub fn shortfall(
  target: Target?,
  replayed: Forecast,
  lines: [PlannedLine],
  side: Side,
) -> Shortfall? {
  claim (result is not none)
    == (target is some(promised)
      and replayed.opened > 0
      and replayed.percent_sufficient() < promised)

  claim if result is some(missed) {
    missed.target == target
      and missed.percent == replayed.percent_sufficient()
      and missed.overridden
        == lines.filter(planned => is_blamed(planned, side)).map(planned => planned.line.title)
  }

  // If an override costs the hospital a pack, the warning has a line to name.
  claim if result is some(missed) {
    every pack in 0..replayed.opened {
      if is_lost_to_override(lines, side, pack) { missed.overridden.size > 0 }
    }
  }

  wanted = try target
  if 100 * replayed.sufficient >= wanted * replayed.opened { return none }

  var overridden = List<Text>()
  for planned in lines {
    packed = planned.quantities.packed.at(side)
    if planned.is_overridden and planned.line.demand.at(side).counts.any(used => used > packed) {
      overridden.push(planned.line.title)
    }
  }

  Shortfall { target: wanted, percent: replayed.percent_sufficient(), overridden }
}

// By the replay that the page shows, a hospital gets its target. Or else each pack that isn't
// enough runs out of something that the planner overrode, and there's a warning that names such a
// line.
pub proof fn target_is_reached_or_owned_up_to(study: Study, lines: [PlannedLine], side: Side) {
  spec packs = study.hospitals.at(side).opened

  require plan(study) returns _ and identical(lines, plan(study))

  claim if study.targets.at(side) is some(target) and outcome_of(study, lines) returns outcome {
    replayed = outcome.hospitals.at(side)
    100 * replayed.sufficient >= target * packs.size
      or ((every at, pack in packs {
        would_be_enough(study, side, lines, pack) or is_lost_to_override(lines, side, at)
      })
        and if shortfall(target, replayed, lines, side) returns warning {
          warning is some(missed) and missed.overridden.size > 0
        })
  }

  prove every at, pack in packs {
    is_sufficient(lines, side, at) == would_be_enough(study, side, lines, pack)
  } by {
    lines_stand_for_products(study, side, lines, at)
  }

  // So the replay counts just the packs that the search was checked by.
  prove if outcome_of(study, lines) returns outcome {
    outcome.hospitals.at(side).sufficient
      == range_list(0, packs.size).count(at => is_sufficient(lines, side, at))
  }

  // No target is above 100, so a hospital that misses one has a pack that isn't enough.
  prove if study.targets.at(side) is some(target) { target * packs.size <= 100 * packs.size }
  prove range_list(0, packs.size).count(at => would_be_enough(study, side, lines, packs[at]))
      == packs.size
    or any at in 0..packs.size { not is_sufficient(lines, side, at) }
}
