// Changes the cheapest plan as the hospitals' targets need. The search only proposes quantities,
// and they're checked here before they go in a plan.
import ./coverage { Coverage }
import ./menu { Menu }
import ./planned_line { PlannedLine, differs_only_for_target }
import ./search { cheap_mix }
import ./sides { Side, both }
import ./study { Study }

// `pack` is a position in the hospital's counts.
fn runs_out(planned: PlannedLine, side: Side, pack: Int) -> Bool {
  planned.line.demand.at(side).counts.get(pack) is some(used)
    and used > planned.quantities.packed.at(side)
}

pub fn is_sufficient(lines: [PlannedLine], side: Side, pack: Int) -> Bool {
  not lines.any(planned => runs_out(planned, side, pack))
}

// Such a pack runs out whatever the other lines hold.
pub fn is_lost_to_override(lines: [PlannedLine], side: Side, pack: Int) -> Bool {
  lines.any(planned => planned.is_overridden and runs_out(planned, side, pack))
}

// The hospital reaches any target that it has, or else it only loses the packs that it must.
pub fn keeps_target(study: Study, lines: [PlannedLine], side: Side) -> Bool {
  spec packs = range_list(0, study.hospitals.at(side).opened.size)
  claim result
    == if study.targets.at(side) is some(wanted) {
      100 * packs.count(pack => is_sufficient(lines, side, pack)) >= wanted * packs.size
        or every pack in 0..packs.size {
          is_sufficient(lines, side, pack) or is_lost_to_override(lines, side, pack)
        }
    } else {
      true
    }

  target = study.targets.at(side) else return true
  opened = study.hospitals.at(side).opened.size
  var sufficient = 0, is_highest = true
  for pack in 0..opened {
    if is_sufficient(lines, side, pack) {
      sufficient += 1
    } else if not is_lost_to_override(lines, side, pack) {
      is_highest = false
    }
  }

  100 * sufficient >= target * opened or is_highest
}

// The lines' menus are slow to make, so they're made when a plan first misses a target, and kept.
// One TargetSearch can serve any plans that have the same lines and rates.
pub type TargetSearch { menus: List<Menu>? = none }

pub fn TargetSearch.new() -> TargetSearch { TargetSearch {} }

// `lines` is the plan with no targets.
pub fn TargetSearch.reach_targets(
  edit self,
  study: Study,
  take lines: List<PlannedLine>,
) -> List<PlannedLine> {
  claim every side: Side { keeps_target(study, result, side) }
  claim result.size == old lines.size
  claim every at, planned in old lines { differs_only_for_target(result[at], planned) }
  claim if every side: Side { keeps_target(study, old lines, side) } {
    identical(result, old lines)
  }

  if Side.all.all(side => keeps_target(study, lines, side)) { return lines }

  menus = @menus.take() else lines.map(planned => Menu(planned.line, study.rates))
  free = List<Size>.filled_by(lines.size, at => at).filter(at => not lines[at].is_overridden)
  proposed = cheap_mix(menus, free, both(side => coverage_for(study, lines, free, side)))
  @menus = menus
  for index, at in free { lines[at].change_for_target(proposed[index]) }
  if not Side.all.all(side => keeps_target(study, lines, side)) {
    panic("the search keeps targets")
  }

  lines
}

// The search sees only the packs that could count toward the target, so it spends nothing on
// others.
fn coverage_for(study: Study, lines: [PlannedLine], free: [Size], side: Side) -> Coverage {
  target = study.targets.at(side) else 0
  opened = if target == 0 { 0 } else { study.hospitals.at(side).opened.size }
  packs = List<Size>
    .filled_by(opened, at => at)
    .filter(pack => not is_lost_to_override(lines, side, pack))
  counts = free.map(at => packs.map(pack => lines[at].line.demand.at(side).counts[pack]))
  Coverage(counts, packs.size, min((target * opened).ceil_div(100), packs.size))
}
