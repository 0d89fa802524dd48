// One line of the new pack, with the quantities that will be packed.
import ./costs { Rates }
import ./line { Line, Quantities }
import ./sides { Side }
import ./suggest { is_cheapest, may_suggest, suggest }

// `cheapest` is what the line would get with no override and no targets.
pub type PlannedLine {
  pub readonly line: Line,
  pub readonly cheapest: Quantities,
  pub readonly quantities: Quantities,
  pub readonly is_overridden: Bool,
}
  claim @line.keeps_essentials(@quantities)
  // Only an override sends a hospital an unpaired product of the other's.
  claim may_suggest(@line, @cheapest) and (@is_overridden or may_suggest(@line, @quantities))

// A product can be made essential after its line was overridden, and then the requirement wins.
pub fn PlannedLine.new(take line: Line, override: Quantities?, rates: Rates) -> PlannedLine {
  claim identical(result.line, line)
  claim result.cheapest == suggest(line, rates) and result.is_overridden == (override is not none)
  claim if override is none { result.quantities == suggest(line, rates) }
  claim if override is none { is_cheapest(result.line, result.quantities, rates) }
  claim if override is some(wanted) and line.keeps_essentials(wanted) {
    result.quantities == wanted
  }

  // An override that's too low is raised just as far as it must be, and never dropped.
  claim if override is some(wanted) {
    every side: Side {
      result.quantities.packed.at(side) == max(wanted.packed.at(side), line.required(side))
    }
  }

  cheapest = suggest(line, rates)
  quantities = line.raise_to_required(override else cheapest)
  PlannedLine { line, cheapest, quantities, is_overridden: override is not none }
}

// The search isn't proved, so what it proposes is checked.
pub fn PlannedLine.change_for_target(edit self, quantities: Quantities) {
  require not @is_overridden and @line.keeps_essentials(quantities)
  require Side.all.all(side => @line.is_stocked_at(side) or quantities.packed.at(side) == 0)

  @quantities = quantities
}

pub fn PlannedLine.without_targets(self) -> Quantities {
  if @is_overridden { @quantities } else { @cheapest }
}

pub fn PlannedLine.undo_change_for_target(edit self) { @quantities = @without_targets() }

pub fn PlannedLine.end_override(edit self) {
  @is_overridden = false
  @quantities = @cheapest
}

pub spec fn differs_only_for_target(now: PlannedLine, was: PlannedLine) -> Bool {
  identical(now.line, was.line)
    and now.is_overridden == was.is_overridden
    and now.cheapest == was.cheapest
    and (if was.is_overridden { now.quantities == was.quantities })
}
