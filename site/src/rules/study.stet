// All that the planner has entered and decided. Everything else on the page is worked out from it.
import json { Json }
import ./costs { Rates }
import ./hospital { Hospital, ProductId, is_same_name }
import ./line { Demand, Line, LineKey, Quantities }
import ./pairs { Pair, Pairs }
import ./replay { Quantity }
import ./sides { Both, Side, both }

part study/edits, study/dropped_overrides, study/lines

// The percentage of a hospital's counted packs that has to be sufficient.
pub type Target = Int where 0 <= it <= 100

pub data Study {
  hospitals: Both<Hospital>,
  pairs: Pairs = Pairs(),
  overrides: Map<LineKey, Quantities> = Map(),
  rates: Rates = Rates {},
  targets: Both<Target?> = Both { first: none, second: none },
}

Study is Json

pub fn Study.blank() -> Study {
  Study {
    hospitals: Both {
      first: Hospital("Hospital A", 10_000),
      second: Hospital("Hospital B", 10_000),
    },
  }
}

pub fn Study.has_product(self, side: Side, id: ProductId) -> Bool {
  @hospitals.at(side).products.has(id)
}
