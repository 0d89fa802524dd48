// What happens to the supplies in an opened pack, had it been filled with some other quantity.

// No line of a dressing pack comes near this, so a larger number is taken to be a typing mistake.
pub const max_quantity = 99

pub type Quantity = Int where 0 <= it <= max_quantity, "Enter a whole number from 0 to 99."

// One product in one opened pack.
pub type Use {
  pub readonly packed: Quantity,
  pub readonly fetched: Quantity,
  pub readonly used: Quantity,
  pub readonly discarded: Quantity,
}
  claim @packed + @fetched == @used + @discarded
  // Nobody walks to the shelf for something that they then throw away.
  claim @fetched == 0 or @discarded == 0

pub fn Use.new(packed: Quantity, used: Quantity) -> Use {
  claim result.packed == packed and result.used == used

  Use { packed, used, fetched: max(used - packed, 0), discarded: max(packed - used, 0) }
}

// Every product in one opened pack.
pub data ReplayedPack { uses: List<Use> }

pub fn ReplayedPack.is_sufficient(self) -> Bool {
  claim result == every use in @uses { use.fetched == 0 }

  // However much else was left over, a pack that ran out of anything wasn't enough.
  claim result == not any use in @uses { use.used > use.packed }

  @trips() == 0
}

// Staff find out what's missing as they go, so each product that runs out is a trip of its own.
pub fn ReplayedPack.trips(self) -> Size { @uses.count(use => use.fetched > 0) }

// One product, added up over many opened packs.
pub type Tally {
  pub readonly packed: Int = 0,
  pub readonly fetched: Int = 0,
  pub readonly used: Int = 0,
  pub readonly discarded: Int = 0,
  pub readonly trips: Int = 0,
}
  claim @packed + @fetched == @used + @discarded
  claim 0 <= @trips <= @fetched and 0 <= @discarded <= @packed and @used >= 0

// Replays each count of what was used against a pack that holds `packed`.
pub fn tally(packed: Quantity, counts: [Quantity]) -> Tally {
  claim result.packed == packed * counts.size
  claim result.used == counts.sum(used => Int(used))
  claim result.fetched == counts.sum(used => max(used - packed, 0))
  claim result.discarded == counts.sum(used => max(packed - used, 0))
  claim result.trips == counts.count(used => used > packed)
  claim result.used <= max_quantity * counts.size

  var total = Tally {}
  for used in counts { total = total.with_use(Use(packed, used)) }
  total
}

fn Tally.with_use(self, use: Use) -> Tally {
  Tally {
    packed: @packed + use.packed,
    fetched: @fetched + use.fetched,
    used: @used + use.used,
    discarded: @discarded + use.discarded,
    trips: @trips + if use.fetched > 0 { 1 } else { 0 },
  }
}
