// Which of one hospital's packs are sufficient, kept up to date as the search changes quantities.
import ./replay { Quantity }

// One line. `users` lists the packs by how many they used, and `sufficient` counts those of each
// list that run out of nothing. Packing more than the most that was used counts as just that much.
data Column { counts: List<Quantity>, users: List<List<Size>>, sufficient: List<Int>, packed: Size }

fn column_of(take counts: List<Quantity>) -> Column {
  most = counts.max() else 0
  var users = List.filled(most + 1, List<Size>())
  for pack, used in counts { users[used].push(pack) }
  Column { counts, sufficient: users.map(packs => Int(packs.size)), users, packed: most }
}

// `shortages` is how many lines each pack runs out of. `spare` is how many more packs are
// sufficient than have to be.
pub type Coverage { columns: List<Column>, shortages: List<Int>, spare: Int }

// `counts` has what each of the `packs` used, line by line. At first, every line holds enough.
pub fn Coverage.new(take counts: List<List<Quantity>>, packs: Size, needed: Size) -> Coverage {
  Coverage {
    columns: counts.map(column_of),
    shortages: List.filled(packs, 0),
    spare: packs - needed,
  }
}

pub fn Coverage.used(self, line: Size, pack: Size) -> Quantity { @columns[line].counts[pack] }

pub fn Coverage.short_packs(self) -> List<Size> {
  var packs = List<Size>()
  for pack, lines in @shortages {
    if lines > 0 { packs.push(pack) }
  }

  packs
}

pub fn Coverage.pack(edit self, line: Size, quantity: Size) {
  (was, now) = (@columns[line].packed, min(quantity, @columns[line].users.size - 1))
  change = if now < was { 1 } else { -1 }
  @columns[line].packed = now
  for used in min(was, now) + 1..=max(was, now) {
    for at in 0..@columns[line].users[used].size {
      @add_shortage(@columns[line].users[used][at], change)
    }
  }
}

fn Coverage.add_shortage(edit self, pack: Size, change: Int) {
  was_sufficient = @shortages[pack] == 0
  @shortages[pack] += change
  if not was_sufficient and @shortages[pack] > 0 { return }
  @spare -= change
  for edit column in @columns { column.sufficient[column.counts[pack]] -= change }
}

// If a line held only `least`, then `lost` more packs would run out.
pub data Cut { least: Size, lost: Int }

// For each number of packs that could be lost and spared, the least that the line could hold.
pub fn Coverage.cuts(self, line: Size) -> List<Cut> {
  column = @columns[line]
  var cuts = List<Cut>(), lost = 0
  for least in reverse 0..=column.packed {
    packs = column.sufficient[least]
    if packs > 0 or least == 0 { cuts.push(Cut { least, lost }) }
    lost += packs
    if lost > @spare { break }
  }

  cuts
}
