type Few = Int where 0 <= it <= 3
type Slot = Int where 0 <= it <= 1

fn cuts_of(coverage: Coverage, line: Size) -> List<(Size, Int)> {
  coverage.cuts(line).map(cut => (cut.least, cut.lost))
}

test "a line can be cut as far as the spare packs allow, and a pack is only lost once" {
  var coverage = Coverage([[1, 1, 4, 6], [0, 0, 0, 1]], 4, 2)
  expect cuts_of(coverage, 0) == [(6, 0), (4, 1), (1, 2)]
  coverage.pack(1, 0)
  expect cuts_of(coverage, 0) == [(4, 0), (1, 1)] and coverage.short_packs() == [3]
  coverage.pack(0, 1)
  expect cuts_of(coverage, 0) == [(1, 0)] and coverage.short_packs() == [2, 3]
}

test "with no packs to cover, a line could hold none" {
  expect cuts_of(Coverage([[]], 0, 0), 0) == [(0, 0)]
}

test "after any changes, it agrees with counting afresh" (
  packs: List<(Few, Few)>,
  changes: List<(Slot, Few)>,
) {
  counts: List<List<Quantity>> = [packs.map(pack => pack.0), packs.map(pack => pack.1)]
  var coverage = Coverage(counts, packs.size, 0), packed = [3, 3]
  for (line, quantity) in changes {
    coverage.pack(line, quantity)
    packed[line] = quantity
    sufficient = packs.filter(pack => pack.0 <= packed[0] and pack.1 <= packed[1])
    expect coverage.spare == sufficient.size
    expect coverage.short_packs().size == packs.size - sufficient.size
    for cut in coverage.cuts(0) {
      expect cut.lost == sufficient.count(pack => pack.0 > cut.least)
    }
  }
}
