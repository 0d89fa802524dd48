test "what's left over is discarded, and what's missing is fetched" {
  expect Use(5, 3) == Use { packed: 5, fetched: 0, used: 3, discarded: 2 }
  expect Use(2, 6) == Use { packed: 2, fetched: 4, used: 6, discarded: 0 }
  expect Use(0, 0) == Use { packed: 0, fetched: 0, used: 0, discarded: 0 }
}

test "spare gauze doesn't make up for missing forceps" {
  expect not ReplayedPack { uses: [Use(10, 1), Use(0, 1)] }.is_sufficient()
  expect ReplayedPack { uses: [Use(10, 1), Use(1, 1)] }.is_sufficient()
}

test "a product that runs out is one trip, however many are fetched" {
  expect ReplayedPack { uses: [Use(1, 5), Use(0, 1), Use(2, 2)] }.trips() == 2
  expect tally(3, [1, 3, 7, 4])
    == Tally { packed: 12, fetched: 5, used: 15, discarded: 2, trips: 2 }
}

expect tally(3, []) == Tally {}
