import ./condition { Variable }

fn says(value: Int, cost: u32, tie: Int?) -> Clue {
  Clue { text: "", condition: condition.has_value(Variable { index: 0 }, value), cost, tie }
}

test "tied clues share a bundle, wherever they are in the pool" {
  pool = [says(1, 2, 7), says(1, 1, none), says(1, 3, 7), says(1, 4, none), says(1, 5, 1)]
  expect usable_bundles(pool, [1]) == [
    Bundle { members: [0, 2], cost: 5 },
    Bundle { members: [1], cost: 1 },
    Bundle { members: [3], cost: 4 },
    Bundle { members: [4], cost: 5 },
  ]
}

test "a false clue takes its whole tie with it" {
  pool = [says(1, 1, 7), says(1, 1, none), says(2, 1, 7), says(2, 1, none)]
  bundles = usable_bundles(pool, [1])
  expect bundles == [Bundle { members: [1], cost: 1 }]
  expect left_out(bundles, pool.size) == [0, 2, 3]
}
