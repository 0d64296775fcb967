import ./condition { Variable }

const x = Variable { index: 0 }

// A number from 1 to 9, and a pool in which every clue says that it's 5.
fn five_said_often(costs: [u32], ties: [Int?]) -> Puzzle {
  var given = Puzzle {}
  _ = given.add_variable("x", 1, 9, 5)
  for at, cost in costs {
    given.add_clue("five", condition.has_value(x, 5), cost, ties[at])
  }

  given
}

// The clues that are left if every bundle is picked, in this order, and then they're pruned.
fn left_by_pruning(given: Puzzle, order: [Size]) -> List<Size> {
  bundles = bundle.usable_bundles(given.pool, [5])
  var work = Effort.new(0, none)
  prune(given, bundles, [], order, edit work).flat_map(entry => bundles[entry.bundle].members)
}

test "spare clues are dropped dearest first, whichever was picked first" {
  order: [Size; 3] = each([0, 1, 2], [0, 2, 1], [1, 0, 2], [1, 2, 0], [2, 0, 1], [2, 1, 0])
  expect left_by_pruning(five_said_often([2, 1, 3], [none, none, none]), order) == [1]
}

test "a spare tie is as dear as its clues together" {
  order: [Size; 2] = each([0, 1], [1, 0])
  expect left_by_pruning(five_said_often([2, 2, 3], [7, 7, none]), order) == [2]
  expect left_by_pruning(five_said_often([2, 2, 5], [7, 7, none]), order) == [0, 1]
}
