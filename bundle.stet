// Sorts a pool into bundles, which are what's kept or dropped: a clue with all those tied to it.

import ./puzzle { Clue }

// The members are positions in the pool.
pub data Bundle { members: List<Size>, cost: Int }

// Returns the bundles whose clues are all true of the answer, in the pool's order.
pub fn usable_bundles(pool: [Clue], answer: [Int]) -> List<Bundle> {
  all_bundles(pool).filter(bundle => bundle.holds(pool, answer))
}

fn all_bundles(pool: [Clue]) -> List<Bundle> {
  var bundles = List<Bundle>(), bundle_of_tie = Map<Int, Size>()
  for position, clue in pool {
    if clue.tie is some(tie) and bundle_of_tie.get(tie) is some(earlier) {
      bundles[earlier].members.push(position)
      bundles[earlier].cost += clue.cost
    } else {
      if clue.tie is some(tie) { bundle_of_tie[tie] = bundles.size }
      bundles.push(Bundle { members: [position], cost: clue.cost })
    }
  }

  bundles
}

pub fn Bundle.holds(self, pool: [Clue], values: [Int]) -> Bool {
  @members.all(member => pool[member].condition.holds(values))
}

// Returns the positions in the pool that none of the bundles has.
pub fn left_out(bundles: [Bundle], pool_size: Size) -> List<Size> {
  var is_bundled = List.filled(pool_size, false), positions = List<Size>()
  for bundle in bundles {
    for member in bundle.members { is_bundled[member] = true }
  }

  for position in 0..pool_size {
    if not is_bundled[position] { positions.push(position) }
  }

  positions
}
