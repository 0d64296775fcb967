// Sorts a pool into bundles, which are what's chosen or dropped: a clue with all those tied to it.
//
// The searches name a bundle by its position, and use these words for sets of them.
// - The *required* bundles are those that a search may not drop. The *pinned* ones are the caller's
//   required ones and the favorites, which choosing.stet passes to the searches as required.
// - The *picked* bundles are those that a search has added, and don't include the required ones.
// - The *taken* bundles are the required and the picked ones together.
// - A *combination* says of each bundle whether it's taken. A *choice* says of each clue in the
//   pool whether it's chosen.

import ./puzzle {
  Clue, Puzzle, are_tied, cost_at, is_favorite_at, is_marked, is_required_at, is_true_at, is_usable,
}

// The members are positions in the pool.
pub data Bundle { members: List<Size>, cost: Int }

// Returns the bundles whose clues are all true of the answer, in the pool's order.
pub fn usable_bundles(pool: [Clue], answer: [Int]) -> List<Bundle> {
  claim every bundle in result {
    bundle.is_whole_tie(pool, pool.size) and bundle.is_true(pool, answer)
  }

  claim every bundle in result { bundle.costs_its_clues(pool) }
  claim are_disjoint(result)
  claim every position in 0..pool.size {
    is_usable(pool, position, answer) == is_bundled(position, result)
  }

  var bundles = all_bundles(pool)
  bundles.retain(bundle => bundle.holds(pool, answer))
  bundles
}

fn all_bundles(pool: [Clue]) -> List<Bundle> {
  claim every bundle in result { bundle.is_whole_tie(pool, pool.size) }
  claim every bundle in result { bundle.costs_its_clues(pool) }
  claim every position in 0..pool.size { is_bundled(position, result) }
  claim are_disjoint(result)

  var bundles = List<Bundle>(), bundle_of_tie = Map<Int, Size>()
  for position, clue in pool {
    invariant every bundle in bundles { bundle.is_whole_tie(pool, position) }
    invariant every bundle in bundles { bundle.costs_its_clues(pool) }
    invariant are_disjoint(bundles)
    invariant every seen in 0..position { is_bundled(seen, bundles) }
    invariant every seen in 0..position {
      if pool[seen].tie is some(tie) { bundle_of_tie.has(tie) }
    }

    invariant every tie: Int {
      if bundle_of_tie.get(tie) is some(home) {
        home < bundles.size
          and bundles[home].members.first() is some(leader)
          and leader < position
          and pool[leader].tie == tie
      }
    }

    invariant every at, bundle in bundles {
      every member in bundle.members {
        if pool[member].tie is some(tie) { bundle_of_tie.get(tie) is some(home) and home == at }
      }
    }

    if clue.tie is some(tie) and bundle_of_tie.get(tie) is some(earlier) {
      bundles[earlier].members.push(position)
      bundles[earlier].cost += clue.cost
    } else {
      if clue.tie is some(tie) { bundle_of_tie[tie] = bundles.size }
      bundles.push(Bundle { members: [position], cost: clue.cost })
    }
  }

  bundles
}

pub fn Bundle.holds(self, pool: [Clue], values: [Int]) -> Bool {
  claim result == @is_true(pool, values)

  @members.all(member => pool[member].condition.holds(values))
}

fn Bundle.has_required_clue(self, pool: [Clue]) -> Bool {
  claim result == @is_required(pool)

  @members.any(member => pool[member].is_required)
}

fn Bundle.has_favorite(self, pool: [Clue]) -> Bool {
  claim result == @is_favorite(pool)

  @members.any(member => pool[member].is_favorite)
}

// Returns the positions of the bundles that have a required clue.
pub fn required(bundles: [Bundle], pool: [Clue]) -> List<Size> {
  claim every at: Size {
    result.has(at) == (at < bundles.size and bundles[at].is_required(pool))
  }

  var positions = List<Size>()
  for at, bundle in bundles {
    if bundle.has_required_clue(pool) { positions.push(at) }
  }

  positions
}

// Returns the positions of the bundles that have a favorite, and no required clue.
pub fn favorites(bundles: [Bundle], pool: [Clue]) -> List<Size> {
  claim every at: Size {
    result.has(at)
      == (at < bundles.size and bundles[at].is_favorite(pool) and not bundles[at].is_required(pool))
  }

  var positions = List<Size>()
  for at, bundle in bundles {
    if bundle.has_favorite(pool) and not bundle.has_required_clue(pool) { positions.push(at) }
  }

  positions
}

// For each clue in the pool, the position of the bundle that has it.
pub fn homes(bundles: [Bundle], pool_size: Size) -> List<Size?> {
  claim result.size == pool_size
  claim every position, home in result {
    if home is some(at) {
      at < bundles.size and bundles[at].has(position)
    } else {
      not is_bundled(position, bundles)
    }
  }

  var found: List<Size?> = List.filled(pool_size, none)
  for at, bundle in bundles {
    for done, member in bundle.members {
      invariant every position, home in found {
        if home is some(k) {
          k < bundles.size and bundles[k].has(position)
        } else {
          not is_bundled(position, bundles[..at])
            and every earlier in bundle.members[..done] { earlier != position }
        }
      }

      found[member] = at
    }
  }

  found
}

// For each bundle, whether it's at one of these positions.
pub fn marks_at(positions: [Size], bundle_count: Size) -> List<Bool> {
  claim result == marks_of(positions, bundle_count)

  var marks = List.filled(bundle_count, false)
  for position in positions { marks[position] = true }
  marks
}

// The positions of the bundles that are marked.
pub fn positions_where(marks: [Bool]) -> List<Size> {
  claim every at: Size { result.has(at) == is_marked(marks, at) }
  claim marks_of(result, marks.size) == marks

  var positions = List<Size>()
  for at in 0..marks.size {
    if marks[at] { positions.push(at) }
  }

  positions
}

// Returns the positions in the pool that none of the bundles has.
pub fn left_out(bundles: [Bundle], pool_size: Size) -> List<Size> {
  claim every position: Size {
    result.has(position) == (position < pool_size and not is_bundled(position, bundles))
  }

  claim every at in 1..result.size { result[at - 1] < result[at] }

  var is_member = List.filled(pool_size, false), positions = List<Size>()
  for at, bundle in bundles {
    for done, member in bundle.members {
      invariant every p in 0..pool_size {
        is_member[p]
          == (is_bundled(p, bundles[..at])
            or any earlier in bundle.members[..done] { earlier == p })
      }

      is_member[member] = true
    }
  }

  for position in 0..pool_size {
    if not is_member[position] { positions.push(position) }
  }

  positions
}

pub spec fn Bundle.is_true(self, pool: [Clue], values: [Int]) -> Bool {
  every member in @members { is_true_at(pool, member, values) }
}

pub spec fn Bundle.is_required(self, pool: [Clue]) -> Bool {
  any member in @members { is_required_at(pool, member) }
}

pub spec fn Bundle.is_favorite(self, pool: [Clue]) -> Bool {
  any member in @members { is_favorite_at(pool, member) }
}

// Of the pool's first `count` clues, it has just those that are tied to any one of its members.
pub spec fn Bundle.is_whole_tie(self, pool: [Clue], count: Int) -> Bool {
  every member in @members {
    member < count and every other in 0..count { are_tied(pool, member, other) == @has(other) }
  }
}

// Its cost counts each of its clues once.
pub spec fn Bundle.costs_its_clues(self, pool: [Clue]) -> Bool {
  @cost == @members.sum(member => cost_at(pool, member)) and @members.all_distinct(member => member)
}

pub spec fn Bundle.has(self, position: Int) -> Bool {
  any member in @members { member == position }
}

pub spec fn is_bundled(position: Int, bundles: [Bundle]) -> Bool {
  any bundle in bundles { bundle.has(position) }
}

// No clue is in two of them.
pub spec fn are_disjoint(bundles: [Bundle]) -> Bool {
  every at, bundle in bundles {
    every earlier in 0..at {
      every member in bundle.members { not bundles[earlier].has(member) }
    }
  }
}

// Their clues are all in a pool of this size, and none is in two of them.
pub spec fn divide(bundles: [Bundle], pool_size: Int) -> Bool {
  are_disjoint(bundles) and every bundle in bundles {
    every member in bundle.members { member < pool_size }
  }
}

// A list in code has room for 2^48 items, but one that a lemma is given has no limit. Lemmas
// require this, which code always meets, so that each bundle's position is known to be a Size.
// Without it they need a long search, which an importer's claim may fail to repeat.
pub spec fn fit_in_a_list(bundles: [Bundle]) -> Bool { bundles.size <= 1 << 48 }

pub spec fn are_positions(taken: [Int], bundles: [Bundle]) -> Bool {
  every position in taken { 0 <= position < bundles.size }
}

pub spec fn marks_of(positions: [Int], count: Int) -> [Bool] {
  range_list(0, count).map(at => positions.has(at))
}

// The choice has just the clues of the bundles that are taken.
pub spec fn stand_for(bundles: [Bundle], is_taken: [Bool], choice: [Bool]) -> Bool {
  (every at, bundle in bundles {
    every member in bundle.members { is_marked(choice, member) == is_marked(is_taken, at) }
  })
    and every position, is_chosen in choice {
      if is_chosen { is_bundled(position, bundles) }
    }
}

pub proof fn required_stand_for_least_choice(given: Puzzle, bundles: [Bundle], positions: [Size]) {
  require every tie in bundles { tie.is_whole_tie(given.pool, given.pool.size) }
  require every position in 0..given.pool.size {
    if is_required_at(given.pool, position) { is_bundled(position, bundles) }
  }

  require every at: Size {
    positions.has(at) == (at < bundles.size and bundles[at].is_required(given.pool))
  }

  require fit_in_a_list(bundles)
  claim stand_for(bundles, marks_of(positions, bundles.size), given.least_choice())

  // Both sides come down to whether the bundle has a required clue.
  prove every tie in bundles {
    every member in tie.members {
      is_marked(given.least_choice(), member) == tie.is_required(given.pool)
    }
  }

  // This is the other side.
  prove every at: Size {
    if at < bundles.size {
      is_marked(marks_of(positions, bundles.size), at) == positions.has(at)
    }
  }
}
