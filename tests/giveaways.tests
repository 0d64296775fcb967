// How few and cheap the clues are under a cap on a kind, as a caller sees it.

import random

import clues { Clue, Puzzle }
import clues/condition { has_value, negation, within }
import clues/span

import ./helpers/outcomes { outcome_for, positions, selection_for }

// That's about two seconds' worth in a built program.
const max_steps = 20_000_000

// Adds a number from 1 to `high`, with a clue that gives it away, perhaps two that bound it, and
// perhaps one against each wrong value.
fn add_number(
  edit given: Puzzle,
  high: Int,
  answer: Int,
  bound_cost: u32? = 5,
  has_weak_clues: Bool = true,
) {
  x = given.add_variable("", 1, high, answer)
  given.add_clue("", has_value(x, answer), kinds: ["giveaway"])
  if bound_cost is some(cost) {
    given.add_clue("", within(x, span.at_most(answer)), cost)
    given.add_clue("", within(x, span.at_least(answer)), cost)
  }

  for wrong in 1..=high {
    if has_weak_clues and wrong != answer {
      given.add_clue("", negation(has_value(x, wrong)), kinds: ["weak"])
    }
  }
}

test "a banned giveaway is replaced by two bounds, and not by a clue for each wrong value" {
  var given = Puzzle {}
  (high, answer) = each((1000, 370), (5000, 1850))
  add_number(edit given, high, answer)
  given.add_cap(:of_kind("giveaway"), 0)
  selection = selection_for(given, each(0..6), max_steps)
  expect positions(selection) == [1, 2] and selection.cost == 10 and selection.set_aside == []
}

test "five numbers that share one giveaway cost little" {
  var given = Puzzle {}
  for _ in 0..5 { add_number(edit given, 100, 37) }
  given.add_cap(:of_kind("giveaway"), 1)
  expect selection_for(given, each(0..6), max_steps).cost <= 60
}

test "a giveaway is left for the number that has no other clue, and the rest get bounds" {
  var given = Puzzle {}
  add_number(edit given, 5000, 1850)
  add_number(edit given, 2, 1, bound_cost: none, has_weak_clues: false)
  given.add_cap(:of_kind("giveaway"), 1)
  expect selection_for(given, each(0..3), max_steps).cost == 11
}

test "a pool that needs a banned clue isn't called insufficient" (seed: Int) {
  var given = Puzzle {}
  add_number(edit given, 4, 1, bound_cost: none)
  given.pool.truncate(3)
  given.add_cap(:of_kind("giveaway"), 0)
  expect outcome_for(given, seed) is :caps_unmet(impasse)
    and impasse.rivals.any(rival => rival.values == [4])
    and impasse.set_aside == []
}

// Each puzzle that's left by deleting all but this many of the giveaways.
fn by_hand(given: Puzzle, limit: Int) -> List<Puzzle> {
  others = given.pool.filter(clue => not clue.kinds.has("giveaway"))
  var pools: List<List<Clue>> = [[]]
  for clue in given.pool {
    if clue.kinds.has("giveaway") { pools.append(pools.map(pool => pool + [clue])) }
  }

  pools.filter(pool => pool.size == limit).map(pool => Puzzle { ..given, pool: pool + others })
}

test "a cap on a kind does about as well as the best way of deleting clues by hand" (seed: Int) {
  set_time_limit(120s)
  var rng = random.new(seed), given = Puzzle {}
  for _ in 0..1 + rng.below(4) {
    high = 30 + rng.below(30)
    bound_cost = if rng.chance(0.6) { some(u32(2 + rng.below(3))) } else { none }
    add_number(edit given, high, 1 + rng.below(high), bound_cost, rng.chance(0.7))
  }

  rng.shuffle(edit given.pool)
  limit = rng.below(given.unknowns.size)
  selections = by_hand(given, limit).filter_map(smaller => {
    if outcome_for(smaller, seed) is :unique(selection) { some(selection) } else { none }
  })

  best = selections.min_by(selection => selection.cost) else return

  // A second cap that leaves plenty of room should make no difference.
  given.add_cap(:of_kind("giveaway"), limit)
  match rng.below(4) {
    0 => given.add_cap(:of_kind("weak"), 2 * best.cost + 40)
    1 => given.add_cap(:all_clues, 2 * best.cost + 40)
    2 => given.add_cap(:total_cost, 2 * best.cost + 40)
    else => {}
  }

  capped = selection_for(given, seed, max_steps)
  expect capped.cost <= 2 * best.cost + 10 and capped.clues.size <= 2 * best.clues.size + 15
}
