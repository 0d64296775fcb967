// How few and cheap the clues are under a cap on a kind, as a caller sees it.

import clues { Options, Puzzle, Selection }
import clues/condition { has_value, negation, within }
import clues/span

import ./controls { outcome_for, positions }

// Adds a number from 1 to `high`, with a clue that gives it away, perhaps two that bound it, and
// perhaps one against each wrong value.
fn add_number(
  edit given: Puzzle,
  high: Int,
  answer: Int,
  bound_cost: u32? = 5,
  has_weak_clues: Bool = true,
) {
  x = given.add_variable("", 1, high, answer)
  given.add_clue("", has_value(x, answer), kinds: ["giveaway"])
  if bound_cost is some(cost) {
    given.add_clue("", within(x, span.at_most(answer)), cost)
    given.add_clue("", within(x, span.at_least(answer)), cost)
  }

  for wrong in 1..=high {
    if has_weak_clues and wrong != answer {
      given.add_clue("", negation(has_value(x, wrong)), kinds: ["weak"])
    }
  }
}

fn quick_selection(given: Puzzle, seed: Int) -> Selection {
  outcome = clues.choose(given, Options { seed, max_steps: 20_000_000 })
  :unique(selection) = outcome else panic("some allowed choice is enough")
  selection
}

test "a banned giveaway is replaced by two bounds, and not by a clue for each wrong value" {
  var given = Puzzle {}
  (high, answer) = each((1000, 370), (5000, 1850))
  add_number(edit given, high, answer)
  given.add_cap(:of_kind("giveaway"), 0)
  selection = quick_selection(given, each(0..6))
  expect positions(selection) == [1, 2] and selection.cost == 10 and selection.set_aside == []
}

test "five numbers that share one giveaway cost little" {
  var given = Puzzle {}
  for _ in 0..5 { add_number(edit given, 100, 37) }
  given.add_cap(:of_kind("giveaway"), 1)
  expect quick_selection(given, each(0..6)).cost <= 60
}

test "a giveaway is left for the number that has no other clue, and the rest get bounds" {
  var given = Puzzle {}
  add_number(edit given, 5000, 1850)
  add_number(edit given, 2, 1, bound_cost: none, has_weak_clues: false)
  given.add_cap(:of_kind("giveaway"), 1)
  expect quick_selection(given, each(0..3)).cost == 11
}

test "a pool that needs a banned clue isn't called insufficient" (seed: Int) {
  var given = Puzzle {}
  add_number(edit given, 4, 1, bound_cost: none)
  given.pool.truncate(3)
  given.add_cap(:of_kind("giveaway"), 0)
  expect outcome_for(given, seed) is :caps_unmet(impasse)
    and impasse.rivals.any(rival => rival.values == [4])
    and impasse.set_aside == []
}
