// Kinds and caps, and how required clues count toward them, as a caller sees them.

import clues { Options, Puzzle, Shortfall, Solution }
import clues/condition { has_value }
import clues/span

import ./helpers/outcomes { outcome_for, positions, selection_for }
import ./helpers/small_puzzle { impasse_for, one_of_four, rival_values, x }

test "a pool that isn't enough is reported as such, whatever the caps" (seed: Int) {
  var given = one_of_four(required: [0])
  given.pool.truncate(2)
  if each(true, false) { given.add_cap(:all_clues, 0) }
  expect outcome_for(given, seed)
    == :insufficient(Shortfall { rival: Solution { values: [4] }, set_aside: [] })
}

test "caps on kinds are kept" (seed: Int) {
  var given = one_of_four()
  given.add_cap(:of_kind("negative"), 2)
  given.add_cap(:of_kind("direct"), 0)
  selection = selection_for(given, seed)
  expect positions(selection) == [0, 3] and selection.cost == 6
  expect rival_values(selection) is [some(2), some(3 | 4)]
}

test "a cap may be reached exactly, and both of two on the same thing apply" (seed: Int) {
  var given = one_of_four()
  given.add_cap(:all_clues, 1)
  given.add_cap(:total_cost, 9)
  expect positions(selection_for(given, seed)) == [4]
  given.add_cap(:total_cost, 8)
  if each(true, false) { given.add_cap(:total_cost, Int.max_value()) }
  expect impasse_for(given, seed) is [2, 3] | [2, 4] | [2, 3, 4]
}

test "no rival is shown if the required clues alone exceed a cap" (seed: Int) {
  var given = one_of_four(required: [1, 4])
  given.add_cap(:all_clues, 1)
  expect impasse_for(given, seed) == []
}

test "each clue of a required tie counts toward the caps" (seed: Int) {
  var given = one_of_four(required: [1], tied: [1, 2])
  given.add_cap(:of_kind("negative"), 2)
  selection = selection_for(given, seed)
  expect positions(selection) == [1, 2, 4] and selection.cost == 11
  expect rival_values(selection) == [none, none, 2]

  given.add_cap(:of_kind("direct"), 0)
  expect impasse_for(given, seed) == [2]

  given.caps[0].limit = 3
  looser = selection_for(given, seed)
  expect positions(looser) == [0, 1, 2] and not looser.clues.any(clue => clue.is_spare())
}

test "a kind that's given twice counts once, and is saved for where it's needed" (seed: Int) {
  var given = Puzzle {}
  _ = given.add_variable("x", 1, 2, answer: 1)
  y = given.add_variable("y", 1, 2, answer: 1)
  given.add_clue("x is 1", has_value(x, 1), kinds: ["easy"])
  given.add_clue("x is 1", has_value(x, 1), cost: 9)
  given.add_clue("y is 1", has_value(y, 1), cost: 2, kinds: ["easy", "easy"])
  given.add_cap(:of_kind("easy"), 1)
  selection = selection_for(given, seed)
  expect positions(selection) == [1, 2] and selection.cost == 11
}

test "a cap on a kind that no clue has restricts nothing" (seed: Int) {
  var given = one_of_four()
  given.add_cap(:of_kind(each("Negative", "")), 0)
  expect outcome_for(given, seed) == outcome_for(one_of_four(), seed)
}

test "one clue too few for forty separate variables is seen without trying every choice" {
  var given = Puzzle {}
  for _ in 0..40 {
    bit = given.add_variable("", 0, 1, answer: 0)
    for cost in 1..=2 {
      given.add_clue("", has_value(bit, 0), u32(cost), kinds: ["bit"])
    }
  }

  given.add_cap(each(:all_clues, :total_cost, :of_kind("bit")), 39)
  expect clues.choose(given, Options { max_steps: 1_000_000 }) is :caps_unmet(impasse)
    and impasse.rivals.size == 40
}

test "a capped kind is spent where it saves the most" {
  var given = Puzzle {}
  for at in 0..12 {
    bit = given.add_variable("", 0, 1, answer: 0)
    given.add_clue("", has_value(bit, 0), kinds: ["easy"])
    given.add_clue("", has_value(bit, 0), cost: if at % 2 == 0 { 5 } else { 1_000_000 })
  }

  given.add_cap(:of_kind("easy"), 6)
  expect selection_for(given, each(0..10)).cost == 6 + 6 * 5
}

test "a required tie is chosen and counts toward a cap, even if the rules are enough" (seed: Int) {
  var given = one_of_four(required: [1], tied: [1, 2])
  given.add_rule(has_value(x, 1))
  selection = selection_for(given, seed)
  expect positions(selection) == [1, 2] and selection.cost == 2
  expect selection.clues.all(clue => clue.is_spare())

  given.add_cap(:all_clues, 1)
  expect impasse_for(given, seed) == []
}

test "a clue with two kinds needs room under the caps on both" (seed: Int) {
  var given = one_of_four()
  given.pool[0].kinds = ["a", "b"]
  (banned, allowed) = each(("a", "b"), ("b", "a"))
  given.add_cap(:of_kind(banned), 0)
  given.add_cap(:of_kind(allowed), 1)
  selection = selection_for(given, seed)
  expect positions(selection) == [4] and selection.cost == 9 and selection.set_aside == []
}

test "caps that can't be met come with the clues that were set aside" (seed: Int) {
  var given = one_of_four(tied: [4])
  given.add_clue("x is 3", has_value(x, 3), tie: 1)
  given.add_cap(:total_cost, 2)
  expect impasse_for(given, seed) == [2, 3, 4]
  expect outcome_for(given, seed) is :caps_unmet(impasse) and impasse.set_aside == [4, 5]
}

test "a tie may cost more than any one clue can, and a cap on that is exact" (seed: Int) {
  var given = Puzzle {}
  _ = given.add_variable("x", 1, 3, answer: 2)
  for bound in [span.at_least(2), span.at_most(2)] {
    given.add_clue("", condition.within(x, bound), cost: 4_294_967_295, tie: -1)
  }

  given.add_cap(:total_cost, 8_589_934_590)
  selection = selection_for(given, seed)
  expect positions(selection) == [0, 1] and selection.cost == 8_589_934_590

  given.caps[0].limit -= 1
  expect impasse_for(given, seed) is [1] | [3] | [1, 3]
}
