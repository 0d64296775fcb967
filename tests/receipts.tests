// Exercises in simultaneous equations, as a caller sees them.

import random

import clues { Puzzle }
import clues/condition { Condition, Variable }
import clues/span

import ./helpers/outcomes { outcome_for, positions, selection_for }

// That's about a second's worth in a built program.
const max_steps = 10_000_000

fn priced(answers: [Int], high: Int) -> Puzzle {
  var given = Puzzle {}
  for answer in answers { _ = given.add_variable("", 1, high, answer) }
  given
}

fn receipt(counts: [Int], total: Int) -> Condition {
  terms = List.filled_by(counts.size, index => (counts[index], Variable { index }))
  condition.weighted_sum(terms, span.exactly(total))
}

test "six prices up to 1,000 are settled by five of six receipts" {
  var given = priced([199, 350, 125, 480, 275, 640], 1000)
  given.add_clue("", receipt([2, 1, 3, 1, 4, 2], 3983))
  given.add_clue("", receipt([1, 3, 2, 4, 1, 1], 4334))
  given.add_clue("", receipt([3, 2, 1, 2, 2, 4], 5492))
  given.add_clue("", receipt([4, 1, 2, 3, 1, 3], 5031))
  given.add_clue("", receipt([1, 4, 3, 1, 2, 2], 4284))
  given.add_clue("", receipt([2, 2, 4, 3, 3, 1], 4503))
  expect outcome_for(given, each(0..3), max_steps) is :unique(selection)
    and positions(selection) == [0, 1, 2, 3, 4]
}

test "five prices up to 10,000 need all five receipts" {
  var given = priced([1999, 3450, 725, 8800, 5275], 10_000)
  given.add_clue("", receipt([2, 1, 3, 5, 4], 74723))
  given.add_clue("", receipt([1, 4, 2, 3, 5], 70024))
  given.add_clue("", receipt([5, 2, 1, 4, 3], 68645))
  given.add_clue("", receipt([3, 5, 4, 1, 2], 45497))
  given.add_clue("", receipt([4, 3, 5, 2, 1], 44846))
  seed = each(0..3)
  expect outcome_for(given, seed, max_steps) is :unique(selection) and selection.clues.size == 5

  given.pool.pop()
  expect outcome_for(given, seed, max_steps) is :insufficient(shortfall)
    and shortfall.rival != given.answer()
    and given.pool.all(clue => clue.condition.holds(shortfall.rival.values))
}

test "any exercise of that size is quick, however its totals are given" (seed: Int) {
  set_time_limit(120s)
  var rng = random.new(seed)
  (count, high) = [(6, 1000), (5, 10_000), (7, 30)][rng.below(3)]
  answers = List.filled_by(count, _ => 1 + rng.below(high))
  var given = priced(answers, high)
  for _ in 0..count + rng.below(3) {
    counts = List.filled_by(count, _ => rng.below(7) - 1)
    said = receipt(counts, List.filled_by(count, at => counts[at] * answers[at]).sum())
    index = rng.below(count)
    match rng.below(10) {
      0 => given.add_rule(said)
      1 => given.add_clue("", said, tie: 1)
      2 => given.add_clue("", condition.all_of([said]))
      3 => given.add_clue("", condition.has_value(Variable { index }, answers[index]))
      else => given.add_clue("", said)
    }
  }

  expect outcome_for(given, seed, max_steps) is :unique(_) | :insufficient(_)
}

test "three required receipts are all spare if any two give the third" (seed: Int) {
  var given = priced([199, 350, 125], 1000)
  given.add_clue("", receipt([1, 1, 1], 674), is_required: true)
  given.add_clue("", receipt([1, 2, 3], 1274), is_required: true)
  given.add_clue("", receipt([2, 3, 4], 1948), is_required: true)
  given.add_clue("", receipt([2, 1, 1], 873))
  selection = selection_for(given, seed, max_steps)
  expect positions(selection) == [0, 1, 2, 3]
  expect selection.clues[..3].all(clue => clue.is_spare())

  rival = selection.clues[3].rival else panic("the last receipt is needed")
  shift = rival.values[0] - 199
  expect shift != 0 and rival.values == [199 + shift, 350 - 2 * shift, 125 + shift]
}
