// Runs the deepest condition that a puzzle may have through every stage of `choose`, to check that
// it fits on the stack, even in a task.

import clues { Puzzle }
import tasks
import clues/condition
import clues/span

// The clue is checked, tried on a rival, reasoned on down to its last level, and then pruned.
fn is_chosen_at(depth: Int) -> Bool {
  var puzzle = Puzzle {}
  x = puzzle.add_variable("x", 0, 1, answer: depth % 2)
  var clue = condition.has_value(x, 0)
  for _ in 0..depth { clue = condition.negation(clue) }
  puzzle.add_clue("deep", clue)
  clues.choose(puzzle) is :unique(selection) and selection.clues.size == 1
}

// The same, for alternatives that share a variable, since those are reasoned on a second time.
fn are_alternatives_chosen_at(depth: Int) -> Bool {
  var puzzle = Puzzle {}
  bits = [depth % 2, 1, 1].map(answer => puzzle.add_variable("", 0, 1, answer))
  var clue = condition.any_of([condition.same(bits[0], bits[1]), condition.same(bits[0], bits[2])])
  for _ in 1..depth { clue = condition.negation(clue) }
  puzzle.add_rule(condition.sum(bits[1..], span.exactly(2)))
  puzzle.add_clue("deep", clue)
  clues.choose(puzzle) is :unique(selection) and selection.clues.size == 1
}

fn main() -> u8 {
  depths = [9_999, 10_000]
  results = tasks.map(depths, is_chosen_at) + tasks.map(depths, are_alternatives_chosen_at)
  if results.has(false) { 1 } else { 0 }
}
