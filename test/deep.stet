// Runs the deepest condition that a puzzle may have through every stage of `choose`, to check that
// it fits on the stack, even in a task.

import clues { Puzzle }
import tasks
import clues/condition

// The clue is checked, tried on a rival, reasoned on down to its last level, and then pruned.
fn is_chosen_at(depth: Int) -> Bool {
  var puzzle = Puzzle {}
  x = puzzle.add_variable("x", 0, 1, answer: depth % 2)
  var clue = condition.has_value(x, 0)
  for _ in 0..depth { clue = condition.negation(clue) }
  puzzle.add_clue("deep", clue)
  clues.choose(puzzle) is :unique(selection) and selection.clues.size == 1
}

fn main() -> u8 {
  if tasks.map([9_999, 10_000], is_chosen_at).has(false) { 1 } else { 0 }
}
