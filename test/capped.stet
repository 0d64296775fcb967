// Settles tight caps on puzzles of a real size, for many seeds, each within 10 seconds.

import clues { Options, Puzzle }

import ../tests/helpers/logic_grids { mixed_grid }
import ../tests/helpers/model { is_within }
import ../tests/helpers/outcomes { positions }
import ../tests/helpers/sudokus { spread_sudoku }

fn is_met(puzzle: Puzzle, seed: Int) -> Bool {
  :unique(selection) = clues.choose(puzzle, Options { seed }) else return false
  chosen = positions(selection)
  required = chosen.count(position => puzzle.pool[position].is_required)
  puzzle.caps.all(cap => is_within(cap, puzzle, chosen))
    and required == puzzle.pool.count(clue => clue.is_required)
}

fn is_unmet(puzzle: Puzzle, seed: Int) -> Bool {
  clues.choose(puzzle, Options { seed }) is :caps_unmet(impasse) and not impasse.rivals.is_empty()
}

fn passes(name: Str, puzzle: Puzzle, can_be_met: Bool) -> Bool {
  var longest = 0s
  for seed in 0..20 {
    start = Clock.monotonic()
    is_right = if can_be_met { is_met(puzzle, seed) } else { is_unmet(puzzle, seed) }
    if not is_right {
      Log.line("{name}: seed {seed} has the wrong outcome")
      return false
    }

    longest = max(longest, Clock.monotonic() - start)
  }

  Console.print("{name}: {longest} at most")
  longest <= 10s
}

fn main() -> u8 {
  results = [
    passes("a sudoku of 25 spread givens", spread_sudoku(25), can_be_met: true),
    passes("a logic grid of 20 mixed clues", mixed_grid(), can_be_met: true),

    // No sudoku has fewer than 17.
    passes("a sudoku of 16 givens", spread_sudoku(16), can_be_met: false),
  ]

  if results.has(false) { 1 } else { 0 }
}
