// Checks that a seed still gives the clues and rivals that it did, since writers use seeds to make
// a puzzle again.
//
// Each hash was recorded from a run of the package, so it doesn't say that the outcomes are right,
// only that they're the same. It can change with the order in which random numbers are drawn, or
// with how steps are counted, since those decide how long sampling and bargaining go on. If you
// mean to change it, record the hash that this prints, and tell users of earlier versions in
// README.md.

import clues { Puzzle }

import ../tests/helpers/logic_grids { mixed_grid }
import ../tests/helpers/outcomes { selection_for }
import ../tests/helpers/sudokus { spread_sudoku }

const sudoku_hash = -1225101036591270623
const grid_hash = -7742228266269325181

// A hash of the clues and rivals that the first few seeds give.
fn fingerprint(puzzle: Puzzle) -> Int {
  var hash = 0
  for seed in 0..5 {
    selection = selection_for(puzzle, seed)
    for clue in selection.clues {
      hash = hash *% 31 +% Int(clue.position)
      rival = clue.rival else continue
      for value in rival.values { hash = hash *% 31 +% value }
    }
  }

  hash
}

fn is_unchanged(name: Str, puzzle: Puzzle, recorded: Int) -> Bool {
  found = fingerprint(puzzle)
  if found != recorded {
    Log.line("{name}: its outcomes' hash is {found}, and was {recorded}")
  }

  found == recorded
}

fn main() -> u8 {
  results = [
    is_unchanged("the sudoku", spread_sudoku(25), sudoku_hash),
    is_unchanged("the logic grid", mixed_grid(), grid_hash),
  ]

  if results.has(false) { 1 } else { 0 }
}
