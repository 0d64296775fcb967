// The sudokus that tests and scripts share. Each cell's clue is tied to the opposite cell's.

import random

import clues { Puzzle }

import ../../demo/sudoku

const rows =
  "534678912 672195348 198342567 859761423 426853791 713924856 961537284 287419635 345286179"

// A 9 by 9 sudoku whose answer is always the same.
pub fn fixed_sudoku() -> Puzzle {
  sudoku.puzzle_for(rows.replace(" ", "").bytes.map(digit => Int(digit - '0')), 3)
}

// The same, with at most 3 givens in each box, and this many in all.
pub fn spread_sudoku(givens: Size) -> Puzzle {
  var puzzle = fixed_sudoku()
  for at, edit clue in puzzle.pool { clue.kinds.push("box {at / 27 * 3 + at % 9 / 3}") }
  for box in 0..9 { puzzle.add_cap(:of_kind("box {box}"), 3) }
  puzzle.add_cap(:all_clues, givens)
  puzzle
}

// A sudoku whose boxes have this side, so 4 gives 16 by 16. Every call shuffles it the same way.
pub fn shuffled_sudoku(box: Int) -> Puzzle {
  var rng = random.new(1)
  sudoku.puzzle_for(sudoku.random_grid(box, edit rng), box)
}
