// Runs puzzles that are too large to solve by trying everything, each within a limit on its steps,
// so that a search that gets much slower is noticed.

import clues { Options, Puzzle, Selection, Solution }
import random
import clues/condition { Variable }
import clues/span

import ../tests/helpers/logic_grids { shuffled_grid }
import ../tests/helpers/sudokus { shuffled_sudoku }

// Each cell is filled or empty, and a clue counts the filled ones in a 3 by 3 block.
fn mosaic(side: Int) -> Puzzle {
  var rng = random.new(1), puzzle = Puzzle {}
  cells = List.filled_by(side * side, _ => puzzle.add_variable("cell", 0, 1, Int(rng.chance(0.3))))
  answer = puzzle.answer()
  for at, cell in cells {
    block = cells.filter(other => {
      (other.index / side - at / side).abs() <= 1 and (other.index % side - at % side).abs() <= 1
    })

    filled = block.sum(other => answer.value(other))
    puzzle.add_clue("block", condition.sum(block, span.exactly(filled)))
    puzzle.add_clue("cell", condition.has_value(cell, answer.value(cell)), cost: 5)
  }

  puzzle
}

// One number in the widest range that's allowed, and bounds on it that get ever closer.
fn widest_number() -> Puzzle {
  limit = 1_000_000_000_000_000_000
  secret = 123_456_789_123_456_789
  var puzzle = Puzzle {}
  number = puzzle.add_variable("number", -limit, limit, secret)
  for bit in 0..62 {
    margin = (1 << bit) - 1
    puzzle.add_clue("at least", condition.within(number, span.at_least(secret - margin)))
    puzzle.add_clue("at most", condition.within(number, span.at_most(secret + margin)))
  }

  puzzle
}

// Whether each rival differs from the answer, and breaks only the clues that it's a rival for.
fn has_true_rivals(puzzle: Puzzle, selection: Selection) -> Bool {
  selection.clues.all(clue => {
    Solution { values } = clue.rival else return false
    tie = puzzle.pool[clue.position].tie
    values != puzzle.answer().values
      and puzzle.rules.all(rule => rule.holds(values))
      and selection.clues.all(other => {
        offered = puzzle.pool[other.position]
        other == clue or tie is not none and offered.tie == tie or offered.condition.holds(values)
      })
  })
}

fn passes(name: Str, puzzle: Puzzle, most_clues: Int) -> Bool {
  start = Clock.monotonic()
  :unique(selection) = clues.choose(puzzle, Options { max_steps: 100_000_000 }) else {
    Log.line("{name}: the pool wasn't enough")
    return false
  }

  count = selection.clues.size
  Console.print("{name}: {count} of {puzzle.pool.size} clues in {Clock.monotonic() - start}")
  count <= most_clues and has_true_rivals(puzzle, selection)
}

fn main() -> u8 {
  results = [
    passes("16 by 16 sudoku", shuffled_sudoku(4), 100),
    passes("7 by 7 logic grid", shuffled_grid(7), 70),
    passes("15 by 15 mosaic", mosaic(15), 100),
    passes("widest number", widest_number(), 2),
  ]

  if results.has(false) { 1 } else { 0 }
}
