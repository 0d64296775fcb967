// Settles Numbrix puzzles whose rules are given as they're usually told, each within 10 seconds.

import clues { Options, OutOfSteps, Puzzle }
import clues/condition { all_different, any_of, difference, has_value }
import clues/span

const side = 6
const last = side * side

const snake: List<List<Int>> = [
  [1, 2, 3, 4, 5, 6],
  [12, 11, 10, 9, 8, 7],
  [13, 14, 15, 16, 17, 18],
  [24, 23, 22, 21, 20, 19],
  [25, 26, 27, 28, 29, 30],
  [36, 35, 34, 33, 32, 31],
]

const spiral: List<List<Int>> = [
  [1, 2, 3, 4, 5, 6],
  [20, 21, 22, 23, 24, 7],
  [19, 32, 33, 34, 25, 8],
  [18, 31, 36, 35, 26, 9],
  [17, 30, 29, 28, 27, 10],
  [16, 15, 14, 13, 12, 11],
]

// The cells above, to the left, to the right and below.
fn neighbors(at: Int) -> List<Int> {
  List.filled_by(last, other => other).filter(other => {
    (other / side - at / side).abs() + (other % side - at % side).abs() == 1
  })
}

fn numbrix(answer: [Int]) -> Puzzle {
  var puzzle = Puzzle {}
  cells = answer.map(number => puzzle.add_variable("", 1, last, number))
  puzzle.add_rule(all_different(cells))
  for at, cell in cells {
    moves = neighbors(at).map(other => difference(cells[other], cell, span.exactly(1)))
    puzzle.add_rule(any_of([has_value(cell, last)] + moves))
    puzzle.add_clue("", has_value(cell, answer[at]))
  }

  puzzle
}

fn is_quick(name: Str, puzzle: Puzzle, seed: Int) -> Bool {
  start = Clock.monotonic()
  outcome = clues.choose(puzzle, Options { seed, max_steps: 300_000_000 }) catch OutOfSteps(e) {
    Log.line("{name}, seed {seed}: {e}")
    return false
  }

  wait = Clock.monotonic() - start
  Console.print("{name}, seed {seed}: {wait}")
  outcome is :unique(_) and wait <= 10s
}

fn main() -> u8 {
  var results = List<Bool>()
  for seed in 0..3 {
    results.push(is_quick("a snake", numbrix(snake.flat_map(row => row)), seed))
    results.push(is_quick("a spiral", numbrix(spiral.flat_map(row => row)), seed))
  }

  if results.has(false) { 1 } else { 0 }
}
