// Settles Numbrix puzzles whose rules are given as they're usually told, each within 10 seconds.

import clues { Options, OutOfSteps, Puzzle }
import random { Rng }
import clues/condition { Condition, Variable, all_different, any_of, difference, has_value }
import clues/span

const side = 6
const last = side * side

const snake: List<List<Int>> = [
  [1, 2, 3, 4, 5, 6],
  [12, 11, 10, 9, 8, 7],
  [13, 14, 15, 16, 17, 18],
  [24, 23, 22, 21, 20, 19],
  [25, 26, 27, 28, 29, 30],
  [36, 35, 34, 33, 32, 31],
]

const spiral: List<List<Int>> = [
  [1, 2, 3, 4, 5, 6],
  [20, 21, 22, 23, 24, 7],
  [19, 32, 33, 34, 25, 8],
  [18, 31, 36, 35, 26, 9],
  [17, 30, 29, 28, 27, 10],
  [16, 15, 14, 13, 12, 11],
]

// The cells above, to the left, to the right and below.
fn neighbors(at: Int) -> List<Int> {
  List.filled_by(last, other => other).filter(other => {
    (other / side - at / side).abs() + (other % side - at % side).abs() == 1
  })
}

// Starts from the snake, and keeps joining an end of the path to another of its neighbors.
fn random_answer(edit rng: Rng) -> List<Int> {
  var path = snake.flat_map(row => row.map(number => number - 1))
  for _ in 0..2000 {
    if rng.chance(0.5) { path.reverse() }
    joined = rng.choice(neighbors(path[0])) else panic("every cell has a neighbor")
    at = path.find(joined) else panic("the path has every cell")
    path[..at].reverse()
  }

  var answer = List.filled(last, 0)
  for earlier, at in path { answer[at] = earlier + 1 }
  answer
}

// Ways to say that the numbers make a path, any one of which is enough.
type Wording = usual | one_less | backward | unless_last | just_one

fn Wording.rule(self, cell: Variable, beside: [Variable]) -> Condition {
  is_last = has_value(cell, last)
  moves = beside.map(other => difference(other, cell, span.exactly(1)))
  match self {
    :usual => any_of([is_last] + moves)
    :one_less => any_of(beside.map(other => difference(cell, other, span.exactly(-1))) + [is_last])
    :backward =>
      any_of([has_value(cell, 1)] + beside.map(other => difference(cell, other, span.exactly(1))))
    :unless_last => condition.implies(condition.negation(is_last), any_of(moves))
    :just_one => condition.count([is_last] + moves, span.exactly(1))
  }
}

fn numbrix(answer: [Int], wording: Wording = :usual) -> Puzzle {
  var puzzle = Puzzle {}
  cells = answer.map(number => puzzle.add_variable("", 1, last, number))
  puzzle.add_rule(all_different(cells))
  for at, cell in cells {
    puzzle.add_rule(wording.rule(cell, neighbors(at).map(other => cells[other])))
    puzzle.add_clue("", has_value(cell, answer[at]))
  }

  puzzle
}

fn is_quick(name: Str, puzzle: Puzzle, seed: Int) -> Bool {
  start = Clock.monotonic()
  outcome = clues.choose(puzzle, Options { seed, max_steps: 300_000_000 }) catch OutOfSteps(e) {
    Log.line("{name}, seed {seed}: {e}")
    return false
  }

  wait = Clock.monotonic() - start
  Console.print("{name}, seed {seed}: {wait}")
  outcome is :unique(_) and wait <= 10s
}

fn main() -> u8 {
  var results = List<Bool>()
  for seed in 0..3 {
    results.push(is_quick("a snake", numbrix(snake.flat_map(row => row)), seed))
    results.push(is_quick("a spiral", numbrix(spiral.flat_map(row => row)), seed))
  }

  var rng = random.new(1)
  for wording in Wording.all {
    for seed in 0..5 {
      puzzle = numbrix(random_answer(edit rng), wording)
      results.push(is_quick("a random path, worded as {wording}", puzzle, seed))
    }
  }

  if results.has(false) { 1 } else { 0 }
}
