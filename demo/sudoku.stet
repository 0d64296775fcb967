// Makes a sudoku whose givens look the same upside down.
//
//     sudoku [SEED [BOX]]
//
// BOX is the side of a box, which is 3 for the usual grid and 4 for one with 16 rows.

import clues { Options, Puzzle, Selection }
import random { Rng }
import clues/condition { Variable, all_different, has_value }

// A full grid, row by row: a regular pattern with its digits, rows and columns shuffled.
pub fn random_grid(box: Int, edit rng: Rng) -> List<Int> {
  side = box * box
  digits = shuffled(side, edit rng)
  (rows, columns) = (shuffled_lines(box, edit rng), shuffled_lines(box, edit rng))
  rows.flat_map(
    row => columns.map(column => 1 + digits[(row % box * box + row / box + column) % side])
  )
}

// An order for the rows or the columns that keeps each box together.
fn shuffled_lines(box: Int, edit rng: Rng) -> List<Int> {
  shuffled(box, edit rng).flat_map(band => shuffled(box, edit rng).map(line => band * box + line))
}

fn shuffled(count: Int, edit rng: Rng) -> List<Int> {
  var numbers = List.filled_by(count, number => number)
  rng.shuffle(edit numbers)
  numbers
}

// The pool has a clue for each cell, in the grid's order, which is tied to the opposite cell's.
pub fn puzzle_for(grid: [Int], box: Int) -> Puzzle {
  side = box * box
  var puzzle = Puzzle {}, cells = List<Variable>()
  for at, digit in grid {
    name = "r{at / side + 1}c{at % side + 1}"
    cell = puzzle.add_variable(name, 1, side, answer: digit)
    puzzle.add_clue("{name} is {digit}", has_value(cell, digit), tie: min(at, grid.size - 1 - at))
    cells.push(cell)
  }

  for n in 0..side {
    corner = n / box * box * side + n % box * box
    puzzle.add_rule(all_different(List.filled_by(side, k => cells[n * side + k])))
    puzzle.add_rule(all_different(List.filled_by(side, k => cells[k * side + n])))
    puzzle.add_rule(
      all_different(List.filled_by(side, k => cells[corner + k / box * side + k % box]))
    )
  }

  puzzle
}

fn print_givens(grid: [Int], box: Int, selection: Selection) {
  side = box * box
  var shown = List.filled(grid.size, Text("."))
  for clue in selection.clues { shown[clue.position] = "{grid[clue.position]}" }
  for row in 0..side {
    if row > 0 and row % box == 0 { Console.print("") }
    cells = shown[row * side..(row + 1) * side].map(cell => cell.pad_start("{side}".size))
    Console.print(cells.chunks(box).map(part => part.join(" ")).join("   "))
  }
}

// Returns the seed and the side of a box.
fn read_arguments() -> (Int, Int)? {
  match Env.args() {
    [] => (1, 3)
    [seed] => (try seed.to_int(), 3)
    [seed, box] if box.to_int() is some(side) and 2 <= side <= 4 => (try seed.to_int(), side)
    else => none
  }
}

fn main() -> u8 {
  (seed, box) = read_arguments() else {
    Log.line("usage: sudoku [SEED [BOX]], where BOX is from 2 to 4")
    return 2
  }

  var rng = random.new(seed)
  grid = random_grid(box, edit rng)
  puzzle = puzzle_for(grid, box)
  :unique(selection) =
    clues.choose(puzzle, Options { seed }) else panic("every cell is in the pool")

  print_givens(grid, box, selection)
  Console.print("\nThese {selection.clues.size} givens leave one answer.")
  rivals = selection.clues.filter_map(clue => (clue.text, puzzle.describe(try clue.rival)))
  if rivals.min_by(((_, rival)) => rival.size) is some((text, rival)) {
    Console.print("Without \"{text}\" and its opposite, this would fit too:")
    Console.print(rival)
  }

  0
}
