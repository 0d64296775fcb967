// Checks that a cap on a kind leaves a large logic grid's clues cheap, within 10 seconds.
// tests/giveaways.tests has the smaller cases.

import clues { Puzzle }
import clues/condition { Variable, has_value }

import ../tests/helpers/logic_grids { ordered_grid }
import ../tests/helpers/outcomes { selection_for }

// Eight houses, and a capped clue for each thing that gives its house away.
fn grid_with_giveaways(limit: Size) -> Puzzle {
  var puzzle = ordered_grid(8)
  if puzzle.pool.size != 4256 { panic("the pool has every true clue about a pair") }
  for index in 0..64 {
    puzzle.add_clue("", has_value(Variable { index }, index % 8), kinds: ["giveaway"])
  }

  puzzle.add_cap(:of_kind("giveaway"), limit)
  puzzle
}

fn is_cheap(name: Str, puzzle: Puzzle, highest_cost: Int) -> Bool {
  for seed in 0..4 {
    start = Clock.monotonic()
    selection = selection_for(puzzle, seed)
    wait = Clock.monotonic() - start
    Console.print("{name}: seed {seed} costs {selection.cost}, and took {wait}")
    if selection.cost > highest_cost or wait > 10s { return false }
  }

  true
}

fn main() -> u8 {
  results = [
    is_cheap("a logic grid with no giveaways", grid_with_giveaways(0), 140),
    is_cheap("a logic grid with 5 giveaways", grid_with_giveaways(5), 140),
  ]

  if results.has(false) { 1 } else { 0 }
}
