// Chooses a small set of clues that leaves a puzzle with exactly one solution.
//
// Describe the puzzle with a Puzzle, whose rules and clues come from clues/condition, and pass it
// to `choose`.

pub module

import random

import ./bundle
import ./picking
import ./puzzle
import ./search/solver { Effort }

pub type Puzzle = puzzle.Puzzle
pub type Unknown = puzzle.Unknown
pub type Clue = puzzle.Clue
pub type Solution = puzzle.Solution
pub type InvalidPuzzle = puzzle.InvalidPuzzle
pub type Flaw = puzzle.Flaw

pub data Options {
  // The same puzzle and seed always give the same outcome. Another seed may give other clues.
  seed: Int = 0,
}

pub type Outcome = unique(Selection) | insufficient(Shortfall)

// Clues that leave only the intended answer, in the pool's order, and their total cost.
// `set_aside` has the positions of the pool's clues that are false of the answer or are tied to one
// that is.
pub data Selection { clues: List<ChosenClue>, cost: Int, set_aside: List<Size> }

// The rival would be a second solution without this clue and those tied to it.
pub data ChosenClue { position: Size, text: Text, rival: Solution }

// The rival fits the rules, and every clue in the pool that wasn't set aside.
pub data Shortfall { rival: Solution, set_aside: List<Size> }

pub fn choose(given: Puzzle, options: Options = Options {}) -> Outcome fails puzzle.InvalidPuzzle {
  given.validate()
  bundles = bundle.usable_bundles(given.pool, given.answer().values)
  set_aside = bundle.left_out(bundles, given.pool.size)
  var effort = Effort { rng: random.new(options.seed) }
  picked = match picking.pick(given, bundles, edit effort) {
    :enough(positions) => positions
    :survivor(values) => return :insufficient(Shortfall { rival: Solution { values }, set_aside })
  }

  var chosen = List<ChosenClue>()
  for needed in picking.prune(given, bundles, picked, edit effort) {
    for position in bundles[needed.bundle].members {
      rival = Solution { values: needed.rival }
      chosen.push(ChosenClue { position, text: given.pool[position].text, rival })
    }
  }

  chosen.sort_by(clue => clue.position)
  cost = chosen.sum(clue => Int(given.pool[clue.position].cost))
  :unique(Selection { clues: chosen, cost, set_aside })
}
