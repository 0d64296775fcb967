// Chooses a small set of clues that leaves a puzzle with exactly one solution.
//
// Describe the puzzle with a Puzzle, whose rules and clues come from clues/condition, and pass it
// to `choose`.

pub module

import ./bundle
import ./picking
import ./puzzle
import ./search/effort { Effort }

pub type Puzzle = puzzle.Puzzle
pub type Unknown = puzzle.Unknown
pub type Clue = puzzle.Clue
pub type Solution = puzzle.Solution
pub type InvalidPuzzle = puzzle.InvalidPuzzle
pub type Flaw = puzzle.Flaw
pub type OutOfSteps = effort.OutOfSteps

pub data Options {
  // The same puzzle and seed always give the same outcome. Another seed may give other clues.
  seed: Int = 0,

  // The most steps that all the searches may take together. A step is about the work of
  // looking at one rule or clue. By default there's no limit.
  max_steps: Size? = none,
}

pub type Outcome = unique(Selection) | insufficient(Shortfall)

// Clues that leave only the intended answer, in the pool's order, and their total cost.
// `set_aside` has the positions of the pool's clues that are false of the answer or are tied to one
// that is.
pub data Selection { clues: List<ChosenClue>, cost: Int, set_aside: List<Size> }

// The rival would be a second solution without this clue and those tied to it.
pub data ChosenClue { position: Size, text: Text, rival: Solution }

// The rival fits the rules, and every clue in the pool that wasn't set aside.
pub data Shortfall { rival: Solution, set_aside: List<Size> }

pub fn choose(given: Puzzle, options: Options = Options {}) -> Outcome
    fails InvalidPuzzle | OutOfSteps {
  given.validate()
  bundles = bundle.usable_bundles(given.pool, given.answer().values)
  set_aside = bundle.left_out(bundles, given.pool.size)
  var work = Effort.new(options.seed, options.max_steps)
  picked = match picking.pick(given, bundles, edit work) {
    :enough(positions) => positions
    :survivor(values) => return :insufficient(Shortfall { rival: Solution { values }, set_aside })
  }

  var chosen = List<ChosenClue>()
  for needed in picking.prune(given, bundles, picked, edit work) {
    for position in bundles[needed.bundle].members {
      rival = Solution { values: needed.rival }
      chosen.push(ChosenClue { position, text: given.pool[position].text, rival })
    }
  }

  chosen.sort_by(clue => clue.position)
  cost = chosen.sum(clue => Int(given.pool[clue.position].cost))
  :unique(Selection { clues: chosen, cost, set_aside })
}
