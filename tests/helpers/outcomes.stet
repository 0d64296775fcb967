// Short ways for tests and scripts to call `choose`, and to read what it returns.

import clues { Options, Outcome, Puzzle, Selection }

pub fn outcome_for(given: Puzzle, seed: Int = 0, max_steps: Size? = none) -> Outcome {
  clues.choose(given, Options { seed, max_steps })
}

pub fn selection_for(given: Puzzle, seed: Int = 0, max_steps: Size? = none) -> Selection {
  outcome = outcome_for(given, seed, max_steps)
  :unique(selection) = outcome else panic("some allowed choice is enough")
  selection
}

pub fn positions(selection: Selection) -> List<Int> {
  selection.clues.map(clue => Int(clue.position))
}
