// The puzzle that most tests of required clues, caps and favorites start from.

import clues { Puzzle, Selection }
import clues/condition { Variable, has_value, negation }
import clues/span

import ./outcomes { outcome_for }

pub const x = Variable { index: 0 }

// A number from 1 to 4, which is meant to be 1.
pub fn one_of_four(required: [Size] = [], tied: [Size] = [], favorites: [Size] = []) -> Puzzle {
  var given = Puzzle {}
  _ = given.add_variable("x", 1, 4, answer: 1)
  for wrong in 2..=4 {
    given.add_clue("x isn't {wrong}", negation(has_value(x, wrong)), kinds: ["negative"])
  }

  given.add_clue("x is at most 2", condition.within(x, span.at_most(2)), cost: 5)
  given.add_clue("x is 1", has_value(x, 1), cost: 9, kinds: ["direct"])
  for position in required { given.pool[position].is_required = true }
  for position in tied { given.pool[position].tie = 1 }
  for position in favorites { given.pool[position].is_favorite = true }
  given
}

// The value of x in each clue's rival.
pub fn rival_values(selection: Selection) -> List<Int?> {
  selection.clues.map(clue => clue.rival.map(rival => rival.value(x)))
}

// The values of x in the rivals that show that the caps can't be met.
pub fn impasse_for(given: Puzzle, seed: Int) -> List<Int> {
  :caps_unmet(impasse) = outcome_for(given, seed) else panic("no allowed choice is enough")
  impasse.rivals.map(rival => rival.value(x)).sorted()
}
