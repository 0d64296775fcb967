// Required clues, as a caller sees them.

import clues { InvalidPuzzle, Options }
import clues/condition { has_value }

import ./helpers/outcomes { positions, selection_for }
import ./helpers/small_puzzle { one_of_four, rival_values, x }

test "a required clue is kept, and is marked if it's spare" (seed: Int) {
  selection = selection_for(one_of_four(required: [1, 4]), seed)
  expect positions(selection) == [1, 4] and selection.cost == 10
  expect selection.clues.map(clue => clue.is_spare()) == [true, false]
  expect rival_values(selection) is [none, some(2 | 4)]
}

test "a required clue brings its tie, and has a rival if it's needed" (seed: Int) {
  selection = selection_for(one_of_four(required: [1], tied: [1, 2]), seed)
  expect positions(selection) == [0, 1, 2] and selection.cost == 3
  expect rival_values(selection) is [some(2), some(3 | 4), some(3 | 4)]
  expect selection.clues[1].rival == selection.clues[2].rival
}

test "required clues that each make the others spare are all marked" (seed: Int) {
  selection = selection_for(one_of_four(required: [0, 3, 4]), seed)
  expect positions(selection) == [0, 3, 4] and selection.clues.all(clue => clue.is_spare())
}

test "a required clue that's tied to a false one is refused" {
  var given = one_of_four(required: [2], tied: [2])
  given.add_clue("x is 3", has_value(x, 3), tie: 1)
  expect clues.choose(given) fails InvalidPuzzle.false_required_clue(2)
  expect clues.choose(given, Options { max_steps: 0 }) fails InvalidPuzzle.false_required_clue(2)
}
