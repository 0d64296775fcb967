// Required clues, kinds and caps, as a caller sees them.

import clues { InvalidPuzzle, Options, Outcome, Puzzle, Selection, Shortfall, Solution }
import clues/condition { Variable, has_value, negation }
import clues/span

const x = Variable { index: 0 }

// A number from 1 to 4, which is meant to be 1.
fn one_of_four(required: [Size] = [], tied: [Size] = []) -> Puzzle {
  var given = Puzzle {}
  _ = given.add_variable("x", 1, 4, answer: 1)
  for wrong in 2..=4 {
    given.add_clue("x isn't {wrong}", negation(has_value(x, wrong)))
  }

  given.add_clue("x is at most 2", condition.within(x, span.at_most(2)), cost: 5)
  given.add_clue("x is 1", has_value(x, 1), cost: 9)
  for position in required { given.pool[position].is_required = true }
  for position in tied { given.pool[position].tie = 1 }
  given
}

fn outcome_for(given: Puzzle, seed: Int) -> Outcome { clues.choose(given, Options { seed }) }

fn selection_for(given: Puzzle, seed: Int) -> Selection {
  :unique(selection) = outcome_for(given, seed) else panic("some allowed choice is enough")
  selection
}

fn positions(selection: Selection) -> List<Size> { selection.clues.map(clue => clue.position) }

// The value of x in each clue's rival.
fn rival_values(selection: Selection) -> List<Int?> {
  selection.clues.map(clue => clue.rival.map(rival => rival.value(x)))
}

test "a required clue is kept, and is marked if it's spare" (seed: Int) {
  selection = selection_for(one_of_four(required: [1, 4]), seed)
  expect positions(selection) == [1, 4] and selection.cost == 10
  expect selection.clues.map(clue => clue.is_spare()) == [true, false]
  expect rival_values(selection) is [none, some(2 | 4)]
}

test "a required clue brings its tie, and has a rival if it's needed" (seed: Int) {
  selection = selection_for(one_of_four(required: [1], tied: [1, 2]), seed)
  expect positions(selection) == [0, 1, 2] and selection.cost == 3
  expect rival_values(selection) is [some(2), some(3 | 4), some(3 | 4)]
  expect selection.clues[1].rival == selection.clues[2].rival
}

test "required clues that each make the others spare are all marked" (seed: Int) {
  selection = selection_for(one_of_four(required: [0, 3, 4]), seed)
  expect positions(selection) == [0, 3, 4] and selection.clues.all(clue => clue.is_spare())
}

test "a required clue that's tied to a false one is refused" {
  var given = one_of_four(required: [2], tied: [2])
  given.add_clue("x is 3", has_value(x, 3), tie: 1)
  expect clues.choose(given) fails InvalidPuzzle.false_required_clue(2)
  expect clues.choose(given, Options { max_steps: 0 }) fails InvalidPuzzle.false_required_clue(2)
}

test "a pool that isn't enough is reported as such" (seed: Int) {
  var given = one_of_four(required: [0])
  given.pool.truncate(2)
  expect outcome_for(given, seed)
    == :insufficient(Shortfall { rival: Solution { values: [4] }, set_aside: [] })
}
