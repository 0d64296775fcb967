// Makes a logic puzzle about who finished where in a race. It's the example in README.md.

import clues { Puzzle }
import clues/condition { all_different, apart, has_value, less, negation }

fn main() {
  // Each runner is a variable, whose value is their place.
  names = ["Ada", "Ben", "Cy", "Dot"]
  var puzzle = Puzzle {}
  runners = List.filled_by(4, at => puzzle.add_variable(names[at], 1, 4, answer: [3, 1, 4, 2][at]))
  puzzle.add_rule(all_different(runners))

  // Offer everything that could be said. What's false is set aside, and what's too easy costs more.
  for at, runner in runners {
    name = names[at]
    for place in 1..=4 {
      puzzle.add_clue("{name} was number {place}.", has_value(runner, place), cost: 9)
      puzzle.add_clue("{name} wasn't number {place}.", negation(has_value(runner, place)))
    }

    for other_at, other in runners {
      puzzle.add_clue("{name} beat {names[other_at]}.", less(runner, other), cost: 2)
      puzzle.add_clue("{name} finished next to {names[other_at]}.", apart(runner, other, 1))
    }
  }

  match clues.choose(puzzle) {
    :unique(selection) => for clue in selection.clues {
      Console.print(clue.text)
      if clue.rival is some(rival) { Console.print("    Without it: {puzzle.describe(rival)}") }
    }
    :insufficient(shortfall) =>
      Console.print("No clue rules out: {puzzle.describe(shortfall.rival)}")
    :caps_unmet(impasse) => for rival in impasse.rivals {
      Console.print("To meet the caps, write a clue against: {puzzle.describe(rival)}")
    }
  }
}
