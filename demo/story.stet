// Makes a puzzle about a race that has the clue that its story needs, a mix of kinds and room on
// its page. Then it asks for too short a page, to show what comes back.

import clues { Puzzle }
import clues/condition { all_different, apart, has_value, less, negation }

fn race() -> Puzzle {
  names = ["Ada", "Ben", "Cy", "Dot"]
  var puzzle = Puzzle {}
  runners = List.filled_by(4, at => puzzle.add_variable(names[at], 1, 4, answer: [3, 1, 4, 2][at]))
  puzzle.add_rule(all_different(runners))

  // This is always chosen, even if the other clues make it spare.
  puzzle.add_clue(
    "Cy fell, and didn't win.",
    negation(has_value(runners[2], 1)),
    is_required: true,
    kinds: ["negative"],
  )

  for at, runner in runners {
    name = names[at]
    for place in 1..=4 {
      puzzle.add_clue("{name} wasn't number {place}.", negation(has_value(runner, place)), kinds: [
        "negative",
      ])
    }

    for other_at, other in runners {
      puzzle.add_clue("{name} beat {names[other_at]}.", less(runner, other), cost: 2)
      puzzle.add_clue(
        "{name} finished next to {names[other_at]}.",
        apart(runner, other, 1),
        kinds: ["next to"],
      )
    }
  }

  puzzle
}

fn print_clues(puzzle: Puzzle) {
  // Tight caps can take very long to settle, so this sets a limit.
  match clues.choose(puzzle, clues.Options { max_steps: 50_000_000 }) {
    :unique(selection) => for clue in selection.clues {
      Console.print(if clue.is_spare() { "{clue.text} (spare)" } else { clue.text })
    }
    :insufficient(shortfall) =>
      Console.print("No clue rules out: {puzzle.describe(shortfall.rival)}")
    :caps_unmet(impasse) => {
      Console.print("The caps can't be met. Write clues that rule out several of these at once:")
      for rival in impasse.rivals { Console.print("    {puzzle.describe(rival)}") }
    }
  }
}

fn main() {
  var puzzle = race()
  puzzle.add_cap(:of_kind("negative"), 2)
  puzzle.add_cap(:of_kind("next to"), 1)
  puzzle.add_cap(:all_clues, 4)
  puzzle.add_cap(:total_cost, 7)
  print_clues(puzzle)

  Console.print("\nWith room for only two clues:")
  puzzle.add_cap(:all_clues, 2)
  print_clues(puzzle)
}
