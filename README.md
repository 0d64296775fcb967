# clues

This Stet package is for people who write puzzles and exercises. You start from an answer, and offer a *pool* of clues, each with a cost. The package chooses a small, cheap set of them that leaves your answer as the only solution, and shows why each one is needed.

This page relies on four terms.
- A **rival** is a second solution. It fits the puzzle's rules, but differs from your answer in at least one variable. Clues are chosen to rule out every rival.
- A **tie** is a group of clues that are chosen or dropped together, such as the opposite cells of a symmetric sudoku. It costs the sum of its clues.
- A clue is **spare** if the other chosen clues would leave one answer without it and its tie. Spare clues are dropped, unless you require them.
- A clue is **set aside** if it's false of your answer, or is tied to one that is. It's never chosen, so you can offer clues without checking them first.

## A first puzzle
Make a project with `stet new . tool empty`, and run `stet add DIR puzzles/clues`, where DIR is this folder. Then put this in src/main.stet, to make a puzzle about who finished where in a race.

```stet
import puzzles/clues { Puzzle }
import puzzles/clues/condition { all_different, apart, has_value, less, negation }

fn main() {
  // Each runner is a variable, whose value is their place.
  names = ["Ada", "Ben", "Cy", "Dot"]
  var puzzle = Puzzle {}
  runners = List.filled_by(4, at => puzzle.add_variable(names[at], 1, 4, answer: [3, 1, 4, 2][at]))
  puzzle.add_rule(all_different(runners))

  // Offer everything that could be said. What's false is set aside, and what's too easy costs more.
  for at, runner in runners {
    name = names[at]
    for place in 1..=4 {
      puzzle.add_clue("{name} was number {place}.", has_value(runner, place), cost: 9)
      puzzle.add_clue("{name} wasn't number {place}.", negation(has_value(runner, place)))
    }

    for other_at, other in runners {
      puzzle.add_clue("{name} beat {names[other_at]}.", less(runner, other), cost: 2)
      puzzle.add_clue("{name} finished next to {names[other_at]}.", apart(runner, other, 1))
    }
  }

  match clues.choose(puzzle) {
    :unique(selection) => for clue in selection.clues {
      Console.print(clue.text)
      if clue.rival is some(rival) { Console.print("    Without it: {puzzle.describe(rival)}") }
    }
    :insufficient(shortfall) =>
      Console.print("No clue rules out: {puzzle.describe(shortfall.rival)}")
    :caps_unmet(impasse) => for rival in impasse.rivals {
      Console.print("To meet the caps, write a clue against: {puzzle.describe(rival)}")
    }
  }
}
```

`stet run` prints each chosen clue, with a rival that would slip through without it.
```text
Ada wasn't number 2.
    Without it: Ada is 2, not 3; Ben is 4, not 1; Cy is 1, not 4; Dot is 3, not 2
Ada finished next to Cy.
    Without it: Ada is 4, not 3; Ben is 2, not 1; Cy is 1, not 4; Dot is 3, not 2
Ada finished next to Dot.
    Without it: Ben is 2, not 1; Dot is 1, not 2
Ben finished next to Dot.
    Without it: Cy is 2, not 4; Dot is 4, not 2
```

For an example with ties, `stet run demo/sudoku.stet` in this folder makes a symmetric sudoku.

## Describing a puzzle
| Call | What it adds |
|-|-|
| `add_variable(name, low, high, answer)` | A whole number from low to high, including both, and its value in your answer. |
| `add_rule(condition)` | A rule, which your answer has to fit. |
| `add_clue(text, condition, cost: 1, tie: none)` | A clue for the pool. Clues with the same `tie` number form a tie. |

Conditions come from the module `condition`. Some take a range of numbers from the module `span`, which is `span.exactly(n)`, `span.at_least(n)`, `span.at_most(n)` or `Span { low, high }`.

| About | Conditions |
|-|-|
| One variable | `has_value(x, n)`, `within(x, span)`, `one_of(x, numbers)` |
| Two | `same(x, y)`, `less(x, y)`, `apart(x, y, distance)`, `difference(x, y, span)` |
| Several | `all_different(xs)`, `sum(xs, span)`, `weighted_sum([(3, x), (-2, y)], span)`, `one_of_rows(xs, rows)` |
| Other conditions | `negation(a)`, `all_of(parts)`, `any_of(parts)`, `count(parts, span)`, `implies(a, b)`, `equivalent(a, b)` |
| Anything else | `satisfies(xs, f)`, where f is a named function from their values to a Bool |

## What comes back
`clues.choose(puzzle)` returns one of three outcomes. Each has `set_aside`, the positions in the pool of the clues that were set aside.
- `:unique(selection)` has the chosen `clues`, in the pool's order, and their total `cost`. Each clue has its `position`, its `text` and its `rival`, which is none only if the clue `is_spare()`. Read a rival with `rival.value(x)` or `puzzle.describe(rival)`.
- `:insufficient(shortfall)` has a `rival` that the whole pool can't rule out, so you need to write another clue.
- `:caps_unmet(impasse)` says that the pool is enough, but not within the caps that you set (see below). Its `rivals` are the ones to write clues against.

A second argument sets options, as in `clues.Options { seed: 2, max_steps: 50_000_000 }`. The same puzzle and seed always give the same outcome. The clues aren't always the cheapest possible, so try a few seeds if that matters. A search that needs more than `max_steps` fails with `OutOfSteps`, and by default there's no limit.

`choose` fails with `InvalidPuzzle` if the puzzle has one of these mistakes.
- Your answer is out of range, or breaks a rule.
- A condition names a missing variable, has a row of the wrong size, or is nested more than 10,000 deep.
- A variable or a sum could go beyond ±10^18. NOTES.md says how sums and nesting are measured.
- A clue that you require would have to be set aside.

## Steering the choice
### Required clues and caps
```stet
puzzle.add_clue("Cy fell, and didn't win.", negation(has_value(cy, 1)), is_required: true, kinds: ["negative"])
puzzle.add_cap(:of_kind("negative"), 2)
puzzle.add_cap(:all_clues, 4)
puzzle.add_cap(:total_cost, 7)
```
A *required* clue is always chosen, with its whole tie. If they're spare, they come back without a rival.

A *cap* limits how many chosen clues have a kind, how many there are in all, or what they cost. Kinds are names that you make up, and a clue may have several. Every chosen clue counts, even if it's required or in a tie, and a cap may be reached exactly.

An *allowed choice* keeps every cap, has every required clue, keeps ties whole and has no clue that was set aside. If any allowed choice leaves one answer, you get such a choice, whatever the seed. `stet run demo/story.stet` shows caps at work, and what comes back when they're too tight.

### Favorites
```stet
puzzle.add_clue("Ben beat Ada.", less(ben, ada), cost: 2, is_favorite: true)

// Or keep what you were given last time, before you change the pool.
for clue in selection.clues { puzzle.pool[clue.position].is_favorite = true }
```
A *favorite* is chosen for as long as it helps, however dear it is. Clues are chosen as if every favorite that isn't set aside were required. Then the spare favorites are left out with their ties, one at a time and dearest first.

If the clues that are left keep the caps, you get those. Otherwise the caps are met with all the favorites required, and the spare ones are left out afterward. If the caps can't be met that way, all the favorites are treated as ordinary clues.

## Speed
Showing that no rival exists can take exponential time, so set `max_steps` if you can't wait. A million steps take about a quarter of a second at most, and far less if the rules or the pool are large. Checking the puzzle once, and the time in your own `satisfies` functions, come on top of that.

These are quick. The times are typical ones, on one core.

| Puzzle | Clues chosen | Time |
|-|-|-|
| 9 by 9 sudoku | About 22 of 81, or 25 with symmetry | Under 0.1 s |
| 16 by 16 sudoku | About 85 of 256 | 1 to 5 s |
| Logic grid with 8 houses and 8 kinds of thing | About 70 of 10,000 | Under 1 s |
| Symmetric 9 by 9 sudoku, capped at 3 in each box and 25 in all | About 24 of 81 | 0.1 to 0.2 s |
| Logic grid with 5 houses, capped at 6 of each kind and 20 in all | About 19 of 650 | Under 0.1 s |
| 20 by 20 mosaic, whose clues are sums of blocks | About 140 of 800 | 3 s on average, but it varies widely |
| Six prices up to 1,000 or five up to 10,000, from as many receipts with exact totals | 5 or 6 | Under 0.1 s |
| 6 by 6 Numbrix, where each cell is the last or has the next number beside it | About 4 of 36 | 0.3 s |

These get slow as they grow. Any cap that forces another choice also makes a puzzle take a few times as long.

| What makes it slow | Example | Time |
|-|-|-|
| A large sudoku | 25 by 25 | Over 100 s |
| A large Numbrix | 7 by 7 | 1 s |
| | 8 by 8 | 1 to 20 s, sometimes more |
| | 9 by 9 | Over 25 s |
| `all_different` over more than 64 values | An ordering of 64 things | 0.2 s |
| | 100 things | 7 s |
| | 200 things | Over 20 s |
| Many prices, from receipts with up to 9 of each item | Six up to a billion, or eight up to 10,000 | Under 0.1 s |
| | Ten up to 10,000 | 2 s |
| | Twelve up to 1,000 | Several seconds or more |
| Receipts with up to 100 of each item | Six prices up to 10,000 | Several seconds or more |
| Caps that only just can or can't be met | Showing that a sudoku needs more than 17 symmetric givens | 0.2 s |
| | Showing that a logic grid with 4 houses needs more than 6 clues | Up to 40 s |
| | 5 houses, capped at 6 or 8 clues | Over 20 s |
| | 30 variables, and three kinds whose caps come to one clue too few | Over 20 s |
| Favorites that only just do or don't fit the caps | 5 houses capped at 20 clues, with 12 or 18 favorites | 0.2 s |
| | The same with 15 favorites | Over 25 s |
| Thousands of favorites | The whole pool of a logic grid with 8 houses | 12 s, growing with the square |
| Many variables that each need a clue | 500 variables | A few seconds, growing with the cube |

The way that you write a condition can make it slow too.
- Totals are solved as equations only if they're exact, and aren't inside an `any_of` or a `negation`.
- The time grows with the square of a condition's depth, so give `all_of` or `any_of` all its parts at once.
- The search may have to count through a wide range, at some ten million values a second. That happens with `satisfies`, and with sums that contradict each other, as x < y and y < x do, even on one side of an `any_of`. A `satisfies` over many variables is slow for the same reason.

## What's proved
These hold for every puzzle, whenever `choose` returns or fails.

When the outcome is `:unique`:
- Your answer fits the rules and the chosen clues, and nothing else in the variables' ranges does.
- The chosen clues keep ties whole, include every required clue and keep every cap.
- Each clue's rival is a real one, and fits all the chosen clues that aren't tied to that clue. A tie is judged as a whole, so one of its clues may add nothing.
- A clue that has no rival really is spare, and is required or tied to one that is.
- Favorites come first, if the caps can be met with them required. Apart from required clues, favorites and their ties, a clue is then only chosen to stop a rival that all the favorites and their ties would let through. Favorites that were set aside don't count.
- The clues are listed once each, in the pool's order and with their own text, and `cost` is the sum of their costs.

For the other outcomes and the failures:
- The rival in `:insufficient` is a real one, and fits every clue that wasn't set aside.
- With `:caps_unmet`, the whole pool is enough, and every allowed choice lets one of the rivals through. They're real, all differ, and fit the required clues and their ties. There are none if those clues alone exceed a cap.
- In every outcome, `set_aside` lists just the clues that it should, in order and once each.
- You get `InvalidPuzzle` just when the puzzle has one of the mistakes above, and the mistake that it names is really there.
- You never get `OutOfSteps` unless you set a limit. All the searches share one count of steps, which may reach your limit but not pass it.

For the parts:
- Each `add_` method adds just what it was given, and changes nothing else.
- Each function in the table of conditions builds one that's true just when its name says. For `less`, that's for values within ±10^18. For `satisfies`, it's only that your variables and function are stored as given.
- The part that drops spare clues from a list never leaves one whose job the list's cheaper ones would do. Which lists it's given isn't proved, so nothing is proved about how cheap your clues are, beyond your caps.

The proofs say nothing of a call that panics or never ends, and they assume that a function given to `satisfies` returns. To prove a claim of your own from them, that function has to be one that can't panic. That an equation divides exactly when it's put in lowest terms is checked each time, and not proved.

## What's only tested
- `choose` finishes without a panic, even on the deepest condition, and only calls your function with values in range. Small random puzzles are compared with trying every assignment and every choice.
- It prefers cheap clues that rule out many rivals. Given many weak clues and a few strong ones, its choice costs at most four times the cheaper sort alone.
- On random pools with many weak clues, a cap on a kind costs at most about twice what the best way of deleting clues by hand would. Where a cap forces another choice from up to 9 clues with no favorites, it's the cheapest.
- Caps don't change a choice that already keeps them.
- Favorites give just the clues that their section above describes.
- Another seed can give other clues, and two capped puzzles still get the clues and rivals that were recorded for their seeds.
- The two capped puzzles and the Numbrix in the table of quick ones come back within 10 s, and the receipts within ten million steps.
- All the work is counted as steps, so `max_steps` bounds the wait. On puzzles that are large in many different ways, a step takes at most four times as long as a sudoku's.
- `describe` and the failures' messages have the right words.
- The first puzzle above runs as shown. A program that passes its own function to `satisfies` proves, builds and runs, and can prove its own claim from the package's. That last test is slow/importer_claim.sh, which is run by hand.

## If you used an earlier version
- A seed may give other clues and rivals than it once did, and take another number of steps. That can happen if your puzzle caps a kind, has both favorites and caps, has several sums with exact totals, or combines an exact `difference`, `same` or `apart` with other conditions. To keep your old clues, mark them as favorites.
- A chosen clue's `rival` is now optional, but it's always there if you require no clues. In a proof, `has_real_rivals` covers the clues that have one, and `has_real_spares` the rest.
- A full match needs an arm for `:caps_unmet` on an `Outcome`, and for `:false_required_clue` on an `InvalidPuzzle`.
- A pattern that lists every field has to add `is_required`, `kinds` and `is_favorite` for a `Clue`, and `caps` for a `Puzzle`.
