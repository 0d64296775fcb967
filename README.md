# clues

A Stet package that chooses a small set of clues that leaves a puzzle with exactly one solution. You give it the variables, the base rules, the intended answer and a pool of clues with costs. It finds rival solutions, picks the clues that rule out the most of them for their cost, and then drops the spare ones. Each clue comes back with a rival that would slip through without it and any clues that are tied to it. You can also require clues, mark favorites, and cap how many of each kind are chosen.

Add it to your project with `stet add DIR puzzles/clues`, where DIR is this folder.

```stet
import puzzles/clues { Puzzle }
import puzzles/clues/condition { all_different, apart, has_value, less, negation }

fn main() {
  // Each runner is a variable, whose value is their place.
  names = ["Ada", "Ben", "Cy", "Dot"]
  var puzzle = Puzzle {}
  runners = List.filled_by(4, at => puzzle.add_variable(names[at], 1, 4, answer: [3, 1, 4, 2][at]))
  puzzle.add_rule(all_different(runners))

  // Offer everything that could be said. What's false is set aside, and what's too easy costs more.
  for at, runner in runners {
    name = names[at]
    for place in 1..=4 {
      puzzle.add_clue("{name} was number {place}.", has_value(runner, place), cost: 9)
      puzzle.add_clue("{name} wasn't number {place}.", negation(has_value(runner, place)))
    }

    for other_at, other in runners {
      puzzle.add_clue("{name} beat {names[other_at]}.", less(runner, other), cost: 2)
      puzzle.add_clue("{name} finished next to {names[other_at]}.", apart(runner, other, 1))
    }
  }

  match clues.choose(puzzle) {
    :unique(selection) => for clue in selection.clues {
      Console.print(clue.text)
      if clue.rival is some(rival) { Console.print("    Without it: {puzzle.describe(rival)}") }
    }
    :insufficient(shortfall) =>
      Console.print("No clue rules out: {puzzle.describe(shortfall.rival)}")
    :caps_unmet(impasse) => for rival in impasse.rivals {
      Console.print("To meet the caps, write a clue against: {puzzle.describe(rival)}")
    }
  }
}
```
```text
Ada wasn't number 2.
    Without it: Ada is 2, not 3; Ben is 4, not 1; Cy is 1, not 4; Dot is 3, not 2
Ada finished next to Cy.
    Without it: Ada is 4, not 3; Ben is 2, not 1; Cy is 1, not 4; Dot is 3, not 2
Ada finished next to Dot.
    Without it: Ben is 2, not 1; Dot is 1, not 2
Ben finished next to Dot.
    Without it: Cy is 2, not 4; Dot is 4, not 2
```

That's demo/race.stet. demo/sudoku.stet uses ties to make symmetric sudokus: build it with `stet build demo/sudoku.stet -o tmp/sudoku`, and run `tmp/sudoku 7`, or `tmp/sudoku 7 4` for 16 by 16.

## Describing a puzzle
| Call | What it adds |
|-|-|
| `add_variable(name, low, high, answer)` | A whole number from low to high, including both, and its intended value. |
| `add_rule(condition)` | A base rule, which the answer has to fit. |
| `add_clue(text, condition, cost: 1, tie: none, is_required: false, kinds: [], is_favorite: false)` | A clue for the pool. Clues with the same `tie` number are kept or dropped together. |
| `add_cap(on, limit)` | A limit, from 0 up, on `:of_kind(name)`, `:all_clues` or `:total_cost`. |

Conditions come from the module `condition`. A span is `span.exactly(n)`, `span.at_least(n)`, `span.at_most(n)` or `Span { low, high }`, from the module `span`.

| About | Conditions |
|-|-|
| One variable | `has_value(x, n)`, `within(x, span)`, `one_of(x, numbers)` |
| Two | `same(x, y)`, `less(x, y)`, `apart(x, y, distance)`, `difference(x, y, span)` |
| Several | `all_different(xs)`, `sum(xs, span)`, `weighted_sum([(3, x), (-2, y)], span)`, `one_of_rows(xs, rows)` |
| Other conditions | `negation(a)`, `all_of(parts)`, `any_of(parts)`, `count(parts, span)`, `implies(a, b)`, `equivalent(a, b)` |
| Anything else | `satisfies(xs, f)`, where f is a named function from their values to a Bool |

## Required clues and caps
```stet
puzzle.add_clue("Cy fell, and didn't win.", negation(has_value(cy, 1)), is_required: true, kinds: ["negative"])
puzzle.add_cap(:of_kind("negative"), 2)
puzzle.add_cap(:all_clues, 4)
puzzle.add_cap(:total_cost, 7)
```
`stet run demo/story.stet` shows these at work, and what comes back when the caps are too tight.

- A required clue is always chosen, with its whole tie, and counts toward the cost and the caps. If the other chosen clues would leave one answer without it and its tie, they're kept and marked as *spare*. Each is judged with all the others in place, so two that say the same are both spare.
- A clue may have any number of kinds, and one that's given twice counts once. Each clue of a tie counts, toward its own kinds.
- A cap may be reached exactly. Two caps on the same thing both apply, and one on a kind that no clue has restricts nothing. Caps never set a clue aside.
- An *allowed choice* has no clue that was set aside, keeps ties whole, has every required clue and keeps every cap. If one leaves a single answer, you get such a choice, whatever the seed, and cheap clues are still preferred.
- Under a cap on a kind, whether 0 or more, your clues are about as few and cheap as if you'd deleted by hand those that don't fit. They needn't be the cheapest possible.

**Tight caps may take very long to settle,** most of all when they only just can or can't be met. That work counts as steps, so set `max_steps` if you can't wait.

## Favorites
```stet
puzzle.add_clue("Ben beat Ada.", less(ben, ada), cost: 2, is_favorite: true)

// Or keep what you were given last time, before you change the pool.
for clue in selection.clues { puzzle.pool[clue.position].is_favorite = true }
```
A favorite is kept for as long as it helps. Clues are chosen as if every favorite were required, and then the spare favorites are left out, with their ties. The rest are kept however dear they are, and have rivals like any other chosen clue. The cost is that of the clues that remain.

- Favorites can make each other spare, as two that say the same do. If leaving them all out would let in a second answer, they're left out dearest first, and one that's needed by then stays.
- A favorite that's also required, or is tied to a required clue, is simply required. No other favorite comes back marked as spare. Required clues are judged against the clues that remain.
- A favorite that's false of the answer, or is tied to one that is, is set aside. The other favorites still count.
- If the clues that the seed gives with no caps keep the caps, once spare favorites are left out, you get just those.
- Otherwise the caps are met with all the favorites required, including those that would be spare. If they can't be, all the marks are ignored. The clues needn't then be those that the seed gives with no marks.
- Favorites never make a puzzle invalid, or change which of the three outcomes you get, unless the steps run out. They can make easy caps tight, and so slow to settle. That work counts as steps.

Calls of `add_clue` from before there were favorites work unchanged. Only a pattern that lists every field of `Clue` has to add `is_favorite`.

## What comes back
`clues.choose(puzzle)` returns one of three outcomes.
- `:unique(selection)` has the chosen `clues` in the pool's order, and their total `cost`. Each has its `position` in the pool, its `text` and its `rival`, which is none just when the clue `is_spare()`. Read a rival with `rival.value(x)` or `puzzle.describe(rival)`.
- `:insufficient(shortfall)` has a `rival` that the whole pool can't rule out. You get it whatever the caps are.
- `:caps_unmet(impasse)` says that the pool is enough, but no allowed choice is. Its `rivals` are what to write clues against: each fits the rules, the required clues and their ties, and every allowed choice lets at least one of them through. There are none if the required clues and their ties alone exceed a cap.

All three have `set_aside`, the positions of the clues that are false of the answer or are tied to one that is. Those are never chosen.

It fails with `InvalidPuzzle` if the answer is out of range or breaks a rule, a condition names a missing variable, has a row of the wrong size or is nested more than 10,000 deep, or a variable or a sum could go beyond ±10^18. For a sum, that's judged by adding up each term at its largest, without signs, and taking each variable to reach at least 1. The conditions on two variables are sums too, so the two ranges mustn't reach beyond 10^18 together. Each condition that holds others adds a level of nesting, or two for `equivalent` and for the premise of `implies`, and `apart` is a level too. If it has none of those mistakes, it's still invalid when a required clue is false of the answer or is tied to one that is, and the failure names the first such required clue.

A second argument sets options, as in `clues.Options { seed: 2, max_steps: 50_000_000 }`. No tie and no untied clue is spare unless it's required, but the set isn't always the cheapest, so cap the cost or try a few seeds if that matters. A search that reaches `max_steps` fails with `OutOfSteps`. By default there's no limit.

## If you used an earlier version
**A seed may give other clues and rivals than it used to,** and take another number of steps. That can happen if your puzzle caps a kind, has both favorites and caps, has several sums with exact totals, or combines an exact `difference`, `same` or `apart` with other conditions. The same puzzle and seed still always give the same outcome. To keep the clues that you were given before, mark them as favorites.

If you used it before it had caps, your code may need these changes.
- A chosen clue's `rival` is now optional. Write `if clue.rival is some(rival) { … }`. It's always there if you require no clues.
- A full match on an `Outcome` needs an arm for `:caps_unmet`, and one on `InvalidPuzzle` needs one for `:false_required_clue`.
- `Clue` has the new fields `is_required` and `kinds`, and `Puzzle` has `caps`. They have defaults, so only a pattern that lists every field has to change.
- In a proof, `has_real_rivals` now covers the clues that have a rival, and `has_real_spares` the rest.

## Speed
| Puzzle | Clues chosen | Typical time on one core |
|-|-|-|
| 9 by 9 sudoku | About 22 of 81, or 25 with symmetry | Under 0.1 s |
| 16 by 16 sudoku | About 85 of 256 | 1 to 5 s |
| Logic grid with 8 houses and 8 kinds of thing | About 70 of 10,000 | Under 1 s |
| Symmetric 9 by 9 sudoku, capped at 3 in each box and 25 in all | About 24 of 81 | 0.1 to 0.2 s |
| Logic grid with 5 houses, capped at 6 of each kind and 20 in all | About 19 of 650 | Under 0.1 s |
| 20 by 20 mosaic, whose clues are sums of blocks | About 140 of 800 | 3 s on average, but it varies widely |
| Six prices up to 1,000 or five up to 10,000, from as many receipts with exact totals | 5 or 6 | Under 0.1 s |
| 6 by 6 Numbrix, where each cell is the last or has the next number beside it | About 4 of 36 | 0.3 s |

Showing that no rival exists can take exponential time, so set `max_steps` if you can't wait. A million steps take about a quarter of a second at most. A large rule, clue, pool or outcome counts as many steps, by its worst case, so some puzzles use them up far sooner than that. With a long `all_different` or a long negated sum, that can be in a millisecond. Two things come on top: a pass over the puzzle to check it, and the time in your own `satisfies` functions, whose calls are counted as if they were quick.

These are slow:
- Tight caps. It first chooses as if there were none. If that exceeds one, it chooses again, which takes a few times as long, and may have to go through every allowed choice. Showing that one sudoku needs more than 17 symmetric givens takes 0.2 s, but showing that a logic grid with 4 houses needs more than 6 clues can take 40 s. With 5 houses, a cap of 6 or 8 wasn't settled in 20 s. Nor were three kinds whose caps together came to one clue too few for 30 variables.
- Favorites that only just do or don't fit the caps, since they give way only once it's shown that they can't. A logic grid with 5 houses, capped at 20 clues, took 0.2 s with 12 or 18 favorites, and wasn't settled in 25 s with 15.
- Thousands of favorites, since the time grows with the square. Marking the whole pool of a logic grid with 8 houses takes 12 s, even if the marks then give way to a cap.
- Many prices, or receipts for many of each item. With exact totals and up to 9 of each item, six prices up to a billion or eight up to 10,000 take under 0.1 s. Ten up to 10,000 take 2 s, and twelve up to 1,000 take several seconds or more. So do six up to 10,000 with up to 100 of each. Totals that aren't exact, or are inside an `any_of` or a `negation`, aren't solved as equations, and can be slow with far fewer prices.
- A Numbrix beyond 7 by 7, which takes about a second. 8 by 8 takes 1 to 20 s, and sometimes more. 9 by 9 has more than 64 values, and didn't finish in 25 s.
- A 25 by 25 sudoku, which didn't finish in 100 s.
- `all_different` over values that span more than 64. Pinning down an ordering of 64 things takes 0.2 s, 100 take 7 s, and 200 didn't finish in 20 s.
- Thousands of variables that each need a clue. 500 take a few seconds, and the time grows with the cube.
- Conditions that are nested thousands deep, since the time grows with the square of the depth. Give `all_of` or `any_of` all its parts at once, and not one at a time.
- `satisfies` over many variables or a wide range, and sums that contradict each other over a wide range, as x < y and y < x do. The search may have to count through the values, at some ten million a second. That goes for one side of an `any_of` too.

## What's proved
These hold for every puzzle, whenever `choose` returns an outcome.
- If the outcome is `:unique`, the intended answer fits the rules and the chosen clues, and nothing else in the variables' ranges does. That covers the whole search for rivals, including what it works out from equations and from alternatives.
- A clue that's tied to a chosen one is chosen too.
- The chosen clues include every required one, and keep every cap.
- Each chosen clue's rival differs from the answer, and fits the ranges, the rules and all the chosen clues that aren't tied to that one. So a clue that has a rival can't be dropped with its tie. A tie is judged as a whole, so one of its clues may add nothing.
- A clue that has no rival, and so is marked as spare, is required or is tied to one that is, and the other chosen clues leave no rival without it and its tie.
- Favorites come first, if the caps can be met with them required. Apart from required clues, favorites and their ties, a clue is then only chosen to stop a rival that all the favorites and their ties would let through. Favorites that were set aside don't count.
- The chosen clues are in the pool's order, none is listed twice, each has its own `text`, and `cost` is the sum of their costs.
- If the outcome is `:insufficient`, the rival differs from the answer, and fits the ranges, the rules and every clue that wasn't set aside.
- If the outcome is `:caps_unmet`, the whole pool is enough, and every allowed choice lets one of the rivals through. They differ from the answer and from each other, and fit the ranges, the rules, the required clues and their ties. There are none if those clues alone exceed a cap.
- `set_aside` has just the clues that are false of the answer or are tied to one that is, in order and once each.

About its failures:
- It fails with `InvalidPuzzle` just when the puzzle has one of the mistakes above, and the mistake that it names is really there. If that's a required clue, it's the first such one, and there's no other kind of mistake.
- It never fails with `OutOfSteps` unless you set a limit. All its searches share one count of steps, which may reach your limit but not pass it. That the count matches the work is only tested.

About the parts:
- Each `add_` method adds just what it was given, and changes nothing else.
- Each function in the table of conditions builds one that's true just when its name says. For `less`, that's for values within ±10^18, as a valid puzzle's are. For `satisfies`, it's that your variables and function are stored as given.
- The part that drops spare clues from a list never keeps a clue or a tie whose job the list's cheaper ones would do. A tie costs the sum of its clues. Which lists `choose` gives that part isn't proved, so nothing is proved about how cheap your clues are, beyond your caps.

**Where the proofs stop.** They say nothing of a call that panics or never ends. That an equation divides exactly when it's put in lowest terms is checked each time, and not proved. They assume that a function given to `satisfies` returns, and are checked with a stand-in that can give any answers that yours could (proved.stet). To prove a claim of your own from them, your function has to be one that can't panic.

The rest is only tested:
- That `choose` finishes without a panic, and only calls your function with values in range. That's tried on small random puzzles, whose outcomes are compared with trying every assignment and, under caps, every choice. test/deep.stet checks that the deepest condition fits on a native program's stack.
- That it prefers cheap clues that rule out many rivals, and that another seed can give other clues. Given many weak clues and a few strong ones, at any prices, its choice is tested to cost at most four times the cheaper kind alone. Where a cap forces another choice from a pool of up to 9 clues with no favorites, that's tested to be the cheapest.
- That a cap on a kind costs at most about twice what the best way of deleting clues by hand does, on random pools with many weak clues. A logic grid with 8 houses is tested too.
- That favorites give just the clues that you'd get by requiring them and striking out the spare ones, wherever that leaves one answer. Also that favorites which make each other spare are left out dearest first, and that all the marks are ignored when they give way to the caps. test/capped.stet checks that two puzzles with no favorites still get the outcomes that they did.
- That caps don't change a choice that keeps them, with favorites or without.
- That the two capped puzzles and the Numbrix in the table above come back within 10 s (test/capped.stet and test/numbrix.stet), and the receipts within ten million steps.
- That all the work is counted as steps, so that `max_steps` bounds the wait. test/waits.stet times puzzles that each put their work in a different place, and others that are large in two ways at once, and fails if a step takes four times as long as a sudoku's.
- `describe`, and the failures' messages.
- That a program which imports the package and passes its own function to `satisfies` still proves, builds and runs (test/importer.sh), and can prove its own claim from the package's (slow/importer_claim.sh, which is run by hand).
