# Reviews

## 2027-01-07, at c9f919b
One bug, of speed. I saw no wrong outcome and no panic. Times are from `stet build`, with up to four runs at once on four cores.

### Bug: an exercise with six unknowns and six clues takes three minutes
**Input.** Six prices in cents, a to f, each from 1 to 1,000, whose answers are 199, 350, 125, 480, 275 and 640. There are no rules, caps or favorites. The pool is six receipts, each a `weighted_sum` with `span.exactly`, at the default cost.

| Position | Clue |
|-|-|
| 0 | 2a + b + 3c + d + 4e + 2f = 3983 |
| 1 | a + 3b + 2c + 4d + e + f = 4334 |
| 2 | 3a + 2b + c + 2d + 2e + 4f = 5492 |
| 3 | 4a + b + 2c + 3d + e + 3f = 5031 |
| 4 | a + 4b + 3c + d + 2e + 2f = 4284 |
| 5 | 2a + 2b + 4c + 3d + 3e + f = 4503 |

**The right answer** is clues 0 to 4, within seconds. SPEC.md is for writers of exercises, and elimination settles these equations at once: without clue 5, the other whole solutions differ from the answer by multiples of (248, 154, -178, -54, 107, -245), and so are out of range. README.md warns in general of exponential time, but its list of what's slow has nothing like this. The sums agree, and the ranges are small.

**What it did.** It chose five clues after 164 s with the default options, and after 181 s and 201 s with seeds 1 and 2. A like puzzle with five prices and five receipts took 1 s. But five prices from 1 to 10,000, with 12 random receipts of 1 to 5 of each item, took 146 s.

### For the owner to decide
README.md or NOTES.md names each of these, and I saw each. The logic grid has five houses, five groups and the 650 clues of test/capped.stet's kinds, with a shuffled answer and nothing required.
- **Favorites can turn a moment into minutes.** Capped at 20 clues, the grid takes 0.1 s. With 15 random favorites it took 210 s. Should favorites give way after a bounded search?
- **One spare favorite can cancel all the marks.** In the ticket's pool, with favorites 1 and 4 and the cost capped at 9, you get the three cheap clues, though clue 4 alone would fit. That follows the ticket's words. Should only the favorites that remain count toward a cap?
- **A cap that's too low looks like a hang,** since there's no limit on steps by default. Capped at 8 clues, the grid wasn't settled in 300 s. With the cost capped at 33, which can be met, it took 17 s or more.
- **One seed can take fifty times as long as most.** Over seeds 0 to 79, test/large.stet's `mosaic(20)` mostly took 1 to 2 s, but seed 2 took 83 s.
- **An impossible side of an `any_of` is counted through.** Take x and y from 0 to 10^8, the rule y < x, and the one clue "x < y, or x is 30 and y is 20". That took 15 s, and 0.1 s with a range of 10^6.

### What I tried
- A million small random puzzles, compared with my own model, which tries every assignment and every choice. They mixed every kind of condition, ties, required clues, favorites and caps, with empty lists, repeated variables, empty and unbounded spans, ranges of 63 to 129 values, values near ±10^17, and extreme costs, limits and seeds. All agreed, including on spare marks, on requiring the favorites and striking out the spare ones by hand, and under a limit on steps. No `satisfies` function saw a value out of range.
- Puzzles built from a known answer, most of them also with the whole pool as favorites: sudokus of several kinds, logic grids, orderings, futoshiki, minesweeper, mosaics, magic squares, number pyramids, Mastermind, knights and knaves, and simultaneous equations.
- Keeping a capped puzzle's clues as favorites and then taking some out of the pool, and up to 10,000 weak clues against one strong one.
- Ten million `max_steps` on twelve slow or huge puzzles. Each stopped within README.md's quarter of a second a million, apart from a pool of a million clues, which took 4.5 s.
- README.md's examples, from a separate project.
