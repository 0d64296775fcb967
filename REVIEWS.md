# Reviews

## 2027-01-07, a second review, at 5a78513
Two bugs: a cap can give hundreds of clues where two would do, and a small Numbrix doesn't finish. I saw no outcome of the wrong kind, and no panic in `choose`. Times are from `stet build`, with up to four runs at once on four cores. The review below changed no code, so its bug is still open too.

### Bug 1: banning one clue with a cap gives 999 clues, where two would do
**Input.** One variable x, from 1 to 1,000, whose answer is 370, and no rules. The one cap is `add_cap(:of_kind("giveaway"), 0)`, and the options are the defaults.

| Position | Clue | Cost | Kind |
|-|-|-|-|
| 0 | x is 370 | 1 | giveaway |
| 1 | x is at most 370 | 5 | |
| 2 | x is at least 370 | 5 | |
| 3 to 1001 | x isn't k, for each other k in order | 1 | |

**The right answer** is clues 1 and 2, at a cost of 10, or something near that. SPEC.md asks for a small set, and README.md says that under caps "cheap clues are still preferred". It doesn't promise the cheapest, but says that with many weak clues and a few strong ones the cost is tested to be within four times the cheaper kind's. The package does choose those two, in about a millisecond or less, if clue 0 is deleted from the pool, or if the cost is capped at 10 as well.

**What it did.** It chose all 999 weak clues, at a cost of 999, in 3 s. Seeds 1 to 5 gave 370 to 999 clues. With x up to 5,000 and the answer 1,850, it chose 4,999 clues and took 196 s, against 2 clues in 2 ms with clue 0 deleted.

It shows in other puzzles too.
- Five such numbers from 1 to 100, with one giveaway allowed, got 332 clues at a cost of 336. With the giveaways deleted, they got 10 at a cost of 46.
- Take a logic grid with 8 houses and 8 groups, and the kinds and costs of test/capped.stet. Add "it's in house n" for each thing at a cost of 1, and cap that kind at 0. Seeds 0 to 3 each gave 204 clues at a cost of 212. With that kind deleted, they gave 76 to 78 at a cost of 107 to 112. With 5 houses and 5 groups, it's 40 to 43 clues against 25 to 27.

### Bug 2: a 6 by 6 Numbrix isn't settled in eight minutes
**Input.** There are 36 cells, row by row, each from 1 to 36. The answer snakes: the first row is 1 to 6, the second is 12 down to 7, and so on. One rule is `all_different(cells)`. Each cell has another, that it's the last or a neighbor is next: `any_of` over `has_value(cell, 36)` and `difference(neighbor, cell, span.exactly(1))` for the cells above, left, right and below. The pool is each cell's value, at the default cost, with no ties, caps or favorites.

**The right answer** is about four clues, within seconds. These are the puzzle's rules as they're usually told, on a grid smaller than the usual 9 by 9. Add for each cell that it's 1 or a neighbor comes just before it, which follows from the other rules, and the package finds four clues in 7 s, 0.2 s and 0.2 s with seeds 0, 1 and 2. README.md warns in general of exponential time, but nothing in its list of what's slow fits: the values span less than 64, and no range is wide.

**What it did.** It hadn't finished after 480 s with seed 0, 1 or 2, when I stopped it. A random path in place of the snake hadn't finished after 150 s. A 5 by 5 snake took 1 to 10 s.

### For the owner to decide
README.md names each of these, and I saw each.
- **The limit of 64 values falls just short of 9 by 9 path puzzles.** With a variable for each number's cell, and `one_of_rows` for the moves, an 8 by 8 Numbrix takes 1 s and a Hidato 4 s. At 9 by 9, neither was settled in 40 s on a random path, and the snake took 37 s.
- **A negative cap stops the caller's program.** A limit is "from 0 up", so `add_cap(:total_cost, n)` panics if n is -1, as a budget less what's been spent could be. The other mistakes in a puzzle give `InvalidPuzzle`. Should this one?

### What I tried
I called the package from separate projects. I compared sizes, costs and times, and left the outcomes' truth to the proofs and the last review's model.
- One change at a time: a kind capped at 0 against the same kind deleted, a rule that follows from the others, one puzzle written in three ways, and sudokus and logic grids with their values multiplied by up to 100. That last took up to 30 times as long, but at most a second.
- Kinds of puzzle that the last review didn't list: tables with row and column totals, pictures from row and column sums, dates up to 2 billion, Lights Out, skyscrapers, knight's tours and letter values from word sums. Most took about a second or less. A 7 by 7 skyscrapers took 22 s, and an 8 by 8 knight's tour 37 s. 26 letters from 78 word sums weren't settled in 40 s, which I didn't follow up.
- One puzzle beside another: up to six sudokus as one puzzle, and a sudoku with a number that has 999 weak clues and a dear strong one. Each took under 2 s, and the strong clue was chosen.
- A 16 by 16 sudoku with every clue a favorite, and a pool of 10,000 that's one clue short, which was found insufficient in 4 s.
- Conditions nested up to a million deep, which were refused without a crash, a puzzle with no variables, odd text in names and kinds, and 200 tasks on one puzzle with a `satisfies` rule, which agreed with the same calls made in turn.

## 2027-01-07, at c9f919b
One bug, of speed. I saw no wrong outcome and no panic. Times are from `stet build`, with up to four runs at once on four cores.

### Bug: an exercise with six unknowns and six clues takes three minutes
**Input.** Six prices in cents, a to f, each from 1 to 1,000, whose answers are 199, 350, 125, 480, 275 and 640. There are no rules, caps or favorites. The pool is six receipts, each a `weighted_sum` with `span.exactly`, at the default cost.

| Position | Clue |
|-|-|
| 0 | 2a + b + 3c + d + 4e + 2f = 3983 |
| 1 | a + 3b + 2c + 4d + e + f = 4334 |
| 2 | 3a + 2b + c + 2d + 2e + 4f = 5492 |
| 3 | 4a + b + 2c + 3d + e + 3f = 5031 |
| 4 | a + 4b + 3c + d + 2e + 2f = 4284 |
| 5 | 2a + 2b + 4c + 3d + 3e + f = 4503 |

**The right answer** is clues 0 to 4, within seconds. SPEC.md is for writers of exercises, and elimination settles these equations at once: without clue 5, the other whole solutions differ from the answer by multiples of (248, 154, -178, -54, 107, -245), and so are out of range. README.md warns in general of exponential time, but its list of what's slow has nothing like this. The sums agree, and the ranges are small.

**What it did.** It chose five clues after 164 s with the default options, and after 181 s and 201 s with seeds 1 and 2. A like puzzle with five prices and five receipts took 1 s. But five prices from 1 to 10,000, with 12 random receipts of 1 to 5 of each item, took 146 s.

### For the owner to decide
README.md or NOTES.md names each of these, and I saw each. The logic grid has five houses, five groups and the 650 clues of test/capped.stet's kinds, with a shuffled answer and nothing required.
- **Favorites can turn a moment into minutes.** Capped at 20 clues, the grid takes 0.1 s. With 15 random favorites it took 210 s. Should favorites give way after a bounded search?
- **One spare favorite can cancel all the marks.** In the ticket's pool, with favorites 1 and 4 and the cost capped at 9, you get the three cheap clues, though clue 4 alone would fit. That follows the ticket's words. Should only the favorites that remain count toward a cap?
- **A cap that's too low looks like a hang,** since there's no limit on steps by default. Capped at 8 clues, the grid wasn't settled in 300 s. With the cost capped at 33, which can be met, it took 17 s or more.
- **One seed can take fifty times as long as most.** Over seeds 0 to 79, test/large.stet's `mosaic(20)` mostly took 1 to 2 s, but seed 2 took 83 s.
- **An impossible side of an `any_of` is counted through.** Take x and y from 0 to 10^8, the rule y < x, and the one clue "x < y, or x is 30 and y is 20". That took 15 s, and 0.1 s with a range of 10^6.

### What I tried
- A million small random puzzles, compared with my own model, which tries every assignment and every choice. They mixed every kind of condition, ties, required clues, favorites and caps, with empty lists, repeated variables, empty and unbounded spans, ranges of 63 to 129 values, values near ±10^17, and extreme costs, limits and seeds. All agreed, including on spare marks, on requiring the favorites and striking out the spare ones by hand, and under a limit on steps. No `satisfies` function saw a value out of range.
- Puzzles built from a known answer, most of them also with the whole pool as favorites: sudokus of several kinds, logic grids, orderings, futoshiki, minesweeper, mosaics, magic squares, number pyramids, Mastermind, knights and knaves, and simultaneous equations.
- Keeping a capped puzzle's clues as favorites and then taking some out of the pool, and up to 10,000 weak clues against one strong one.
- Ten million `max_steps` on twelve slow or huge puzzles. Each stopped within README.md's quarter of a second a million, apart from a pool of a million clues, which took 4.5 s.
- README.md's examples, from a separate project.
