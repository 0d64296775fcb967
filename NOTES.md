# Notes

## Open questions
- **What is "the rival without it" for a tied clue?** One half of a tied pair can be spare on its own, and so have no such rival. Since a tie is dropped as a whole, each of its clues is given a rival that slips through when the whole tie is dropped.
- **Is a false clue in the pool a mistake?** It's taken to be allowed, so that one pool can serve many answers. It's set aside along with the clues that are tied to it, and the result lists them.
- **How small is "small"?** No whole tie and no untied clue can be spared, and cheap ones are preferred, but the set isn't always the cheapest possible. Picks are judged on a sample of rivals, so where a strong clue is only a little cheaper than the weak ones that it would replace, the weak ones may be chosen, at about twice the cost.
- **How large a puzzle has to be quick?** The spec gives no sizes, and README.md lists what's slow. Wide ranges whose sums contradict each other, orderings of more than 64 things and thousands of needed clues would each take a new kind of reasoning in the search. Until then, `max_steps` is the way to bound them, and it's off by default.

## Rules that must always hold
1. When I'm told that my puzzle has one answer, no other answer fits its rules and the chosen clues.
2. Every chosen clue is true of my answer.
3. Tied clues are kept or dropped together.
4. No whole tie and no untied clue is spare: each chosen clue comes with a real rival, which fits the rules and all the other chosen clues, apart from those tied to it. One clue of a tie may be spare.
5. When I'm told that my pool isn't enough, the rival that I'm shown fits the rules and every clue that could have been chosen.
6. A search that's cut short says so, and claims nothing.
7. `max_steps` bounds my wait, however large the rules, the clues, the pool, the outcome or the data stored with my functions are, apart from checking the puzzle once and the time in my own functions.

## Other rules
- Two solutions are different if any variable differs. There are no helper variables that don't count.
- A tie costs the sum of its clues. A cost of 0 is allowed, and a free clue or tie is still dropped if it's spare.
- Spare clues and ties are dropped dearest first.
- `apart` ignores the sign of its distance.
- If the rules alone leave one answer, the outcome is `:unique` with no clues.
- The same puzzle and seed give the same outcome. `max_steps` can only turn it into `OutOfSteps`, even if the steps ran out while pruning clues that were already enough.
- A search may take exactly `max_steps`. Work is counted before it's done, so one very large rule can give `OutOfSteps` at once. A puzzle with a mistake fails with `InvalidPuzzle`, whatever the limit.
- A function given to `satisfies` may be called with any values in its variables' ranges, even those that the rules forbid, but with no others.
