# Notes

## Open questions
None.

## Rules that must always hold
1. When I'm told that my puzzle has one answer, no other answer fits its rules and the chosen clues.
2. Every chosen clue is true of my answer.
3. Tied clues are kept or dropped together.
4. Only a required clue or its tie can be spare, and it's marked just when it is. Every other chosen clue, even a favorite, comes with a real rival, which fits the rules and all the other chosen clues, apart from those tied to it. A tie is judged as a whole, and its clues share a rival.
5. When I'm told that my pool isn't enough, the rival that I'm shown fits the rules and every clue that wasn't set aside. I'm told so whatever the caps are.
6. A search that's cut short says so, and claims nothing.
7. `max_steps` bounds my wait, however large the rules, the clues, the pool, the kinds, the caps, the outcome or the data stored with my functions are, apart from checking the puzzle once and the time in my own functions.
8. The chosen clues include every required one, and keep every cap.
9. I'm told that the caps can't be met only when no allowed choice leaves one answer. The rivals that I'm then shown all differ, each fits the rules, the required clues and their ties, and every allowed choice lets one of them through.
10. Favorites never make a puzzle invalid. Unless the steps run out, they never change which of the three outcomes I get.
11. Caps never change a choice that already keeps them. That's the choice that the seed gives with no caps, once any spare favorites are left out.

## Other rules
Choosing
- A cost of 0 is allowed, and a free clue or tie is still dropped if it's spare, unless it's required.
- Spare clues and ties are dropped dearest first, with every favorite in place. Spare favorites go next, and of two that cost the same, the earlier in the pool goes first.
- Required clues are judged last, each against all the other clues that remain, so two that say the same are both marked as spare.
- If the rules alone leave one answer, the outcome is `:unique` with just the required clues and their ties, all spare, so long as they keep the caps.

Caps
- A negative cap is the caller's mistake, and panics.
- Two kinds are the same only if their names match exactly, including case. A kind that a clue gives twice counts once, and each clue of a tie counts toward its own kinds.
- Two caps on the same thing both apply, and one on a kind that no clue has restricts nothing.
- The rivals that show that the caps can't be met needn't be the fewest that would.

Favorites
- A tie is a favorite if any of its clues is. A favorite that's also required, or is tied to a required clue, is simply required.
- When favorites give way to the caps, the clues needn't be those that the seed gives with no favorites. Otherwise the other chosen clues are the very ones that the seed gives with the favorites required. That's with no caps if rule 11 applies, and with them if not.

Conditions and mistakes
- `apart` ignores the sign of its distance.
- A function given to `satisfies` may be called with values that the rules forbid.
- A sum is measured by adding up each term at its largest, without signs, and taking each variable to reach at least 1. The conditions on two variables are sums too, so their two ranges mustn't reach beyond 10^18 together.
- Each condition that holds others adds a level of nesting, or two for `equivalent` and for the premise of `implies`. `apart` is a level too.
- A required clue that would be set aside is reported only if the puzzle has no other mistake, and the failure names the first such clue.

Steps
- `max_steps` can only turn an outcome into `OutOfSteps`. It does so even if the steps ran out while pruning clues that were already enough, or while looking for cheaper ones that keep the caps. A puzzle with a mistake fails with `InvalidPuzzle`, whatever the limit.
- Work is counted by its worst case, and before it's done, so one very large rule can give `OutOfSteps` at once. A call of a `satisfies` function is counted as if it were quick.
