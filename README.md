# clues

Chooses a small set of clues that leaves a puzzle with exactly one solution.
