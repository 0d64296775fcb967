// Meets tight caps on puzzles of a real size, for many seeds, each within 10 seconds. It also
// checks that the seeds still give the outcomes that they did before there were favorites.

import clues { Cap, ChosenClue, Options, Puzzle }
import clues/condition { Variable, all_different, apart, has_value, less, negation, same }

import ../tests/helpers/sudokus { spread_sudoku }

// As many groups of things as houses, and every true clue about a pair of things.
fn logic_grid(houses: Int, has_required_clue: Bool) -> Puzzle {
  var puzzle = Puzzle {}, things = List<Variable>()
  for _ in 0..houses {
    group = List.filled_by(houses, house => puzzle.add_variable("thing", 0, houses - 1, house))
    puzzle.add_rule(all_different(group))
    things.extend(group)
  }

  for at, b in things {
    for a in things[..at] {
      gap = b.index % houses - a.index % houses
      if gap == 0 {
        puzzle.add_clue("", same(a, b), cost: 3, kinds: ["same house"])
        continue
      }

      if gap.abs() == 1 {
        puzzle.add_clue("", apart(a, b, 1), cost: 2, kinds: ["next door"])
      }

      puzzle.add_clue("", if gap > 0 { less(a, b) } else { less(b, a) }, cost: 2, kinds: ["left"])
      is_required = has_required_clue and a.index == 0 and b.index == 6
      puzzle.add_clue("", negation(same(a, b)), is_required: is_required, kinds: [
        "different houses",
      ])
    }
  }

  puzzle
}

// Eight houses, and a capped clue for each thing that gives its house away.
fn grid_with_giveaways(limit: Size) -> Puzzle {
  var puzzle = logic_grid(8, has_required_clue: false)
  if puzzle.pool.size != 4256 { panic("the pool has every true clue about a pair") }
  for index in 0..64 {
    puzzle.add_clue("", has_value(Variable { index }, index % 8), kinds: ["giveaway"])
  }

  puzzle.add_cap(:of_kind("giveaway"), limit)
  puzzle
}

// Five houses, with one clue required and at most 6 of each kind.
fn mixed_logic_grid() -> Puzzle {
  var puzzle = logic_grid(5, has_required_clue: true)
  if puzzle.pool.size != 650 { panic("the pool has every true clue about a pair") }
  for kind in ["same house", "next door", "left", "different houses"] {
    puzzle.add_cap(:of_kind(kind), 6)
  }

  puzzle.add_cap(:all_clues, 20)
  puzzle
}

fn is_kept(cap: Cap, puzzle: Puzzle, chosen: [ChosenClue]) -> Bool {
  cap.limit >= match cap.on {
    :of_kind(name) => chosen.count(clue => puzzle.pool[clue.position].kinds.has(name))
    :all_clues => chosen.size
    :total_cost => chosen.sum(clue => Int(puzzle.pool[clue.position].cost))
  }
}

fn is_met(puzzle: Puzzle, seed: Int) -> Bool {
  :unique(selection) = clues.choose(puzzle, Options { seed }) else return false
  chosen = selection.clues
  required = chosen.count(clue => puzzle.pool[clue.position].is_required)
  puzzle.caps.all(cap => is_kept(cap, puzzle, chosen))
    and required == puzzle.pool.count(clue => clue.is_required)
}

fn is_unmet(puzzle: Puzzle, seed: Int) -> Bool {
  clues.choose(puzzle, Options { seed }) is :caps_unmet(impasse) and not impasse.rivals.is_empty()
}

fn passes(name: Str, puzzle: Puzzle, can_be_met: Bool) -> Bool {
  var longest = 0s
  for seed in 0..20 {
    start = Clock.monotonic()
    is_right = if can_be_met { is_met(puzzle, seed) } else { is_unmet(puzzle, seed) }
    if not is_right {
      Log.line("{name}: seed {seed} has the wrong outcome")
      return false
    }

    longest = max(longest, Clock.monotonic() - start)
  }

  Console.print("{name}: {longest} at most")
  longest <= 10s
}

fn is_cheap(name: Str, puzzle: Puzzle, highest_cost: Int) -> Bool {
  for seed in 0..4 {
    start = Clock.monotonic()
    :unique(selection) = clues.choose(puzzle, Options { seed }) else panic("the caps can be met")
    wait = Clock.monotonic() - start
    Console.print("{name}: seed {seed} costs {selection.cost}, and took {wait}")
    if selection.cost > highest_cost or wait > 10s { return false }
  }

  true
}

// A hash of the clues and rivals that the first few seeds give.
fn fingerprint(puzzle: Puzzle) -> Int {
  var hash = 0
  for seed in 0..5 {
    :unique(selection) = clues.choose(puzzle, Options { seed }) else panic("the caps can be met")
    for clue in selection.clues {
      hash = hash *% 31 +% Int(clue.position)
      rival = clue.rival else continue
      for value in rival.values { hash = hash *% 31 +% value }
    }
  }

  hash
}

fn is_unchanged(name: Str, puzzle: Puzzle, recorded: Int) -> Bool {
  found = fingerprint(puzzle)
  if found != recorded {
    Log.line("{name}: its outcomes' hash is {found}, and was {recorded}")
  }

  found == recorded
}

fn main() -> u8 {
  results = [
    passes("a sudoku of 25 spread givens", spread_sudoku(25), can_be_met: true),
    passes("a logic grid of 20 mixed clues", mixed_logic_grid(), can_be_met: true),

    // No sudoku has fewer than 17.
    passes("a sudoku of 16 givens", spread_sudoku(16), can_be_met: false),

    is_cheap("a logic grid with no giveaways", grid_with_giveaways(0), 140),
    is_cheap("a logic grid with 5 giveaways", grid_with_giveaways(5), 140),

    is_unchanged("the sudoku", spread_sudoku(25), -1225101036591270623),
    is_unchanged("the logic grid", mixed_logic_grid(), -7742228266269325181),
  ]

  if results.has(false) { 1 } else { 0 }
}
