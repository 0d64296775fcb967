// Meets tight caps on puzzles of a real size, for many seeds, each within 10 seconds. It also
// checks that the seeds still give the outcomes that they did before there were favorites.

import clues { Cap, ChosenClue, Options, Puzzle }
import clues/condition { Variable, all_different, apart, less, negation, same }

import ../demo/sudoku

const rows =
  "534678912 672195348 198342567 859761423 426853791 713924856 961537284 287419635 345286179"

// A symmetric sudoku with at most 3 givens in each box.
fn spread_sudoku(givens: Size) -> Puzzle {
  var puzzle = sudoku.puzzle_for(rows.replace(" ", "").bytes.map(digit => Int(digit - '0')), 3)
  for at, edit clue in puzzle.pool { clue.kinds.push("box {at / 27 * 3 + at % 9 / 3}") }
  for box in 0..9 { puzzle.add_cap(:of_kind("box {box}"), 3) }
  puzzle.add_cap(:all_clues, givens)
  puzzle
}

// Five houses and five groups of things, with one clue required and at most 6 of each kind.
fn mixed_logic_grid() -> Puzzle {
  var puzzle = Puzzle {}, things = List<Variable>()
  for _ in 0..5 {
    group = List.filled_by(5, house => puzzle.add_variable("thing", 0, 4, house))
    puzzle.add_rule(all_different(group))
    things.extend(group)
  }

  for at, b in things {
    for a in things[..at] {
      gap = b.index % 5 - a.index % 5
      if gap == 0 {
        puzzle.add_clue("", same(a, b), cost: 3, kinds: ["same house"])
        continue
      }

      if gap.abs() == 1 {
        puzzle.add_clue("", apart(a, b, 1), cost: 2, kinds: ["next door"])
      }

      puzzle.add_clue("", if gap > 0 { less(a, b) } else { less(b, a) }, cost: 2, kinds: ["left"])
      is_required = a.index == 0 and b.index == 6
      puzzle.add_clue("", negation(same(a, b)), is_required: is_required, kinds: [
        "different houses",
      ])
    }
  }

  if puzzle.pool.size != 650 { panic("the pool has every true clue about a pair") }
  for kind in ["same house", "next door", "left", "different houses"] {
    puzzle.add_cap(:of_kind(kind), 6)
  }

  puzzle.add_cap(:all_clues, 20)
  puzzle
}

fn is_kept(cap: Cap, puzzle: Puzzle, chosen: [ChosenClue]) -> Bool {
  cap.limit >= match cap.on {
    :of_kind(name) => chosen.count(clue => puzzle.pool[clue.position].kinds.has(name))
    :all_clues => chosen.size
    :total_cost => chosen.sum(clue => Int(puzzle.pool[clue.position].cost))
  }
}

fn is_met(puzzle: Puzzle, seed: Int) -> Bool {
  :unique(selection) = clues.choose(puzzle, Options { seed }) else return false
  chosen = selection.clues
  required = chosen.count(clue => puzzle.pool[clue.position].is_required)
  puzzle.caps.all(cap => is_kept(cap, puzzle, chosen))
    and required == puzzle.pool.count(clue => clue.is_required)
}

fn is_unmet(puzzle: Puzzle, seed: Int) -> Bool {
  clues.choose(puzzle, Options { seed }) is :caps_unmet(impasse) and not impasse.rivals.is_empty()
}

fn passes(name: Str, puzzle: Puzzle, can_be_met: Bool) -> Bool {
  var longest = 0s
  for seed in 0..20 {
    start = Clock.monotonic()
    is_right = if can_be_met { is_met(puzzle, seed) } else { is_unmet(puzzle, seed) }
    if not is_right {
      Log.line("{name}: seed {seed} has the wrong outcome")
      return false
    }

    longest = max(longest, Clock.monotonic() - start)
  }

  Console.print("{name}: {longest} at most")
  longest <= 10s
}

// A hash of the clues and rivals that the first few seeds give.
fn fingerprint(puzzle: Puzzle) -> Int {
  var hash = 0
  for seed in 0..5 {
    :unique(selection) = clues.choose(puzzle, Options { seed }) else panic("the caps can be met")
    for clue in selection.clues {
      hash = hash *% 31 +% Int(clue.position)
      rival = clue.rival else continue
      for value in rival.values { hash = hash *% 31 +% value }
    }
  }

  hash
}

fn is_unchanged(name: Str, puzzle: Puzzle, recorded: Int) -> Bool {
  found = fingerprint(puzzle)
  if found != recorded {
    Log.line("{name}: its outcomes' hash is {found}, and was {recorded}")
  }

  found == recorded
}

fn main() -> u8 {
  results = [
    passes("a sudoku of 25 spread givens", spread_sudoku(25), can_be_met: true),
    passes("a logic grid of 20 mixed clues", mixed_logic_grid(), can_be_met: true),

    // No sudoku has fewer than 17.
    passes("a sudoku of 16 givens", spread_sudoku(16), can_be_met: false),

    is_unchanged("the sudoku", spread_sudoku(25), -1225101036591270623),
    is_unchanged("the logic grid", mixed_logic_grid(), -7742228266269325181),
  ]

  if results.has(false) { 1 } else { 0 }
}
