// Compares favorites with what a writer would do by hand, on small random puzzles: require them,
// and strike out those that come back marked as spare.

import ./clues { Options, Outcome }
import ./tests/helpers/model { compulsory_clues, is_within, solutions, usable_clues }
import ./tests/helpers/outcomes { positions }
import ./tests/helpers/samples { puzzle_with_favorites }

fn without_favorites(take given: Puzzle) -> Puzzle {
  for edit clue in given.pool { clue.is_favorite = false }
  given
}

fn with_favorites_required(take given: Puzzle) -> Puzzle {
  usable = usable_clues(given)
  for position in usable {
    if given.pool[position].is_favorite { given.pool[position].is_required = true }
  }

  without_favorites(given)
}

// Whether the clues that the seed gives with no caps keep them anyway.
fn fits_already(given: Puzzle, seed: Int) -> Bool {
  clues.choose(Puzzle { ..given, caps: [] }, Options { seed }) is :unique(selection)
    and given.caps.all(cap => is_within(cap, given, positions(selection)))
}

// The clues before and after striking out. Returns none if requiring the favorites gives no choice.
fn by_hand(given: Puzzle, seed: Int) -> (List<Int>, List<Int>)? {
  var insisting = with_favorites_required(given)
  if fits_already(given, seed) { insisting.caps.clear() }
  outcome = clues.choose(insisting, Options { seed })
  :unique(selection) = outcome else return none
  compulsory = compulsory_clues(given)
  left = selection.clues.filter(clue => not clue.is_spare() or compulsory.has(clue.position))
  (positions(selection), left.map(clue => Int(clue.position)))
}

fn is_enough(given: Puzzle, choice: [Int]) -> Bool { solutions(given, choice).size == 1 }

test "favorites are chosen as if they were required, less those that are spare" (seed: Int) {
  set_time_limit(120s)
  var given = puzzle_with_favorites(seed)
  if each(false, true) { given.caps.clear() }
  given.validate() catch _ { return }
  (all, left) = by_hand(given, seed) else return
  :unique(selection) = clues.choose(given, Options { seed }) else panic("there's a choice by hand")
  chosen = positions(selection)
  if is_enough(given, left) {
    expect chosen == left
  } else {
    expect left.all(position => chosen.has(position)) and chosen.all(position => all.has(position))
  }
}

test "caps never change a choice that already keeps them, with favorites or without" (seed: Int) {
  marked = puzzle_with_favorites(seed)
  var given = each(copy marked, without_favorites(marked))
  given.validate() catch _ { return }
  uncapped = clues.choose(Puzzle { ..given, caps: [] }, Options { seed })
  :unique(selection) = uncapped else return
  for edit cap in given.caps {
    while not is_within(cap, marked, positions(selection)) { cap.limit += 1 }
  }

  expect clues.choose(given, Options { seed }) == uncapped
}

table name_of(outcome: Outcome) -> Str {
  :unique(_)       => "unique"
  :insufficient(_) => "insufficient"
  :caps_unmet(_)   => "caps unmet"
}

fn ending_of(given: Puzzle, seed: Int) -> Text {
  outcome = clues.choose(given, Options { seed }) catch clues.InvalidPuzzle(e) { return "{e}" }
  name_of(outcome)
}

test "favorites change neither a puzzle's mistake nor which outcome it has" (seed: Int) {
  given = puzzle_with_favorites(seed)
  expect ending_of(given, seed) == ending_of(without_favorites(given), seed)
}

test "the random favorites are often kept, struck out, in each other's way and ignored" {
  var seen = Map<Text, Int>()
  for seed in 0..600 {
    given = puzzle_with_favorites(seed)
    if ending_of(given, seed) != "unique" { continue }
    seen.increment(match by_hand(given, seed) {
      none => "ignored"
      some((all, left)) if all == left => "kept"
      some((_, left)) => if is_enough(given, left) { "struck out" } else { "in each other's way" }
    })
  }

  expect seen.size == 4 and seen.all((_, count) => count >= 15)
}
