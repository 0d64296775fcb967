// Favorite clues, as a caller sees them.

import clues { Puzzle, Shortfall, Solution }
import clues/condition { has_value }

import ./helpers/logic_grids { mixed_grid }
import ./helpers/outcomes { outcome_for, positions, selection_for }
import ./helpers/small_puzzle { impasse_for, one_of_four, rival_values, x }
import ./helpers/sudokus { fixed_sudoku, spread_sudoku }

test "a favorite that helps is kept, however dear it is" (seed: Int) {
  selection = selection_for(one_of_four(favorites: [3]), seed)
  expect positions(selection) == [0, 3] and selection.cost == 6
  expect rival_values(selection) is [some(2), some(3 | 4)]
}

test "a spare favorite is left out, unless it's required" (seed: Int) {
  selection = selection_for(one_of_four(favorites: [1, 4]), seed)
  expect positions(selection) == [4] and selection.cost == 9
  expect rival_values(selection) is [some(2..=4)]

  insisted = selection_for(one_of_four(required: [1], favorites: [1, 4]), seed)
  expect positions(insisted) == [1, 4] and insisted.cost == 10
  expect rival_values(insisted) is [none, some(2 | 4)]
}

test "a spare favorite takes its tie with it, unless that has a required clue" (seed: Int) {
  selection = selection_for(one_of_four(tied: [1, 2], favorites: [1, 4]), seed)
  expect positions(selection) == [4] and selection.cost == 9

  insisted = selection_for(one_of_four(required: [2], tied: [1, 2], favorites: [1, 4]), seed)
  expect positions(insisted) == [1, 2, 4] and insisted.cost == 11
  expect rival_values(insisted) == [none, none, 2]
}

test "of favorites that make each other spare, the cheaper stay to leave one answer" (seed: Int) {
  selection = selection_for(one_of_four(favorites: [0, 3, 4]), seed)
  expect positions(selection) == [0, 3] and selection.cost == 6
  expect rival_values(selection) is [some(2), some(3 | 4)]
}

test "of two favorites that say and cost the same, the later stays" (seed: Int) {
  var given = one_of_four(favorites: [4])
  given.add_clue("x is one", has_value(x, 1), cost: 9, is_favorite: true)
  selection = selection_for(given, seed)
  expect positions(selection) == [5] and rival_values(selection) is [some(2..=4)]
}

test "a required clue isn't marked as spare because of a favorite that was left out" (seed: Int) {
  selection = selection_for(one_of_four(required: [0, 1, 2], favorites: [4]), seed)
  expect positions(selection) == [0, 1, 2] and rival_values(selection) == [2, 3, 4]
}

test "favorites give way to the caps" (seed: Int) {
  var given = one_of_four(favorites: [4])
  given.add_cap(:total_cost, 9)
  expect positions(selection_for(given, seed)) == [4]

  given.caps[0].limit = 5
  selection = selection_for(given, seed)
  expect positions(selection) == [0, 1, 2] and selection.cost == 3

  given.caps[0].limit = 2
  expect impasse_for(given, seed) == [2, 3, 4]
}

test "a favorite gives way if it fits a cap, but leaves no room for the rest" (seed: Int) {
  var given = one_of_four(favorites: [3])
  given.add_cap(:total_cost, 5)
  expect positions(selection_for(given, seed)) == [0, 1, 2]
}

test "a favorite stays under a cap if it still helps, and not if it's then spare" (seed: Int) {
  var helping = one_of_four(favorites: [0])
  helping.add_cap(:all_clues, 2)
  helping.add_cap(:total_cost, 8)
  with_favorite = selection_for(helping, seed)
  expect positions(with_favorite) == [0, 3] and with_favorite.cost == 6

  var spare = one_of_four(favorites: [1])
  spare.add_cap(:all_clues, 2)
  spare.add_cap(:total_cost, 10)
  without_favorite = selection_for(spare, seed)
  expect positions(without_favorite) == [4] and without_favorite.cost == 9
}

test "a spare favorite doesn't count toward a cap that the rest keep" (seed: Int) {
  var given = one_of_four(favorites: [1, 4])
  given.add_cap(:total_cost, 9)
  expect positions(selection_for(given, seed)) == [4]

  given.caps[0].limit = 8
  expect positions(selection_for(given, seed)) == [0, 1, 2]
}

test "a favorite that's false or tied to a false clue is set aside, and others count" (seed: Int) {
  var given = one_of_four(tied: [4], favorites: [3, 4])
  given.add_clue("x is 3", has_value(x, 3), tie: 1, is_favorite: each(false, true))
  selection = selection_for(given, seed)
  expect selection.set_aside == [4, 5] and positions(selection) == [0, 3] and selection.cost == 6
}

test "a pool that isn't enough is reported as such, whatever the favorites" (seed: Int) {
  var given = one_of_four(favorites: [0])
  given.pool.truncate(2)
  expect outcome_for(given, seed)
    == :insufficient(Shortfall { rival: Solution { values: [4] }, set_aside: [] })
}

const liked_rows =
  "53...8... 6...9534. ........7 8..7..... 4...5...1 .....4..6 9........ .8741...5 ...2...79"

test "a sudoku's favorite givens come back, without one that adds nothing" {
  var given = fixed_sudoku()
  cells = liked_rows.replace(" ", "")
  liked = List.filled_by(81, at => at).filter(at => cells[at] != '.')
  for position in liked { given.pool[position].is_favorite = true }
  given.pool[2].is_favorite = each(false, true)
  if each(false, true) { given.add_cap(:all_clues, 25) }
  selection = selection_for(given, each(0..5))
  expect positions(selection) == liked and selection.cost == 25
  expect not selection.clues.any(clue => clue.is_spare())
}

// Trying first whether the uncapped choice fits without its spare favorites mustn't change the
// random numbers that the caps are then met with.
test "caps are met around a favorite just as they are if it's required" {
  seed = each(0..5)
  var favoring = spread_sudoku(25), requiring = spread_sudoku(25)
  favoring.pool[0].is_favorite = true
  requiring.pool[0].is_required = true

  uncapped = positions(selection_for(Puzzle { ..favoring, caps: [] }, seed))
  boxes = uncapped.group_by(position => favoring.pool[position].kinds)
  expect uncapped.size > 25 or boxes.any((_, givens) => givens.size > 3)

  needed = selection_for(requiring, seed).clues.filter(clue => not clue.is_spare())
  expect positions(selection_for(favoring, seed)) == needed.map(clue => Int(clue.position))
}

// Nor may that try's steps lengthen the search for cheaper clues. A longer one would draw more
// random numbers, and so change the rivals even if it found nothing.
test "the other clues get the same rivals around a favorite as they do if it's required" {
  seed = each(0..5)
  var favoring = mixed_grid(), requiring = mixed_grid()
  favoring.pool[0].is_favorite = true
  requiring.pool[0].is_required = true
  others = [favoring, requiring].map(given => {
    selection_for(given, seed).clues.filter(clue => not requiring.pool[clue.position].is_required)
  })

  expect others[0] == others[1]
}
