// The logic grids that tests and scripts share. Each has a row of houses and as many groups of
// things, with one thing of each group in each house.

import random

import clues { Clue, Puzzle }
import clues/condition { Variable, all_different, apart, less, negation, same }

// What a clue can say of two things.
table Relation     | kind: Str          | cost: u32 {
  same_house       | "same house"       | 3
  next_door        | "next door"        | 2
  left_of          | "left"             | 2
  different_houses | "different houses" | 1
}

fn Relation.clue(self, a: Variable, b: Variable) -> Clue {
  said = match self {
    :same_house => same(a, b)
    :next_door => apart(a, b, 1)
    :left_of => less(a, b)
    :different_houses => negation(same(a, b))
  }

  Clue { text: "", condition: said, cost: @cost, kinds: [@kind] }
}

// Adds a group of things that are meant to be in these houses.
fn add_group(edit puzzle: Puzzle, homes: [Int]) -> List<Variable> {
  group = homes.map(home => puzzle.add_variable("thing", 0, homes.size - 1, home))
  puzzle.add_rule(all_different(group))
  group
}

// Its pool has all that could be said of two things, true or not. Every call shuffles it the same
// way.
pub fn shuffled_grid(houses: Int) -> Puzzle {
  var rng = random.new(1), puzzle = Puzzle {}, things = List<Variable>()
  for _ in 0..houses {
    var homes = List.filled_by(houses, home => home)
    rng.shuffle(edit homes)
    things.append(add_group(edit puzzle, homes))
  }

  for a in things {
    for b in things {
      for relation in Relation.all { puzzle.pool.push(relation.clue(a, b)) }
    }
  }

  puzzle
}

// Each group's things are in the houses' order, and the pool says once each true thing about a
// pair.
pub fn ordered_grid(houses: Int) -> Puzzle {
  var puzzle = Puzzle {}, things = List<Variable>()
  homes = List.filled_by(houses, home => home)
  for _ in 0..houses { things.append(add_group(edit puzzle, homes)) }

  answer = puzzle.answer().values
  for at, b in things {
    for a in things[..at] {
      for relation in Relation.all {
        both_ways = [relation.clue(a, b), relation.clue(b, a)]
        true_way = both_ways.first_where(clue => clue.condition.holds(answer)) else continue
        puzzle.pool.push(true_way)
      }
    }
  }

  puzzle
}

// Five houses, with one clue required, and at most 6 of each kind and 20 in all.
pub fn mixed_grid() -> Puzzle {
  var puzzle = ordered_grid(5)
  if puzzle.pool.size != 650 { panic("the pool has every true clue about a pair") }
  required_pair = [Variable { index: 0 }, Variable { index: 6 }]
  for edit clue in puzzle.pool {
    clue.is_required =
      clue.kinds.has(Relation.different_houses.kind) and clue.condition.variables() == required_pair
  }

  for relation in Relation.all { puzzle.add_cap(:of_kind(relation.kind), 6) }
  puzzle.add_cap(:all_clues, 20)
  puzzle
}
