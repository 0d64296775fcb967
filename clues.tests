import random

import ./condition { Condition, Variable }
import ./span { Span }
import ./tests/helpers/model { go_together, set_aside_clues, solutions, usable_clues }
import ./tests/helpers/outcomes { selection_for }
import ./tests/helpers/samples { random_puzzle }
import ./pruning
import ./picking

const x = Variable { index: 0 }

// A number from 1 to 9, which is meant to be 5.
fn guess_five() -> Puzzle {
  var given = Puzzle {}
  _ = given.add_variable("x", 1, 9, 5)
  given
}

fn texts(given: Puzzle) -> List<Text> { selection_for(given).clues.map(clue => clue.text) }

test "rules that already leave one answer need no clues" {
  var given = guess_five()
  given.add_rule(condition.has_value(x, 5))
  given.add_clue("five", condition.has_value(x, 5))
  expect selection_for(given) == Selection { clues: [], cost: 0, set_aside: [] }
  expect selection_for(Puzzle {}).clues.is_empty()
}

test "a clue that rules out many rivals beats several that rule out few" {
  var given = guess_five()
  for wrong in 1..=9 {
    given.add_clue("not {wrong}", condition.negation(condition.has_value(x, wrong)))
  }

  given.add_clue("five", condition.has_value(x, 5))
  expect texts(given) == ["five"]
}

test "two cheap clues beat one dear one, and one cheap clue beats two dear ones" {
  (cost, expected) = each((30, "at least 5, at most 5"), (5, "five"))
  var given = guess_five()
  given.add_clue("five", condition.has_value(x, 5), cost: u32(cost))
  given.add_clue("at least 5", condition.within(x, span.at_least(5)), cost: 5)
  given.add_clue("at most 5", condition.within(x, span.at_most(5)), cost: 5)
  expect texts(given).join(", ") == expected
}

test "one dear clue beats a thousand cheap ones that cost more together" {
  var given = Puzzle {}
  _ = given.add_variable("x", 1, 1000, 500)
  for wrong in 1..=1000 {
    given.add_clue("not {wrong}", condition.negation(condition.has_value(x, wrong)))
  }

  given.add_clue("500", condition.has_value(x, 500), cost: 40)
  expect selection_for(given).cost == 40
}

// Offers clues that each rule out a block of x's values from 1 to `high`, and returns what they
// cost together.
fn add_blocks(edit given: Puzzle, high: Int, width: Int, cost: Int) -> Int {
  for low in 1..=high by width {
    block = Span { low, high: low + width - 1 }
    given.add_clue("", condition.negation(condition.within(x, block)), u32(cost))
  }

  high / width * cost
}

test "the clues never cost many times what weak ones alone or strong ones alone would" (seed: Int) {
  set_time_limit(120s)
  var rng = random.new(seed), given = Puzzle {}
  high = 256
  _ = given.add_variable("x", 0, high, 0)
  weak = add_blocks(edit given, high, 1 << rng.below(2), 1 + rng.below(2))
  strong = add_blocks(edit given, high, high >> rng.below(3), 1 + rng.below(4 << rng.below(10)))
  expect selection_for(given, seed).cost <= 4 * min(weak, strong)
}

test "a free clue that turns out to be spare is dropped" {
  var given = guess_five()
  given.add_clue("anything", condition.all_of([]), cost: 0)
  given.add_clue("at least 5", condition.within(x, span.at_least(5)), cost: 0)
  given.add_clue("five", condition.has_value(x, 5), cost: u32.max_value())
  expect texts(given) == ["five"]
}

test "a clue that isn't needed is kept if it's tied to one that is" {
  var given = guess_five()
  given.add_clue("at least 1", condition.within(x, span.at_least(1)), tie: 1)
  given.add_clue("five", condition.has_value(x, 5), tie: 1)
  expect texts(given) == ["at least 1", "five"]

  // The spare clue's rival is for dropping the whole tie, so it breaks only the other clue.
  expect selection_for(given).clues[0].rival is some(rival)
    and rival.value(x) != 5
    and given.pool[0].condition.holds(rival.values)
}

test "a pool falls short if the clue that it needs is tied to a false one" {
  var given = guess_five()
  given.add_clue("at least 5", condition.within(x, span.at_least(5)))
  given.add_clue("at most 6", condition.within(x, span.at_most(6)))
  given.add_clue("five", condition.has_value(x, 5), tie: 1)
  given.add_clue("four", condition.has_value(x, 4), tie: 1)
  expect choose(given)
    == :insufficient(Shortfall { rival: Solution { values: [6] }, set_aside: [2, 3] })
}

test "a puzzle with a mistake is refused" {
  var given = guess_five()
  given.add_rule(condition.has_value(x, 4))
  expect choose(given) fails InvalidPuzzle.answer_breaks_rule(0)
  expect choose(given, Options { max_steps: 0 }) fails InvalidPuzzle.answer_breaks_rule(0)
}

test "a row with too many values is refused, with a message that says so" {
  var given = Puzzle {}
  _ = given.add_variable("x", 1, 4, answer: 1)
  given.add_clue("", condition.one_of_rows([x], [[1], [2, 3]]))
  expect choose(given) fails InvalidPuzzle(mistake)
    and "{mistake}" == "clue 0 has a row without exactly one value for each of its variables"
}

test "a rule that's nested a million deep is refused, and doesn't run out of stack" {
  var given = guess_five(), rule = condition.has_value(x, 5)
  for _ in 0..1_000_000 { rule = condition.negation(rule) }
  given.add_rule(rule)
  expect choose(given, Options { max_steps: 0 }) fails InvalidPuzzle.bad_rule(0, :too_deep)
}

fn is_square(values: [Int]) -> Bool { [true, false, false, true][values[0] - 1] }

test "a user's test isn't called on an answer that's out of range" {
  var given = Puzzle {}
  _ = given.add_variable("x", 1, 4, answer: 5)
  given.add_rule(condition.satisfies([x], is_square))
  given.add_clue("square", condition.satisfies([x], is_square))
  expect choose(given) fails InvalidPuzzle.answer_out_of_range(0)
}

test "the outcome stands up to trying every assignment" (seed: Int) {
  given = random_puzzle(seed)
  answer = given.answer().values
  (usable, unusable) = (usable_clues(given), set_aside_clues(given))
  match choose(given, Options { seed }) {
    :insufficient(Shortfall { rival, set_aside }) => {
      expect rival.values != answer and solutions(given, usable).has(rival.values)
      expect set_aside == unusable
    }
    :caps_unmet(_) => panic("there are no caps")
    :unique(Selection { clues, cost, set_aside }) => {
      chosen = clues.map(clue => Int(clue.position))
      expect solutions(given, chosen) == [answer]
      expect chosen == usable.filter(a => chosen.any(b => go_together(given, a, b)))
      expect cost == chosen.sum(position => Int(given.pool[position].cost))
      expect set_aside == unusable
      for ChosenClue { position, text, rival } in clues {
        others = chosen.filter(other => not go_together(given, other, position))
        expect rival is some(Solution { values })
          and values != answer
          and solutions(given, others).has(values)
        expect text == "clue {position}"
      }
    }
  }
}

test "a limit on steps gives the same outcome or none at all" (seed: Int, limit: u16) {
  given = random_puzzle(seed)
  limited = choose(given, Options { seed, max_steps: limit }) catch OutOfSteps(e) {
    expect e.max_steps == limit
    return
  }

  expect limited == choose(given, Options { seed })
}

// The steps that picking and pruning take when there's no limit.
fn steps_needed(given: Puzzle, seed: Int) -> Size {
  bundles = bundle.usable_bundles(given.pool, given.answer().values)
  var work = Effort.new(seed, none)
  var picked = List<Size>()
  if picking.pick(given, bundles, [], [], edit picked, edit work) is none {
    _ = pruning.prune(given, bundles, [], picked, edit work)
  }

  work.steps
}

test "a search may take max_steps, and not one more" (seed: Int) {
  given = random_puzzle(seed)
  steps = steps_needed(given, seed)
  expect choose(given, Options { seed, max_steps: steps }) == choose(given, Options { seed })
  expect choose(given, Options { seed, max_steps: steps - 1 }) fails OutOfSteps(e)
    and e.max_steps == steps - 1
}

test "a large rule or clue counts as many steps" {
  var given = guess_five()
  given.add_clue("five", condition.has_value(x, 5))
  expect steps_needed(given, 0) < 500

  large = condition.one_of(x, List.filled_by(2000, number => number))
  if each(true, false) { given.add_rule(large) } else { given.add_clue("large", large) }
  expect choose(given, Options { max_steps: 2000 }) fails OutOfSteps { max_steps: 2000 }
}

test "a seed gives the same clues each time, and other seeds give others" {
  // Any three of the four places settle the last, and all cost the same.
  var given = Puzzle {}
  places = List.filled_by(4, at => given.add_variable("", 0, 3, at))
  given.add_rule(condition.all_different(places))
  for at, place in places { given.add_clue("", condition.has_value(place, at)) }

  var sets = Set<List<Size>>()
  for seed in -20..20 {
    selection = selection_for(given, seed)
    expect selection == selection_for(given, seed)
    sets.add(selection.clues.map(clue => clue.position))
  }

  expect sets.size > 1
}

test "a search that's cut short doesn't pass for one that found nothing" {
  // The answer is unique, since 2a - 2b is never 1, but the search can only learn that by counting.
  var given = Puzzle {}
  large = given.add_variable("large", 0, 1_000_000_000_000, 0)
  other = given.add_variable("other", 0, 1_000_000_000_000, 0)
  is_odd = condition.weighted_sum([(2, large), (-2, other)], span.exactly(1))
  given.add_rule(condition.any_of([is_odd, condition.sum([large, other], span.exactly(0))]))
  expect choose(given, Options { max_steps: 10_000 }) fails OutOfSteps { max_steps: 10_000 }
  expect choose(Puzzle {}, Options { max_steps: 0 }) fails OutOfSteps { max_steps: 0 }
  expect "{OutOfSteps { max_steps: 7 }}" == "the search didn't finish within max_steps, which is 7"
}

// Numbers at the ends of what's allowed, where arithmetic in the search could overflow.
fn extreme_number(edit rng: random.Rng, limit: Int) -> Int {
  [-limit, -limit + 1, -limit + 64, -1, 0, 1, limit - 64, limit - 1, limit][rng.below(9)]
}

fn extreme_condition(edit rng: random.Rng, variables: [Variable], limit: Int) -> Condition {
  reach = [limit, puzzle.max_magnitude, Int.max_value()][rng.below(3)]
  (a, b) = (extreme_number(edit rng, reach), extreme_number(edit rng, reach))
  target =
    [span.at_least(a), span.at_most(a), Span { low: min(a, b), high: max(a, b) }][rng.below(3)]
  share = puzzle.max_magnitude / limit / 2
  match rng.below(if share > 0 { 6 } else { 5 }) {
    0 => condition.within(variables[rng.below(2)], target)
    1 => condition.weighted_sum([(rng.below(3) - 1, variables[rng.below(2)])], target)
    2 => condition.one_of_rows(variables, [[a, b], [b, a], [Int.min_value(), 0]])
    3 => condition.all_different(variables)
    4 => condition.count([condition.has_value(variables[0], a)], target)
    else => condition.weighted_sum([(share, variables[0]), (-share, variables[1])], target)
  }
}

test "numbers at the limits don't overflow" (seed: Int) {
  var rng = random.new(seed), given = Puzzle {}
  limit = puzzle.max_magnitude / each(1, 2, 10_000_000_000_000_000)
  variables = List.filled_by(2, _ => {
    ends = List.filled_by(3, _ => extreme_number(edit rng, limit)).sorted()
    given.add_variable("", ends[0], ends[2], answer: ends[1])
  })

  for _ in 0..8 {
    said = extreme_condition(edit rng, variables, limit)
    given.add_clue("", said)
    given.add_clue("", condition.negation(said))
  }

  // These make the pool enough, and are too dear to be picked before the rest have been tried.
  for variable in variables {
    given.add_clue("", condition.has_value(variable, given.answer().value(variable)), cost: 999)
  }

  // Two sums can shave a wide range in turn, which would take as long as counting through it.
  outcome = choose(given, Options { seed, max_steps: 50_000 }) catch OutOfSteps(_) { return }
  expect outcome is :unique(_)
}

test "every value in a range of 64 or 65 can be told from the rest" {
  var given = Puzzle {}
  high = each(63, 64)
  answer = each(0, 31, high - 1, high)
  _ = given.add_variable("x", 0, high, answer)
  for wrong in 0..=high {
    given.add_clue("", condition.negation(condition.has_value(x, wrong)))
  }

  selection = selection_for(given)
  expect selection.clues.size == high and selection.set_aside == [Size(answer)]
  expect selection.clues.all(clue => clue.rival?.values == [Int(clue.position)])
}
