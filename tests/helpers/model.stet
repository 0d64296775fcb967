// A slow, plain model of the package's rules, for tests and scripts to check outcomes against. A
// choice here lists its clues' positions. It mustn't use the code that chooses clues, or one slip
// would change both.

import clues { Cap, Puzzle }
import clues/span { Span }

// Every way to give each variable a value from its range.
pub fn assignments(ranges: [Span]) -> List<List<Int>> {
  var all: List<List<Int>> = [[]]
  for range in ranges {
    all = all.flat_map(
      start => List.filled_by(range.high - range.low + 1, k => start + [range.low + k])
    )
  }

  all
}

// Every solution that the rules and these clues allow, found by trying everything.
pub fn solutions(given: Puzzle, positions: [Int]) -> List<List<Int>> {
  assignments(given.unknowns.map(unknown => unknown.range)).filter(values => {
    given.rules.all(rule => rule.holds(values))
      and positions.all(position => given.pool[position].condition.holds(values))
  })
}

pub fn lets_through(given: Puzzle, choice: [Int], values: [Int]) -> Bool {
  choice.all(position => given.pool[position].condition.holds(values))
}

pub fn go_together(given: Puzzle, a: Int, b: Int) -> Bool {
  a == b or given.pool[a].tie is not none and given.pool[a].tie == given.pool[b].tie
}

// The clues that aren't set aside.
pub fn usable_clues(given: Puzzle) -> List<Int> {
  everything = whole_pool(given)
  answer = given.answer().values
  everything.filter(a => {
    everything.all(b => not go_together(given, a, b) or given.pool[b].condition.holds(answer))
  })
}

pub fn set_aside_clues(given: Puzzle) -> List<Size> {
  usable = usable_clues(given)
  whole_pool(given).filter(position => not usable.has(position)).map(position => Size(position))
}

// The clues that are required, or are tied to one that is.
pub fn compulsory_clues(given: Puzzle) -> List<Int> {
  everything = whole_pool(given)
  everything.filter(
    a => everything.any(b => go_together(given, a, b) and given.pool[b].is_required)
  )
}

fn whole_pool(given: Puzzle) -> List<Int> { List.filled_by(given.pool.size, position => position) }

pub fn is_within(cap: Cap, given: Puzzle, choice: [Int]) -> Bool {
  cap.limit >= match cap.on {
    :of_kind(name) => choice.count(position => given.pool[position].kinds.has(name))
    :all_clues => choice.size
    :total_cost => choice.sum(position => Int(given.pool[position].cost))
  }
}

pub fn allowed_choices(given: Puzzle) -> List<List<Int>> {
  (usable, compulsory) = (usable_clues(given), compulsory_clues(given))
  var choices: List<List<Int>> = [[]]
  for position in usable { choices.append(choices.map(choice => choice + [position])) }
  choices.filter(choice => {
    compulsory.all(position => choice.has(position))
      and given.caps.all(cap => is_within(cap, given, choice))
      and choice == usable.filter(a => choice.any(b => go_together(given, a, b)))
  })
}
