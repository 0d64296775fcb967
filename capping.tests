// Compares `choose` with trying every choice of clues, on small random puzzles.

import random

import ./clues { Impasse, InvalidPuzzle, Options, Selection, Shortfall }
import ./puzzle { Cap }
import ./samples { go_together }
import ./condition

const kinds: List<Text> = ["a", "b", "c"]

// Most of its clues rule out a few assignments each, so that it takes several to leave one.
fn capped_puzzle(seed: Int) -> Puzzle {
  var rng = random.new(seed), given = Puzzle {}
  for _ in 0..2 + rng.below(2) {
    _ = given.add_variable("", 0, 1 + rng.below(2), rng.below(2))
  }

  ranges = given.unknowns.map(unknown => unknown.range)
  variables = List.filled_by(ranges.size, index => condition.Variable { index })
  answer = given.answer().values
  rule = samples.random_condition(edit rng, ranges)
  if rule.holds(answer) { given.add_rule(rule) }
  for _ in 0..6 + rng.below(4) {
    rows =
      samples.assignments(ranges).filter(row => rng.chance(if row == answer { 0.95 } else { 0.35 }))
    given.add_clue(
      "",
      condition.one_of_rows(variables, rows),
      cost: u32(rng.below(6)),
      tie: if rng.chance(0.3) { rng.below(2) } else { none },
      is_required: rng.chance(0.05),
      kinds: List.filled_by(rng.below(3), _ => kinds[rng.below(3)]),
    )
  }

  for _ in 0..1 + rng.below(4) {
    match rng.below(4) {
      0 => given.add_cap(:all_clues, rng.below(6))
      1 => given.add_cap(:total_cost, rng.below(15))
      else => given.add_cap(:of_kind(kinds[rng.below(3)]), rng.below(3))
    }
  }

  given
}

// The same puzzle with some favorites, which may be few of its clues or nearly all.
pub fn puzzle_with_favorites(seed: Int) -> Puzzle {
  var rng = random.new(~seed), given = capped_puzzle(seed)
  share = rng.float()
  for edit clue in given.pool { clue.is_favorite = rng.chance(share) }
  given
}

pub fn is_kept(cap: Cap, given: Puzzle, choice: [Int]) -> Bool {
  cap.limit >= match cap.on {
    :of_kind(name) => choice.count(position => given.pool[position].kinds.has(name))
    :all_clues => choice.size
    :total_cost => choice.sum(position => Int(given.pool[position].cost))
  }
}

// The clues that aren't set aside, and those that are required or tied to one that is.
pub fn usable_and_compulsory(given: Puzzle) -> (List<Int>, List<Int>) {
  everything = List.filled_by(given.pool.size, position => position)
  answer = given.answer().values
  (
    everything.filter(
      a => everything.all(
        b => not go_together(given, a, b) or given.pool[b].condition.holds(answer)
      )
    ),
    everything.filter(
      a => everything.any(b => go_together(given, a, b) and given.pool[b].is_required)
    ),
  )
}

fn allowed_choices(given: Puzzle) -> List<List<Int>> {
  (usable, compulsory) = usable_and_compulsory(given)
  var choices: List<List<Int>> = [[]]
  for position in usable { choices.append(choices.map(choice => choice + [position])) }
  choices.filter(choice => {
    compulsory.all(position => choice.has(position))
      and given.caps.all(cap => is_kept(cap, given, choice))
      and choice == usable.filter(a => choice.any(b => go_together(given, a, b)))
  })
}

fn lets_through(given: Puzzle, choice: [Int], values: [Int]) -> Bool {
  choice.all(position => given.pool[position].condition.holds(values))
}

test "the outcome stands up to trying every choice" (seed: Int) {
  set_time_limit(120s)
  given = each(capped_puzzle(seed), puzzle_with_favorites(seed))
  (usable, compulsory) = usable_and_compulsory(given)
  unusable = List.filled_by(given.pool.size, at => Size(at)).filter(at => not usable.has(at))
  if unusable.first_where(at => given.pool[at].is_required) is some(first) {
    expect clues.choose(given) fails InvalidPuzzle.false_required_clue(named) and named == first
    return
  }

  rivals = samples.solutions(given, []).filter(values => values != given.answer().values)
  allowed = allowed_choices(given)
  match clues.choose(given, Options { seed }) {
    :insufficient(Shortfall { rival, set_aside }) => {
      expect rivals.has(rival.values) and lets_through(given, usable, rival.values)
      expect set_aside == unusable
    }
    :caps_unmet(Impasse { rivals: shown, set_aside }) => {
      expect set_aside == unusable and not rivals.any(rival => lets_through(given, usable, rival))
      expect Set.of(shown.map(rival => rival.values)).size == shown.size
      expect shown.all(
        rival => rivals.has(rival.values) and lets_through(given, compulsory, rival.values)
      )
      expect allowed.all(choice => shown.any(rival => lets_through(given, choice, rival.values)))
      expect shown.is_empty() == allowed.is_empty()
    }
    :unique(Selection { clues: chosen, cost, set_aside }) => {
      choice = chosen.map(clue => Int(clue.position))
      expect allowed.has(choice) and not rivals.any(rival => lets_through(given, choice, rival))
      expect set_aside == unusable and cost == choice.sum(at => Int(given.pool[at].cost))
      for clue in chosen {
        others = choice.filter(other => not go_together(given, other, clue.position))
        slipping = rivals.filter(rival => lets_through(given, others, rival))
        match clue.rival {
          some(rival) => expect slipping.has(rival.values)
          none => expect slipping.is_empty() and compulsory.has(clue.position)
        }
      }
    }
  }
}

test "a limit on steps gives the same outcome under caps, or none at all" (seed: Int, limit: u16) {
  given = each(capped_puzzle(seed), puzzle_with_favorites(seed))
  given.validate() catch _ { return }
  limited = clues.choose(given, Options { seed, max_steps: limit }) catch clues.OutOfSteps(e) {
    expect e.max_steps == limit
    return
  }

  expect limited == clues.choose(given, Options { seed })
}

test "the random puzzles come to every outcome, and often have to be chosen for again" {
  var seen = Map<Text, Int>()
  for seed in 0..200 {
    given = capped_puzzle(seed)
    outcome = clues.choose(given) catch InvalidPuzzle(_) { continue }
    seen.increment(match outcome {
      :insufficient(_) => "insufficient"
      :caps_unmet(impasse) => if impasse.rivals.is_empty() { "exceeded" } else { "unmet" }
      :unique(_) if outcome == clues.choose(Puzzle { ..given, caps: [] }) => "met at once"
      :unique(_) => "chosen again"
    })
  }

  expect seen.size == 5 and seen["chosen again"] >= 15 and seen["unmet"] >= 15
}

test "where caps force another choice from a small pool, it's the cheapest" (seed: Int) {
  set_time_limit(120s)
  var given = capped_puzzle(seed)
  given.caps.clear()
  outcome = clues.choose(given, Options { seed }) catch InvalidPuzzle(_) { return }
  :unique(uncapped) = outcome else return

  // Caps that the choice keeps don't change it.
  counts =
    kinds.map(kind => uncapped.clues.count(clue => given.pool[clue.position].kinds.has(kind)))
  for at, kind in kinds { given.add_cap(:of_kind(kind), counts[at]) }
  expect clues.choose(given, Options { seed }) == outcome

  most = counts.find_max_by(count => count) else panic("there are three kinds")
  if counts[most] == 0 { return }
  given.caps = [Cap { on: :of_kind(kinds[most]), limit: counts[most] - 1 }]
  rivals = samples.solutions(given, []).filter(values => values != given.answer().values)
  cheapest = allowed_choices(given)
    .filter(choice => not rivals.any(rival => lets_through(given, choice, rival)))
    .map(choice => choice.sum(position => Int(given.pool[position].cost)))
    .min()

  match clues.choose(given, Options { seed }) {
    :unique(selection) => expect selection.cost == cheapest
    else => expect cheapest is none
  }
}
