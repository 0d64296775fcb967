// Compares `choose` with trying every choice of clues, on small random puzzles.

import ./clues { Impasse, InvalidPuzzle, Options, Selection, Shortfall }
import ./puzzle { Cap }
import ./tests/helpers/model {
  allowed_choices, compulsory_clues, go_together, lets_through, set_aside_clues, solutions,
  usable_clues,
}
import ./tests/helpers/samples { capped_puzzle, kinds, puzzle_with_favorites }

test "the outcome stands up to trying every choice" (seed: Int) {
  set_time_limit(120s)
  given = each(capped_puzzle(seed), puzzle_with_favorites(seed))
  (usable, compulsory) = (usable_clues(given), compulsory_clues(given))
  unusable = set_aside_clues(given)
  if unusable.first_where(at => given.pool[at].is_required) is some(first) {
    expect clues.choose(given) fails InvalidPuzzle.false_required_clue(named) and named == first
    return
  }

  rivals = solutions(given, []).filter(values => values != given.answer().values)
  allowed = allowed_choices(given)
  match clues.choose(given, Options { seed }) {
    :insufficient(Shortfall { rival, set_aside }) => {
      expect rivals.has(rival.values) and lets_through(given, usable, rival.values)
      expect set_aside == unusable
    }
    :caps_unmet(Impasse { rivals: shown, set_aside }) => {
      expect set_aside == unusable and not rivals.any(rival => lets_through(given, usable, rival))
      expect Set.of(shown.map(rival => rival.values)).size == shown.size
      expect shown.all(
        rival => rivals.has(rival.values) and lets_through(given, compulsory, rival.values)
      )
      expect allowed.all(choice => shown.any(rival => lets_through(given, choice, rival.values)))
      expect shown.is_empty() == allowed.is_empty()
    }
    :unique(Selection { clues: chosen, cost, set_aside }) => {
      choice = chosen.map(clue => Int(clue.position))
      expect allowed.has(choice) and not rivals.any(rival => lets_through(given, choice, rival))
      expect set_aside == unusable and cost == choice.sum(at => Int(given.pool[at].cost))
      for clue in chosen {
        others = choice.filter(other => not go_together(given, other, clue.position))
        slipping = rivals.filter(rival => lets_through(given, others, rival))
        match clue.rival {
          some(rival) => expect slipping.has(rival.values)
          none => expect slipping.is_empty() and compulsory.has(clue.position)
        }
      }
    }
  }
}

test "a limit on steps gives the same outcome under caps, or none at all" (seed: Int, limit: u16) {
  given = each(capped_puzzle(seed), puzzle_with_favorites(seed))
  given.validate() catch _ { return }
  limited = clues.choose(given, Options { seed, max_steps: limit }) catch clues.OutOfSteps(e) {
    expect e.max_steps == limit
    return
  }

  expect limited == clues.choose(given, Options { seed })
}

test "the random puzzles come to every outcome, and often have to be chosen for again" {
  var seen = Map<Text, Int>()
  for seed in 0..200 {
    given = capped_puzzle(seed)
    outcome = clues.choose(given) catch InvalidPuzzle(_) { continue }
    seen.increment(match outcome {
      :insufficient(_) => "insufficient"
      :caps_unmet(impasse) => if impasse.rivals.is_empty() { "exceeded" } else { "unmet" }
      :unique(_) if outcome == clues.choose(Puzzle { ..given, caps: [] }) => "met at once"
      :unique(_) => "chosen again"
    })
  }

  expect seen.size == 5 and seen["chosen again"] >= 15 and seen["unmet"] >= 15
}

test "where caps force another choice from a small pool, it's the cheapest" (seed: Int) {
  set_time_limit(120s)
  var given = capped_puzzle(seed)
  given.caps.clear()
  outcome = clues.choose(given, Options { seed }) catch InvalidPuzzle(_) { return }
  :unique(uncapped) = outcome else return

  // Caps that the choice keeps don't change it.
  counts =
    kinds.map(kind => uncapped.clues.count(clue => given.pool[clue.position].kinds.has(kind)))
  for at, kind in kinds { given.add_cap(:of_kind(kind), counts[at]) }
  expect clues.choose(given, Options { seed }) == outcome

  most = counts.find_max_by(count => count) else panic("there are three kinds")
  if counts[most] == 0 { return }
  given.caps = [Cap { on: :of_kind(kinds[most]), limit: counts[most] - 1 }]
  rivals = solutions(given, []).filter(values => values != given.answer().values)
  cheapest = allowed_choices(given)
    .filter(choice => not rivals.any(rival => lets_through(given, choice, rival)))
    .map(choice => choice.sum(position => Int(given.pool[position].cost)))
    .min()

  match clues.choose(given, Options { seed }) {
    :unique(selection) => expect selection.cost == cheapest
    else => expect cheapest is none
  }
}
