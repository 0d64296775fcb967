// Picks bundles of clues until no rival is left, and then drops those that turn out to be spare.

import ./bundle { Bundle }
import ./condition { Condition }
import ./puzzle { Puzzle }
import ./search/effort { Effort }
import ./search/solver { Solver }

// How many rivals each pick is judged on.
const sample_size = 32

// Once the search for one pick's rivals has taken this many steps, it makes do with those it has.
const sampling_steps = 300_000

// `enough` has the positions of the bundles that were picked. `survivor` has a rival that fits
// every bundle.
pub type Picks = enough(List<Size>) | survivor(List<Int>)

// A bundle that can't be spared, and a rival that it alone rules out.
pub data Needed { bundle: Size, rival: List<Int> }

pub fn pick(given: Puzzle, bundles: [Bundle], edit effort: Effort) -> Picks {
  proved require given.has_answer_in_range()

  var picked = List<Size>()

  // For each rival that has been found and is still standing, the bundles that would rule it out.
  var sample = List<List<Size>>()
  loop {
    search = solver_for(given, conditions_with(given, bundles, picked))
    deadline = effort.steps + sampling_steps
    while sample.is_empty() or sample.size < sample_size and effort.steps < deadline {
      rival = search.find_rival(:anywhere, edit effort) else return :enough(picked)
      against = bundles_against(rival, given, bundles)
      if against.is_empty() { return :survivor(rival) }
      sample.push(against)
    }

    best = best_buy(bundles, sample)
    picked.push(best)
    sample.retain(against => not against.has(best))
  }
}

fn bundles_against(rival: [Int], given: Puzzle, bundles: [Bundle]) -> List<Size> {
  var against = List<Size>()
  for position, candidate in bundles {
    if not candidate.holds(given.pool, rival) { against.push(position) }
  }

  against
}

// The bundle that rules out the most rivals for its cost. Of two that are level, it's the one that
// rules out more, and then the earlier.
fn best_buy(bundles: [Bundle], sample: [List<Size>]) -> Size {
  var hits = List.filled(bundles.size, 0)
  for against in sample {
    for position in against { hits[position] += 1 }
  }

  // Multiplying across compares the two ratios exactly, and allows for a cost of 0. A bundle that
  // rules out nothing is at best level with another, so it never wins.
  var best: Size = 0
  for position, candidate in bundles {
    lead = hits[position] * bundles[best].cost - hits[best] * candidate.cost
    if lead > 0 or lead == 0 and hits[position] > hits[best] { best = position }
  }

  best
}

// Takes picks that leave no rival, and drops each that's spare, trying the dearest first.
pub fn prune(
  given: Puzzle,
  bundles: [Bundle],
  picked: [Size],
  edit effort: Effort,
) -> List<Needed> {
  proved require given.has_answer_in_range()

  var kept = copy picked, needed = List<Needed>()
  for doubted in picked.sorted_by(position => -bundles[position].cost) {
    others = kept.filter(position => position != doubted)

    // Any rival has to break the doubted bundle, and saying so shortens the search.
    var conditions = conditions_with(given, bundles, others)
    conditions.push(condition.negation(condition.all_of(clues_of(given, bundles[doubted]))))
    match solver_for(given, conditions).find_rival(:near_answer, edit effort) {
      some(rival) => needed.push(Needed { bundle: doubted, rival })
      none => kept = others
    }
  }

  needed
}

// The rules, and the clues in these bundles.
fn conditions_with(given: Puzzle, bundles: [Bundle], picked: [Size]) -> List<Condition> {
  var conditions = copy given.rules
  for position in picked { conditions.append(clues_of(given, bundles[position])) }
  conditions
}

fn clues_of(given: Puzzle, tied: Bundle) -> List<Condition> {
  tied.members.map(member => given.pool[member].condition)
}

fn solver_for(given: Puzzle, take conditions: List<Condition>) -> Solver {
  proved require given.has_answer_in_range()

  Solver.new(given.unknowns.map(unknown => unknown.range), given.answer().values, conditions)
}
