// Sets up the searches for a rival that fits some bundles, and finds the bundles that rule one out.

import ./bundle { Bundle, are_positions }
import ./condition { Condition, all_true }
import ./puzzle { Puzzle }
import ./search/effort { Effort }
import ./search/solver { Solver }
import ./search/workload

// Looks for a rival that fits these bundles and is much like the answer, since few bundles rule
// such a one out.
pub fn near_rival(
  given: Puzzle,
  bundles: [Bundle],
  taken: [Size],
  edit effort: Effort,
) -> List<Int>? {
  claim if given.has_answer_in_range() and succeeds and result is some(rival) {
    given.is_rival(rival) and fits_all(given, bundles, taken, rival)
  }

  claim if given.has_answer_in_range()
      and are_positions(taken, bundles)
      and succeeds
      and result is none {
    leaves_no_rival(given, bundles, taken)
  }

  claim effort.max_steps == old effort.max_steps and (succeeds or effort.max_steps is not none)

  solver_with(given, bundles, taken, edit effort).find_rival(:near_answer, edit effort)
}

// Looks for a rival that fits the other bundles and breaks the one that's tried. If they leave no
// rival together, that's the only kind there can be, and saying so shortens the search.
pub fn rival_without(
  given: Puzzle,
  bundles: [Bundle],
  tried: Size,
  others: [Size],
  edit effort: Effort,
) -> List<Int>? {
  claim if given.has_answer_in_range() and succeeds and result is some(rival) {
    given.is_rival(rival) and fits_all(given, bundles, others, rival)
  }

  claim every values: List<Int> {
    if given.has_answer_in_range()
        and succeeds
        and result is none
        and given.is_rival(values)
        and fits_all(given, bundles, others, values) {
      fits_bundle(given, bundles, tried, values)
    }
  }

  claim effort.max_steps == old effort.max_steps and (succeeds or effort.max_steps is not none)

  var conditions = conditions_with(given, bundles, others)
  conditions.push(condition.negation(condition.all_of(clues_of(given, bundles[tried]))))
  solver_for(given, conditions, edit effort).find_rival(:near_answer, edit effort)
}

// A search for rivals that fit these bundles, for a caller that wants several.
pub fn solver_with(given: Puzzle, bundles: [Bundle], taken: [Size], edit effort: Effort) -> Solver {
  solver_for(given, conditions_with(given, bundles, taken), edit effort)
}

// The positions of the bundles that rule a rival out.
pub fn ruled_out_by(
  rival: [Int],
  given: Puzzle,
  bundles: [Bundle],
  edit effort: Effort,
) -> List<Size> {
  claim if succeeds { are_against(result, rival, given, bundles) }
  claim effort.max_steps == old effort.max_steps and (succeeds or effort.max_steps is not none)

  effort.handle(bundles.sum(offered => items_to_test(given, offered)))
  bundles_against(rival, given, bundles)
}

pub fn items_to_test(given: Puzzle, tied: Bundle) -> Size {
  tied.members.sum(member => workload.to_test(given.pool[member].condition))
}

// Like `ruled_out_by`, for a caller that counts the work itself, by `items_to_test`.
pub fn bundles_against(rival: [Int], given: Puzzle, bundles: [Bundle]) -> List<Size> {
  claim result.is_empty() == every offered in bundles { offered.is_true(given.pool, rival) }
  claim are_against(result, rival, given, bundles)

  var against = List<Size>()
  for position, candidate in bundles {
    if not candidate.holds(given.pool, rival) { against.push(position) }
  }

  against
}

// The rules, and the clues in these bundles.
fn conditions_with(given: Puzzle, bundles: [Bundle], taken: [Size]) -> List<Condition> {
  claim every values: List<Int> {
    all_true(result, values)
      == (all_true(given.rules, values) and fits_all(given, bundles, taken, values))
  }

  var conditions = copy given.rules
  for position in taken { conditions.append(clues_of(given, bundles[position])) }
  conditions
}

fn clues_of(given: Puzzle, tied: Bundle) -> List<Condition> {
  claim every values: List<Int> { all_true(result, values) == tied.is_true(given.pool, values) }

  tied.members.map(member => given.pool[member].condition)
}

fn solver_for(given: Puzzle, take conditions: List<Condition>, edit effort: Effort) -> Solver {
  claim if succeeds and given.has_answer_in_range() { result.is_sound() }
  claim if succeeds {
    result.ranges == given.unknowns.map(unknown => unknown.range)
  }

  claim if succeeds {
    result.answer == given.intended() and identical(result.conditions, old conditions)
  }

  claim effort.max_steps == old effort.max_steps and (succeeds or effort.max_steps is not none)

  ranges = given.unknowns.map(unknown => unknown.range)
  Solver.new(ranges, given.answer().values, conditions, edit effort)
}

pub spec fn fits_bundle(given: Puzzle, bundles: [Bundle], position: Int, values: [Int]) -> Bool {
  0 <= position < bundles.size and bundles[position].is_true(given.pool, values)
}

pub spec fn fits_all(given: Puzzle, bundles: [Bundle], taken: [Int], values: [Int]) -> Bool {
  every position in taken { fits_bundle(given, bundles, position, values) }
}

// The positions are just those of the bundles that rule these values out.
pub spec fn are_against(
  positions: [Size],
  values: [Int],
  given: Puzzle,
  bundles: [Bundle],
) -> Bool {
  every at: Size {
    positions.has(at) == (at < bundles.size and not fits_bundle(given, bundles, at, values))
  }
}

pub spec fn leaves_no_rival(given: Puzzle, bundles: [Bundle], taken: [Int]) -> Bool {
  are_positions(taken, bundles) and every values: List<Int> {
    not (given.is_rival(values) and fits_all(given, bundles, taken, values))
  }
}

// The values are a real rival, and fit all the taken bundles but one.
pub spec fn fits_all_but(
  given: Puzzle,
  bundles: [Bundle],
  taken: [Int],
  left_out: Int,
  values: [Int],
) -> Bool {
  given.is_rival(values) and every position in taken {
    position == left_out or fits_bundle(given, bundles, position, values)
  }
}
