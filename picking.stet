// Picks bundles of clues until no rival is left, and then drops those that turn out to be spare.

import ./budget { Budget, within_budgets }
import ./bundle { Bundle, marks_of }
import ./condition { Condition, all_true }
import ./progress { are_good }
import ./puzzle { Puzzle }
import ./search/effort { Effort }
import ./search/solver { Solver }
import ./search/workload

// How many rivals each pick is judged on, unless it takes more to tell a good buy from a lucky one.
const sample_size = 32

// A bundle that rules out this many of the sample is taken to be as strong as it looks.
const telling_hits = 4

// Once the search for a sample has taken this many steps, it makes do with the rivals that it has.
const sampling_steps = 300_000

// A bundle that can't be spared, and a rival that it alone rules out.
pub data Needed { bundle: Size, rival: List<Int> }

// A bundle that's chosen. It has no rival if it's spare.
pub data ChosenBundle { bundle: Size, rival: List<Int>? }

// Adds to the picks until they and the required bundles leave no rival, passing over any bundle
// that would exceed a budget. If it comes to a rival that it can't rule out, it stops and returns
// that.
pub fn pick(
  given: Puzzle,
  bundles: [Bundle],
  budgets: [Budget],
  required: [Size],
  edit picked: List<Size>,
  edit effort: Effort,
) -> List<Int>? {
  claim if given.has_answer_in_range() and succeeds and result is none {
    if are_positions(required + old picked, bundles) {
      leaves_no_rival(given, bundles, required + picked)
    }
  }

  claim if given.has_answer_in_range() and succeeds and result is some(values) {
    given.is_rival(values)
      and if budgets.is_empty() {
        every offered in bundles { offered.is_true(given.pool, values) }
      }
  }

  claim effort.max_steps == old effort.max_steps and (succeeds or effort.max_steps is not none)

  pool_items = bundles.sum(offered => items_to_test(given, offered))

  // For each rival that has been found and is still standing, the bundles that would rule it out.
  var sample = List<List<Size>>(), wanted = sample_size
  loop {
    taken = required + copy picked
    is_affordable = budget.affordable(budgets, bundles.size, taken, edit effort)
    for edit against in sample { against.retain(position => is_affordable[position]) }
    sample.retain(against => not against.is_empty())
    search = solver_for(given, conditions_with(given, bundles, taken), edit effort)
    deadline = effort.search_steps() + sampling_steps
    while sample.is_empty() or sample.size < wanted and effort.search_steps() < deadline {
      rival = search.find_rival(:anywhere, edit effort) else return none
      effort.handle(pool_items)
      against = bundles_against(rival, given, bundles).filter(position => is_affordable[position])
      if against.is_empty() { return rival }
      sample.push(against)
    }

    effort.handle(bundles.size + sample.sum(against => against.size))
    hits = count_hits(bundles.size, sample)
    best = best_buy(bundles, hits)
    if sample.size >= wanted and may_be_lucky(best, bundles, hits) {
      wanted = 2 * sample.size
      continue
    }

    picked.push(best)
    sample.retain(against => not against.has(best))
    wanted = sample_size
  }
}

// Like `pick`, but returns whether the picks and the required bundles then leave no rival and are
// within the budgets. Those that it starts with may already exceed one.
pub fn pick_within(
  given: Puzzle,
  bundles: [Bundle],
  budgets: [Budget],
  required: [Size],
  edit picked: List<Size>,
  edit effort: Effort,
) -> Bool {
  claim if given.has_answer_in_range() and succeeds and result {
    are_good(given, bundles, budgets, required, required + picked)
  }

  claim effort.max_steps == old effort.max_steps and (succeeds or effort.max_steps is not none)

  pick(given, bundles, budgets, required, edit picked, edit effort) is none
    and budget.are_within(budgets, bundles.size, required + copy picked, edit effort)
}

// Looks for a rival that fits these bundles and is much like the answer, since few bundles rule
// such a one out.
pub fn near_rival(
  given: Puzzle,
  bundles: [Bundle],
  taken: [Size],
  edit effort: Effort,
) -> List<Int>? {
  claim if given.has_answer_in_range() and succeeds and result is some(rival) {
    given.is_rival(rival) and fits_all(given, bundles, taken, rival)
  }

  claim if given.has_answer_in_range()
      and are_positions(taken, bundles)
      and succeeds
      and result is none {
    leaves_no_rival(given, bundles, taken)
  }

  claim effort.max_steps == old effort.max_steps and (succeeds or effort.max_steps is not none)

  search = solver_for(given, conditions_with(given, bundles, taken), edit effort)
  search.find_rival(:near_answer, edit effort)
}

pub fn ruled_out_by(
  rival: [Int],
  given: Puzzle,
  bundles: [Bundle],
  edit effort: Effort,
) -> List<Size> {
  claim if succeeds { are_against(result, rival, given, bundles) }
  claim effort.max_steps == old effort.max_steps and (succeeds or effort.max_steps is not none)

  effort.handle(bundles.sum(offered => items_to_test(given, offered)))
  bundles_against(rival, given, bundles)
}

fn items_to_test(given: Puzzle, tied: Bundle) -> Size {
  tied.members.sum(member => workload.to_test(given.pool[member].condition))
}

fn bundles_against(rival: [Int], given: Puzzle, bundles: [Bundle]) -> List<Size> {
  claim result.is_empty() == every offered in bundles { offered.is_true(given.pool, rival) }
  claim are_against(result, rival, given, bundles)

  var against = List<Size>()
  for position, candidate in bundles {
    if not candidate.holds(given.pool, rival) { against.push(position) }
  }

  against
}

// How many of the sample's rivals each bundle rules out.
pub fn count_hits(bundle_count: Size, sample: [List<Size>]) -> List<Int> {
  var hits = List.filled(bundle_count, 0)
  for against in sample {
    for position in against { hits[position] += 1 }
  }

  hits
}

// The bundle that rules out the most rivals for its cost. Of two that are level, it's the one that
// rules out more, and then the earlier.
pub fn best_buy(bundles: [Bundle], hits: [Int]) -> Size {
  require not bundles.is_empty()
  claim result < bundles.size

  // Multiplying across compares the two ratios exactly, and allows for a cost of 0. A bundle that
  // rules out nothing is at best level with another, so it never wins.
  var best: Size = 0
  for position, candidate in bundles {
    lead = hits[position] * bundles[best].cost - hits[best] * candidate.cost
    if lead > 0 or lead == 0 and hits[position] > hits[best] { best = position }
  }

  best
}

// Whether a larger sample might show that a dearer bundle is the better buy. Among many weak
// bundles, some always rule out a rival or two of the sample, however few they rule out in all. No
// other could beat a free one.
fn may_be_lucky(best: Size, bundles: [Bundle], hits: [Int]) -> Bool {
  hits[best] < telling_hits and bundles[best].cost > 0 and hits.any(count => count > hits[best])
}

// Takes picks that leave no rival along with the required bundles, and drops each pick that's
// spare, trying the dearest first.
pub fn prune(
  given: Puzzle,
  bundles: [Bundle],
  required: [Size],
  picked: [Size],
  edit effort: Effort,
) -> List<Needed> {
  spec is_enough =
    given.has_answer_in_range() and leaves_no_rival(given, bundles, required + picked)

  claim if succeeds {
    every entry in result { picked.has(entry.bundle) }
  }

  claim if is_enough and succeeds {
    leaves_no_rival(given, bundles, required + positions_of(result))
  }

  claim if is_enough and succeeds {
    every entry in result {
      entry.is_shown(given, bundles, required + positions_of(result))
    }
  }

  // No pick stays that cheaper ones could have stood in for, even those that were then dropped.
  claim if is_enough and succeeds {
    every entry in result { entry.fits_cheaper(given, bundles, picked) }
  }

  claim effort.max_steps == old effort.max_steps and (succeeds or effort.max_steps is not none)

  var doubted = picked.sorted_by(position => -bundles[position].cost), needed = List<Needed>()
  doubted.reverse()
  spec cheapest_first = doubted
  while doubted.last() is some(tried) {
    invariant if is_enough {
      leaves_no_rival(given, bundles, required + positions_of(needed) + doubted)
    }

    invariant every entry in needed {
      if is_enough {
        entry.is_shown(given, bundles, required + positions_of(needed) + doubted)
      }
    }

    invariant every entry in needed {
      if is_enough { entry.fits_cheaper(given, bundles, picked) }
    }

    invariant every entry in needed { picked.has(entry.bundle) }
    invariant doubted.size <= cheapest_first.size and doubted == cheapest_first[..doubted.size]

    doubted.pop()
    others = required + needed.map(entry => entry.bundle) + copy doubted
    if rival_without(given, bundles, tried, others, edit effort) is some(rival) {
      effort.handle(workload.to_hand_out(rival, bundles[tried].members.size))
      needed.push(Needed { bundle: tried, rival })
    }
  }

  needed
}

// Like `prune`, for bundles that are within the budgets and include the required ones.
pub fn prune_good(
  given: Puzzle,
  bundles: [Bundle],
  budgets: [Budget],
  required: [Size],
  taken: [Size],
  edit effort: Effort,
) -> List<Needed> {
  spec is_good = given.has_answer_in_range() and are_good(given, bundles, budgets, required, taken)

  claim if is_good and succeeds {
    are_pruned(given, bundles, required, result)
      and within_budgets(budgets, marks_of(required + positions_of(result), bundles.size))
  }

  claim effort.max_steps == old effort.max_steps and (succeeds or effort.max_steps is not none)

  is_required = bundle.marks_at(required, bundles.size)
  picked = taken.filter(position => not is_required[position])
  prove if is_good { leaves_no_rival(given, bundles, required + picked) }
  needed = prune(given, bundles, required, picked, edit effort)
  spec left = marks_of(required + positions_of(needed), bundles.size)
  prove if is_good { within_budgets(budgets, left) } by {
    budget.fewer_are_within(budgets, left, marks_of(taken, bundles.size))
  }

  needed
}

// Adds the required bundles to the needed ones, each with a rival if it has one.
pub fn with_required(
  given: Puzzle,
  bundles: [Bundle],
  required: [Size],
  needed: [Needed],
  edit effort: Effort,
) -> List<ChosenBundle> {
  spec all = required + positions_of(needed)
  spec is_enough = given.has_answer_in_range()
    and are_pruned(given, bundles, required, needed)
    and every position in required { bundles[position].is_required(given.pool) }

  claim if succeeds { bundles_of(result) == all }
  claim if succeeds {
    every entry in result { required.has(entry.bundle) or entry.is_one_of(needed) }
  }

  claim if is_enough and succeeds {
    every entry in result { entry.is_judged(given, bundles, all) }
  }

  claim effort.max_steps == old effort.max_steps and (succeeds or effort.max_steps is not none)

  chosen = required + needed.map(entry => entry.bundle)
  var judged = List<ChosenBundle>()
  for at, tried in required {
    invariant bundles_of(judged) == required[..at]
    invariant every entry in judged {
      if is_enough { entry.is_judged(given, bundles, all) }
    }

    judged.push(judge(given, bundles, tried, chosen, edit effort))
  }

  judged + needed.map(entry => ChosenBundle { bundle: entry.bundle, rival: entry.rival })
}

// Finds whether a required bundle is spare among those that are chosen.
fn judge(
  given: Puzzle,
  bundles: [Bundle],
  tried: Size,
  chosen: [Size],
  edit effort: Effort,
) -> ChosenBundle {
  claim if succeeds { result.bundle == tried }
  claim if succeeds
      and given.has_answer_in_range()
      and leaves_no_rival(given, bundles, chosen)
      and tried < bundles.size
      and bundles[tried].is_required(given.pool) {
    result.is_judged(given, bundles, chosen)
  }

  claim effort.max_steps == old effort.max_steps and (succeeds or effort.max_steps is not none)

  others = chosen.filter(position => position != tried)
  rival = rival_without(given, bundles, tried, others, edit effort)
  if rival is some(values) {
    effort.handle(workload.to_hand_out(values, bundles[tried].members.size))
  }

  ChosenBundle { bundle: tried, rival }
}

// Looks for a rival that fits the other bundles and breaks the one that's tried. If they leave no
// rival together, that's the only kind there can be, and saying so shortens the search.
fn rival_without(
  given: Puzzle,
  bundles: [Bundle],
  tried: Size,
  others: [Size],
  edit effort: Effort,
) -> List<Int>? {
  claim if given.has_answer_in_range() and succeeds and result is some(rival) {
    given.is_rival(rival) and fits_all(given, bundles, others, rival)
  }

  claim every values: List<Int> {
    if given.has_answer_in_range()
        and succeeds
        and result is none
        and given.is_rival(values)
        and fits_all(given, bundles, others, values) {
      fits_bundle(given, bundles, tried, values)
    }
  }

  claim effort.max_steps == old effort.max_steps and (succeeds or effort.max_steps is not none)

  var conditions = conditions_with(given, bundles, others)
  conditions.push(condition.negation(condition.all_of(clues_of(given, bundles[tried]))))
  solver_for(given, conditions, edit effort).find_rival(:near_answer, edit effort)
}

// The rules, and the clues in these bundles.
fn conditions_with(given: Puzzle, bundles: [Bundle], taken: [Size]) -> List<Condition> {
  claim every values: List<Int> {
    all_true(result, values)
      == (all_true(given.rules, values) and fits_all(given, bundles, taken, values))
  }

  var conditions = copy given.rules
  for position in taken { conditions.append(clues_of(given, bundles[position])) }
  conditions
}

fn clues_of(given: Puzzle, tied: Bundle) -> List<Condition> {
  claim every values: List<Int> { all_true(result, values) == tied.is_true(given.pool, values) }

  tied.members.map(member => given.pool[member].condition)
}

fn solver_for(given: Puzzle, take conditions: List<Condition>, edit effort: Effort) -> Solver {
  claim if succeeds and given.has_answer_in_range() { result.is_sound() }
  claim if succeeds {
    result.ranges == given.unknowns.map(unknown => unknown.range)
  }

  claim if succeeds {
    result.answer == given.intended() and identical(result.conditions, old conditions)
  }

  claim effort.max_steps == old effort.max_steps and (succeeds or effort.max_steps is not none)

  ranges = given.unknowns.map(unknown => unknown.range)
  Solver.new(ranges, given.answer().values, conditions, edit effort)
}

pub spec fn fits_bundle(given: Puzzle, bundles: [Bundle], position: Int, values: [Int]) -> Bool {
  0 <= position < bundles.size and bundles[position].is_true(given.pool, values)
}

pub spec fn fits_all(given: Puzzle, bundles: [Bundle], taken: [Int], values: [Int]) -> Bool {
  every position in taken { fits_bundle(given, bundles, position, values) }
}

// The positions are just those of the bundles that rule these values out.
pub spec fn are_against(
  positions: [Size],
  values: [Int],
  given: Puzzle,
  bundles: [Bundle],
) -> Bool {
  every at: Size {
    positions.has(at) == (at < bundles.size and not fits_bundle(given, bundles, at, values))
  }
}

pub spec fn are_positions(taken: [Int], bundles: [Bundle]) -> Bool {
  every position in taken { 0 <= position < bundles.size }
}

pub spec fn leaves_no_rival(given: Puzzle, bundles: [Bundle], taken: [Int]) -> Bool {
  are_positions(taken, bundles) and every values: List<Int> {
    not (given.is_rival(values) and fits_all(given, bundles, taken, values))
  }
}

pub spec fn positions_of(needed: [Needed]) -> [Int] { needed.map(entry => Int(entry.bundle)) }

// Along with the required bundles they leave no rival, and each has a rival of its own.
pub spec fn are_pruned(
  given: Puzzle,
  bundles: [Bundle],
  required: [Int],
  needed: [Needed],
) -> Bool {
  leaves_no_rival(given, bundles, required + positions_of(needed)) and every entry in needed {
    entry.is_shown(given, bundles, required + positions_of(needed))
  }
}

pub spec fn bundles_of(judged: [ChosenBundle]) -> [Int] { judged.map(entry => Int(entry.bundle)) }

// The values are a real rival, and fit all the taken bundles but one.
pub spec fn fits_all_but(
  given: Puzzle,
  bundles: [Bundle],
  taken: [Int],
  left_out: Int,
  values: [Int],
) -> Bool {
  given.is_rival(values) and every position in taken {
    position == left_out or fits_bundle(given, bundles, position, values)
  }
}

pub spec fn Needed.is_shown(self, given: Puzzle, bundles: [Bundle], taken: [Int]) -> Bool {
  fits_all_but(given, bundles, taken, @bundle, @rival)
}

// It has a real rival, or else it's required and there's none to be had.
pub spec fn ChosenBundle.is_judged(self, given: Puzzle, bundles: [Bundle], taken: [Int]) -> Bool {
  if @rival is some(rival) { return fits_all_but(given, bundles, taken, @bundle, rival) }
  @bundle < bundles.size
    and bundles[@bundle].is_required(given.pool)
    and every values: List<Int> { not fits_all_but(given, bundles, taken, @bundle, values) }
}

pub spec fn ChosenBundle.is_one_of(self, needed: [Needed]) -> Bool {
  any entry in needed { entry.bundle == @bundle and @rival == entry.rival }
}

// Its rival fits every pick that costs less than it does.
pub spec fn Needed.fits_cheaper(self, given: Puzzle, bundles: [Bundle], picked: [Int]) -> Bool {
  every position in picked {
    if price(bundles, position) < price(bundles, @bundle) {
      fits_bundle(given, bundles, position, @rival)
    }
  }
}

spec fn price(bundles: [Bundle], position: Int) -> Int { bundles.get(position)?.cost else 0 }
