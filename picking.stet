// Picks bundles until no rival is left, each time the best buy against a sample of rivals.

import ./budget { Budget }
import ./bundle { Bundle, are_positions }
import ./progress { are_good }
import ./puzzle { Puzzle }
import ./rival_search { leaves_no_rival }
import ./search/effort { Effort }

// How many rivals each pick is judged on, unless it takes more to tell a good buy from a lucky one.
const sample_size = 32

// A bundle that rules out this many of the sample is taken to be as strong as it looks.
const telling_hits = 4

// Once the search for a sample has taken this many steps, it makes do with the rivals that it has.
const sampling_steps = 300_000

// Adds to the picks until they and the required bundles leave no rival, passing over any bundle
// that would exceed a budget. It stops at a rival that it can't rule out, and returns that.
pub fn pick(
  given: Puzzle,
  bundles: [Bundle],
  budgets: [Budget],
  required: [Size],
  edit picked: List<Size>,
  edit effort: Effort,
) -> List<Int>? {
  claim if given.has_answer_in_range() and succeeds and result is none {
    if are_positions(required + old picked, bundles) {
      leaves_no_rival(given, bundles, required + picked)
    }
  }

  claim if given.has_answer_in_range() and succeeds and result is some(values) {
    given.is_rival(values)
      and if budgets.is_empty() {
        every offered in bundles { offered.is_true(given.pool, values) }
      }
  }

  claim effort.max_steps == old effort.max_steps and (succeeds or effort.max_steps is not none)

  pool_items = bundles.sum(offered => rival_search.items_to_test(given, offered))

  // For each rival that has been found and is still standing, the bundles that would rule it out.
  var sample = List<List<Size>>(), wanted = sample_size
  loop {
    taken = required + copy picked
    is_affordable = budget.affordable(budgets, bundles.size, taken, edit effort)
    for edit against in sample { against.retain(position => is_affordable[position]) }
    sample.retain(against => not against.is_empty())
    search = rival_search.solver_with(given, bundles, taken, edit effort)
    deadline = effort.search_steps() + sampling_steps
    while sample.is_empty() or sample.size < wanted and effort.search_steps() < deadline {
      rival = search.find_rival(:anywhere, edit effort) else return none
      effort.handle(pool_items)
      against = rival_search.bundles_against(rival, given, bundles)
        .filter(position => is_affordable[position])
      if against.is_empty() { return rival }
      sample.push(against)
    }

    effort.handle(bundles.size + sample.sum(against => against.size))
    hits = count_hits(bundles.size, sample)
    best = best_buy(bundles, hits)
    if sample.size >= wanted and may_be_lucky(best, bundles, hits) {
      wanted = 2 * sample.size
      continue
    }

    picked.push(best)
    sample.retain(against => not against.has(best))
    wanted = sample_size
  }
}

// Like `pick`, but returns whether the picks and the required bundles then leave no rival and are
// within the budgets. Those that it starts with may already exceed one.
pub fn pick_within(
  given: Puzzle,
  bundles: [Bundle],
  budgets: [Budget],
  required: [Size],
  edit picked: List<Size>,
  edit effort: Effort,
) -> Bool {
  claim if given.has_answer_in_range() and succeeds and result {
    are_good(given, bundles, budgets, required, required + picked)
  }

  claim effort.max_steps == old effort.max_steps and (succeeds or effort.max_steps is not none)

  pick(given, bundles, budgets, required, edit picked, edit effort) is none
    and budget.are_within(budgets, bundles.size, required + copy picked, edit effort)
}

// How many of the sample's rivals each bundle rules out.
pub fn count_hits(bundle_count: Size, sample: [List<Size>]) -> List<Int> {
  var hits = List.filled(bundle_count, 0)
  for against in sample {
    for position in against { hits[position] += 1 }
  }

  hits
}

// The bundle that rules out the most rivals for its cost. Of two that are level, it's the one that
// rules out more, and then the earlier.
pub fn best_buy(bundles: [Bundle], hits: [Int]) -> Size {
  require not bundles.is_empty()
  claim result < bundles.size

  // Multiplying across compares the two ratios exactly, and allows for a cost of 0. A bundle that
  // rules out nothing is at best level with another, so it never wins.
  var best: Size = 0
  for position, candidate in bundles {
    lead = hits[position] * bundles[best].cost - hits[best] * candidate.cost
    if lead > 0 or lead == 0 and hits[position] > hits[best] { best = position }
  }

  best
}

// Whether a larger sample might show that a dearer bundle is the better buy. Among many weak
// bundles, some always rule out a rival or two of the sample, however few they rule out in all. No
// other could beat a free one.
fn may_be_lucky(best: Size, bundles: [Bundle], hits: [Int]) -> Bool {
  hits[best] < telling_hits and bundles[best].cost > 0 and hits.any(count => count > hits[best])
}
