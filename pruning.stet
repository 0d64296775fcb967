// Drops the picks that turn out to be spare, and finds a rival for each of the rest.

import ./budget { Budget, within_budgets }
import ./bundle { Bundle, marks_of }
import ./progress { are_good }
import ./puzzle { Puzzle }
import ./rival_search { fits_all_but, fits_bundle, leaves_no_rival }
import ./search/effort { Effort }
import ./search/workload

// A bundle that can't be spared, and a rival that it alone rules out.
pub data Needed { bundle: Size, rival: List<Int> }

// Takes picks that leave no rival along with the required bundles, and drops each pick that's
// spare, trying the dearest first.
pub fn prune(
  given: Puzzle,
  bundles: [Bundle],
  required: [Size],
  picked: [Size],
  edit effort: Effort,
) -> List<Needed> {
  spec is_enough =
    given.has_answer_in_range() and leaves_no_rival(given, bundles, required + picked)

  claim if succeeds {
    every entry in result { picked.has(entry.bundle) }
  }

  claim if is_enough and succeeds {
    leaves_no_rival(given, bundles, required + positions_of(result))
  }

  claim if is_enough and succeeds {
    every entry in result {
      entry.is_shown(given, bundles, required + positions_of(result))
    }
  }

  // No pick stays that cheaper ones could have stood in for, even those that were then dropped.
  claim if is_enough and succeeds {
    every entry in result { entry.fits_cheaper(given, bundles, picked) }
  }

  claim effort.max_steps == old effort.max_steps and (succeeds or effort.max_steps is not none)

  var doubted = picked.sorted_by(position => -bundles[position].cost), needed = List<Needed>()
  doubted.reverse()
  spec cheapest_first = doubted
  while doubted.last() is some(tried) {
    invariant if is_enough {
      leaves_no_rival(given, bundles, required + positions_of(needed) + doubted)
    }

    invariant every entry in needed {
      if is_enough {
        entry.is_shown(given, bundles, required + positions_of(needed) + doubted)
      }
    }

    invariant every entry in needed {
      if is_enough { entry.fits_cheaper(given, bundles, picked) }
    }

    invariant every entry in needed { picked.has(entry.bundle) }
    invariant doubted.size <= cheapest_first.size and doubted == cheapest_first[..doubted.size]

    doubted.pop()
    others = required + needed.map(entry => entry.bundle) + copy doubted
    if rival_search.rival_without(given, bundles, tried, others, edit effort) is some(rival) {
      effort.handle(workload.to_hand_out(rival, bundles[tried].members.size))
      needed.push(Needed { bundle: tried, rival })
    }
  }

  needed
}

// Like `prune`, for bundles that are within the budgets and include the required ones.
pub fn prune_good(
  given: Puzzle,
  bundles: [Bundle],
  budgets: [Budget],
  required: [Size],
  taken: [Size],
  edit effort: Effort,
) -> List<Needed> {
  spec is_good = given.has_answer_in_range() and are_good(given, bundles, budgets, required, taken)

  claim if is_good and succeeds {
    are_pruned(given, bundles, required, result)
      and within_budgets(budgets, marks_of(required + positions_of(result), bundles.size))
  }

  claim effort.max_steps == old effort.max_steps and (succeeds or effort.max_steps is not none)

  is_required = bundle.marks_at(required, bundles.size)
  picked = taken.filter(position => not is_required[position])
  prove if is_good { leaves_no_rival(given, bundles, required + picked) }

  needed = prune(given, bundles, required, picked, edit effort)
  spec left = marks_of(required + positions_of(needed), bundles.size)
  prove if is_good { within_budgets(budgets, left) } by {
    budget.fewer_are_within(budgets, left, marks_of(taken, bundles.size))
  }

  needed
}

pub spec fn positions_of(needed: [Needed]) -> [Int] { needed.map(entry => Int(entry.bundle)) }

// Along with the required bundles they leave no rival, and each has a rival of its own.
pub spec fn are_pruned(
  given: Puzzle,
  bundles: [Bundle],
  required: [Int],
  needed: [Needed],
) -> Bool {
  leaves_no_rival(given, bundles, required + positions_of(needed)) and every entry in needed {
    entry.is_shown(given, bundles, required + positions_of(needed))
  }
}

pub spec fn Needed.is_shown(self, given: Puzzle, bundles: [Bundle], taken: [Int]) -> Bool {
  fits_all_but(given, bundles, taken, @bundle, @rival)
}

// Its rival fits every pick that costs less than it does.
pub spec fn Needed.fits_cheaper(self, given: Puzzle, bundles: [Bundle], picked: [Int]) -> Bool {
  every position in picked {
    if price(bundles, position) < price(bundles, @bundle) {
      fits_bundle(given, bundles, position, @rival)
    }
  }
}

spec fn price(bundles: [Bundle], position: Int) -> Int { bundles.get(position)?.cost else 0 }
