// Finds which of the required bundles are spare. They can't be dropped, so they're only marked.

import ./bundle { Bundle }
import ./pruning { Needed, are_pruned, positions_of }
import ./puzzle { Puzzle }
import ./rival_search { fits_all_but, leaves_no_rival }
import ./search/effort { Effort }
import ./search/workload

// A bundle that's chosen. It has no rival if it's spare.
pub data ChosenBundle { bundle: Size, rival: List<Int>? }

// Adds the required bundles to the needed ones, each with a rival if it has one.
pub fn with_required(
  given: Puzzle,
  bundles: [Bundle],
  required: [Size],
  needed: [Needed],
  edit effort: Effort,
) -> List<ChosenBundle> {
  spec all = required + positions_of(needed)
  spec is_enough = given.has_answer_in_range()
    and are_pruned(given, bundles, required, needed)
    and every position in required { bundles[position].is_required(given.pool) }

  claim if succeeds { bundles_of(result) == all }
  claim if succeeds {
    every entry in result { required.has(entry.bundle) or entry.is_one_of(needed) }
  }

  claim if is_enough and succeeds {
    every entry in result { entry.is_judged(given, bundles, all) }
  }

  claim effort.max_steps == old effort.max_steps and (succeeds or effort.max_steps is not none)

  chosen = required + needed.map(entry => entry.bundle)
  var judged = List<ChosenBundle>()
  for at, tried in required {
    invariant bundles_of(judged) == required[..at]
    invariant every entry in judged {
      if is_enough { entry.is_judged(given, bundles, all) }
    }

    judged.push(judge(given, bundles, tried, chosen, edit effort))
  }

  judged + needed.map(entry => ChosenBundle { bundle: entry.bundle, rival: entry.rival })
}

// Finds whether a required bundle is spare among those that are chosen.
fn judge(
  given: Puzzle,
  bundles: [Bundle],
  tried: Size,
  chosen: [Size],
  edit effort: Effort,
) -> ChosenBundle {
  claim if succeeds { result.bundle == tried }
  claim if succeeds
      and given.has_answer_in_range()
      and leaves_no_rival(given, bundles, chosen)
      and tried < bundles.size
      and bundles[tried].is_required(given.pool) {
    result.is_judged(given, bundles, chosen)
  }

  claim effort.max_steps == old effort.max_steps and (succeeds or effort.max_steps is not none)

  others = chosen.filter(position => position != tried)
  rival = rival_search.rival_without(given, bundles, tried, others, edit effort)
  if rival is some(values) {
    effort.handle(workload.to_hand_out(values, bundles[tried].members.size))
  }

  ChosenBundle { bundle: tried, rival }
}

pub spec fn bundles_of(judged: [ChosenBundle]) -> [Int] { judged.map(entry => Int(entry.bundle)) }

// It has a real rival, or else it's required and there's none to be had.
pub spec fn ChosenBundle.is_judged(self, given: Puzzle, bundles: [Bundle], taken: [Int]) -> Bool {
  if @rival is some(rival) { return fits_all_but(given, bundles, taken, @bundle, rival) }

  @bundle < bundles.size
    and bundles[@bundle].is_required(given.pool)
    and every values: List<Int> { not fits_all_but(given, bundles, taken, @bundle, values) }
}

pub spec fn ChosenBundle.is_one_of(self, needed: [Needed]) -> Bool {
  any entry in needed { entry.bundle == @bundle and @rival == entry.rival }
}
