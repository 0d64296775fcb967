// Picks under the caps as it would without them, from the bundles that there's still room for.
// capping.stet says how this fits with the other searches.

import ./branching { are_real, rules_out_all }
import ./budget { Budget, within_budgets }
import ./bundle { Bundle }
import ./picking
import ./progress { are_good }
import ./puzzle { Cap, Puzzle }
import ./racing { Race }
import ./search/effort { Effort }
import ./trading

// A cap on all the clues is tight if it's at most this much of what was chosen without the caps.
// Weak clues can't pile up under such a cap, so the race does well enough alone. The figure is a
// judgment, but another would change the clues that some seeds give.
const tight_cap_percent = 125

// Whether a cap on a kind could bring many more clues than were chosen without the caps. If not,
// picking again would take a few times as long, and gain little.
pub fn is_called_for(caps: [Cap], uncapped_clues: Int) -> Bool {
  tight_limit = uncapped_clues * tight_cap_percent / 100
  caps.any(cap => cap.on is :of_kind(_))
    and not caps.any(cap => cap.on == :all_clues and cap.limit <= tight_limit)
}

// Returns bundles that are within the budgets and leave no rival, or none if there aren't any.
// The race is run only if picking gets stuck, and is left ready to bargain from the result.
pub fn ration(
  given: Puzzle,
  bundles: [Bundle],
  budgets: [Budget],
  required: [Size],
  edit race: Race,
  edit effort: Effort,
) -> List<Size>? {
  spec is_ready = given.has_answer_in_range() and (old race).has_all(required, bundles)

  claim if is_ready and succeeds and result is some(taken) {
    race.has_all(required, bundles) and are_good(given, bundles, budgets, required, taken)
  }

  claim if is_ready and succeeds and are_real(old race.tree.rivals, given, bundles, required) {
    are_real(race.tree.rivals, given, bundles, required)
  }

  claim every combination: List<Bool> {
    if succeeds
        and within_budgets(budgets, combination)
        and (old race.tree).has_ahead(combination) {
      if result is none { not rules_out_all(combination, race.tree.rivals) }
    }
  }

  claim effort.max_steps == old effort.max_steps and (succeeds or effort.max_steps is not none)

  var picked = List<Size>()
  if not picking.pick_within(given, bundles, budgets, required, edit picked, edit effort) {
    // With all that no budget counts, the walk only has to settle what the budgets are spent on.
    race.walk_from(required + picked + budget.uncharged(budgets, bundles.size))
    guide = try race.settle(given, bundles, budgets, edit effort)
    follow(guide, given, bundles, budgets, required, edit picked, edit effort)
  }

  best = trading.trade(given, bundles, budgets, required, required + picked, edit effort)
  race.walk_from(best)
  best
}

// Replaces picks that got stuck. Wherever they ran out of room, it starts again from the bundles
// that the guide has there. The guide has to be within the budgets and leave no rival.
fn follow(
  guide: [Size],
  given: Puzzle,
  bundles: [Bundle],
  budgets: [Budget],
  required: [Size],
  edit picked: List<Size>,
  edit effort: Effort,
) {
  claim if given.has_answer_in_range() and succeeds {
    are_good(given, bundles, budgets, required, required + picked)
  }

  claim effort.max_steps == old effort.max_steps and (succeeds or effort.max_steps is not none)

  // The guide rules out the rival that picking was stuck on, so each round borrows more from it.
  is_required = bundle.marks_at(required, bundles.size)
  var borrowed = List<Size>(), loose = guide.filter(position => not is_required[position])
  loop {
    has_room = budget.affordable(budgets, bundles.size, required + copy picked, edit effort)
    borrowed.append(loose.filter(position => not has_room[position]))
    loose.retain(position => has_room[position])
    picked = copy borrowed
    if picking.pick_within(given, bundles, budgets, required, edit picked, edit effort) { return }
  }
}
