// Chooses other bundles when those that were chosen without the caps would exceed them.
//
// The caps become budgets (budget.stet), and three searches can look for bundles within those.
// - *Branching* (branching.stet) goes through every combination of bundles. It alone can show that
//   the caps can't be met, by the rivals that it finds on its way.
// - *Swapping* (swapping.stet) changes one combination a bundle at a time. If the caps can be met,
//   that's often far quicker.
// - *Rationing* (rationing.stet) picks as if there were no caps, from the bundles that there's room
//   for, and then trades that room to where it saves the most (trading.stet). It can get stuck. But
//   the other two judge a bundle by a rival or two, and so would take a thousand weak ones where
//   two dearer ones would do.
//
// Branching and swapping always run together, in a *race* (racing.stet). Where a cap on a kind
// could bring many weak bundles, rationing goes first, and runs the race only if it gets stuck.
// Otherwise the race runs at once. Either way, the race then goes on for a while to *bargain* for
// cheaper bundles, and the spare ones are dropped from the best that it finds.

import ./branching { Rival, are_real, rules_out_all }
import ./budget { Budget, within_budgets }
import ./bundle { Bundle, marks_of, stand_for }
import ./finding { Finding, show_impasse, slips_past, within_caps }
import ./pruning { Needed, are_pruned }
import ./puzzle { Puzzle, Solution, is_marked }
import ./racing { Race }
import ./rationing
import ./rival_search { leaves_no_rival }
import ./search/effort { Effort }
import ./search/workload

// This many steps are enough to find the cheapest bundles from a small pool.
const least_bargaining_steps = 100_000

// Returns the uncapped bundles if they keep the caps, and otherwise looks for others.
// `uncapped_steps` is how many it took to pick and prune the uncapped bundles.
pub fn meet_caps(
  given: Puzzle,
  bundles: [Bundle],
  required: [Size],
  take uncapped: List<Needed>,
  uncapped_steps: Size,
  edit effort: Effort,
) -> Finding {
  spec is_ready = given.has_answer_in_range() and are_pruned(given, bundles, required, old uncapped)

  claim if is_ready and succeeds { result.is_sound(given, bundles, required) }
  claim effort.max_steps == old effort.max_steps and (succeeds or effort.max_steps is not none)

  if given.caps.is_empty() { return :unique(uncapped) }
  started_at = effort.steps
  budgets = budget.budgets_for(given, bundles, edit effort)
  start = required + uncapped.map(entry => entry.bundle)
  if budget.are_within(budgets, bundles.size, start, edit effort) { return :unique(uncapped) }
  if not budget.are_within(budgets, bundles.size, required, edit effort) {
    proof exceeding_shows_impasse(given, bundles, budgets, required)
    return :caps_unmet([])
  }

  // Looking for cheaper bundles may take as long as finding and checking the uncapped ones did.
  bargaining_steps = max(uncapped_steps + effort.steps - started_at, least_bargaining_steps)
  choose_again(given, bundles, budgets, required, start, bargaining_steps, edit effort)
}

// `start` has the bundles that were chosen without the caps, including the required ones.
fn choose_again(
  given: Puzzle,
  bundles: [Bundle],
  budgets: [Budget],
  required: [Size],
  start: [Size],
  bargaining_steps: Size,
  edit effort: Effort,
) -> Finding {
  spec is_ready = given.has_answer_in_range()
    and budget.match_caps(budgets, given, bundles)
    and leaves_no_rival(given, bundles, start)
    and within_budgets(budgets, marks_of(required, bundles.size))
    and every position in required { start.has(position) }

  claim if is_ready and succeeds { result.is_sound(given, bundles, required) }
  claim effort.max_steps == old effort.max_steps and (succeeds or effort.max_steps is not none)

  var race = Race.new(bundles, required, start)
  first = if rationing.is_called_for(given.caps, start.sum(at => bundles[at].members.size)) {
    rationing.ration(given, bundles, budgets, required, edit race, edit effort)
  } else {
    race.settle(given, bundles, budgets, edit effort)
  }

  found = first else {
    shown = hand_out(race.tree.rivals, edit effort)
    prove if is_ready { show_impasse(shown, given, bundles, required) } by {
      exhausted_rivals_show_impasse(race.tree.rivals, shown, given, bundles, budgets, required)
    }

    return :caps_unmet(shown)
  }

  cheapest = race.bargain(found, bargaining_steps, given, bundles, budgets, edit effort)
  :unique(pruning.prune_good(given, bundles, budgets, required, cheapest, edit effort))
}

fn hand_out(rivals: [Rival], edit effort: Effort) -> List<Solution> {
  effort.handle(rivals.sum(rival => workload.to_hand_out(rival.values, 1)))
  rivals.map(rival => Solution { values: rival.values })
}

// Whether the clues of the bundles at these positions keep every cap.
pub fn are_within_caps(
  given: Puzzle,
  bundles: [Bundle],
  chosen: [Size],
  edit effort: Effort,
) -> Bool {
  claim if succeeds and result { within_caps(given, bundles, chosen) }
  claim effort.max_steps == old effort.max_steps and (succeeds or effort.max_steps is not none)

  if given.caps.is_empty() { return true }
  budgets = budget.budgets_for(given, bundles, edit effort)
  budget.are_within(budgets, bundles.size, chosen, edit effort)
}

// If the required bundles alone exceed a budget, no rival is needed to show it.
proof fn exceeding_shows_impasse(
  given: Puzzle,
  bundles: [Bundle],
  budgets: [Budget],
  required: [Size],
) {
  require budget.match_caps(budgets, given, bundles)
  require not within_budgets(budgets, marks_of(required, bundles.size))
  claim show_impasse([], given, bundles, required)

  prove every is_taken: List<Bool> {
    if every position in required { is_marked(is_taken, position) } {
      not within_budgets(budgets, is_taken)
    }
  } by {
    // If more bundles were within the budgets, the required ones alone would be too.
    budget.fewer_are_within(budgets, marks_of(required, bundles.size), is_taken)
  }
}

proof fn exhausted_rivals_show_impasse(
  rivals: [Rival],
  shown: [Solution],
  given: Puzzle,
  bundles: [Bundle],
  budgets: [Budget],
  required: [Size],
) {
  require shown.size == rivals.size, every at, rival in rivals { shown[at].values == rival.values }
  require are_real(rivals, given, bundles, required)
  require budget.match_caps(budgets, given, bundles), bundle.fit_in_a_list(bundles)
  require within_budgets(budgets, marks_of(required, bundles.size))
  require every is_taken: List<Bool> {
    if within_budgets(budgets, is_taken)
        and every position in required { is_marked(is_taken, position) } {
      not rules_out_all(is_taken, rivals)
    }
  }

  claim show_impasse(shown, given, bundles, required)

  prove every is_taken: List<Bool> {
    every at, rival in rivals {
      branching.has_one_of(rival.against, is_taken)
        or slips_past(shown[at].values, is_taken, given, bundles)
    }
  }
}

pub proof fn fewer_are_within_caps(given: Puzzle, bundles: [Bundle], fewer: [Int], more: [Int]) {
  require bundle.divide(bundles, given.pool.size), within_caps(given, bundles, more)
  require every position in fewer { more.has(position) }
  claim within_caps(given, bundles, fewer)

  larger = range_list(0, given.pool.size).map(position => {
    any at, tied in bundles { more.has(at) and tied.has(position) }
  })

  prove stand_for(bundles, marks_of(more, bundles.size), larger)
  prove every choice: List<Bool> {
    if stand_for(bundles, marks_of(fewer, bundles.size), choice) { given.keeps_caps(choice) }
  } by {
    fewer_clues_keep_caps(given, choice, larger)
  }
}

proof fn fewer_clues_keep_caps(given: Puzzle, fewer: [Bool], more: [Bool]) {
  require budget.is_subset(fewer, more), given.keeps_caps(more)
  claim given.keeps_caps(fewer)
}
