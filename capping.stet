// Looks for another choice when the one that's made without the caps would exceed them.

import ./branching { Tree }
import ./budget
import ./bundle { Bundle }
import ./picking { Needed }
import ./puzzle { Puzzle, Solution }
import ./search/effort { Effort }
import ./search/workload

// `met` has bundles that keep the caps and leave no rival, along with the required ones. `unmet`
// has rivals, of which every allowed choice lets one through.
pub type Verdict = met(List<Needed>) | unmet(List<Solution>)

pub fn meet_caps(
  given: Puzzle,
  bundles: [Bundle],
  required: [Size],
  take uncapped: List<Needed>,
  edit effort: Effort,
) -> Verdict {
  if given.caps.is_empty() { return :met(uncapped) }
  budgets = budget.budgets_for(given, bundles, edit effort)
  start = required + uncapped.map(entry => entry.bundle)
  if budget.are_kept(budgets, bundles.size, start, edit effort) { return :met(uncapped) }
  if not budget.are_kept(budgets, bundles.size, required, edit effort) { return :unmet([]) }

  var tree = Tree.new(bundles.size, required)
  loop {
    match tree.advance(given, bundles, budgets, edit effort) {
      :enough(taken) => {
        picked = taken.filter(position => not bundles[position].has_required_clue(given.pool))
        return :met(picking.prune(given, bundles, required, picked, edit effort))
      }
      :exhausted => {
        effort.handle(tree.rivals.sum(rival => workload.to_hand_out(rival.values, 1)))
        return :unmet(tree.rivals.map(rival => Solution { values: rival.values }))
      }
      :unfinished => {}
    }
  }
}
