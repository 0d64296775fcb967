// Looks for another choice when the one that's made without the caps would exceed them.

import ./branching { Tree }
import ./budget { Budget }
import ./bundle { Bundle }
import ./picking { Needed, Progress }
import ./puzzle { Puzzle, Solution }
import ./search/effort { Effort }
import ./search/workload
import ./swapping { Walk }

// `met` has bundles that keep the caps and leave no rival, along with the required ones. `unmet`
// has rivals, of which every allowed choice lets one through.
pub type Verdict = met(List<Needed>) | unmet(List<Solution>)

pub fn meet_caps(
  given: Puzzle,
  bundles: [Bundle],
  required: [Size],
  take uncapped: List<Needed>,
  edit effort: Effort,
) -> Verdict {
  if given.caps.is_empty() { return :met(uncapped) }
  budgets = budget.budgets_for(given, bundles, edit effort)
  start = required + uncapped.map(entry => entry.bundle)
  if budget.are_kept(budgets, bundles.size, start, edit effort) { return :met(uncapped) }
  if not budget.are_kept(budgets, bundles.size, required, edit effort) { return :unmet([]) }

  var race = Race {
    tree: Tree.new(bundles.size, required),
    walk: Walk.new(bundles, start),
    lead: 0,
  }

  loop {
    match race.advance(given, bundles, budgets, edit effort) {
      :enough(taken) => {
        picked = taken.filter(position => not bundles[position].has_required_clue(given.pool))
        return :met(picking.prune(given, bundles, required, picked, edit effort))
      }
      :exhausted => {
        effort.handle(race.tree.rivals.sum(rival => workload.to_hand_out(rival.values, 1)))
        return :unmet(race.tree.rivals.map(rival => Solution { values: rival.values }))
      }
      :unfinished => {}
    }
  }
}

// Two searches that share the steps evenly, since there's no telling which will settle the caps.
// `lead` is how many more the walk has had.
type Race { tree: Tree, walk: Walk, lead: Int }

fn Race.advance(
  edit self,
  given: Puzzle,
  bundles: [Bundle],
  budgets: [Budget],
  edit effort: Effort,
) -> Progress {
  start = effort.steps
  if @lead > 0 {
    progress = @tree.advance(given, bundles, budgets, edit effort)
    @lead -= effort.steps - start
    return progress
  }

  progress = @walk.advance(given, bundles, budgets, edit effort)
  @lead += effort.steps - start
  progress
}
