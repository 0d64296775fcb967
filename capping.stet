// Looks for another choice when the one that's made without the caps would exceed them.

import ./branching { Tree }
import ./budget { Budget }
import ./bundle { Bundle }
import ./picking { Needed, Progress }
import ./puzzle { Puzzle, Solution }
import ./search/effort { Effort }
import ./search/workload
import ./swapping { Walk }

// This many steps are enough to find the cheapest choice from a small pool.
const least_bargaining_steps = 100_000

// `met` has bundles that keep the caps and leave no rival, along with the required ones. `unmet`
// has rivals, of which every allowed choice lets one through.
pub type Verdict = met(List<Needed>) | unmet(List<Solution>)

pub fn meet_caps(
  given: Puzzle,
  bundles: [Bundle],
  required: [Size],
  take uncapped: List<Needed>,
  edit effort: Effort,
) -> Verdict {
  if given.caps.is_empty() { return :met(uncapped) }
  budgets = budget.budgets_for(given, bundles, edit effort)
  start = required + uncapped.map(entry => entry.bundle)
  if budget.are_kept(budgets, bundles.size, start, edit effort) { return :met(uncapped) }
  if not budget.are_kept(budgets, bundles.size, required, edit effort) { return :unmet([]) }

  // Looking for a cheaper choice may take as long as the uncapped one did.
  bargaining_steps = max(effort.steps, least_bargaining_steps)
  var race = Race {
    tree: Tree.new(bundles.size, required),
    walk: Walk.new(bundles, required, start),
    lead: 0,
  }

  found = race.first_choice(given, bundles, budgets, edit effort) else {
    effort.handle(race.tree.rivals.sum(rival => workload.to_hand_out(rival.values, 1)))
    return :unmet(race.tree.rivals.map(rival => Solution { values: rival.values }))
  }

  taken = race.cheapen(found, bargaining_steps, given, bundles, budgets, edit effort)
  picked = taken.filter(position => not bundles[position].has_required_clue(given.pool))
  :met(picking.prune(given, bundles, required, picked, edit effort))
}

// Two searches that share the steps evenly, since there's no telling which will settle the caps.
// `lead` is how many more the walk has had.
type Race { tree: Tree, walk: Walk, lead: Int }

// Returns a choice that keeps the budgets and leaves no rival, or none if there's no such choice.
fn Race.first_choice(
  edit self,
  given: Puzzle,
  bundles: [Bundle],
  budgets: [Budget],
  edit effort: Effort,
) -> List<Size>? {
  loop {
    match @advance(given, bundles, budgets, edit effort) {
      :enough(taken) => return taken
      :exhausted => return none
      :unfinished => {}
    }
  }
}

// Goes on for about this many steps with a cap on cost that's just below the best choice's, since
// the first choice that's found may have paid far more than it had to.
fn Race.cheapen(
  edit self,
  take best: List<Size>,
  steps: Size,
  given: Puzzle,
  bundles: [Bundle],
  budgets: [Budget],
  edit effort: Effort,
) -> List<Size> {
  deadline = effort.steps + steps
  var tighter = budgets + [budget.cheaper_than(best, bundles)]
  while effort.steps < deadline {
    match @advance(given, bundles, tighter, edit effort) {
      :enough(taken) => {
        best = taken
        tighter[budgets.size] = budget.cheaper_than(best, bundles)
      }
      :exhausted => break
      :unfinished => {}
    }
  }

  best
}

fn Race.advance(
  edit self,
  given: Puzzle,
  bundles: [Bundle],
  budgets: [Budget],
  edit effort: Effort,
) -> Progress {
  start = effort.steps
  if @lead > 0 {
    progress = @tree.advance(given, bundles, budgets, edit effort)
    @lead -= effort.steps - start
    return progress
  }

  progress = @walk.advance(given, bundles, budgets, edit effort)
  @lead += effort.steps - start
  progress
}
