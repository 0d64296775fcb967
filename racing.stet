// Runs branching and swapping by turns. They share the steps evenly, since there's no telling which
// will settle the caps.

import ./branching { Tree, are_real, rules_out_all }
import ./budget { Budget, within_budgets }
import ./bundle { Bundle }
import ./progress { Progress, are_good }
import ./puzzle { Puzzle }
import ./search/effort { Effort }
import ./swapping { Walk }

// `lead` is how many more steps the walk has had.
pub type Race { pub readonly tree: Tree, walk: Walk, lead: Int }

// The walk sets out from `start`, which has to include the required bundles.
pub fn Race.new(bundles: [Bundle], required: [Size], start: [Size]) -> Race {
  Race { tree: Tree.new(bundles, required), walk: Walk.new(bundles, required, start), lead: 0 }
}

// Has the walk go on from these bundles and the required ones.
pub fn Race.walk_from(edit self, taken: [Size]) { @walk.move_to(taken) }

// Returns bundles that are within the budgets and leave no rival, or none if there aren't any.
pub fn Race.settle(
  edit self,
  given: Puzzle,
  bundles: [Bundle],
  budgets: [Budget],
  edit effort: Effort,
) -> List<Size>? {
  claim every required: List<Size> {
    if (old self).has_all(required, bundles) and succeeds {
      @has_all(required, bundles)
        and if given.has_answer_in_range() and result is some(taken) {
          are_good(given, bundles, budgets, required, taken)
        }
    }
  }

  claim every required: List<Size> {
    if succeeds
        and given.has_answer_in_range()
        and (old self).has_all(required, bundles)
        and are_real(old @tree.rivals, given, bundles, required) {
      are_real(@tree.rivals, given, bundles, required)
    }
  }

  claim every combination: List<Bool> {
    if succeeds and within_budgets(budgets, combination) and (old @tree).has_ahead(combination) {
      if result is none { not rules_out_all(combination, @tree.rivals) }
    }
  }

  claim effort.max_steps == old effort.max_steps and (succeeds or effort.max_steps is not none)

  loop {
    invariant every combination: List<Bool> {
      if within_budgets(budgets, combination) and (old @tree).has_ahead(combination) {
        @tree.has_ahead(combination)
      }
    }

    match @advance(given, bundles, budgets, edit effort) {
      :good(taken) => return taken
      :exhausted => return none
      :unfinished => {}
    }
  }
}

// Goes on for about this many steps with a cap on cost that's just below the best combination's,
// since the first combination that's found may have paid far more than it had to.
pub fn Race.bargain(
  edit self,
  take best: List<Size>,
  steps: Size,
  given: Puzzle,
  bundles: [Bundle],
  budgets: [Budget],
  edit effort: Effort,
) -> List<Size> {
  claim every required: List<Size> {
    if (old self).has_all(required, bundles)
        and succeeds
        and given.has_answer_in_range()
        and are_good(given, bundles, budgets, required, old best) {
      are_good(given, bundles, budgets, required, result)
    }
  }

  claim effort.max_steps == old effort.max_steps and (succeeds or effort.max_steps is not none)

  deadline = effort.steps + steps
  var tighter = budgets + [budget.cheaper_than(best, bundles)]
  while effort.steps < deadline {
    invariant tighter.size == budgets.size + 1
      and every at, capped in budgets { tighter[at] == capped }
    invariant every required: List<Size> {
      if (old self).has_all(required, bundles)
          and given.has_answer_in_range()
          and are_good(given, bundles, budgets, required, old best) {
        @has_all(required, bundles) and are_good(given, bundles, budgets, required, best)
      }
    }

    match @advance(given, bundles, tighter, edit effort) {
      :good(taken) => {
        best = taken
        tighter[budgets.size] = budget.cheaper_than(best, bundles)
      }
      :exhausted => break
      :unfinished => {}
    }
  }

  best
}

// Gives a turn to the search that has had fewer steps.
fn Race.advance(
  edit self,
  given: Puzzle,
  bundles: [Bundle],
  budgets: [Budget],
  edit effort: Effort,
) -> Progress {
  claim every required: List<Size> {
    if (old self).has_all(required, bundles) and succeeds {
      @has_all(required, bundles)
        and if given.has_answer_in_range() and result is :good(taken) {
          are_good(given, bundles, budgets, required, taken)
        }
    }
  }

  claim every required: List<Size> {
    if given.has_answer_in_range()
        and (old self).has_all(required, bundles)
        and are_real(old @tree.rivals, given, bundles, required) {
      are_real(@tree.rivals, given, bundles, required)
    }
  }

  claim every combination: List<Bool> {
    if succeeds and within_budgets(budgets, combination) and (old @tree).has_ahead(combination) {
      @tree.has_ahead(combination)
        and if result == :exhausted { not rules_out_all(combination, @tree.rivals) }
    }
  }

  claim effort.max_steps == old effort.max_steps and (succeeds or effort.max_steps is not none)

  start = effort.steps
  if @lead > 0 {
    reached = @tree.advance(given, bundles, budgets, edit effort)
    @lead -= effort.steps - start
    return reached
  }

  reached = @walk.advance(given, bundles, budgets, edit effort)
  @lead += effort.steps - start
  reached
}

pub spec fn Race.has_all(self, required: [Int], bundles: [Bundle]) -> Bool {
  @tree.has_all(required, bundles.size) and @walk.has_all(required, bundles)
}
