// Looks for another choice when the one that's made without the caps would exceed them.

import ./branching { Rival, Tree, are_real, rules_out_all }
import ./budget { Budget, all_kept }
import ./bundle { Bundle, marks_of, stand_for }
import ./picking { Needed, Progress, are_good, positions_of }
import ./puzzle { Puzzle, Solution, is_marked }
import ./rationing
import ./search/effort { Effort }
import ./search/workload
import ./swapping { Walk }

// This many steps are enough to find the cheapest choice from a small pool.
const least_bargaining_steps = 100_000

// `met` has bundles that keep the caps and leave no rival, along with the required ones. `unmet`
// has rivals, of which every allowed choice lets one through.
pub type Verdict = met(List<Needed>) | unmet(List<Solution>)

// `uncapped_steps` is how many it took to pick and prune the uncapped bundles.
pub fn meet_caps(
  given: Puzzle,
  bundles: [Bundle],
  required: [Size],
  take uncapped: List<Needed>,
  uncapped_steps: Size,
  edit effort: Effort,
) -> Verdict {
  spec is_ready =
    given.has_answer_in_range() and picking.are_pruned(given, bundles, required, old uncapped)

  claim if is_ready and succeeds and result is :met(needed) {
    picking.are_pruned(given, bundles, required, needed)
      and keep_caps(given, bundles, required + positions_of(needed))
  }

  claim if is_ready and succeeds and result is :unmet(rivals) {
    show_impasse(rivals, given, bundles, required)
  }

  claim effort.max_steps == old effort.max_steps and (succeeds or effort.max_steps is not none)

  if given.caps.is_empty() { return :met(uncapped) }
  started_at = effort.steps
  budgets = budget.budgets_for(given, bundles, edit effort)
  start = required + uncapped.map(entry => entry.bundle)
  if budget.are_kept(budgets, bundles.size, start, edit effort) { return :met(uncapped) }
  if not budget.are_kept(budgets, bundles.size, required, edit effort) {
    prove every is_taken: List<Bool> {
      if every position in required { is_marked(is_taken, position) } {
        not all_kept(budgets, is_taken)
      }
    } by {
      budget.fewer_are_kept(budgets, marks_of(required, bundles.size), is_taken)
    }

    return :unmet([])
  }

  // Looking for a cheaper choice may take as long as making and checking the uncapped one did.
  bargaining_steps = max(uncapped_steps + effort.steps - started_at, least_bargaining_steps)
  var race = Race {
    tree: Tree.new(bundles, required),
    walk: Walk.new(bundles, required, start),
    lead: 0,
  }

  first = if rationing.is_called_for(given.caps, start.sum(at => bundles[at].members.size)) {
    race.rationed_choice(given, bundles, budgets, required, edit effort)
  } else {
    race.first_choice(given, bundles, budgets, edit effort)
  }

  found = first else {
    effort.handle(race.tree.rivals.sum(rival => workload.to_hand_out(rival.values, 1)))
    shown = race.tree.rivals.map(rival => Solution { values: rival.values })
    prove if is_ready { show_impasse(shown, given, bundles, required) } by {
      exhausted_rivals_show_impasse(race.tree.rivals, shown, given, bundles, budgets, required)
    }

    return :unmet(shown)
  }

  taken = race.cheapen(found, bargaining_steps, given, bundles, budgets, edit effort)
  :met(picking.prune_good(given, bundles, budgets, required, taken, edit effort))
}

// Whether the clues of the bundles at these positions keep every cap.
pub fn are_kept(given: Puzzle, bundles: [Bundle], chosen: [Size], edit effort: Effort) -> Bool {
  claim if succeeds and result { keep_caps(given, bundles, chosen) }
  claim effort.max_steps == old effort.max_steps and (succeeds or effort.max_steps is not none)

  if given.caps.is_empty() { return true }
  budgets = budget.budgets_for(given, bundles, edit effort)
  budget.are_kept(budgets, bundles.size, chosen, edit effort)
}

// Two searches that share the steps evenly, since there's no telling which will settle the caps.
// `lead` is how many more the walk has had.
type Race { tree: Tree, walk: Walk, lead: Int }

// Returns a choice that keeps the budgets and leaves no rival, or none if there's no such choice.
fn Race.first_choice(
  edit self,
  given: Puzzle,
  bundles: [Bundle],
  budgets: [Budget],
  edit effort: Effort,
) -> List<Size>? {
  claim every required: List<Size> {
    if (old self).has_all(required, bundles) and succeeds {
      @has_all(required, bundles)
        and if given.has_answer_in_range() and result is some(taken) {
          are_good(given, bundles, budgets, required, taken)
        }
    }
  }

  claim every required: List<Size> {
    if succeeds
        and given.has_answer_in_range()
        and (old self).has_all(required, bundles)
        and are_real(old @tree.rivals, given, bundles, required) {
      are_real(@tree.rivals, given, bundles, required)
    }
  }

  claim every choice: List<Bool> {
    if succeeds and all_kept(budgets, choice) and (old @tree).has_ahead(choice) {
      if result is none { not rules_out_all(choice, @tree.rivals) }
    }
  }

  claim effort.max_steps == old effort.max_steps and (succeeds or effort.max_steps is not none)

  loop {
    invariant every choice: List<Bool> {
      if all_kept(budgets, choice) and (old @tree).has_ahead(choice) { @tree.has_ahead(choice) }
    }

    match @advance(given, bundles, budgets, edit effort) {
      :enough(taken) => return taken
      :exhausted => return none
      :unfinished => {}
    }
  }
}

// Like `first_choice`, but it picks as it would without caps, and only races if that gets stuck.
fn Race.rationed_choice(
  edit self,
  given: Puzzle,
  bundles: [Bundle],
  budgets: [Budget],
  required: [Size],
  edit effort: Effort,
) -> List<Size>? {
  spec is_ready = given.has_answer_in_range() and (old self).has_all(required, bundles)

  claim if is_ready and succeeds and result is some(taken) {
    @has_all(required, bundles) and are_good(given, bundles, budgets, required, taken)
  }

  claim if is_ready and succeeds and are_real(old @tree.rivals, given, bundles, required) {
    are_real(@tree.rivals, given, bundles, required)
  }

  claim every choice: List<Bool> {
    if succeeds and all_kept(budgets, choice) and (old @tree).has_ahead(choice) {
      if result is none { not rules_out_all(choice, @tree.rivals) }
    }
  }

  claim effort.max_steps == old effort.max_steps and (succeeds or effort.max_steps is not none)

  good = match rationing.attempt(given, bundles, budgets, required, [], edit effort) {
    :enough(taken) => taken
    :stuck(taken) => {
      // With all that no budget counts, the walk only has to settle what the budgets are spent on.
      @walk.move_to(taken + budget.uncharged(budgets, bundles.size))
      guide = try @first_choice(given, bundles, budgets, edit effort)
      rationing.follow(given, bundles, budgets, required, guide, taken, edit effort)
    }
  }

  best = rationing.trade(given, bundles, budgets, required, good, edit effort)
  @walk.move_to(best)
  best
}

// Goes on for about this many steps with a cap on cost that's just below the best choice's, since
// the first choice that's found may have paid far more than it had to.
fn Race.cheapen(
  edit self,
  take best: List<Size>,
  steps: Size,
  given: Puzzle,
  bundles: [Bundle],
  budgets: [Budget],
  edit effort: Effort,
) -> List<Size> {
  claim every required: List<Size> {
    if (old self).has_all(required, bundles)
        and succeeds
        and given.has_answer_in_range()
        and are_good(given, bundles, budgets, required, old best) {
      are_good(given, bundles, budgets, required, result)
    }
  }

  claim effort.max_steps == old effort.max_steps and (succeeds or effort.max_steps is not none)

  deadline = effort.steps + steps
  var tighter = budgets + [budget.cheaper_than(best, bundles)]
  while effort.steps < deadline {
    invariant tighter.size == budgets.size + 1
      and every at, capped in budgets { tighter[at] == capped }
    invariant every required: List<Size> {
      if (old self).has_all(required, bundles)
          and given.has_answer_in_range()
          and are_good(given, bundles, budgets, required, old best) {
        @has_all(required, bundles) and are_good(given, bundles, budgets, required, best)
      }
    }

    match @advance(given, bundles, tighter, edit effort) {
      :enough(taken) => {
        best = taken
        tighter[budgets.size] = budget.cheaper_than(best, bundles)
      }
      :exhausted => break
      :unfinished => {}
    }
  }

  best
}

fn Race.advance(
  edit self,
  given: Puzzle,
  bundles: [Bundle],
  budgets: [Budget],
  edit effort: Effort,
) -> Progress {
  claim every required: List<Size> {
    if (old self).has_all(required, bundles) and succeeds {
      @has_all(required, bundles)
        and if given.has_answer_in_range() and result is :enough(taken) {
          are_good(given, bundles, budgets, required, taken)
        }
    }
  }

  claim every required: List<Size> {
    if given.has_answer_in_range()
        and (old self).has_all(required, bundles)
        and are_real(old @tree.rivals, given, bundles, required) {
      are_real(@tree.rivals, given, bundles, required)
    }
  }

  claim every choice: List<Bool> {
    if succeeds and all_kept(budgets, choice) and (old @tree).has_ahead(choice) {
      @tree.has_ahead(choice)
        and if result == :exhausted { not rules_out_all(choice, @tree.rivals) }
    }
  }

  claim effort.max_steps == old effort.max_steps and (succeeds or effort.max_steps is not none)

  start = effort.steps
  if @lead > 0 {
    progress = @tree.advance(given, bundles, budgets, edit effort)
    @lead -= effort.steps - start
    return progress
  }

  progress = @walk.advance(given, bundles, budgets, edit effort)
  @lead += effort.steps - start
  progress
}

spec fn Race.has_all(self, required: [Int], bundles: [Bundle]) -> Bool {
  @tree.has_all(required, bundles.size) and @walk.has_all(required, bundles)
}

// The clues of the bundles at these positions keep every cap.
pub spec fn keep_caps(given: Puzzle, bundles: [Bundle], chosen: [Int]) -> Bool {
  every choice: List<Bool> {
    if stand_for(bundles, marks_of(chosen, bundles.size), choice) { given.keeps_caps(choice) }
  }
}

// What `:unmet` promises, in terms of bundles.
pub spec fn show_impasse(
  rivals: [Solution],
  given: Puzzle,
  bundles: [Bundle],
  required: [Int],
) -> Bool {
  (every at, rival in rivals {
    given.is_rival(rival.values)
      and picking.fits_all(given, bundles, required, rival.values)
      and every earlier in 0..at { rivals[earlier].values != rival.values }
  })
    and (rivals.is_empty() or keep_caps(given, bundles, required))
    and every is_taken: List<Bool> {
      every choice: List<Bool> {
        if stand_for(bundles, is_taken, choice)
            and given.keeps_caps(choice)
            and every position in required { is_marked(is_taken, position) } {
          any rival in rivals { slips_past(rival.values, is_taken, given, bundles) }
        }
      }
    }
}

pub spec fn slips_past(values: [Int], is_taken: [Bool], given: Puzzle, bundles: [Bundle]) -> Bool {
  every at, tied in bundles {
    if is_marked(is_taken, at) { tied.is_true(given.pool, values) }
  }
}

proof fn exhausted_rivals_show_impasse(
  rivals: [Rival],
  shown: [Solution],
  given: Puzzle,
  bundles: [Bundle],
  budgets: [Budget],
  required: [Size],
) {
  require shown.size == rivals.size, every at, rival in rivals { shown[at].values == rival.values }
  require are_real(rivals, given, bundles, required)
  require budget.match_caps(budgets, given, bundles), bundles.size <= 1 << 48
  require all_kept(budgets, marks_of(required, bundles.size))
  require every is_taken: List<Bool> {
    if all_kept(budgets, is_taken)
        and every position in required { is_marked(is_taken, position) } {
      not rules_out_all(is_taken, rivals)
    }
  }

  claim show_impasse(shown, given, bundles, required)

  prove every is_taken: List<Bool> {
    every at, rival in rivals {
      branching.has_one_of(rival.against, is_taken)
        or slips_past(shown[at].values, is_taken, given, bundles)
    }
  }
}

pub proof fn fewer_keep_caps(given: Puzzle, bundles: [Bundle], fewer: [Int], more: [Int]) {
  require bundle.divide(bundles, given.pool.size), keep_caps(given, bundles, more)
  require every position in fewer { more.has(position) }
  claim keep_caps(given, bundles, fewer)

  larger = range_list(0, given.pool.size).map(position => {
    any at, tied in bundles { more.has(at) and tied.has(position) }
  })

  prove stand_for(bundles, marks_of(more, bundles.size), larger)
  prove every choice: List<Bool> {
    if stand_for(bundles, marks_of(fewer, bundles.size), choice) { given.keeps_caps(choice) }
  } by {
    fewer_clues_keep_caps(given, choice, larger)
  }
}

proof fn fewer_clues_keep_caps(given: Puzzle, fewer: [Bool], more: [Bool]) {
  require budget.is_subset(fewer, more), given.keeps_caps(more)
  claim given.keeps_caps(fewer)
}
