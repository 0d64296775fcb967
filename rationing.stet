// Picks under the caps as it would without them, from the bundles that there's still room for.
// capping.stet says how this fits with the other searches.

import ./branching { are_real, rules_out_all }
import ./budget { Budget, all_kept }
import ./bundle { Bundle }
import ./picking { Needed, Picks, are_good, positions_of }
import ./puzzle { Cap, Puzzle }
import ./racing { Race }
import ./search/effort { Effort }

// A cap on all the clues is tight if it's at most this much of what was chosen without the caps.
// Weak clues can't pile up under such a cap, so the race does well enough alone. The figure is a
// judgment, but another would change the clues that some seeds give.
const tight_cap_percent = 125

// Both cases have the positions of all the bundles that were taken, the required ones first. It's
// `stuck` if they exceed a budget, or leave a rival that there's no room to rule out.
type Attempt = enough(List<Size>) | stuck(List<Size>)

// A chosen bundle, and all those that rule out the rival that it's needed for.
data Job { holder: Size, candidates: List<Size> }

// Whether a cap on a kind could bring many more clues than were chosen without the caps. If not,
// picking again would take a few times as long, and gain little.
pub fn is_called_for(caps: [Cap], uncapped_clues: Int) -> Bool {
  tight_limit = uncapped_clues * tight_cap_percent / 100
  caps.any(cap => cap.on is :of_kind(_))
    and not caps.any(cap => cap.on == :all_clues and cap.limit <= tight_limit)
}

// Returns bundles that are within the budgets and leave no rival, or none if there are no such
// bundles. The race is run only if picking gets stuck, and is left ready to bargain from the
// result.
pub fn ration(
  given: Puzzle,
  bundles: [Bundle],
  budgets: [Budget],
  required: [Size],
  edit race: Race,
  edit effort: Effort,
) -> List<Size>? {
  spec is_ready = given.has_answer_in_range() and (old race).has_all(required, bundles)

  claim if is_ready and succeeds and result is some(taken) {
    race.has_all(required, bundles) and are_good(given, bundles, budgets, required, taken)
  }

  claim if is_ready and succeeds and are_real(old race.tree.rivals, given, bundles, required) {
    are_real(race.tree.rivals, given, bundles, required)
  }

  claim every choice: List<Bool> {
    if succeeds and all_kept(budgets, choice) and (old race.tree).has_ahead(choice) {
      if result is none { not rules_out_all(choice, race.tree.rivals) }
    }
  }

  claim effort.max_steps == old effort.max_steps and (succeeds or effort.max_steps is not none)

  good = match attempt(given, bundles, budgets, required, [], edit effort) {
    :enough(taken) => taken
    :stuck(taken) => {
      // With all that no budget counts, the walk only has to settle what the budgets are spent on.
      race.walk_from(taken + budget.uncharged(budgets, bundles.size))
      guide = try race.settle(given, bundles, budgets, edit effort)
      follow(given, bundles, budgets, required, guide, taken, edit effort)
    }
  }

  best = trade(given, bundles, budgets, required, good, edit effort)
  race.walk_from(best)
  best
}

// Adds to the bundles that are held, for as long as the budgets allow.
fn attempt(
  given: Puzzle,
  bundles: [Bundle],
  budgets: [Budget],
  required: [Size],
  held: [Size],
  edit effort: Effort,
) -> Attempt {
  claim if given.has_answer_in_range() and succeeds and result is :enough(taken) {
    are_good(given, bundles, budgets, required, taken)
      and required.size <= taken.size
      and taken == required + taken[required.size..]
  }

  claim effort.max_steps == old effort.max_steps and (succeeds or effort.max_steps is not none)

  Picks { picked, survivor } = picking.pick(given, bundles, budgets, required + held, edit effort)
  taken = required + held + picked
  is_good = survivor is none and budget.are_kept(budgets, bundles.size, taken, edit effort)
  if is_good { :enough(taken) } else { :stuck(taken) }
}

// Tries again after getting stuck. Wherever it ran out of room, it holds the bundles that the guide
// has there. The guide has to keep the budgets and leave no rival.
fn follow(
  given: Puzzle,
  bundles: [Bundle],
  budgets: [Budget],
  required: [Size],
  guide: [Size],
  take stuck: List<Size>,
  edit effort: Effort,
) -> List<Size> {
  claim if given.has_answer_in_range() and succeeds {
    are_good(given, bundles, budgets, required, result)
  }

  claim effort.max_steps == old effort.max_steps and (succeeds or effort.max_steps is not none)

  // The guide rules out the rival that an attempt was stuck on, so each round holds more.
  is_required = bundle.marks_at(required, bundles.size)
  var held = List<Size>(), loose = guide.filter(position => not is_required[position])
  loop {
    has_room = budget.affordable(budgets, bundles.size, stuck, edit effort)
    held.append(loose.filter(position => not has_room[position]))
    loose.retain(position => has_room[position])
    match attempt(given, bundles, budgets, required, held, edit effort) {
      :enough(taken) => return taken
      :stuck(taken) => stuck = taken
    }
  }
}

// Picking spends a budget on whatever comes first, which may not be where it saves the most. So
// this prunes the picks, and tries giving up each that's left for a bundle that they kept out.
fn trade(
  given: Puzzle,
  bundles: [Bundle],
  budgets: [Budget],
  required: [Size],
  good: [Size],
  edit effort: Effort,
) -> List<Size> {
  spec is_good = given.has_answer_in_range() and are_good(given, bundles, budgets, required, good)

  claim if is_good and succeeds { are_good(given, bundles, budgets, required, result) }
  claim effort.max_steps == old effort.max_steps and (succeeds or effort.max_steps is not none)

  needed = picking.prune_good(given, bundles, budgets, required, good, edit effort)
  var held = needed.map(entry => entry.bundle), jobs = List<Job>()
  for entry in needed {
    candidates = picking.ruled_out_by(entry.rival, given, bundles, edit effort)
    jobs.push(Job { holder: entry.bundle, candidates })
  }

  had_room = budget.affordable(budgets, bundles.size, good, edit effort)
  var kept_out = bundle.positions_where(had_room.map(fits => not fits))
  var savings = savings_from(jobs, bundles, edit effort)
  for Needed { bundle: sold, .. } in needed {
    invariant if is_good { are_good(given, bundles, budgets, required, required + held) }

    rest = held.filter(position => position != sold)
    has_room = budget.affordable(budgets, bundles.size, required + rest, edit effort)
    bought = kept_out.filter(at => has_room[at]).max_by(at => savings[at]) else continue
    if savings[bought] <= 0 { continue }

    // It gives up early on a trade that would lose half of the saving again.
    var cheaper = budget.cheaper_than(required + copy held, bundles)
    cheaper.limit -= savings[bought] / 2
    effort.handle(items_in(jobs))
    replaced = Set.of(jobs.filter_map(job => job.candidates.find(bought).map(_ => job.holder)))
    start = rest.filter(position => not replaced.has(position)) + [bought]
    match attempt(given, bundles, budgets + [cheaper], required, start, edit effort) {
      :enough(taken) => {
        held = copy taken[required.size..]
        jobs.retain(job => job.holder != sold and not replaced.has(job.holder))
        savings = savings_from(jobs, bundles, edit effort)
      }

      // If it fits without a sale, it would do no better after another one.
      :stuck(_) => {
        unsold = required + copy held + [bought]
        if budget.are_kept(budgets, bundles.size, unsold, edit effort) {
          kept_out.retain(position => position != bought)
        }
      }
    }
  }

  required + held
}

// For each bundle, how much less it costs than all those whose jobs it could do.
fn savings_from(jobs: [Job], bundles: [Bundle], edit effort: Effort) -> List<Int> {
  claim effort.max_steps == old effort.max_steps and (succeeds or effort.max_steps is not none)

  effort.handle(bundles.size + items_in(jobs))
  var savings = bundles.map(offered => -offered.cost)
  for job in jobs {
    for position in job.candidates { savings[position] += bundles[job.holder].cost }
  }

  savings
}

fn items_in(jobs: [Job]) -> Size { jobs.sum(job => 8 + job.candidates.size) }
