// Goes through every choice that keeps the budgets, to find one that's enough or show that none is.
//
// A choice has to rule out each rival that has been found. So it takes the rival that the fewest
// bundles could still rule out, and splits on whether one of those is chosen. It only looks for a
// new rival when it has a choice that rules out all the known ones.

import ./budget { Budget }
import ./bundle { Bundle }
import ./picking { Progress, are_good, are_positions }
import ./puzzle { Puzzle, is_marked }
import ./search/effort { Effort }

// `against` has the positions of the bundles that rule it out.
pub data Rival { values: List<Int>, against: List<Size> }

// The choices that have every bundle that's taken, and none that's barred.
data Branch { is_taken: List<Bool>, is_barred: List<Bool> }

pub type Tree { waiting: List<Branch>, pub readonly rivals: List<Rival> }

pub fn Tree.new(bundles: [Bundle], required: [Size]) -> Tree {
  claim if are_positions(required, bundles) { result.has_all(required, bundles) }

  is_taken = bundle.marks_at(required, bundles.size)
  Tree { waiting: [Branch { is_taken, is_barred: List.filled(bundles.size, false) }], rivals: [] }
}

// Deals with one branch.
pub fn Tree.advance(
  edit self,
  given: Puzzle,
  bundles: [Bundle],
  budgets: [Budget],
  edit effort: Effort,
) -> Progress {
  claim every required: List<Size> {
    if (old self).has_all(required, bundles) and succeeds {
      @has_all(required, bundles)
        and if given.has_answer_in_range() and result is :enough(taken) {
          are_good(given, bundles, budgets, required, taken)
        }
    }
  }

  claim effort.max_steps == old effort.max_steps and (succeeds or effort.max_steps is not none)

  var branch = @waiting.pop() else return :exhausted
  effort.take_steps(1)
  effort.handle(4 * bundles.size)
  for capped in budgets { branch.bar_what_would_exceed(capped, edit effort) }
  standing = branch.standing(@rivals, edit effort)
  if standing.any(options => options.is_empty()) { return :unfinished }
  for capped in budgets {
    if branch.has_to_exceed(capped, standing, edit effort) { return :unfinished }
  }

  if standing.first() is some(options) {
    position = most_promising(options, standing, bundles)
    var without = copy branch
    without.is_barred[position] = true
    branch.is_taken[position] = true
    @waiting.push(without)
    @waiting.push(branch)
    return :unfinished
  }

  taken = bundle.positions_where(branch.is_taken)
  @waiting.push(branch)
  values = picking.near_rival(given, bundles, taken, edit effort) else return :enough(taken)
  against = picking.ruled_out_by(values, given, bundles, edit effort)
  @rivals.push(Rival { values, against })
  :unfinished
}

fn Branch.bar_what_would_exceed(edit self, capped: Budget, edit effort: Effort) {
  claim @is_taken == old @is_taken
  claim effort.max_steps == old effort.max_steps and (succeeds or effort.max_steps is not none)

  effort.take_steps(1)
  effort.handle(@is_taken.size + 2 * capped.charges.size)
  room = capped.room(@is_taken)
  for position, amount in capped.amounts(@is_taken.size) {
    if amount > room and not @is_taken[position] { @is_barred[position] = true }
  }
}

// Whether ruling out the standing rivals is sure to take more than is left of the budget.
//
// Each rival takes at least what the least of its options uses. That much is then taken off all its
// options, so that it isn't counted again if one of them rules out another rival too.
fn Branch.has_to_exceed(self, capped: Budget, standing: [List<Size>], edit effort: Effort) -> Bool {
  claim if succeeds and not result { capped.spent(@is_taken) <= capped.limit }
  claim effort.max_steps == old effort.max_steps and (succeeds or effort.max_steps is not none)

  effort.take_steps(1)
  effort.handle(
    @is_taken.size + 2 * capped.charges.size + standing.sum(options => 2 + options.size)
  )
  var room = capped.room(@is_taken), uncounted = capped.amounts(@is_taken.size)
  for options in standing {
    invariant room <= capped.limit - capped.spent(@is_taken)

    least = options.min_by(position => uncounted[position]) else continue
    amount = uncounted[least]
    room -= amount
    for position in options { uncounted[position] -= amount }
  }

  room < 0
}

// For each rival that no taken bundle rules out, the bundles that still could. Those with the
// fewest come first.
fn Branch.standing(self, rivals: [Rival], edit effort: Effort) -> List<List<Size>> {
  var standing = List<List<Size>>()
  effort.handle(rivals.sum(rival => 8 + rival.against.size))
  for rival in rivals {
    if rival.against.any(position => @is_taken[position]) { continue }
    standing.push(rival.against.filter(position => not @is_barred[position]))
  }

  standing.sort_by_int(options => options.size)
  standing
}

// Of the options, the best buy against the standing rivals.
fn most_promising(options: [Size], standing: [List<Size>], bundles: [Bundle]) -> Size {
  hits = picking.count_hits(bundles.size, standing)
  var option_hits = List.filled(bundles.size, 0)
  for position in options { option_hits[position] = hits[position] }
  picking.best_buy(bundles, option_hits)
}

// Each branch has taken the required bundles.
pub spec fn Tree.has_all(self, required: [Int], bundles: [Bundle]) -> Bool {
  every branch in @waiting {
    branch.is_taken.size == bundles.size
      and every position in required { is_marked(branch.is_taken, position) }
  }
}
