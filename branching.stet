// Goes through every choice that keeps the budgets, to find one that's enough or show that none is.
//
// A choice has to rule out each rival that has been found. So it takes the rival that the fewest
// bundles could still rule out, and splits on whether one of those is chosen. It only looks for a
// new rival when it has a choice that rules out all the known ones.

import ./budget { Budget }
import ./bundle { Bundle }
import ./picking
import ./puzzle { Puzzle }
import ./search/effort { Effort }

// `against` has the positions of the bundles that rule it out.
pub data Rival { values: List<Int>, against: List<Size> }

// The choices that have every bundle that's taken, and none that's barred.
data Branch { is_taken: List<Bool>, is_barred: List<Bool> }

pub type Tree { waiting: List<Branch>, pub readonly rivals: List<Rival> }

// `enough` has the positions of bundles that keep the budgets and leave no rival.
pub type Progress = enough(List<Size>) | exhausted | unfinished

pub fn Tree.new(bundle_count: Size, required: [Size]) -> Tree {
  var is_taken = List.filled(bundle_count, false)
  for position in required { is_taken[position] = true }
  Tree { waiting: [Branch { is_taken, is_barred: List.filled(bundle_count, false) }], rivals: [] }
}

// Deals with one branch.
pub fn Tree.advance(
  edit self,
  given: Puzzle,
  bundles: [Bundle],
  budgets: [Budget],
  edit effort: Effort,
) -> Progress {
  var branch = @waiting.pop() else return :exhausted
  effort.take_steps(1)
  effort.handle(4 * bundles.size + budget.items_in(budgets))
  if budgets.any(capped => capped.room(branch.is_taken) < 0) { return :unfinished }

  standing = branch.standing(@rivals, edit effort)
  if standing.min_by(options => options.size) is some(options) {
    if options.is_empty() { return :unfinished }
    position = most_promising(options, standing, bundles)
    var without = copy branch
    without.is_barred[position] = true
    branch.is_taken[position] = true
    @waiting.push(without)
    @waiting.push(branch)
    return :unfinished
  }

  taken = bundle.positions_where(branch.is_taken)
  @waiting.push(branch)
  values = picking.near_rival(given, bundles, taken, edit effort) else return :enough(taken)
  against = picking.ruled_out_by(values, given, bundles, edit effort)
  @rivals.push(Rival { values, against })
  :unfinished
}

// For each rival that no taken bundle rules out, the bundles that still could.
fn Branch.standing(self, rivals: [Rival], edit effort: Effort) -> List<List<Size>> {
  var standing = List<List<Size>>()
  effort.handle(rivals.sum(rival => 8 + rival.against.size))
  for rival in rivals {
    if rival.against.any(position => @is_taken[position]) { continue }
    standing.push(rival.against.filter(position => not @is_barred[position]))
  }

  standing
}

// Of the options, the best buy against the standing rivals.
fn most_promising(options: [Size], standing: [List<Size>], bundles: [Bundle]) -> Size {
  hits = picking.count_hits(bundles.size, standing)
  var option_hits = List.filled(bundles.size, 0)
  for position in options { option_hits[position] = hits[position] }
  picking.best_buy(bundles, option_hits)
}
