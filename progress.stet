// What the searches under caps look for, and how one stands after a turn.

import ./budget { Budget, all_kept }
import ./bundle { Bundle, marks_of }
import ./picking { leaves_no_rival }
import ./puzzle { Puzzle }

pub type Progress =
  | good(List<Size>)  // The bundles at these positions `are_good`. Some of them may be spare.
  | exhausted         // There are no good ones left to find.
  | unfinished

// The picks include the required bundles, keep the budgets and leave no rival.
pub spec fn are_good(
  given: Puzzle,
  bundles: [Bundle],
  budgets: [Budget],
  required: [Int],
  picked: [Int],
) -> Bool {
  (every position in required { picked.has(position) })
    and all_kept(budgets, marks_of(picked, bundles.size))
    and leaves_no_rival(given, bundles, picked)
}
