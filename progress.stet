// What the searches under caps look for, and how one stands after a turn.

import ./budget { Budget, within_budgets }
import ./bundle { Bundle, marks_of }
import ./puzzle { Puzzle }
import ./rival_search { leaves_no_rival }

pub type Progress =
  | good(List<Size>)  // The bundles at these positions `are_good`. Some of them may be spare.
  | exhausted         // There are no good ones left to find.
  | unfinished

// They include the required bundles, are within the budgets and leave no rival.
pub spec fn are_good(
  given: Puzzle,
  bundles: [Bundle],
  budgets: [Budget],
  required: [Int],
  taken: [Int],
) -> Bool {
  (every position in required { taken.has(position) })
    and within_budgets(budgets, marks_of(taken, bundles.size))
    and leaves_no_rival(given, bundles, taken)
}
