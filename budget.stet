// Turns a puzzle's caps into budgets, which say what each bundle would use of each cap.

import ./bundle { Bundle }
import ./puzzle { Clue, Puzzle, Quantity }
import ./search/effort { Effort }
import ./search/workload

// Choosing the bundle uses this much, for one of its clues.
pub data Charge { bundle: Size, amount: Size }

pub data Budget { limit: Int, charges: List<Charge> }

// Returns a budget for each capped quantity, apart from those that no choice could exceed.
pub fn budgets_for(given: Puzzle, bundles: [Bundle], edit effort: Effort) -> List<Budget> {
  var budgets = Map<Quantity, Budget>()
  for cap in given.caps {
    effort.handle(workload.to_look_up(if cap.on is :of_kind(name) { name.size } else { 0 }))
    edit budget = budgets.get_or_insert(cap.on, Budget { limit: cap.limit, charges: [] })
    budget.limit = min(budget.limit, cap.limit)
  }

  for position, home in bundle.homes(bundles, given.pool.size) {
    at = home else continue
    for quantity, amount in shares_of(given.pool[position], edit effort) {
      if edit budgets.get(quantity) is some(budget) {
        budget.charges.push(Charge { bundle: at, amount })
      }
    }
  }

  budgets.values().filter(budget => budget.charges.sum(charge => charge.amount) > budget.limit)
}

// What a clue adds to each quantity that it counts toward.
fn shares_of(clue: Clue, edit effort: Effort) -> Map<Quantity, Size> {
  effort.handle(2 * workload.to_look_up(0) + clue.kinds.sum(name => workload.to_look_up(name.size)))
  var shares = Map<Quantity, Size>()
  shares[:all_clues] = 1
  shares[:total_cost] = clue.cost
  for name in clue.kinds { shares[:of_kind(name)] = 1 }
  shares
}

// A budget that only choices that cost less than these bundles keep.
pub fn cheaper_than(chosen: [Size], bundles: [Bundle]) -> Budget {
  Budget {
    limit: chosen.sum(position => bundles[position].cost) - 1,
    charges: List.filled_by(bundles.size, at => Charge { bundle: at, amount: bundles[at].cost }),
  }
}

// What's left of it after these bundles, which is negative if they exceed it.
pub fn Budget.room(self, is_taken: [Bool]) -> Int {
  @limit - @charges.sum(charge => if is_taken[charge.bundle] { charge.amount } else { 0 })
}

// What each bundle would use of it.
pub fn Budget.amounts(self, bundle_count: Size) -> List<Int> {
  var amounts = List.filled(bundle_count, 0)
  for charge in @charges { amounts[charge.bundle] += charge.amount }
  amounts
}

// Whether choosing the bundles at these positions keeps every budget.
pub fn are_kept(
  budgets: [Budget],
  bundle_count: Size,
  chosen: [Size],
  edit effort: Effort,
) -> Bool {
  effort.handle(bundle_count + items_in(budgets))
  is_taken = bundle.marks_at(chosen, bundle_count)
  budgets.all(budget => budget.room(is_taken) >= 0)
}

pub fn items_in(budgets: [Budget]) -> Size { budgets.sum(budget => 1 + budget.charges.size) }
