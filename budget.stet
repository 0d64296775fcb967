// Turns a puzzle's caps into budgets, which say what each bundle would use of each cap.

import ./bundle { Bundle, marks_of, stand_for }
import ./puzzle { Cap, Clue, Puzzle, Quantity, is_marked, share_of, total_of }
import ./search/effort { Effort }
import ./search/workload

// Choosing the bundle uses this much, for one of its clues.
pub data Charge { bundle: Size, amount: Size }

pub data Budget { limit: Int, charges: List<Charge> }

// Returns a budget for each capped quantity, apart from those that no combination could exceed.
pub fn budgets_for(given: Puzzle, bundles: [Bundle], edit effort: Effort) -> List<Budget> {
  claim if succeeds { match_caps(result, given, bundles) }
  claim effort.max_steps == old effort.max_steps and (succeeds or effort.max_steps is not none)

  var budgets = tightest(given.caps, edit effort)
  spec uncharged = budgets
  homes = bundle.homes(bundles, given.pool.size)
  for position, home in homes {
    invariant every quantity: Quantity {
      budgets.get(quantity)?.limit == uncharged.get(quantity)?.limit
    }

    invariant every is_taken: List<Bool> {
      every choice: List<Bool> {
        every quantity: Quantity {
          if stand_for(bundles, is_taken, choice) and budgets.get(quantity) is some(budget) {
            budget.spent(is_taken) == total_of(quantity, given.pool, choice, position)
          }
        }
      }
    }

    if home is some(at) {
      charge_for(given.pool[position], at, edit budgets, edit effort)
    }
  }

  all = budgets.values()
  prove match_caps(all, given, bundles)
  those_that_can_bind(all)
}

// For each quantity that's capped, a budget with the lowest of its limits, and no charges yet.
fn tightest(caps: [Cap], edit effort: Effort) -> Map<Quantity, Budget> {
  claim if succeeds { are_tightest(result, caps) }
  claim effort.max_steps == old effort.max_steps and (succeeds or effort.max_steps is not none)

  var budgets = Map<Quantity, Budget>()
  for at, cap in caps {
    invariant are_tightest(budgets, caps[..at])

    effort.handle(workload.to_look_up(if cap.on is :of_kind(name) { name.size } else { 0 }))
    edit budget = budgets.get_or_insert(cap.on, Budget { limit: cap.limit, charges: [] })
    budget.limit = min(budget.limit, cap.limit)
  }

  budgets
}

// Charges a bundle for one of its clues, in each budget that the clue counts toward.
fn charge_for(clue: Clue, home: Size, edit budgets: Map<Quantity, Budget>, edit effort: Effort) {
  claim every quantity: Quantity {
    budgets.get(quantity)?.limit == (old budgets).get(quantity)?.limit
  }

  claim every is_taken: List<Bool> {
    every quantity: Quantity {
      if succeeds
          and budgets.get(quantity) is some(after)
          and (old budgets).get(quantity) is some(before) {
        after.spent(is_taken)
          == before.spent(is_taken)
            + if is_marked(is_taken, home) { share_of(quantity, clue) } else { 0 }
      }
    }
  }

  claim effort.max_steps == old effort.max_steps and (succeeds or effort.max_steps is not none)

  shares = shares_of(clue, edit effort)
  for quantity, amount in shares {
    invariant every other: Quantity { budgets.get(other)?.limit == (old budgets).get(other)?.limit }
    invariant every is_taken: List<Bool> {
      every other: Quantity {
        if budgets.get(other) is some(after) and (old budgets).get(other) is some(before) {
          after.spent(is_taken)
            == before.spent(is_taken)
              + if is_marked(is_taken, home) and not _rest.has(other) {
                share_of(other, clue)
              } else {
                0
              }
        }
      }
    }

    if edit budgets.get(quantity) is some(budget) {
      budget.charges.push(Charge { bundle: home, amount })
    }
  }
}

fn those_that_can_bind(budgets: [Budget]) -> List<Budget> {
  claim every is_taken: List<Bool> {
    within_budgets(result, is_taken) == within_budgets(budgets, is_taken)
  }

  budgets.filter(budget => budget.charges.sum(charge => charge.amount) > budget.limit)
}

// What a clue adds to each quantity that it counts toward.
fn shares_of(clue: Clue, edit effort: Effort) -> Map<Quantity, Size> {
  claim every quantity: Quantity {
    if succeeds { (result.get(quantity) else 0) == share_of(quantity, clue) }
  }

  claim effort.max_steps == old effort.max_steps and (succeeds or effort.max_steps is not none)

  // Every clue counts toward the two quantities that have no name.
  effort.handle(2 * workload.to_look_up(0) + clue.kinds.sum(name => workload.to_look_up(name.size)))
  var shares = Map<Quantity, Size>()
  shares[:all_clues] = 1
  shares[:total_cost] = clue.cost
  for at, name in clue.kinds {
    invariant shares.get(:all_clues) == 1
      and shares.get(:total_cost) is some(cost)
      and cost == clue.cost
    invariant every other: Text {
      (shares.get(:of_kind(other)) else 0) == if clue.kinds[..at].has(other) { 1 } else { 0 }
    }

    shares[:of_kind(name)] = 1
  }

  shares
}

// A budget that only has room for what costs less than these bundles do.
pub fn cheaper_than(taken: [Size], bundles: [Bundle]) -> Budget {
  Budget {
    limit: taken.sum(position => bundles[position].cost) - 1,
    charges: List.filled_by(bundles.size, at => Charge { bundle: at, amount: bundles[at].cost }),
  }
}

// What's left of it after these bundles, which is negative if they exceed it.
pub fn Budget.room(self, is_taken: [Bool]) -> Int {
  claim result == @limit - @spent(is_taken)

  @limit - @charges.sum(charge => if is_taken[charge.bundle] { charge.amount } else { 0 })
}

// What each bundle would use of it.
pub fn Budget.amounts(self, bundle_count: Size) -> List<Size> {
  claim every is_taken: List<Bool> { weight_of(is_taken, result) == @spent(is_taken) }

  var amounts: List<Size> = List.filled(bundle_count, 0)
  for at, charge in @charges {
    invariant every is_taken: List<Bool> {
      weight_of(is_taken, amounts) == total_charged(@charges[..at], is_taken)
    }

    spec before = amounts
    amounts[charge.bundle] += charge.amount

    // An importer's claim has to prove this again, without the search that's saved in proofs/.
    prove every is_taken: List<Bool> {
      weight_of(is_taken, amounts)
        == weight_of(is_taken, before)
          + if is_marked(is_taken, charge.bundle) { Int(charge.amount) } else { 0 }
    } by {
      one_amount_changes(is_taken, before, amounts, charge.bundle)
    }
  }

  amounts
}

// Whether choosing the bundles at these positions keeps every budget.
pub fn are_within(
  budgets: [Budget],
  bundle_count: Size,
  taken: [Size],
  edit effort: Effort,
) -> Bool {
  claim if succeeds {
    result == within_budgets(budgets, marks_of(taken, bundle_count))
  }

  claim if succeeds {
    every position in taken { position < bundle_count }
  }

  claim effort.max_steps == old effort.max_steps and (succeeds or effort.max_steps is not none)

  effort.handle(bundle_count + items_in(budgets))
  is_taken = bundle.marks_at(taken, bundle_count)
  budgets.all(budget => budget.room(is_taken) >= 0)
}

// For each bundle, whether every budget has room for it as well as for those at these positions.
pub fn affordable(
  budgets: [Budget],
  bundle_count: Size,
  taken: [Size],
  edit effort: Effort,
) -> List<Bool> {
  claim if succeeds and budgets.is_empty() {
    every is_affordable in result { is_affordable }
  }

  claim effort.max_steps == old effort.max_steps and (succeeds or effort.max_steps is not none)

  is_taken = bundle.marks_at(taken, bundle_count)
  var fits = List.filled(bundle_count, true)
  for capped in budgets {
    effort.take_steps(1)
    effort.handle(workload.to_measure(bundle_count, capped.charges.size) + bundle_count)
    room = capped.room(is_taken)
    for position, amount in capped.amounts(bundle_count) {
      if amount > room { fits[position] = false }
    }
  }

  fits
}

// The positions of the bundles that use none of any budget.
pub fn uncharged(budgets: [Budget], bundle_count: Size) -> List<Size> {
  var is_free = List.filled(bundle_count, true)
  for capped in budgets {
    for charge in capped.charges { is_free[charge.bundle] = false }
  }

  bundle.positions_where(is_free)
}

pub fn items_in(budgets: [Budget]) -> Size { budgets.sum(budget => 1 + budget.charges.size) }

pub spec fn Budget.spent(self, is_taken: [Bool]) -> Int { total_charged(@charges, is_taken) }

spec fn total_charged(charges: [Charge], is_taken: [Bool]) -> Int {
  charges.sum(charge => if is_marked(is_taken, charge.bundle) { Int(charge.amount) } else { 0 })
}

// The sum of the amounts of the bundles that are taken.
pub spec fn weight_of(is_taken: [Bool], amounts: [Size]) -> Int {
  range_list(0, amounts.size).sum(at => amount_taken(is_taken, amounts, at))
}

spec fn amount_taken(is_taken: [Bool], amounts: [Size], at: Int) -> Int {
  if is_marked(is_taken, at) and 0 <= at < amounts.size { Int(amounts[at]) } else { 0 }
}

pub spec fn within_budgets(budgets: [Budget], is_taken: [Bool]) -> Bool {
  every budget in budgets { budget.spent(is_taken) <= budget.limit }
}

// Bundles keep the budgets just when their clues keep the caps.
pub spec fn match_caps(budgets: [Budget], given: Puzzle, bundles: [Bundle]) -> Bool {
  every is_taken: List<Bool> {
    every choice: List<Bool> {
      if stand_for(bundles, is_taken, choice) {
        within_budgets(budgets, is_taken) == given.keeps_caps(choice)
      }
    }
  }
}

spec fn are_tightest(budgets: Map<Quantity, Budget>, caps: [Cap]) -> Bool {
  (every cap in caps {
    budgets.get(cap.on) is some(budget) and budget.limit <= cap.limit
  })
    and every quantity: Quantity {
      if budgets.get(quantity) is some(budget) {
        budget.charges.is_empty()
          and any cap in caps { cap.on == quantity and cap.limit == budget.limit }
      }
    }
}

pub spec fn is_subset(fewer: [Bool], more: [Bool]) -> Bool {
  every at, is_taken in fewer {
    if is_taken { is_marked(more, at) }
  }
}

pub proof fn fewer_are_within(budgets: [Budget], fewer: [Bool], more: [Bool]) {
  require is_subset(fewer, more)
  claim if within_budgets(budgets, more) { within_budgets(budgets, fewer) }
}

pub spec fn rest_of(more: [Bool], fewer: [Bool]) -> [Bool] {
  range_list(0, more.size).map(at => is_marked(more, at) and not is_marked(fewer, at))
}

pub proof fn spends_on_the_rest(budget: Budget, fewer: [Bool], more: [Bool]) {
  require is_subset(fewer, more)
  claim budget.spent(more) == budget.spent(fewer) + budget.spent(rest_of(more, fewer))
}

pub proof fn one_amount_changes(is_taken: [Bool], before: [Size], after: [Size], changed: Int) {
  require 0 <= changed < before.size, after.size == before.size
  require every at, amount in before { at == changed or after[at] == amount }
  claim weight_of(is_taken, after) - weight_of(is_taken, before)
    == if is_marked(is_taken, changed) { after[changed] - before[changed] } else { 0 }

  // The two sums have the same terms, but for that one.
  sum_differs_at(
    range_list(0, before.size),
    changed,
    at => amount_taken(is_taken, after, at),
    at => amount_taken(is_taken, before, at),
  )
}
