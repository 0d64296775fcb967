// Goes through every combination that keeps the budgets, to find one that's enough or show that
// none is.
//
// A combination has to rule out each rival that has been found. So it takes the rival that the
// fewest bundles could still rule out, and splits on whether one of those is chosen. It only looks
// for a new rival when it has a combination that rules out all the known ones.

import ./budget { Budget, is_subset, weight_of, within_budgets }
import ./bundle { Bundle, are_positions }
import ./picking
import ./progress { Progress, are_good }
import ./puzzle { Puzzle, is_marked }
import ./rival_search { fits_all, leaves_no_rival }
import ./search/effort { Effort }
import ./search/workload

// `against` has the positions of the bundles that rule it out.
pub data Rival { values: List<Int>, against: List<Size> }

// The combinations that have every bundle that's taken, and none that's barred.
data Branch { is_taken: List<Bool>, is_barred: List<Bool> }

pub type Tree { waiting: List<Branch>, pub readonly rivals: List<Rival> }

pub fn Tree.new(bundles: [Bundle], required: [Size]) -> Tree {
  claim if are_positions(required, bundles) { result.has_all(required, bundles.size) }
  claim result.rivals.is_empty()
  claim every combination: List<Bool> {
    if every position in required { is_marked(combination, position) } {
      result.has_ahead(combination)
    }
  }

  is_taken = bundle.marks_at(required, bundles.size)
  Tree { waiting: [Branch { is_taken, is_barred: List.filled(bundles.size, false) }], rivals: [] }
}

// Deals with one branch.
pub fn Tree.advance(
  edit self,
  given: Puzzle,
  bundles: [Bundle],
  budgets: [Budget],
  edit effort: Effort,
) -> Progress {
  claim every required: List<Size> {
    if (old self).has_all(required, bundles.size) and succeeds {
      @has_all(required, bundles.size)
        and if given.has_answer_in_range() and result is :good(taken) {
          are_good(given, bundles, budgets, required, taken)
        }
    }
  }

  claim every required: List<Size> {
    if given.has_answer_in_range()
        and (old self).has_all(required, bundles.size)
        and are_real(old @rivals, given, bundles, required) {
      are_real(@rivals, given, bundles, required)
    }
  }

  // No combination is passed over that keeps the budgets and might be enough.
  claim every combination: List<Bool> {
    if succeeds and within_budgets(budgets, combination) and (old self).has_ahead(combination) {
      @has_ahead(combination)
        and if result == :exhausted { not rules_out_all(combination, @rivals) }
    }
  }

  claim effort.max_steps == old effort.max_steps and (succeeds or effort.max_steps is not none)

  var branch = @waiting.pop() else return :exhausted
  standing = branch.narrow(@rivals, budgets, edit effort) else return :unfinished
  if standing.first() is some(options) {
    @split(branch, most_promising(options, standing, bundles))
    return :unfinished
  }

  taken = bundle.positions_where(branch.is_taken)
  @waiting.push(branch)
  if @find_new_rival(given, bundles, taken, edit effort) { :unfinished } else { :good(taken) }
}

// Makes two branches of one, of which the next to be dealt with takes this bundle.
fn Tree.split(edit self, take branch: Branch, position: Size) {
  claim @rivals == old @rivals
  claim every combination: List<Bool> {
    if (old self).has_waiting(combination) or (old branch).admits(combination) {
      @has_waiting(combination)
    }
  }

  claim every required: List<Size> {
    every count: Size {
      if (old self).has_all(required, count) and (old branch).has_all(required, count) {
        @has_all(required, count)
      }
    }
  }

  var without = copy branch
  without.is_barred[position] = true
  branch.is_taken[position] = true
  @waiting.push(without)
  @waiting.push(branch)
}

// Looks for a rival that fits these bundles, and adds it to those that are known.
fn Tree.find_new_rival(
  edit self,
  given: Puzzle,
  bundles: [Bundle],
  taken: [Size],
  edit effort: Effort,
) -> Bool {
  claim @waiting == old @waiting
  claim every rival in old @rivals { @rivals.has(rival) }
  claim if given.has_answer_in_range()
      and are_positions(taken, bundles)
      and succeeds
      and not result {
    leaves_no_rival(given, bundles, taken)
  }

  claim every required: List<Size> {
    if given.has_answer_in_range()
        and are_real(old @rivals, given, bundles, required)
        and (every position in required { taken.has(position) })
        and every rival in old @rivals {
          any position in rival.against { taken.has(position) }
        } {
      are_real(@rivals, given, bundles, required)
    }
  }

  claim effort.max_steps == old effort.max_steps and (succeeds or effort.max_steps is not none)

  values = rival_search.near_rival(given, bundles, taken, edit effort) else return false
  against = rival_search.ruled_out_by(values, given, bundles, edit effort)
  @rivals.push(Rival { values, against })
  true
}

// Bars the bundles that no longer fit, and returns the options against each standing rival. Returns
// none if no combination in the branch can rule them all out within the budgets.
fn Branch.narrow(
  edit self,
  rivals: [Rival],
  budgets: [Budget],
  edit effort: Effort,
) -> List<List<Size>>? {
  claim @is_taken == old @is_taken
  claim every combination: List<Bool> {
    if succeeds
        and (old self).admits(combination)
        and within_budgets(budgets, combination)
        and rules_out_all(combination, rivals) {
      result is not none and @admits(combination)
    }
  }

  claim if succeeds and result is some(standing) {
    within_budgets(budgets, @is_taken)
      and if standing.is_empty() { rules_out_all(@is_taken, rivals) }
  }

  claim effort.max_steps == old effort.max_steps and (succeeds or effort.max_steps is not none)

  effort.take_steps(1)
  effort.handle(workload.to_split(@is_taken.size))
  for capped in budgets { @bar_what_would_exceed(capped, edit effort) }
  standing = @standing(rivals, edit effort)
  if standing.any(options => options.is_empty()) { return none }
  for capped in budgets {
    if @has_to_exceed(capped, standing, edit effort) { return none }
  }

  standing
}

fn Branch.bar_what_would_exceed(edit self, capped: Budget, edit effort: Effort) {
  claim @is_taken == old @is_taken
  claim every combination: List<Bool> {
    if (old self).admits(combination) and capped.spent(combination) <= capped.limit {
      @admits(combination)
    }
  }

  claim effort.max_steps == old effort.max_steps and (succeeds or effort.max_steps is not none)

  effort.take_steps(1)
  effort.handle(workload.to_measure(@is_taken.size, capped.charges.size))
  room = capped.room(@is_taken)
  amounts = capped.amounts(@is_taken.size)
  for position, amount in amounts {
    prove every combination: List<Bool> {
      if is_subset(@is_taken, combination)
          and is_marked(combination, position)
          and not is_marked(@is_taken, position) {
        capped.spent(@is_taken) + amount <= capped.spent(combination)
      }
    } by {
      budget.spends_on_the_rest(capped, @is_taken, combination)
      prove amount <= weight_of(budget.rest_of(combination, @is_taken), amounts)
    }

    if amount > room and not @is_taken[position] { @is_barred[position] = true }
  }
}

// Whether ruling out the standing rivals is sure to take more than is left of the budget.
fn Branch.has_to_exceed(self, capped: Budget, standing: [List<Size>], edit effort: Effort) -> Bool {
  claim if succeeds and not result { capped.spent(@is_taken) <= capped.limit }
  claim every combination: List<Bool> {
    if succeeds
        and result
        and is_subset(@is_taken, combination)
        and @is_completed_by(combination, standing) {
      capped.spent(combination) > capped.limit
    }
  }

  claim effort.max_steps == old effort.max_steps and (succeeds or effort.max_steps is not none)

  effort.take_steps(1)
  effort.handle(
    workload.to_measure(@is_taken.size, capped.charges.size)
      + standing.sum(options => workload.to_scan(options.size))
  )
  amounts = capped.amounts(@is_taken.size)
  least = least_needed(standing, amounts)
  prove every combination: List<Bool> {
    if is_subset(@is_taken, combination) and @is_completed_by(combination, standing) {
      capped.spent(@is_taken) + least <= capped.spent(combination)
    }
  } by {
    budget.spends_on_the_rest(capped, @is_taken, combination)
    prove every options in standing { has_one_of(options, budget.rest_of(combination, @is_taken)) }
  }

  least > capped.room(@is_taken)
}

// A lower bound on the amounts of any bundles that include one from each list of options.
//
// Each list takes at least its smallest amount. That much is then taken off all its options, so
// that it isn't counted again if one of them is in another list too.
fn least_needed(lists: [List<Size>], amounts: [Size]) -> Size {
  claim every combination: List<Bool> {
    if every options in lists { has_one_of(options, combination) } {
      result <= weight_of(combination, amounts)
    }
  }

  var total: Size = 0, uncounted = copy amounts
  for at, options in lists {
    invariant every combination: List<Bool> {
      if every earlier in lists[..at] { has_one_of(earlier, combination) } {
        total + weight_of(combination, uncounted) <= weight_of(combination, amounts)
      }
    }

    smallest = options.min_by(position => uncounted[position]) else continue
    amount = uncounted[smallest]
    total += amount
    take_off(amount, options, edit uncounted)
  }

  total
}

fn take_off(amount: Size, options: [Size], edit amounts: List<Size>) {
  claim every combination: List<Bool> {
    if has_one_of(options, combination) {
      weight_of(combination, amounts) + amount <= weight_of(combination, old amounts)
    }
  }

  for at, position in options {
    invariant every combination: List<Bool> {
      weight_of(combination, amounts)
          + (if has_one_of(options[..at], combination) { amount } else { 0 })
        <= weight_of(combination, old amounts)
    }

    spec before = amounts
    amounts[position] -= amount

    // The weight falls by the amount for each combination that has this option, and stays for the
    // rest.
    prove every combination: List<Bool> {
      weight_of(combination, amounts)
        == weight_of(combination, before)
          - if is_marked(combination, position) { Int(amount) } else { 0 }
    } by {
      budget.one_amount_changes(combination, before, amounts, position)
    }
  }
}

// For each rival that no taken bundle rules out, the bundles that still could. Those with the
// fewest come first.
fn Branch.standing(self, rivals: [Rival], edit effort: Effort) -> List<List<Size>> {
  claim if succeeds and result.is_empty() { rules_out_all(@is_taken, rivals) }
  claim every combination: List<Bool> {
    if succeeds and @admits(combination) and rules_out_all(combination, rivals) {
      @is_completed_by(combination, result)
    }
  }

  claim effort.max_steps == old effort.max_steps and (succeeds or effort.max_steps is not none)

  var standing = List<List<Size>>()
  effort.handle(rivals.sum(rival => workload.to_sift(rival.against.size)))
  for rival in rivals {
    if rival.against.any(position => @is_taken[position]) { continue }
    standing.push(rival.against.filter(position => not @is_barred[position]))
  }

  standing.sort_by_int(options => options.size)
  standing
}

// Of the options, the best buy against the standing rivals.
fn most_promising(options: [Size], standing: [List<Size>], bundles: [Bundle]) -> Size {
  hits = picking.count_hits(bundles.size, standing)
  var option_hits = List.filled(bundles.size, 0)
  for position in options { option_hits[position] = hits[position] }
  picking.best_buy(bundles, option_hits)
}

// Each branch has taken the required bundles, out of this many.
pub spec fn Tree.has_all(self, required: [Int], count: Int) -> Bool {
  every branch in @waiting { branch.has_all(required, count) }
}

spec fn Branch.has_all(self, required: [Int], count: Int) -> Bool {
  @is_taken.size == count and every position in required { is_marked(@is_taken, position) }
}

// The search will still come to this combination, unless it lets a known rival through.
pub spec fn Tree.has_ahead(self, combination: [Bool]) -> Bool {
  @has_waiting(combination) or not rules_out_all(combination, @rivals)
}

spec fn Tree.has_waiting(self, combination: [Bool]) -> Bool {
  any branch in @waiting { branch.admits(combination) }
}

spec fn Branch.admits(self, combination: [Bool]) -> Bool {
  is_subset(@is_taken, combination) and every position, is_barred in @is_barred {
    not (is_barred and is_marked(combination, position))
  }
}

// The combination has one from each list of options, and the branch has taken none of those.
spec fn Branch.is_completed_by(self, combination: [Bool], standing: [List<Size>]) -> Bool {
  every options in standing {
    has_one_of(options, combination) and not has_one_of(options, @is_taken)
  }
}

pub spec fn rules_out_all(combination: [Bool], rivals: [Rival]) -> Bool {
  every rival in rivals { has_one_of(rival.against, combination) }
}

pub spec fn has_one_of(options: [Int], combination: [Bool]) -> Bool {
  any position in options { is_marked(combination, position) }
}

// They all differ, each fits the rules and the required bundles, and each lists just the bundles
// that rule it out.
pub spec fn are_real(rivals: [Rival], given: Puzzle, bundles: [Bundle], required: [Int]) -> Bool {
  every at, rival in rivals {
    given.is_rival(rival.values)
      and fits_all(given, bundles, required, rival.values)
      and rival_search.are_against(rival.against, rival.values, given, bundles)
      and every earlier in 0..at { rivals[earlier].values != rival.values }
  }
}
