// Estimates how much work each job is, so that a large condition or pool counts as many steps.
//
// The unit is an *item*: reading one number and acting on it, which takes a few nanoseconds. The
// estimates are for the worst case, and test/waits.stet checks that they aren't far too low.
// Steps also decide how long some searches go on, so a new estimate can change a seed's clues.

import ../condition { Condition, Variable }
import ../span { Span }
import ./domain { window }

// Making a short list, and freeing it.
const list_items = 8

// A call of a user's test. There's no knowing what it really takes.
const call_items = 8

// Finding whether it holds of some values, or judging it on some domains.
pub fn to_test(tested: Condition) -> Size {
  match tested {
    :within(_, _) => 2
    :sum(terms, _) => 1 + terms.size
    :count(parts, _) => list_items + parts.sum(part => to_test(part))
    :all_different(variables) => 1 + variables.size * variables.size / 2
    :one_of_rows(variables, rows) => list_items + (1 + rows.size) * (1 + variables.size)
    :satisfies(variables, _) => list_items + call_items + variables.size
  }
}

// Working out what follows from a rule or a clue, which has to be true.
pub fn to_look_at(rule: Condition, ranges: [Span]) -> Size {
  match rule {
    :sum(_, _) => to_test(rule)
    :all_different(variables) if share_a_window(variables, ranges) => variables.size
    else => to_deduce(rule, ranges)
  }
}

// Narrowing variables by what a look found, and keeping the way back. In a large puzzle, each may
// miss the cache several times.
pub fn to_apply(deduction_count: Size) -> Size { 16 * deduction_count }

// Giving a new search each variable's two bounds, its answer and an empty list of its conditions.
pub fn to_start(variable_count: Size) -> Size { 4 * variable_count }

// Copying a rule into a new search and listing its variables, given the work of a look at it.
pub fn to_set_up(look_items: Size) -> Size { 8 * list_items + 4 * look_items }

// Making one equation out of this many terms, which are multiplied, sorted and divided.
pub fn to_combine(term_count: Size) -> Size { 8 * list_items + 16 * term_count }

// Giving each of some clues its own copy of a rival. Filling new memory is slower than reading it.
pub fn to_hand_out(rival: [Int], clue_count: Size) -> Size { 2 * rival.size * clue_count }

// Copying a name of this many bytes, and finding it in a Map, which may miss the cache.
pub fn to_look_up(name_size: Size) -> Size { 8 * list_items + name_size / 4 }

// Reading through one of many lists. Even an empty one takes finding its start and its size.
pub fn to_scan(size: Size) -> Size { 2 + size }

// Reading through one of many lists, and storing what's found in a new list or a set.
pub fn to_sift(size: Size) -> Size { list_items + size }

// Listing what each bundle would use of a budget, and finding the room that's left in it. Each of
// those reads all its charges.
pub fn to_measure(bundle_count: Size, charge_count: Size) -> Size {
  bundle_count + 2 * charge_count
}

// Splitting a branch, which goes through the bundles about four times: to count their hits, to keep
// the options' counts, to find the best buy and to copy the branch.
pub fn to_split(bundle_count: Size) -> Size { 4 * bundle_count }

// Pricing the bundles on a turn of swapping. That fills five lists with an entry for each bundle,
// some by arithmetic on floats, and reads each charge up to three times. Both are rounded up.
pub fn to_price(bundle_count: Size, budget_items: Size) -> Size {
  8 * bundle_count + 4 * budget_items
}

// Weighing a rival on such a turn, which loops three times over the bundles against it: to see if
// it's standing, to count the taken ones and to share out its weight. Starting a loop counts as 4.
pub fn to_weigh(against_count: Size) -> Size { 3 * (4 + against_count) }

// Working out what follows from a part, which may have to be true or false. Each of the counts
// that it's inside judges it too, so depth multiplies the work.
//
// Nothing counts the estimate's own work, so it visits each part just once.
fn to_deduce(goal: Condition, ranges: [Span], depth: Size = 0) -> Size {
  own_items = match goal {
    :count(parts, _) =>
      return (depth + 1) * list_items + parts.sum(part => to_deduce(part, ranges, depth + 1))
    :within(_, _) => to_test(goal)
    :sum(terms, _) => to_test(goal) + terms.sum(term => values_tried(term.variable, ranges))
    :all_different(_) | :one_of_rows(_, _) => 2 * to_test(goal)
    :satisfies(variables, _) =>
      to_test(goal) * (variables.map(variable => values_tried(variable, ranges)).max() else 1)
  }

  depth * to_test(goal) + own_items
}

// Reasoning only tries a variable's values one by one when they fit in a window.
fn values_tried(variable: Variable, ranges: [Span]) -> Size {
  range = ranges[variable.index]
  min(range.high - range.low + 1, window)
}

fn share_a_window(variables: [Variable], ranges: [Span]) -> Bool {
  low = variables.map(variable => ranges[variable.index].low).min() else return true
  variables.all(variable => ranges[variable.index].high - low < window)
}
