// Which reasoning a search uses on each of its conditions, and how much work that is.

import ../condition { Condition, Variable }
import ../span { Span, are_in }
import ./deduction { Deduction, fits, survives }
import ./domain { Domain }
import ./effort { Effort }
import ./hub
import ./pair { Pair }
import ./reasoning

pub type Tactic =
  | plain               // The reasoning for its kind of condition.
  | as_pair(Pair)       // A table of its two variables' values, in place of the plain reasoning.
  | with_hub(Variable)  // The plain reasoning, and then more on the variable in all its parts.

// The sharpest tactic that suits a condition. `scope` has the indexes of its variables.
pub fn Tactic.of(rule: Condition, scope: [Size], ranges: [Span], edit effort: Effort) -> Tactic {
  spec is_whole_scope = every variable: Variable {
    if rule.names(variable) { scope.has(variable.index) }
  }

  claim if is_whole_scope and succeeds { result.is_faithful_to(rule, ranges) }
  claim effort.max_steps == old effort.max_steps and (succeeds or effort.max_steps is not none)

  if Pair.of(rule, scope, ranges, edit effort) is some(both) { return :as_pair(both) }
  if hub.of(rule) is some(shared) { :with_hub(shared) } else { :plain }
}

// The work of one look at a condition, given what a plain look would be.
pub fn Tactic.look_items(self, plain_items: Size) -> Size {
  match self {
    :plain => plain_items

    // The table was counted when it was made. However large the condition, a look reads at most
    // a word for each value in a window, which the step that every look takes will cover.
    :as_pair(_) => 0

    // Narrowing the hub goes through all the parts a second time.
    :with_hub(_) => 2 * plain_items
  }
}

// Adds what follows from the condition, or returns false if it's seen that it can't be met.
pub fn Tactic.deduce(
  self,
  rule: Condition,
  domains: [Domain],
  edit found: List<Deduction>,
) -> Bool {
  claim every values: List<Int> {
    if fits(values, domains)
        and survives(values, old found)
        and rule.is_true(values)
        and @allows(values) {
      result and survives(values, found)
    }
  }

  if self is :as_pair(both) { return both.deduce(domains, edit found) }
  if not reasoning.deduce(rule, true, domains, edit found) { return false }
  if self is :with_hub(shared) { hub.deduce(rule, shared, domains, edit found) }
  true
}

// It allows all that the condition does.
pub spec fn Tactic.is_faithful_to(self, rule: Condition, ranges: [Span]) -> Bool {
  every values: List<Int> {
    if are_in(values, ranges) and rule.is_true(values) { @allows(values) }
  }
}

// Only a pair has its own copy of what the condition says, which could differ from it.
spec fn Tactic.allows(self, values: [Int]) -> Bool {
  if self is :as_pair(both) { both.allows(values) } else { true }
}
