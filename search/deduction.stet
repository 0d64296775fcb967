// What the reasoning about each kind of condition has in common.

import ../condition { Variable }
import ../span
import ./domain { Domain }

// The variable's value has to be one of those allowed.
pub data Deduction { variable: Variable, allowed: Domain }

pub fn rule_out(variable: Variable, value: Int, domains: [Domain], edit found: List<Deduction>) {
  current = domains[variable.index]
  if current.has(value) {
    found.push(Deduction { variable, allowed: current.outside(span.exactly(value)) })
  }
}

// `one_open` has the position in the list of the only variable that isn't fixed.
pub type Openness = all_fixed | one_open(Size) | several_open

pub fn openness(variables: [Variable], domains: [Domain]) -> Openness {
  var found = Openness.all_fixed
  for at, variable in variables {
    if domains[variable.index].is_fixed() { continue }
    if found != :all_fixed { return :several_open }
    found = :one_open(at)
  }

  found
}
