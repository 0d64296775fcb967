// What the reasoning about each kind of condition has in common.

import ../condition { Variable, value_of }
import ../span
import ./domain { Domain }

// The variable's value has to be one of those allowed.
pub data Deduction { variable: Variable, allowed: Domain }

// Each variable's value is in its domain.
pub spec fn fits(values: [Int], domains: [Domain]) -> Bool {
  values.size == domains.size and every index, current in domains { current.allows(values[index]) }
}

// None of the deductions rules these values out.
pub spec fn survives(values: [Int], found: [Deduction]) -> Bool {
  every step in found { step.allowed.allows(value_of(step.variable, values)) }
}

pub fn rule_out(variable: Variable, value: Int, domains: [Domain], edit found: List<Deduction>) {
  claim every values: List<Int> {
    if fits(values, domains)
        and survives(values, old found)
        and value_of(variable, values) != value {
      survives(values, found)
    }
  }

  current = domains[variable.index]
  if current.has(value) {
    found.push(Deduction { variable, allowed: current.outside(span.exactly(value)) })
  }
}

// `one_open` has the position in the list of the only variable that isn't fixed.
pub type Openness = all_fixed | one_open(Size) | several_open

pub fn openness(variables: [Variable], domains: [Domain]) -> Openness {
  claim result == :several_open or every at, variable in variables {
    variable.index < domains.size
      and (result == :one_open(at) or domains[variable.index].is_fixed())
  }

  var found = Openness.all_fixed
  for at, variable in variables {
    if domains[variable.index].is_fixed() { continue }
    if found != :all_fixed { return :several_open }
    found = :one_open(at)
  }

  found
}
