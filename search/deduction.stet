// One thing that reasoning has found out.

import ../condition { Variable }
import ../span
import ./domain { Domain }

// The variable's value has to be one of those allowed.
pub data Deduction { variable: Variable, allowed: Domain }

pub fn rule_out(variable: Variable, value: Int, domains: [Domain], edit found: List<Deduction>) {
  current = domains[variable.index]
  if current.has(value) {
    found.push(Deduction { variable, allowed: current.outside(span.exactly(value)) })
  }
}
