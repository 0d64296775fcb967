// Reasons about a test that the user wrote. All that can be done with one is to call it, so nothing
// follows until at most one of its variables is open.

import ../condition { Variable }
import ./deduction { Deduction, openness, rule_out }
import ./domain { Domain }

pub fn judge(variables: [Variable], passes: fn([Int]) -> Bool, domains: [Domain]) -> Bool? {
  if openness(variables, domains) != :all_fixed { return none }
  passes(lowest_values(variables, domains))
}

// Rules out the last open variable's values for which the test isn't as wanted. Returns false if
// none is open, and it isn't as wanted.
pub fn deduce(
  variables: [Variable],
  passes: fn([Int]) -> Bool,
  wanted: Bool,
  domains: [Domain],
  edit found: List<Deduction>,
) -> Bool {
  match openness(variables, domains) {
    :all_fixed => return passes(lowest_values(variables, domains)) == wanted
    :one_open(at) => {
      current = domains[variables[at].index]
      if not current.fits_window() { return true }

      var arguments = lowest_values(variables, domains)
      for value in current.low..current.high + 1 {
        arguments[at] = value
        if current.has(value) and passes(arguments) != wanted {
          rule_out(variables[at], value, domains, edit found)
        }
      }
    }
    :several_open => {}
  }

  true
}

fn lowest_values(variables: [Variable], domains: [Domain]) -> List<Int> {
  variables.map(variable => domains[variable.index].low)
}
