// Reasons about a test that the user wrote. All that can be done with one is to call it, so nothing
// follows until at most one of its variables is open.

import ../condition { Check, Variable }
import ./deduction { Deduction, fits, openness, rule_out, survives }
import ./domain { Domain }

pub fn judge(variables: [Variable], written: Check, domains: [Domain]) -> Bool? {
  claim every values: List<Int> {
    if fits(values, domains) and result is some(verdict) {
      verdict == written.accepts(variables, values)
    }
  }

  if openness(variables, domains) != :all_fixed { return none }
  written.passes(lowest_values(variables, domains))
}

// Rules out the last open variable's values for which the test isn't as wanted. Returns false if
// none is open, and it isn't as wanted.
pub fn deduce(
  variables: [Variable],
  written: Check,
  wanted: Bool,
  domains: [Domain],
  edit found: List<Deduction>,
) -> Bool {
  claim every values: List<Int> {
    if fits(values, domains)
        and survives(values, old found)
        and wanted == written.accepts(variables, values) {
      result and survives(values, found)
    }
  }

  match openness(variables, domains) {
    :all_fixed => return written.passes(lowest_values(variables, domains)) == wanted
    :one_open(at) => {
      current = domains[variables[at].index]
      if not current.fits_window() { return true }

      var arguments = lowest_values(variables, domains)
      for value in current.low..current.high + 1 {
        arguments[at] = value
        if current.has(value) and written.passes(arguments) != wanted {
          rule_out(variables[at], value, domains, edit found)
        }
      }
    }
    :several_open => {}
  }

  true
}

fn lowest_values(variables: [Variable], domains: [Domain]) -> List<Int> {
  variables.map(variable => domains[variable.index].low)
}
