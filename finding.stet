// How a search for bundles can end, and what each ending promises.

import ./bundle { Bundle, marks_of, stand_for }
import ./pruning { Needed, are_pruned, positions_of }
import ./puzzle { Puzzle, Solution, is_marked }
import ./rival_search { fits_all }

// The caller's Outcome, in terms of bundles.
pub type Finding =
  // With the required bundles, these keep the caps and leave no rival.
  | unique(List<Needed>)
  | insufficient(List<Int>)     // This rival fits every bundle.
  | caps_unmet(List<Solution>)  // Every allowed choice lets one of these rivals through.

pub spec fn Finding.is_sound(self, given: Puzzle, bundles: [Bundle], required: [Int]) -> Bool {
  match self {
    :unique(needed) => are_pruned(given, bundles, required, needed)
      and within_caps(given, bundles, required + positions_of(needed))
    :caps_unmet(rivals) => show_impasse(rivals, given, bundles, required)
      and every values: List<Int> { not survives(values, given, bundles) }
    :insufficient(values) => survives(values, given, bundles)
  }
}

pub spec fn survives(values: [Int], given: Puzzle, bundles: [Bundle]) -> Bool {
  given.is_rival(values) and every offered in bundles { offered.is_true(given.pool, values) }
}

// The clues of the bundles at these positions keep every cap.
pub spec fn within_caps(given: Puzzle, bundles: [Bundle], chosen: [Int]) -> Bool {
  every choice: List<Bool> {
    if stand_for(bundles, marks_of(chosen, bundles.size), choice) { given.keeps_caps(choice) }
  }
}

// What `:caps_unmet` promises, in terms of bundles.
pub spec fn show_impasse(
  rivals: [Solution],
  given: Puzzle,
  bundles: [Bundle],
  required: [Int],
) -> Bool {
  (every at, rival in rivals {
    given.is_rival(rival.values)
      and fits_all(given, bundles, required, rival.values)
      and every earlier in 0..at { rivals[earlier].values != rival.values }
  })
    and (rivals.is_empty() or within_caps(given, bundles, required))
    and every is_taken: List<Bool> {
      every choice: List<Bool> {
        if stand_for(bundles, is_taken, choice)
            and given.keeps_caps(choice)
            and every position in required { is_marked(is_taken, position) } {
          any rival in rivals { slips_past(rival.values, is_taken, given, bundles) }
        }
      }
    }
}

pub spec fn slips_past(values: [Int], is_taken: [Bool], given: Puzzle, bundles: [Bundle]) -> Bool {
  every at, tied in bundles {
    if is_marked(is_taken, at) { tied.is_true(given.pool, values) }
  }
}

// A finding depends on which bundles are required, and not on their order.
pub proof fn order_is_ignored(
  found: Finding,
  given: Puzzle,
  bundles: [Bundle],
  required: [Int],
  reordered: [Int],
) {
  require every position: Int { required.has(position) == reordered.has(position) }
  require found.is_sound(given, bundles, required), bundle.fit_in_a_list(bundles)
  claim found.is_sound(given, bundles, reordered)

  // The caps only see them as a combination, which has no order.
  prove marks_of(required, bundles.size) == marks_of(reordered, bundles.size)
  prove if found is :unique(needed) {
    marks_of(required + positions_of(needed), bundles.size)
      == marks_of(reordered + positions_of(needed), bundles.size)
  }
}
