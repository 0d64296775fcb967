// Puts the searches in order: it picks bundles, prunes them and then meets the caps. It does that
// around the favorites if it can.

import ./bundle { Bundle, are_positions, marks_of }
import ./capping
import ./finding { Finding }
import ./picking
import ./pruning { Needed, are_pruned, positions_of }
import ./puzzle { Puzzle, is_marked }
import ./rival_search { fits_all }
import ./search/effort { Effort }

// Finds the bundles that are needed along with the required ones. If the caps can't be met around
// the favorites, it starts again as if there were none.
pub fn favoring(
  given: Puzzle,
  bundles: [Bundle],
  required: [Size],
  favorites: [Size],
  edit effort: Effort,
) -> Finding {
  spec is_ready = given.has_answer_in_range()
    and bundle.divide(bundles, given.pool.size)
    and are_positions(required + favorites, bundles)

  claim if is_ready and succeeds { result.is_sound(given, bundles, required) }
  claim if is_ready and succeeds and result is :unique(entries) {
    only_fill_gaps(entries, given, bundles, required + favorites)
      or leave_no_room(given, bundles, required + favorites)
  }

  claim effort.max_steps == old effort.max_steps and (succeeds or effort.max_steps is not none)

  found = around(given, bundles, required, favorites, edit effort)
  if found is not :caps_unmet(_) or favorites.is_empty() { return found }
  around(given, bundles, required, [], edit effort)
}

// Chooses as if the favorites were required, and then drops those that are spare.
fn around(
  given: Puzzle,
  bundles: [Bundle],
  required: [Size],
  favorites: [Size],
  edit effort: Effort,
) -> Finding {
  spec is_ready = given.has_answer_in_range()
    and bundle.divide(bundles, given.pool.size)
    and are_positions(required + favorites, bundles)

  claim if is_ready and succeeds and result is :unique(entries) {
    result.is_sound(given, bundles, required)
      and only_fill_gaps(entries, given, bundles, required + favorites)
  }

  claim if is_ready and succeeds and result is not :unique(_) {
    result.is_sound(given, bundles, required + favorites)
  }

  claim effort.max_steps == old effort.max_steps and (succeeds or effort.max_steps is not none)

  // In the pool's order, a seed gives the same search as if they really were required.
  pinned = (required + favorites).sorted()
  prove marks_of(pinned, bundles.size) == marks_of(required + favorites, bundles.size)

  started_at = effort.steps
  var picked = List<Size>()
  survivor = picking.pick(given, bundles, [], pinned, edit picked, edit effort)
  if survivor is some(values) { return :insufficient(values) }

  uncapped = pruning.prune(given, bundles, pinned, picked, edit effort)
  uncapped_steps = effort.steps - started_at
  prove if is_ready { are_pruned(given, bundles, required + favorites, uncapped) }

  // Meeting the caps counts every favorite, so first see if it's enough to drop the spare ones.
  if not favorites.is_empty() {
    fitting = effort.tentatively(
      (edit trial) => with_helpful_within_caps(
        given,
        bundles,
        required,
        favorites,
        uncapped,
        edit trial,
      )
    )
    if fitting is some(needed) { return :unique(needed) }
  }

  found = capping.meet_caps(given, bundles, pinned, uncapped, uncapped_steps, edit effort)
  :unique(others) = found else return found
  prove if is_ready { are_pruned(given, bundles, required + favorites, others) }

  spec with_every_favorite = pinned + positions_of(others)
  capped = with_helpful(given, bundles, required, favorites, others, edit effort)
  prove if is_ready {
    finding.within_caps(given, bundles, required + positions_of(capped))
  } by {
    capping.fewer_are_within_caps(
      given,
      bundles,
      required + positions_of(capped),
      with_every_favorite,
    )
  }

  :unique(capped)
}

// Like `with_helpful`, but returns none if that would exceed a cap.
fn with_helpful_within_caps(
  given: Puzzle,
  bundles: [Bundle],
  required: [Size],
  favorites: [Size],
  others: [Needed],
  edit effort: Effort,
) -> List<Needed>? {
  needed = with_helpful(given, bundles, required, favorites, others, edit effort)
  chosen = required + needed.map(entry => entry.bundle)
  if capping.are_within_caps(given, bundles, chosen, edit effort) { needed } else { none }
}

// Adds the favorites that aren't spare to the other bundles that were needed when they were pinned.
fn with_helpful(
  given: Puzzle,
  bundles: [Bundle],
  required: [Size],
  favorites: [Size],
  take others: List<Needed>,
  edit effort: Effort,
) -> List<Needed> {
  spec pinned = required + favorites
  spec is_ready = given.has_answer_in_range() and are_pruned(given, bundles, pinned, old others)

  claim if is_ready and succeeds { are_pruned(given, bundles, required, result) }

  claim if succeeds {
    every entry in result { favorites.has(entry.bundle) or (old others).has(entry) }
  }

  claim effort.max_steps == old effort.max_steps and (succeeds or effort.max_steps is not none)

  // Two favorites can each make the other spare, and dropping both could let a rival in. Pruning
  // drops them one at a time.
  settled = required + others.map(entry => entry.bundle)
  helpful = pruning.prune(given, bundles, settled, favorites, edit effort)
  prove if is_ready { are_pruned(given, bundles, required, others + helpful) } by {
    both_are_pruned(given, bundles, required, pinned, others, helpful)
  }

  others + helpful
}

// Each of them that isn't pinned has a rival that fits all those that are.
pub spec fn only_fill_gaps(
  needed: [Needed],
  given: Puzzle,
  bundles: [Bundle],
  pinned: [Int],
) -> Bool {
  every entry in needed {
    pinned.has(entry.bundle) or fits_all(given, bundles, pinned, entry.rival)
  }
}

// Every choice that has these bundles and keeps the caps lets a rival through.
pub spec fn leave_no_room(given: Puzzle, bundles: [Bundle], pinned: [Int]) -> Bool {
  every is_taken: List<Bool> {
    every choice: List<Bool> {
      if bundle.stand_for(bundles, is_taken, choice)
          and given.keeps_caps(choice)
          and every position in pinned { is_marked(is_taken, position) } {
        any values: List<Int> {
          given.is_rival(values) and finding.slips_past(values, is_taken, given, bundles)
        }
      }
    }
  }
}

// The others' rivals fit all that was pinned, so they still fit what's left of it.
proof fn both_are_pruned(
  given: Puzzle,
  bundles: [Bundle],
  required: [Size],
  pinned: [Size],
  others: [Needed],
  helpful: [Needed],
) {
  require are_pruned(given, bundles, pinned, others)
  require are_pruned(given, bundles, required + positions_of(others), helpful)
  require every position in required { pinned.has(position) }
  require every entry in helpful { pinned.has(entry.bundle) }
  claim are_pruned(given, bundles, required, others + helpful)

  prove required + positions_of(others + helpful)
    == required + positions_of(others) + positions_of(helpful)
}
