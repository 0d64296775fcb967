// Puts the searches in order: it picks bundles, prunes them and then meets the caps. It does that
// around the favorites if it can.

import ./bundle { Bundle, are_positions }
import ./capping
import ./finding { Finding, within_caps }
import ./picking
import ./pruning { Needed, are_pruned, positions_of }
import ./puzzle { Puzzle, is_marked }
import ./rival_search { fits_all }
import ./search/effort { Effort }

// Finds the bundles that are needed along with the required ones. If the caps can't be met around
// the favorites, it starts again as if there were none.
pub fn favoring(
  given: Puzzle,
  bundles: [Bundle],
  required: [Size],
  favorites: [Size],
  edit effort: Effort,
) -> Finding {
  spec is_ready = given.has_answer_in_range()
    and bundle.divide(bundles, given.pool.size)
    and are_positions(required + favorites, bundles)

  claim if is_ready and succeeds { result.is_sound(given, bundles, required) }
  claim if is_ready and succeeds and result is :unique(entries) {
    only_fill_gaps(entries, given, bundles, required + favorites)
      or leave_no_room(given, bundles, required + favorites)
  }

  claim effort.max_steps == old effort.max_steps and (succeeds or effort.max_steps is not none)

  found = around(given, bundles, required, favorites, edit effort)
  if found is not :caps_unmet(_) or favorites.is_empty() { return found }
  around(given, bundles, required, [], edit effort)
}

// Chooses as if the favorites were required, and then drops those that are spare.
fn around(
  given: Puzzle,
  bundles: [Bundle],
  required: [Size],
  favorites: [Size],
  edit effort: Effort,
) -> Finding {
  spec is_ready = given.has_answer_in_range()
    and bundle.divide(bundles, given.pool.size)
    and are_positions(required + favorites, bundles)

  claim if is_ready and succeeds and result is :unique(entries) {
    result.is_sound(given, bundles, required)
      and only_fill_gaps(entries, given, bundles, required + favorites)
  }

  claim if is_ready and succeeds and result is not :unique(_) {
    result.is_sound(given, bundles, required + favorites)
  }

  claim effort.max_steps == old effort.max_steps and (succeeds or effort.max_steps is not none)

  // In the pool's order, a seed gives the same search as if they really were required.
  pinned = (required + favorites).sorted()
  started_at = effort.steps
  var picked = List<Size>()
  survivor = picking.pick(given, bundles, [], pinned, edit picked, edit effort)
  if survivor is some(values) { return :insufficient(values) }

  uncapped = pruning.prune(given, bundles, pinned, picked, edit effort)
  uncapped_steps = effort.steps - started_at
  prove if is_ready { are_pruned(given, bundles, required + favorites, uncapped) }

  // Meeting the caps counts every favorite, so first see if it's enough to drop the spare ones.
  fitting = try_uncapped(given, bundles, required, favorites, uncapped, edit effort)
  if fitting is some(needed) { return :unique(needed) }

  found = capping.meet_caps(given, bundles, pinned, uncapped, uncapped_steps, edit effort)
  prove if is_ready { found.is_sound(given, bundles, required + favorites) } by {
    finding.order_is_ignored(found, given, bundles, pinned, required + favorites)
  }

  :unique(others) = found else return found
  :unique(with_helpful(given, bundles, required, favorites, others, edit effort))
}

// Returns the uncapped bundles with the favorites that aren't spare, if those keep the caps. If
// they don't, meeting the caps has to go just as it would for required clues, so this is tentative.
fn try_uncapped(
  given: Puzzle,
  bundles: [Bundle],
  required: [Size],
  favorites: [Size],
  uncapped: [Needed],
  edit effort: Effort,
) -> List<Needed>? {
  spec is_ready =
    given.has_answer_in_range() and are_pruned(given, bundles, required + favorites, uncapped)

  claim if is_ready and succeeds and result is some(entries) {
    are_pruned(given, bundles, required, entries)
      and within_caps(given, bundles, required + positions_of(entries))
      and only_fill_gaps(entries, given, bundles, required + favorites)
  }

  claim effort.max_steps == old effort.max_steps and (succeeds or effort.max_steps is not none)

  // There's nothing to drop, and `meet_caps` makes the same check.
  if favorites.is_empty() { return none }
  effort.tentatively((edit trial) => {
    needed = with_helpful(given, bundles, required, favorites, uncapped, edit trial)
    taken = required + needed.map(entry => entry.bundle)
    if capping.are_within_caps(given, bundles, taken, edit trial) { some(needed) } else { none }
  })
}

// Adds the favorites that aren't spare to the other bundles that were needed when they were pinned.
fn with_helpful(
  given: Puzzle,
  bundles: [Bundle],
  required: [Size],
  favorites: [Size],
  take others: List<Needed>,
  edit effort: Effort,
) -> List<Needed> {
  spec pinned = required + favorites
  spec is_ready = given.has_answer_in_range() and are_pruned(given, bundles, pinned, old others)
  spec before = pinned + positions_of(old others)
  spec was_within_caps =
    bundle.divide(bundles, given.pool.size) and within_caps(given, bundles, before)

  claim if is_ready and succeeds { are_pruned(given, bundles, required, result) }
  claim if succeeds and was_within_caps {
    within_caps(given, bundles, required + positions_of(result))
  }

  claim if succeeds {
    every entry in result { favorites.has(entry.bundle) or (old others).has(entry) }
  }

  claim effort.max_steps == old effort.max_steps and (succeeds or effort.max_steps is not none)

  // Two favorites can each make the other spare, and dropping both could let a rival in. Pruning
  // drops them one at a time.
  settled = required + others.map(entry => entry.bundle)
  helpful = pruning.prune(given, bundles, settled, favorites, edit effort)
  prove if is_ready { are_pruned(given, bundles, required, others + helpful) } by {
    both_are_pruned(given, bundles, required, pinned, others, helpful)
  }

  spec after = required + positions_of(others + helpful)
  prove if was_within_caps { within_caps(given, bundles, after) } by {
    capping.fewer_are_within_caps(given, bundles, after, before)
  }

  others + helpful
}

// Each of them that isn't pinned has a rival that fits all those that are.
pub spec fn only_fill_gaps(
  needed: [Needed],
  given: Puzzle,
  bundles: [Bundle],
  pinned: [Int],
) -> Bool {
  every entry in needed {
    pinned.has(entry.bundle) or fits_all(given, bundles, pinned, entry.rival)
  }
}

// Every choice that has these bundles and keeps the caps lets a rival through.
pub spec fn leave_no_room(given: Puzzle, bundles: [Bundle], pinned: [Int]) -> Bool {
  every is_taken: List<Bool> {
    every choice: List<Bool> {
      if bundle.stand_for(bundles, is_taken, choice)
          and given.keeps_caps(choice)
          and every position in pinned { is_marked(is_taken, position) } {
        any values: List<Int> {
          given.is_rival(values) and finding.slips_past(values, is_taken, given, bundles)
        }
      }
    }
  }
}

// The others' rivals fit all that was pinned, so they still fit what's left of it.
proof fn both_are_pruned(
  given: Puzzle,
  bundles: [Bundle],
  required: [Size],
  pinned: [Size],
  others: [Needed],
  helpful: [Needed],
) {
  require are_pruned(given, bundles, pinned, others)
  require are_pruned(given, bundles, required + positions_of(others), helpful)
  require every position in required { pinned.has(position) }
  require every entry in helpful { pinned.has(entry.bundle) }
  claim are_pruned(given, bundles, required, others + helpful)

  prove required + positions_of(others + helpful)
    == required + positions_of(others) + positions_of(helpful)
}
