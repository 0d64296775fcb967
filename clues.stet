// Chooses a small set of clues that leaves a puzzle with exactly one solution.
//
// Describe the puzzle with a Puzzle, whose rules and clues come from clues/condition, and pass it
// to `choose`.

pub module

part unbundling

import ./bundle
import ./choosing
import ./judging
import ./puzzle {
  are_tied, cost_at, is_compulsory, is_marked, is_required_at, is_true_at, is_usable,
}
import ./search/effort { Effort }

pub type Limit = puzzle.Limit

pub type Puzzle = puzzle.Puzzle
pub type Unknown = puzzle.Unknown
pub type Clue = puzzle.Clue
pub type Cap = puzzle.Cap
pub type Quantity = puzzle.Quantity
pub type Solution = puzzle.Solution
pub type InvalidPuzzle = puzzle.InvalidPuzzle
pub type Flaw = puzzle.Flaw
pub type OutOfSteps = effort.OutOfSteps

pub data Options {
  // The same puzzle and seed always give the same outcome. Another seed may give other clues.
  seed: Int = 0,

  // The most steps that all the searches may take together. A step is about the work of
  // looking at one small rule or clue, and a large one counts as many. By default there's no limit.
  max_steps: Size? = none,
}

pub type Outcome = unique(Selection) | insufficient(Shortfall) | caps_unmet(Impasse)

// Clues that leave only the intended answer, in the pool's order, and their total cost.
// `set_aside` has the positions of the pool's clues that are false of the answer or are tied to one
// that is.
pub data Selection { clues: List<ChosenClue>, cost: Int, set_aside: List<Size> }

// The rival would be a second solution without this clue and those tied to it. There's none if the
// clue is spare, which it can only be if it's required or is tied to one that is.
pub data ChosenClue { position: Size, text: Text, rival: Solution? }

// Whether the other chosen clues would leave one answer without this one and its tie.
pub fn ChosenClue.is_spare(self) -> Bool {
  claim result == (@rival is none)

  @rival is none
}

// The rival fits the rules, and every clue in the pool that wasn't set aside.
pub data Shortfall { rival: Solution, set_aside: List<Size> }

// The pool is enough, but no choice that keeps the caps is. Each rival fits the rules, the required
// clues and their ties, and every allowed choice lets at least one of them through. There are none
// if the required clues and their ties alone exceed a cap.
pub data Impasse { rivals: List<Solution>, set_aside: List<Size> }

// Chooses clues from the pool that leave only the intended answer, or shows that none would. Tight
// caps can take very long to settle, and favorites make them tighter, so set `max_steps` if you
// can't wait.
pub fn choose(given: Puzzle, options: Options = Options {}) -> Outcome
    fails InvalidPuzzle | OutOfSteps {
  claim if succeeds and result is :unique(selection) {
    has_one_answer(given, selection.clues)
      and keeps_ties(given, selection.clues)
      and has_real_rivals(given, selection.clues)
      and has_required_clues(given, selection.clues)
      and has_real_spares(given, selection.clues)
  }

  claim if succeeds and result is :unique(selection) {
    given.keeps_caps(choice_of(given, selection.clues))
  }

  claim if succeeds and result is :insufficient(shortfall) {
    given.is_rival(shortfall.rival.values) and every position in 0..given.pool.size {
      if is_usable(given.pool, position, given.intended()) {
        is_true_at(given.pool, position, shortfall.rival.values)
      }
    }
  }

  claim if succeeds and result is :unique(selection) {
    is_listed_once_in_order(given, selection.clues)
      and selection.cost == selection.clues.sum(clue => cost_at(given.pool, clue.position))
      and is_set_aside(given, selection.set_aside)
  }

  claim if succeeds and result is :insufficient(shortfall) {
    is_set_aside(given, shortfall.set_aside)
  }

  // The caps are only blamed if the whole pool is enough, and no allowed choice is.
  claim if succeeds and result is :caps_unmet(impasse) {
    is_pool_enough(given)
      and defeat_every_allowed_choice(given, impasse.rivals)
      and are_fit_to_show(given, impasse.rivals)
      and is_set_aside(given, impasse.set_aside)
  }

  // Unless the caps leave no room for the favorites, no other clue does a job that they would.
  claim if succeeds and result is :unique(selection) {
    puts_favorites_first(given, selection.clues) or has_no_room_for_favorites(given)
  }

  // A puzzle is refused just when it has a mistake, and the failure names a real one.
  claim (fails InvalidPuzzle) == not given.is_valid()
  claim if fails InvalidPuzzle(mistake) { given.has_mistake(mistake) }
  claim if options.max_steps is none { never fails OutOfSteps }

  // All the searches share one count of steps, with the caller's seed and limit.
  claim Effort.new.calls.size <= 1
  claim before Effort.new(seed, max_steps) {
    seed == options.seed and max_steps == options.max_steps
  }

  given.validate()
  bundles = bundle.usable_bundles(given.pool, given.answer().values)
  set_aside = bundle.left_out(bundles, given.pool.size)
  required = bundle.required(bundles, given.pool)
  favorites = bundle.favorites(bundles, given.pool)
  var work = Effort.new(options.seed, options.max_steps)
  needed = match choosing.favoring(given, bundles, required, favorites, edit work) {
    :unique(entries) => entries
    :insufficient(values) =>
      return :insufficient(Shortfall { rival: Solution { values }, set_aside })
    :caps_unmet(rivals) => {
      proof impasse_holds_of_clues(given, bundles, required, rivals)
      return :caps_unmet(Impasse { rivals, set_aside })
    }
  }

  judged = judging.with_required(given, bundles, required, needed, edit work)
  chosen = clues_in(judged, given, bundles)
  proof clues_do_as_bundles_do(given, bundles, judged, chosen)
  proof favorites_hold_of_clues(given, bundles, required + favorites, needed, judged, chosen)
  cost = chosen.sum(clue => Int(given.pool[clue.position].cost))
  :unique(Selection { clues: chosen, cost, set_aside })
}

// The words that the claims on `choose` are stated in. Your own claims can use them too.

// The solutions of the rules and these clues are the intended answer, and nothing else. So each of
// the clues is true of it.
pub spec fn has_one_answer(given: Puzzle, chosen: [ChosenClue]) -> Bool {
  is_solution(given, chosen, given.intended()) and every values: List<Int> {
    if is_solution(given, chosen, values) { values == given.intended() }
  }
}

pub spec fn is_solution(given: Puzzle, chosen: [ChosenClue], values: [Int]) -> Bool {
  given.allows(values) and every clue in chosen { is_true_at(given.pool, clue.position, values) }
}

// Whatever is tied to a chosen clue is chosen too.
pub spec fn keeps_ties(given: Puzzle, chosen: [ChosenClue]) -> Bool {
  every clue in chosen {
    every position in 0..given.pool.size {
      if are_tied(given.pool, clue.position, position) { is_chosen(position, chosen) }
    }
  }
}

pub spec fn is_chosen(position: Int, chosen: [ChosenClue]) -> Bool {
  any clue in chosen { clue.position == position }
}

// For each clue in the pool, whether it's one of these.
pub spec fn choice_of(given: Puzzle, chosen: [ChosenClue]) -> [Bool] {
  range_list(0, given.pool.size).map(position => is_chosen(position, chosen))
}

// Each clue's rival fits the rules, and all the chosen clues that aren't tied to that one.
pub spec fn has_real_rivals(given: Puzzle, chosen: [ChosenClue]) -> Bool {
  every clue in chosen {
    if clue.rival is some(rival) { is_rival_without(given, chosen, clue.position, rival.values) }
  }
}

// A clue that has no rival is required or tied to one that is, and no rival exists for it.
pub spec fn has_real_spares(given: Puzzle, chosen: [ChosenClue]) -> Bool {
  every clue in chosen {
    if clue.rival is none {
      is_compulsory(given.pool, clue.position)
        and every values: List<Int> { not is_rival_without(given, chosen, clue.position, values) }
    }
  }
}

pub spec fn is_rival_without(
  given: Puzzle,
  chosen: [ChosenClue],
  position: Int,
  values: [Int],
) -> Bool {
  given.is_rival(values) and every other in chosen {
    are_tied(given.pool, position, other.position) or is_true_at(given.pool, other.position, values)
  }
}

pub spec fn has_required_clues(given: Puzzle, chosen: [ChosenClue]) -> Bool {
  every position in 0..given.pool.size {
    if is_required_at(given.pool, position) { is_chosen(position, chosen) }
  }
}

// Apart from required clues, favorites and their ties, each clue has a rival that fits all the
// favorites and their ties, even those that were left out as spare.
pub spec fn puts_favorites_first(given: Puzzle, chosen: [ChosenClue]) -> Bool {
  every clue in chosen {
    is_compulsory(given.pool, clue.position)
      or given.favors(clue.position)
      or clue.rival is some(rival) and every position in 0..given.pool.size {
        if given.favors(position) { is_true_at(given.pool, position, rival.values) }
      }
  }
}

// Every allowed choice that has all the favorites lets a rival through.
pub spec fn has_no_room_for_favorites(given: Puzzle) -> Bool {
  every choice: List<Bool> {
    if given.is_allowed(choice) and has_favorites(given, choice) {
      any values: List<Int> {
        given.is_rival(values) and given.lets_through(choice, values)
      }
    }
  }
}

pub spec fn has_favorites(given: Puzzle, choice: [Bool]) -> Bool {
  every position in 0..given.pool.size {
    if given.favors(position) { is_marked(choice, position) }
  }
}

// The clues are in the pool's order, with no repeats, and each has the text that it was given.
pub spec fn is_listed_once_in_order(given: Puzzle, chosen: [ChosenClue]) -> Bool {
  every at, clue in chosen {
    clue.position < given.pool.size
      and clue.text == given.pool[clue.position].text
      and every earlier in chosen[..at] { earlier.position < clue.position }
  }
}

// The positions are just those of the clues that are false of the answer or are tied to one that
// is, in order and with no repeats.
pub spec fn is_set_aside(given: Puzzle, positions: [Size]) -> Bool {
  (every at in 1..positions.size { positions[at - 1] < positions[at] }) and every position: Size {
    positions.has(position)
      == (position < given.pool.size and not is_usable(given.pool, position, given.intended()))
  }
}

// No rival fits all the clues that aren't set aside.
pub spec fn is_pool_enough(given: Puzzle) -> Bool {
  every values: List<Int> {
    if given.is_rival(values) {
      any position in 0..given.pool.size {
        is_usable(given.pool, position, given.intended())
          and not is_true_at(given.pool, position, values)
      }
    }
  }
}

pub spec fn defeat_every_allowed_choice(given: Puzzle, rivals: [Solution]) -> Bool {
  every choice: List<Bool> {
    if given.is_allowed(choice) {
      any rival in rivals { given.lets_through(choice, rival.values) }
    }
  }
}

// They're real rivals that all differ, and fit the required clues and their ties. There are none if
// those alone exceed a cap.
pub spec fn are_fit_to_show(given: Puzzle, rivals: [Solution]) -> Bool {
  (rivals.is_empty() or given.keeps_caps(given.least_choice())) and every at, rival in rivals {
    given.is_rival(rival.values)
      and given.lets_through(given.least_choice(), rival.values)
      and every earlier in 0..at { rivals[earlier].values != rival.values }
  }
}
