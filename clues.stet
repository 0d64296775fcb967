// Chooses a small set of clues that leaves a puzzle with exactly one solution.
//
// Describe the puzzle with a Puzzle, whose rules and clues come from clues/condition, and pass it
// to `choose`.

pub module

import ./bundle { Bundle }
import ./picking { Needed }
import ./puzzle { are_tied, is_true_at, is_usable }
import ./search/effort { Effort }

pub type Puzzle = puzzle.Puzzle
pub type Unknown = puzzle.Unknown
pub type Clue = puzzle.Clue
pub type Solution = puzzle.Solution
pub type InvalidPuzzle = puzzle.InvalidPuzzle
pub type Flaw = puzzle.Flaw
pub type OutOfSteps = effort.OutOfSteps

pub data Options {
  // The same puzzle and seed always give the same outcome. Another seed may give other clues.
  seed: Int = 0,

  // The most steps that all the searches may take together. A step is about the work of
  // looking at one small rule or clue, and a large one counts as many. By default there's no limit.
  max_steps: Size? = none,
}

pub type Outcome = unique(Selection) | insufficient(Shortfall)

// Clues that leave only the intended answer, in the pool's order, and their total cost.
// `set_aside` has the positions of the pool's clues that are false of the answer or are tied to one
// that is.
pub data Selection { clues: List<ChosenClue>, cost: Int, set_aside: List<Size> }

// The rival would be a second solution without this clue and those tied to it.
pub data ChosenClue { position: Size, text: Text, rival: Solution }

// The rival fits the rules, and every clue in the pool that wasn't set aside.
pub data Shortfall { rival: Solution, set_aside: List<Size> }

// Chooses clues from the pool that leave only the intended answer, or shows that none would.
pub fn choose(given: Puzzle, options: Options = Options {}) -> Outcome
    fails InvalidPuzzle | OutOfSteps {
  claim if succeeds and result is :unique(selection) {
    has_one_answer(given, selection.clues)
      and keeps_ties(given, selection.clues)
      and has_real_rivals(given, selection.clues)
  }

  claim if succeeds and result is :insufficient(shortfall) {
    given.is_rival(shortfall.rival.values) and every position in 0..given.pool.size {
      if is_usable(given.pool, position, given.intended()) {
        is_true_at(given.pool, position, shortfall.rival.values)
      }
    }
  }

  claim if options.max_steps is none { never fails OutOfSteps }

  // All the searches share one count of steps, with the caller's seed and limit.
  claim Effort.new.calls.size <= 1
  claim before Effort.new(seed, max_steps) {
    seed == options.seed and max_steps == options.max_steps
  }

  given.validate()
  bundles = bundle.usable_bundles(given.pool, given.answer().values)
  set_aside = bundle.left_out(bundles, given.pool.size)
  var work = Effort.new(options.seed, options.max_steps)
  picked = match picking.pick(given, bundles, edit work) {
    :enough(positions) => positions
    :survivor(values) => return :insufficient(Shortfall { rival: Solution { values }, set_aside })
  }

  needed = picking.prune(given, bundles, picked, edit work)
  chosen = clues_in(needed, given, bundles)
  proof clues_do_as_bundles_do(given, bundles, needed, chosen)
  cost = chosen.sum(clue => Int(given.pool[clue.position].cost))
  :unique(Selection { clues: chosen, cost, set_aside })
}

// The members of the needed bundles, in the pool's order.
fn clues_in(needed: [Needed], given: Puzzle, bundles: [Bundle]) -> List<ChosenClue> {
  claim are_members(result, needed, bundles)

  var chosen = List<ChosenClue>()
  for entry in needed {
    members = bundles[entry.bundle].members
    chosen.append(members.map(position => ChosenClue {
      position,
      text: given.pool[position].text,
      rival: Solution { values: entry.rival },
    }))
  }

  chosen.sort_by(clue => clue.position)
  chosen
}

// The solutions of the rules and these clues are the intended answer, and nothing else. So each of
// the clues is true of it.
pub spec fn has_one_answer(given: Puzzle, chosen: [ChosenClue]) -> Bool {
  is_solution(given, chosen, given.intended()) and every values: List<Int> {
    if is_solution(given, chosen, values) { values == given.intended() }
  }
}

pub spec fn is_solution(given: Puzzle, chosen: [ChosenClue], values: [Int]) -> Bool {
  given.allows(values) and every clue in chosen { is_true_at(given.pool, clue.position, values) }
}

// Whatever is tied to a chosen clue is chosen too.
pub spec fn keeps_ties(given: Puzzle, chosen: [ChosenClue]) -> Bool {
  every clue in chosen {
    every position in 0..given.pool.size {
      if are_tied(given.pool, clue.position, position) { is_chosen(position, chosen) }
    }
  }
}

pub spec fn is_chosen(position: Int, chosen: [ChosenClue]) -> Bool {
  any clue in chosen { clue.position == position }
}

// Each clue's rival fits the rules, and all the chosen clues that aren't tied to that one.
pub spec fn has_real_rivals(given: Puzzle, chosen: [ChosenClue]) -> Bool {
  every clue in chosen {
    given.is_rival(clue.rival.values) and every other in chosen {
      are_tied(given.pool, clue.position, other.position)
        or is_true_at(given.pool, other.position, clue.rival.values)
    }
  }
}

// The clues are just the members of these bundles, each with its bundle's rival.
spec fn are_members(chosen: [ChosenClue], needed: [Needed], bundles: [Bundle]) -> Bool {
  (every clue in chosen {
    any entry in needed { comes_from(clue, entry, bundles) }
  })
    and every entry in needed {
      entry.bundle < bundles.size
        and every member in bundles[entry.bundle].members { is_chosen(member, chosen) }
    }
}

spec fn comes_from(clue: ChosenClue, entry: Needed, bundles: [Bundle]) -> Bool {
  entry.bundle < bundles.size
    and bundles[entry.bundle].has(clue.position)
    and clue.rival.values == entry.rival
}

proof fn clues_do_as_bundles_do(
  given: Puzzle,
  bundles: [Bundle],
  needed: [Needed],
  chosen: [ChosenClue],
) {
  require given.allows(given.intended()), are_members(chosen, needed, bundles)
  require every tie in bundles {
    tie.is_whole_tie(given.pool, given.pool.size) and tie.is_true(given.pool, given.intended())
  }

  require picking.leaves_no_rival(given, bundles, picking.positions_of(needed))
  require every entry in needed { entry.is_shown(given, bundles, picking.positions_of(needed)) }
  claim has_one_answer(given, chosen)
  claim keeps_ties(given, chosen)
  claim has_real_rivals(given, chosen)
}
