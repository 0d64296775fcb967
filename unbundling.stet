// Turns the chosen bundles back into clues, and shows that what's proved of bundles gives what
// `choose` promises of clues. None of it is for the package's users.

part of clues

import ./bundle { Bundle, are_positions, marks_of }
import ./finding
import ./judging { ChosenBundle, bundles_of }
import ./pruning { Needed }
import ./rival_search { fits_all_but, leaves_no_rival }

// The members of the chosen bundles, in the pool's order.
fn clues_in(judged: [ChosenBundle], given: Puzzle, bundles: [Bundle]) -> List<ChosenClue> {
  claim are_members(result, judged, bundles)
  claim is_listed_once_in_order(given, result)

  // For each clue in the pool, the entry that it's a member of.
  var owners: List<Size?> = List.filled(given.pool.size, none)
  for at, entry in judged {
    invariant every position, owner in owners {
      if owner is some(k) { k < judged.size and holds_clue(judged[k], position, bundles) }
    }

    invariant every earlier in judged[..at] {
      earlier.bundle < bundles.size and every member in bundles[earlier.bundle].members {
        member < owners.size and owners[member] is not none
      }
    }

    for member in bundles[entry.bundle].members { owners[member] = at }
  }

  var chosen = List<ChosenClue>()
  for position, owner in owners {
    invariant every clue in chosen {
      clue.position < position and any entry in judged { comes_from(clue, entry, bundles) }
    }

    invariant every earlier in 0..position {
      if owners[earlier] is not none { is_chosen(earlier, chosen) }
    }

    at = owner else continue
    rival = judged[at].rival.map(values => Solution { values })
    chosen.push(ChosenClue { position, text: given.pool[position].text, rival })
  }

  chosen
}

// The clues are just the members of these bundles, each with its bundle's rival.
spec fn are_members(chosen: [ChosenClue], judged: [ChosenBundle], bundles: [Bundle]) -> Bool {
  (every clue in chosen {
    any entry in judged { comes_from(clue, entry, bundles) }
  })
    and every entry in judged {
      entry.bundle < bundles.size
        and every member in bundles[entry.bundle].members { is_chosen(member, chosen) }
    }
}

spec fn comes_from(clue: ChosenClue, entry: ChosenBundle, bundles: [Bundle]) -> Bool {
  holds_clue(entry, clue.position, bundles) and clue.rival?.values == entry.rival
}

spec fn holds_clue(entry: ChosenBundle, position: Int, bundles: [Bundle]) -> Bool {
  entry.bundle < bundles.size and bundles[entry.bundle].has(position)
}

proof fn clues_do_as_bundles_do(
  given: Puzzle,
  bundles: [Bundle],
  judged: [ChosenBundle],
  chosen: [ChosenClue],
) {
  require given.allows(given.intended()), are_members(chosen, judged, bundles)
  require every tie in bundles {
    tie.is_whole_tie(given.pool, given.pool.size) and tie.is_true(given.pool, given.intended())
  }

  require bundle.are_disjoint(bundles)
  require leaves_no_rival(given, bundles, bundles_of(judged))
  require every entry in judged { entry.is_judged(given, bundles, bundles_of(judged)) }
  claim has_one_answer(given, chosen)
  claim keeps_ties(given, chosen)
  claim has_real_rivals(given, chosen)
  claim has_real_spares(given, chosen)
  claim bundle.stand_for(
    bundles,
    marks_of(bundles_of(judged), bundles.size),
    choice_of(given, chosen),
  )

  prove every entry in judged {
    every values: List<Int> {
      every position in 0..given.pool.size {
        if holds_clue(entry, position, bundles)
            and is_rival_without(given, chosen, position, values) {
          fits_all_but(given, bundles, bundles_of(judged), entry.bundle, values)
        }
      }
    }
  }
}

proof fn impasse_holds_of_clues(
  given: Puzzle,
  bundles: [Bundle],
  required: [Size],
  rivals: [Solution],
) {
  require every tie in bundles { tie.is_whole_tie(given.pool, given.pool.size) }
  require every position in 0..given.pool.size {
    is_usable(given.pool, position, given.intended()) == bundle.is_bundled(position, bundles)
      and if is_required_at(given.pool, position) { bundle.is_bundled(position, bundles) }
  }

  require every at: Size {
    required.has(at) == (at < bundles.size and bundles[at].is_required(given.pool))
  }

  require bundle.fit_in_a_list(bundles)
  require finding.show_impasse(rivals, given, bundles, required)
  claim defeat_every_allowed_choice(given, rivals)
  claim are_fit_to_show(given, rivals)

  // A clue is compulsory just when its bundle is required.
  bundle.required_stand_for_least_choice(given, bundles, required)
  prove every choice: List<Bool> {
    if given.is_allowed(choice) {
      any rival in rivals { given.lets_through(choice, rival.values) }
    }
  } by {
    is_taken = bundles.map(tie => any member in tie.members { is_marked(choice, member) })
    prove bundle.stand_for(bundles, is_taken, choice)
    prove every position in required { is_marked(is_taken, position) }
    prove any rival in rivals { finding.slips_past(rival.values, is_taken, given, bundles) }
  }
}

// `pinned` has the positions of the bundles that are required or are favorites.
proof fn favorites_hold_of_clues(
  given: Puzzle,
  bundles: [Bundle],
  pinned: [Int],
  needed: [Needed],
  judged: [ChosenBundle],
  chosen: [ChosenClue],
) {
  require every tie in bundles { tie.is_whole_tie(given.pool, given.pool.size) }
  require every position in 0..given.pool.size {
    is_usable(given.pool, position, given.intended()) == bundle.is_bundled(position, bundles)
  }

  require are_positions(pinned, bundles)
  require every at, tie in bundles {
    pinned.has(at) == (tie.is_required(given.pool) or tie.is_favorite(given.pool))
  }

  require every entry in judged { pinned.has(entry.bundle) or entry.is_one_of(needed) }
  require are_members(chosen, judged, bundles), bundle.fit_in_a_list(bundles)
  claim if choosing.only_fill_gaps(needed, given, bundles, pinned) {
    puts_favorites_first(given, chosen)
  }

  claim if choosing.leave_no_room(given, bundles, pinned) { has_no_room_for_favorites(given) }

  prove every at, tie in bundles {
    every member in tie.members {
      pinned.has(at) == (is_compulsory(given.pool, member) or given.favors(member))
    }
  }

  prove every choice: List<Bool> {
    if choosing.leave_no_room(given, bundles, pinned)
        and given.is_allowed(choice)
        and has_favorites(given, choice) {
      any values: List<Int> {
        given.is_rival(values) and given.lets_through(choice, values)
      }
    }
  } by {
    is_taken = bundles.map(tie => any member in tie.members { is_marked(choice, member) })
    prove bundle.stand_for(bundles, is_taken, choice)
    prove any values: List<Int> {
      given.is_rival(values) and finding.slips_past(values, is_taken, given, bundles)
    }
  }
}
