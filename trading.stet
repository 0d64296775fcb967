// Moves a budget to where it saves the most, since picking spends it on whatever comes first.

import ./budget { Budget }
import ./bundle { Bundle }
import ./picking
import ./progress { are_good }
import ./pruning { Needed, positions_of }
import ./puzzle { Puzzle }
import ./rival_search
import ./search/effort { Effort }
import ./search/workload

// A picked bundle, and all those that rule out the rival that it's needed for.
data Job { holder: Size, candidates: List<Size> }

// Giving up one bundle to make room for another.
data Trade { sold: Size, bought: Size }

// The picks, and what they could be traded for. The first three fields change together, in
// `accept`.
type Market {
  picked: List<Size>,
  jobs: List<Job>,          // Those of the first picks that no trade has replaced.
  savings: List<Int>,       // For each bundle, as `savings_from` those jobs.
  crowded_out: List<Size>,  // Those that picking left no room for, and that are still worth trying.
}

// Takes bundles that are within the budgets, leave no rival and include the required ones. It
// prunes them, and tries giving up each that's left for a bundle that they crowded out.
pub fn trade(
  given: Puzzle,
  bundles: [Bundle],
  budgets: [Budget],
  required: [Size],
  good: [Size],
  edit effort: Effort,
) -> List<Size> {
  spec is_good = given.has_answer_in_range() and are_good(given, bundles, budgets, required, good)

  claim if is_good and succeeds { are_good(given, bundles, budgets, required, result) }
  claim effort.max_steps == old effort.max_steps and (succeeds or effort.max_steps is not none)

  needed = pruning.prune_good(given, bundles, budgets, required, good, edit effort)
  had_room = budget.affordable(budgets, bundles.size, good, edit effort)
  var market = Market.new(needed, had_room, given, bundles, edit effort)
  for entry in needed {
    // A trade is only accepted if the picks are still good.
    invariant if is_good {
      are_good(given, bundles, budgets, required, required + market.picked)
    }

    offer = market.best_offer(entry.bundle, bundles, budgets, required, edit effort) else continue
    market.try_trade(offer, given, bundles, budgets, required, edit effort)
  }

  required + market.picked
}

fn Market.new(
  needed: [Needed],
  had_room: [Bool],
  given: Puzzle,
  bundles: [Bundle],
  edit effort: Effort,
) -> Market {
  claim if succeeds { result.picked == positions_of(needed) }
  claim effort.max_steps == old effort.max_steps and (succeeds or effort.max_steps is not none)

  var jobs = List<Job>()
  for entry in needed {
    candidates = rival_search.ruled_out_by(entry.rival, given, bundles, edit effort)
    jobs.push(Job { holder: entry.bundle, candidates })
  }

  savings = savings_from(jobs, bundles, edit effort)
  crowded_out = bundle.positions_where(had_room.map(fits => not fits))
  Market { picked: needed.map(entry => entry.bundle), jobs, savings, crowded_out }
}

// The trade for this bundle that looks to save the most, if any would save something.
fn Market.best_offer(
  self,
  sold: Size,
  bundles: [Bundle],
  budgets: [Budget],
  required: [Size],
  edit effort: Effort,
) -> Trade? {
  claim effort.max_steps == old effort.max_steps and (succeeds or effort.max_steps is not none)

  rest = @picked.filter(position => position != sold)
  has_room = budget.affordable(budgets, bundles.size, required + rest, edit effort)
  bought = try @crowded_out.filter(at => has_room[at]).max_by(at => @savings[at])
  if @savings[bought] > 0 { Trade { sold, bought } } else { none }
}

// Drops the sold bundle and those whose jobs the bought one does, and picks to fill the gaps. The
// trade stands only if that comes out cheaper.
fn Market.try_trade(
  edit self,
  offer: Trade,
  given: Puzzle,
  bundles: [Bundle],
  budgets: [Budget],
  required: [Size],
  edit effort: Effort,
) {
  claim if given.has_answer_in_range()
      and succeeds
      and are_good(given, bundles, budgets, required, required + old @picked) {
    are_good(given, bundles, budgets, required, required + @picked)
  }

  claim effort.max_steps == old effort.max_steps and (succeeds or effort.max_steps is not none)

  Trade { sold, bought } = offer

  // It gives up early on a trade that would lose half of the saving again.
  var cheaper = budget.cheaper_than(required + @picked, bundles)
  cheaper.limit -= @savings[bought] / 2

  var dropped = @replaced_by(bought, edit effort)
  dropped.add(sold)
  var traded = @picked.filter(position => not dropped.has(position)) + [bought]
  if picking.pick_within(given, bundles, budgets + [cheaper], required, edit traded, edit effort) {
    @accept(traded, dropped, bundles, edit effort)
  } else if budget.are_within(budgets, bundles.size, required + @picked + [bought], edit effort) {
    // It fits without a sale, so it would do no better after another one.
    @crowded_out.retain(position => position != bought)
  }
}

// The picks whose jobs this bundle could do.
fn Market.replaced_by(self, bought: Size, edit effort: Effort) -> Set<Size> {
  effort.handle(items_in(@jobs))
  Set.of(@jobs.filter_map(job => job.candidates.find(bought).map(_ => job.holder)))
}

fn Market.accept(
  edit self,
  take picked: List<Size>,
  dropped: Set<Size>,
  bundles: [Bundle],
  edit effort: Effort,
) {
  @picked = picked
  @jobs.retain(job => not dropped.has(job.holder))
  @savings = savings_from(@jobs, bundles, edit effort)
}

// For each bundle, how much less it costs than all those whose jobs it could do.
fn savings_from(jobs: [Job], bundles: [Bundle], edit effort: Effort) -> List<Int> {
  claim effort.max_steps == old effort.max_steps and (succeeds or effort.max_steps is not none)

  effort.handle(bundles.size + items_in(jobs))
  var savings = bundles.map(offered => -offered.cost)
  for job in jobs {
    for position in job.candidates { savings[position] += bundles[job.holder].cost }
  }

  savings
}

fn items_in(jobs: [Job]) -> Size { jobs.sum(job => workload.to_sift(job.candidates.size)) }
