// Swaps bundles in and out of one combination, until it keeps the budgets and leaves no rival.
// Where there's such a combination, that's often far quicker than branching, but it can't show that
// there's none.
//
// It adds the best buy against a rival that's standing, and drops the worst while a budget is
// exceeded. Two things keep it from going round in circles: a rival counts for more the longer it
// stands, and a budget's bundles get dearer each time that it's exceeded. So it goes by cost at
// first, and more by the caps the harder they are to meet.

import ./budget { Budget }
import ./bundle { Bundle, are_positions }
import ./progress { Progress, are_good }
import ./puzzle { Puzzle, is_marked }
import ./rival_search
import ./search/effort { Effort }
import ./search/workload

// The share of the prices that passes to a budget each time that it's exceeded.
const pressure = 0.01

// The least price, so that free bundles can be compared by what they rule out.
const least_price = 0.001

// `against` has the positions of the bundles that rule the rival out.
type Threat { against: List<Size>, weight: Int }

pub type Walk {
  is_taken: List<Bool>,
  is_required: List<Bool>,
  moved_at: List<Int>,  // The turn on which each bundle was last added or dropped.
  turn: Int,            // Each turn adds one bundle, and drops any that that pushes out.
  threats: List<Threat>,
  cost_rate: F64,    // What a unit of cost adds to a price.
  rates: List<F64>,  // The same, for a unit of each budget.
}

pub fn Walk.new(bundles: [Bundle], required: [Size], start: [Size]) -> Walk {
  claim if are_positions(required, bundles) and every position in required { start.has(position) } {
    result.has_all(required, bundles)
  }

  Walk {
    is_taken: bundle.marks_at(start, bundles.size),
    is_required: bundle.marks_at(required, bundles.size),
    moved_at: List.filled(bundles.size, -1),
    turn: 0,
    threats: [],

    // A typical bundle starts at a price of about 1.
    cost_rate: F64(start.size) / F64(1 + start.sum(position => bundles[position].cost)),
    rates: [],
  }
}

// Goes on from these bundles and the required ones, with all that it has learned so far.
pub fn Walk.move_to(edit self, chosen: [Size]) {
  claim every required: List<Size> {
    every bundles: List<Bundle> {
      if (old self).has_all(required, bundles) { @has_all(required, bundles) }
    }
  }

  is_chosen = bundle.marks_at(chosen, @is_taken.size)
  @is_taken = List.filled_by(is_chosen.size, at => is_chosen[at] or @is_required[at])
}

// Drops a bundle, adds one or looks for a new rival.
pub fn Walk.advance(
  edit self,
  given: Puzzle,
  bundles: [Bundle],
  budgets: [Budget],
  edit effort: Effort,
) -> Progress {
  claim every required: List<Size> {
    if (old self).has_all(required, bundles) and succeeds {
      @has_all(required, bundles)
        and if given.has_answer_in_range() and result is :good(taken) {
          are_good(given, bundles, budgets, required, taken)
        }
    }
  }

  claim if succeeds { result != :exhausted }
  claim effort.max_steps == old effort.max_steps and (succeeds or effort.max_steps is not none)

  effort.take_steps(1)
  effort.handle(
    workload.to_price(bundles.size, budget.items_in(budgets))
      + @threats.sum(threat => workload.to_weigh(threat.against.size))
  )
  @rates.grow_to(budgets.size, 0.0)
  if budgets.find_where(capped => capped.room(@is_taken) < 0) is some(exceeded) {
    @drop_worst(exceeded, bundles, budgets)
    return :unfinished
  }

  var standing = List<Size>()
  for at, edit threat in @threats {
    if threat.against.any(position => @is_taken[position]) { continue }
    threat.weight += 1
    standing.push(at)
  }

  if effort.rng.choice(standing) is some(at) {
    @add_best(at, bundles, budgets)
    return :unfinished
  }

  taken = bundle.positions_where(@is_taken)
  rival = rival_search.near_rival(given, bundles, taken, edit effort) else return :good(taken)
  @threats.push(Threat {
    against: rival_search.ruled_out_by(rival, given, bundles, edit effort),
    weight: 0,
  })

  :unfinished
}

// Drops the worst buy that uses the exceeded budget, sparing this turn's if there's another.
fn Walk.drop_worst(edit self, exceeded: Size, bundles: [Bundle], budgets: [Budget]) {
  claim every required: List<Size> {
    if (old self).has_all(required, bundles) { @has_all(required, bundles) }
  }

  amounts = budgets[exceeded].amounts(bundles.size)
  buys = @buys(bundles, budgets)
  worst = bundle.positions_where(@is_taken)
      .filter(position => amounts[position] > 0 and not @is_required[position])
      .min_by(position => (@moved_at[position] == @turn, buys[position], @moved_at[position]))
    else return

  @is_taken[worst] = false
  @moved_at[worst] = @turn
  @cost_rate *= 1.0 - pressure
  for edit rate in @rates { rate *= 1.0 - pressure }
  @rates[exceeded] += pressure / F64(amounts[worst])
}

// Adds the best buy against a threat, passing over those just dropped if there's another.
fn Walk.add_best(edit self, threat: Size, bundles: [Bundle], budgets: [Budget]) {
  claim every required: List<Size> {
    if (old self).has_all(required, bundles) { @has_all(required, bundles) }
  }

  buys = @buys(bundles, budgets)
  best = @threats[threat].against
      .filter(position => buys[position] > 0.0)
      .max_by(position => (@moved_at[position] < @turn, buys[position], -@moved_at[position]))
    else return

  @turn += 1
  @is_taken[best] = true
  @moved_at[best] = @turn
}

// For each bundle, the weight of the threats that it rules out and no other taken one does, over
// its price. That's 0 if one of its clues alone exceeds a budget.
fn Walk.buys(self, bundles: [Bundle], budgets: [Budget]) -> List<F64> {
  var prices = bundles.map(offered => least_price + @cost_rate * F64(offered.cost))
  for at, capped in budgets {
    for charge in capped.charges {
      prices[charge.bundle] += if charge.amount > capped.limit {
        F64.infinity()
      } else {
        @rates[at] * F64(charge.amount)
      }
    }
  }

  var weights = List.filled(bundles.size, 0)
  for threat in @threats {
    guards = threat.against.count(position => @is_taken[position])
    if guards > 1 { continue }
    for position in threat.against {
      if guards == 0 or @is_taken[position] { weights[position] += threat.weight }
    }
  }

  List.filled_by(bundles.size, position => F64(weights[position]) / prices[position])
}

// It has taken the required bundles, and knows not to drop them.
pub spec fn Walk.has_all(self, required: [Int], bundles: [Bundle]) -> Bool {
  @is_taken.size == bundles.size and every position in required {
    is_marked(@is_taken, position) and is_marked(@is_required, position)
  }
}
