// What the user gives: variables with their intended values, base rules and a pool of clues.

import ./condition { Condition, Term, Variable, all_true, are_moderate }
import ./span { Span, are_in }

// How far from 0 a variable or a sum may get. It leaves the search room to add and subtract such
// numbers in 64 bits.
pub const max_magnitude = 1_000_000_000_000_000_000

// How many counts may be nested, each inside the one before. The search takes a stack frame or two
// for each.
const max_nesting = 10_000

// A variable's declaration. `answer` is its value in the intended solution.
pub data Unknown { name: Text, range: Span, answer: Int }

// Clues that have the same `tie` are kept or dropped together. The text is for the caller's use.
pub data Clue {
  text: Text,
  condition: Condition,
  cost: u32 = 1,
  tie: Int? = none,
  is_required: Bool = false,  // It's always chosen, with its whole tie, even if it's spare.
  kinds: List<Text> = [],     // Names that a cap can refer to. One that's given twice counts once.
  is_favorite: Bool = false,  // It's chosen, with its tie, unless it's spare or caps prevent that.
}

// What a cap is on: how many chosen clues have a kind, how many there are, or what they cost.
pub type Quantity = of_kind(Text) | all_clues | total_cost

pub type Limit = Int where it >= 0

// The quantity may reach the limit, but not pass it.
pub data Cap { on: Quantity, limit: Limit }

pub data Puzzle {
  unknowns: List<Unknown> = [],
  rules: List<Condition> = [],
  pool: List<Clue> = [],
  caps: List<Cap> = [],
}

// A value for each of a puzzle's variables.
pub data Solution { values: List<Int> }

pub fn Solution.value(self, variable: Variable) -> Int {
  claim result == condition.value_of(variable, @values)

  @values[variable.index]
}

// Adds a variable that can be anything from low to high, including both.
pub fn Puzzle.add_variable(edit self, name: Str, low: Int, high: Int, answer: Int) -> Variable {
  claim result.index == (old @unknowns).size
  claim @unknowns == old @unknowns + [Unknown { name, range: Span { low, high }, answer }]
  claim identical(self, Puzzle { ..old self, unknowns: @unknowns })

  @unknowns.push(Unknown { name, range: Span { low, high }, answer })
  Variable { index: @unknowns.size - 1 }
}

pub fn Puzzle.add_rule(edit self, take rule: Condition) {
  claim identical(@rules, old @rules + [old rule])
  claim identical(self, Puzzle { ..old self, rules: @rules })

  @rules.push(rule)
}

pub fn Puzzle.add_clue(
  edit self,
  text: Str,
  take condition: Condition,
  cost: u32 = 1,
  tie: Int? = none,
  is_required: Bool = false,
  kinds: List<Text> = [],
  is_favorite: Bool = false,
) {
  claim identical(
    @pool,
    old @pool
      + [Clue { text, condition: old condition, cost, tie, is_required, kinds, is_favorite }],
  )
  claim identical(self, Puzzle { ..old self, pool: @pool })

  @pool.push(Clue { text, condition, cost, tie, is_required, kinds, is_favorite })
}

pub fn Puzzle.add_cap(edit self, on: Quantity, limit: Limit) {
  claim @caps == old @caps + [Cap { on, limit }]
  claim identical(self, Puzzle { ..old self, caps: @caps })

  @caps.push(Cap { on, limit })
}

pub fn Puzzle.answer(self) -> Solution {
  claim result.values == @intended()

  Solution { values: @unknowns.map(unknown => unknown.answer) }
}

// Says how a rival differs from the intended answer, as in "x is 3, not 4; y is 2, not 1".
pub fn Puzzle.describe(self, rival: Solution) -> Text {
  require rival.values.size == @unknowns.size

  var differences = List<Text>()
  for index, unknown in @unknowns {
    value = rival.values[index]
    if value != unknown.answer {
      differences.push("{unknown.name} is {value}, not {unknown.answer}")
    }
  }

  differences.join("; ")
}

// Each Size is a position in the puzzle's unknowns, rules or pool, counting from 0.
pub type InvalidPuzzle =
  | range_too_large(Size)
  | answer_out_of_range(Size)
  | bad_rule(Size, Flaw)
  | bad_clue(Size, Flaw)
  | answer_breaks_rule(Size)
  | false_required_clue(Size)

pub table Flaw     | description: Str {
  unknown_variable | "names a variable that the puzzle doesn't have"
  sum_too_large    | "has a sum that could go beyond 10^18"
  wrong_row_size   | "has a row without exactly one value for each of its variables"
  too_deep         | "is nested more than 10,000 deep"
}

InvalidPuzzle is Shown {
  fn text(self) -> Text {
    match self {
      :range_too_large(index) => "the range of variable {index} goes beyond 10^18"
      :answer_out_of_range(index) => "the answer for variable {index} is outside its range"
      :bad_rule(index, flaw) => "rule {index} {flaw.description}"
      :bad_clue(index, flaw) => "clue {index} {flaw.description}"
      :answer_breaks_rule(index) => "the intended answer breaks rule {index}"
      :false_required_clue(index) =>
        "clue {index} is required, but it or a clue that's tied to it is false of the answer"
    }
  }
}

// Fails with the puzzle's first mistake, if it has one.
pub fn Puzzle.validate(self) fails InvalidPuzzle {
  claim if succeeds { @has_answer_in_range() and @allows(@intended()) }
  claim succeeds == @is_valid()
  claim if fails InvalidPuzzle(mistake) { @has_mistake(mistake) }

  // Everything that walks a condition calls itself for each part, and this many levels fit on the
  // stack.
  claim if succeeds {
    (every rule in @rules { not rule.is_deeper_than(promised_nesting) })
      and every clue in @pool { not clue.condition.is_deeper_than(promised_nesting) }
  }

  // So `less` means what it says of any values in a valid puzzle's ranges.
  claim every values: List<Int> {
    if succeeds and @allows(values) { are_moderate(values) }
  }

  for index, unknown in @unknowns {
    if not unknown.range.has(unknown.answer) { fail :answer_out_of_range(index) }
    if magnitude(unknown.range) > max_magnitude { fail :range_too_large(index) }
  }

  answer = @answer()
  for index, rule in @rules {
    if find_flaw(rule, @unknowns, max_nesting) is some(flaw) { fail :bad_rule(index, flaw) }
    if not rule.holds(answer.values) { fail :answer_breaks_rule(index) }
  }

  for index, clue in @pool {
    if find_flaw(clue.condition, @unknowns, max_nesting) is some(flaw) {
      fail :bad_clue(index, flaw)
    }
  }

  if find_false_required(@pool, answer.values) is some(index) { fail :false_required_clue(index) }
}

// The first required clue that's false of the answer, or is tied to one that is.
fn find_false_required(pool: [Clue], answer: [Int]) -> Size? {
  claim if result is some(position) {
    position < pool.size and is_false_required(pool, position, answer)
  }

  claim every earlier in 0..(result else pool.size) { not is_false_required(pool, earlier, answer) }

  if not pool.any(clue => clue.is_required) { return none }
  var false_ties = Set<Int>()
  for at, clue in pool {
    invariant every tie: Int {
      false_ties.has(tie) == any earlier in 0..at {
        pool[earlier].tie == tie and not is_true_at(pool, earlier, answer)
      }
    }

    if clue.tie is some(tie) and not clue.condition.holds(answer) { false_ties.add(tie) }
  }

  for at, clue in pool {
    if not clue.is_required { continue }
    is_false = if clue.tie is some(tie) {
      false_ties.has(tie)
    } else {
      not clue.condition.holds(answer)
    }

    if is_false { return at }
  }

  none
}

// `levels` is how many more counts may be nested here.
fn find_flaw(checked: Condition, unknowns: [Unknown], levels: Int) -> Flaw? {
  claim if have_values(unknowns) {
    match result {
      some(:too_deep) => checked.is_deeper_than(levels)
      some(flaw) => has_flaw(checked, flaw, unknowns)
      none => is_well_formed(checked, unknowns) and not checked.is_deeper_than(levels)
    }
  }

  match checked {
    :within(variable, _) => if variable.index >= unknowns.size { return :unknown_variable }
    :sum(terms, _) => {
      var reach: i128 = 0
      for at, term in terms {
        invariant if have_values(unknowns) {
          reach == terms[..at].sum(earlier => reach_of(earlier, unknowns))
        }

        unknown = unknowns.get(term.variable.index) else return :unknown_variable

        // A factor counts even if its variable can only be 0, since the search may negate it.
        reach += magnitude(span.exactly(term.factor)) * max(magnitude(unknown.range), 1)
        if reach > max_magnitude { return :sum_too_large }
      }
    }
    :count(parts, _) => {
      if levels <= 0 { return :too_deep }
      for part in parts {
        if find_flaw(part, unknowns, levels - 1) is some(flaw) { return flaw }
      }
    }
    :all_different(variables) | :satisfies(variables, _) => if has_stranger(variables, unknowns) {
      return :unknown_variable
    }
    :one_of_rows(variables, rows) => {
      if has_stranger(variables, unknowns) { return :unknown_variable }
      if rows.any(row => row.size != variables.size) { return :wrong_row_size }
    }
  }

  none
}

fn has_stranger(variables: [Variable], unknowns: [Unknown]) -> Bool {
  variables.any(variable => variable.index >= unknowns.size)
}

// How far from 0 a span that isn't empty reaches.
fn magnitude(range: Span) -> i128 { max(-i128(range.low), i128(range.high)) }

// The limits as README.md gives them. They're apart from the code's, so that a slip in those breaks
// a proof.
const promised_magnitude = 1_000_000_000_000_000_000
const promised_nesting = 10_000

pub spec fn Puzzle.has_answer_in_range(self) -> Bool {
  every unknown in @unknowns { unknown.range.includes(unknown.answer) }
}

pub spec fn Puzzle.is_valid(self) -> Bool {
  @has_sound_parts()
    and every position in 0..@pool.size { not is_false_required(@pool, position, @intended()) }
}

// It has no mistake, unless that's in which clues are required.
spec fn Puzzle.has_sound_parts(self) -> Bool {
  @has_answer_in_range()
    and (every unknown in @unknowns { extent(unknown) <= promised_magnitude })
    and (every rule in @rules { is_flawless(rule, @unknowns) and rule.is_true(@intended()) })
    and every clue in @pool { is_flawless(clue.condition, @unknowns) }
}

// The puzzle does have this mistake, at the position that it names.
pub spec fn Puzzle.has_mistake(self, mistake: InvalidPuzzle) -> Bool {
  match mistake {
    :range_too_large(at) =>
      @unknowns.get(at) is some(unknown) and extent(unknown) > promised_magnitude
    :answer_out_of_range(at) =>
      @unknowns.get(at) is some(unknown) and not unknown.range.includes(unknown.answer)
    :bad_rule(at, flaw) => @rules.get(at) is some(rule) and has_flaw(rule, flaw, @unknowns)
    :bad_clue(at, flaw) => @pool.get(at) is some(clue) and has_flaw(clue.condition, flaw, @unknowns)
    :answer_breaks_rule(at) => @rules.get(at) is some(rule) and not rule.is_true(@intended())
    :false_required_clue(at) => @has_sound_parts()
      and is_false_required(@pool, at, @intended())
      and every earlier in 0..at { not is_false_required(@pool, earlier, @intended()) }
  }
}

spec fn is_false_required(pool: [Clue], position: Int, answer: [Int]) -> Bool {
  is_required_at(pool, position) and not is_usable(pool, position, answer)
}

spec fn is_flawless(checked: Condition, unknowns: [Unknown]) -> Bool {
  is_well_formed(checked, unknowns) and not checked.is_deeper_than(promised_nesting)
}

spec fn is_well_formed(checked: Condition, unknowns: [Unknown]) -> Bool {
  not has_flaw(checked, :unknown_variable, unknowns)
    and not has_flaw(checked, :sum_too_large, unknowns)
    and not has_flaw(checked, :wrong_row_size, unknowns)
}

spec fn has_flaw(checked: Condition, flaw: Flaw, unknowns: [Unknown]) -> Bool {
  if flaw == :too_deep { return checked.is_deeper_than(promised_nesting) }
  match checked {
    :within(variable, _) => flaw == :unknown_variable and variable.index >= unknowns.size
    :sum(terms, _) => match flaw {
      :unknown_variable => any term in terms { term.variable.index >= unknowns.size }
      :sum_too_large => terms.sum(term => reach_of(term, unknowns)) > promised_magnitude
      :wrong_row_size | :too_deep => false
    }
    :count(parts, _) => parts.count(part => has_flaw(part, flaw, unknowns)) > 0
    :all_different(variables) | :satisfies(variables, _) => flaw == :unknown_variable
      and any variable in variables { variable.index >= unknowns.size }
    :one_of_rows(variables, rows) => match flaw {
      :unknown_variable => any variable in variables { variable.index >= unknowns.size }
      :sum_too_large | :too_deep => false
      :wrong_row_size => any row in rows { row.size != variables.size }
    }
  }
}

spec fn extent(unknown: Unknown) -> Int { max(unknown.range.low.abs(), unknown.range.high.abs()) }

spec fn reach_of(term: Term, unknowns: [Unknown]) -> Int {
  claim result >= 0

  unknown = unknowns.get(term.variable.index) else return 0
  term.factor.abs() * max(extent(unknown), 1)
}

spec fn have_values(unknowns: [Unknown]) -> Bool {
  every unknown in unknowns { unknown.range.low <= unknown.range.high }
}

// The words that the package's promises are stated in.

pub spec fn Puzzle.intended(self) -> [Int] { @unknowns.map(unknown => unknown.answer) }

// The values are in their variables' ranges, and fit every rule.
pub spec fn Puzzle.allows(self, values: [Int]) -> Bool {
  are_in(values, @unknowns.map(unknown => unknown.range)) and all_true(@rules, values)
}

pub spec fn Puzzle.is_rival(self, values: [Int]) -> Bool {
  @allows(values) and values != @intended()
}

pub spec fn is_true_at(pool: [Clue], position: Int, values: [Int]) -> Bool {
  0 <= position < pool.size and pool[position].condition.is_true(values)
}

pub spec fn cost_at(pool: [Clue], position: Int) -> Int {
  if pool.get(position) is some(clue) { Int(clue.cost) } else { 0 }
}

pub spec fn is_required_at(pool: [Clue], position: Int) -> Bool {
  0 <= position < pool.size and pool[position].is_required
}

pub spec fn is_favorite_at(pool: [Clue], position: Int) -> Bool {
  0 <= position < pool.size and pool[position].is_favorite
}

// The clue is required, or is tied to one that is.
pub spec fn is_compulsory(pool: [Clue], position: Int) -> Bool {
  any other in 0..pool.size {
    are_tied(pool, position, other) and is_required_at(pool, other)
  }
}

// The clue is a favorite or is tied to one, and isn't set aside.
pub spec fn Puzzle.favors(self, position: Int) -> Bool {
  is_usable(@pool, position, @intended()) and any other in 0..@pool.size {
    are_tied(@pool, position, other) and is_favorite_at(@pool, other)
  }
}

// Every clue counts as tied to itself.
pub spec fn are_tied(pool: [Clue], a: Int, b: Int) -> Bool {
  0 <= a < pool.size
    and 0 <= b < pool.size
    and (a == b or pool[a].tie is not none and pool[a].tie == pool[b].tie)
}

// The clue is true of the answer, and so is each that's tied to it.
pub spec fn is_usable(pool: [Clue], position: Int, answer: [Int]) -> Bool {
  every other in 0..pool.size {
    if are_tied(pool, position, other) { is_true_at(pool, other, answer) }
  }
}

// A *choice* says of each clue in the pool whether it's chosen.
pub spec fn Puzzle.keeps_caps(self, choice: [Bool]) -> Bool {
  every cap in @caps { total_of(cap.on, @pool, choice, @pool.size) <= cap.limit }
}

// It has no clue that's set aside, keeps ties whole, has every required clue and keeps every cap.
pub spec fn Puzzle.is_allowed(self, choice: [Bool]) -> Bool {
  choice.size == @pool.size and @keeps_caps(choice) and every position, is_chosen in choice {
    if is_chosen {
      is_usable(@pool, position, @intended()) and every other in 0..@pool.size {
        if are_tied(@pool, position, other) { is_marked(choice, other) }
      }
    } else {
      not is_required_at(@pool, position)
    }
  }
}

pub spec fn Puzzle.lets_through(self, choice: [Bool], values: [Int]) -> Bool {
  every position, is_chosen in choice {
    if is_chosen { is_true_at(@pool, position, values) }
  }
}

// The choice of just the required clues and their ties.
pub spec fn Puzzle.least_choice(self) -> [Bool] {
  range_list(0, @pool.size).map(position => is_compulsory(@pool, position))
}

// What the quantity comes to, over those of the pool's first `count` clues that are chosen.
pub spec fn total_of(quantity: Quantity, pool: [Clue], choice: [Bool], count: Int) -> Int {
  range_list(0, count).sum(position => {
    if is_marked(choice, position) and pool.get(position) is some(clue) {
      share_of(quantity, clue)
    } else {
      0
    }
  })
}

pub spec fn share_of(quantity: Quantity, clue: Clue) -> Int {
  match quantity {
    :of_kind(name) => if clue.kinds.has(name) { 1 } else { 0 }
    :all_clues => 1
    :total_cost => Int(clue.cost)
  }
}

pub spec fn is_marked(marks: [Bool], position: Int) -> Bool {
  0 <= position < marks.size and marks[position]
}
