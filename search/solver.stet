// Searches for a rival: a solution other than the intended answer.
//
// It reasons until nothing more follows, splits a variable, and backtracks at a dead end. Variables
// that were in many dead ends are split first, and it starts over now and then to act on that.

import random { Rng }

import ../condition { Condition, Variable, all_true }
import ../span { Span, are_in }
import ./board { Board }
import ./deduction { Deduction, fits, survives }
import ./effort { Effort, items_per_step }
import ./elimination
import ./tactic { Tactic }
import ./workload

// How many dead ends the first try may meet. Each later try may meet twice as many.
const first_patience = 32

// How often, on average, each condition may be looked at before the next split. Conditions such as
// x < y and y < x can take turns shaving a wide range, and the board would fill memory with that.
const looks_per_split = 64

// Which values to try first. Random ones find varied rivals, and the answer's find a rival sooner.
pub type Aim = anywhere | near_answer

pub type Solver {
  pub readonly ranges: List<Span>,
  pub readonly answer: List<Int>,
  pub readonly conditions: List<Condition>,
  tactics: List<Tactic>,       // How to reason on each condition.
  scopes: List<List<Size>>,    // The variables of each condition.
  watchers: List<List<Size>>,  // The conditions on each variable.
  look_items: List<Size>,      // The work of looking at each condition.
  test_items: Size,            // The work of testing them all.
}

type Try = found(List<Int>) | exhausted | out_of_patience

// The conditions to look at, because one of their variables has changed.
type Agenda { queue: Deque<Size>, is_queued: List<Bool> }

pub fn Solver.new(
  ranges: [Span],
  answer: [Int],
  take conditions: List<Condition>,
  edit effort: Effort,
) -> Solver {
  claim if succeeds and are_in(answer, ranges) { result.is_sound() }
  claim if succeeds { result.ranges == ranges and result.answer == answer }
  claim if succeeds { identical(result.conditions, old conditions) }
  claim effort.max_steps == old effort.max_steps and (succeeds or effort.max_steps is not none)

  effort.handle(workload.to_start(ranges.size))
  var tactics = List<Tactic>(), scopes = List<List<Size>>(), look_items = List<Size>()
  var watchers = List.filled(ranges.size, List<Size>())
  for position, rule in conditions {
    items = workload.to_look_at(rule, ranges)
    effort.handle(workload.to_set_up(items))
    scope = scope_of(rule)
    for index in scope { watchers[index].push(position) }
    chosen = Tactic.of(rule, scope, ranges, edit effort)
    look_items.push(chosen.look_items(items))
    tactics.push(chosen)
    scopes.push(scope)
  }

  test_items = conditions.sum(rule => workload.to_test(rule))
  Solver { ranges, answer, conditions, tactics, scopes, watchers, look_items, test_items }
}

// The indexes of a condition's variables, each once.
fn scope_of(rule: Condition) -> List<Size> {
  claim every variable: Variable {
    if rule.names(variable) { result.has(variable.index) }
  }

  var scope: List<Size> = rule.variables().map(variable => variable.index)
  scope.sort()
  scope.dedup()
  scope
}

// Returns values within the ranges that meet every condition and aren't the answer, or none if
// there aren't any.
pub fn Solver.find_rival(self, aim: Aim, edit effort: Effort) -> List<Int>? {
  claim if @is_sound() and succeeds and result is some(rival) { @is_rival(rival) }
  claim if @is_sound() and succeeds and result is none {
    every values: List<Int> { not @is_rival(values) }
  }

  claim effort.max_steps == old effort.max_steps and (succeeds or effort.max_steps is not none)

  var weights = @first_weights()
  match @try_search(aim, first_patience, edit weights, edit effort) {
    :found(values) => return values
    :exhausted => return none
    :out_of_patience => {}
  }

  // Most searches are over by now, and elimination would only have slowed those down.
  implied = elimination.consequences(@conditions, @ranges, edit effort)
  if implied.is_empty() {
    return @keep_trying(:near_answer, 2 * first_patience, weights, edit effort)
  }

  sharper = Solver.new(@ranges, @answer, @conditions + implied, edit effort)
  sharper.keep_trying(aim, first_patience, sharper.first_weights(), edit effort)
}

fn Solver.first_weights(self) -> List<Int> { @watchers.map(watching => 1 + watching.size) }

// Starts over with ever more patience, until a try comes to an end.
fn Solver.keep_trying(
  self,
  aim: Aim,
  least_patience: Int,
  take weights: List<Int>,
  edit effort: Effort,
) -> List<Int>? {
  claim if @is_sound() and succeeds and result is some(rival) { @is_rival(rival) }
  claim if @is_sound() and succeeds and result is none {
    every values: List<Int> { not @is_rival(values) }
  }

  claim effort.max_steps == old effort.max_steps and (succeeds or effort.max_steps is not none)

  var patience = least_patience, next_aim = aim
  loop {
    match @try_search(next_aim, patience, edit weights, edit effort) {
      :found(values) => return values
      :exhausted => return none
      :out_of_patience => {
        patience *= 2
        next_aim = :near_answer
      }
    }
  }
}

fn Solver.try_search(
  self,
  aim: Aim,
  patience: Int,
  edit weights: List<Int>,
  edit effort: Effort,
) -> Try {
  claim if @is_sound() and succeeds and result is :found(rival) { @is_rival(rival) }
  claim if @is_sound() and succeeds and result is :exhausted {
    every values: List<Int> { not @is_rival(values) }
  }

  claim effort.max_steps == old effort.max_steps and (succeeds or effort.max_steps is not none)

  var state = Board.new(@ranges), agenda = Agenda.full(@conditions.size), dead_ends = 0
  loop {
    invariant if @is_sound() { state.is_inside(@ranges) }

    // No rival has been passed over.
    invariant every values: List<Int> {
      if @is_sound() and @is_rival(values) { state.has_ahead(values) }
    }

    // Each branch scans all the variables.
    effort.take_steps(1 + @ranges.size / items_per_step)
    if @settle(edit state, edit agenda, edit effort) is some(broken) {
      for index in @scopes[broken] { weights[index] += 1 }
    } else if next_to_split(state, weights, edit effort.rng) is some(index) {
      state.fork(index, @preferred_value(state, index, aim, edit effort.rng))
      agenda.add_all(@watchers[index], edit effort)
      continue
    } else {
      leaf = state.domains.map(fixed => fixed.low)
      prove every values: List<Int> {
        if fits(values, state.domains) { values == leaf }
      }

      effort.handle(@test_items)
      if leaf != @answer and @conditions.all(rule => rule.holds(leaf)) { return :found(leaf) }
    }

    index = state.backtrack() else return :exhausted
    dead_ends += 1
    if dead_ends > patience { return :out_of_patience }
    agenda.clear()
    agenda.add_all(@watchers[index], edit effort)
  }
}

// Applies what follows from the conditions on the agenda. Returns the position of one that can't
// be met, if it comes to one.
fn Solver.settle(self, edit state: Board, edit agenda: Agenda, edit effort: Effort) -> Size? {
  claim every values: List<Int> {
    if @is_sound() and succeeds and @is_rival(values) and fits(values, old state.domains) {
      result is none and fits(values, state.domains)
    }
  }

  claim every values: List<Int> {
    if (old state).has_waiting(values) { state.has_waiting(values) }
  }

  claim if (old state).is_inside(@ranges) { state.is_inside(@ranges) }
  claim effort.max_steps == old effort.max_steps and (succeeds or effort.max_steps is not none)

  var found = List<Deduction>()
  for _ in 0..looks_per_split * @conditions.size {
    position = agenda.next() else break
    effort.take_steps(1)
    effort.handle(@look_items[position])
    found.clear()
    is_possible = @tactics[position].deduce(@conditions[position], state.domains, edit found)
    if not is_possible { return position }
    effort.handle(workload.to_apply(found.size))
    for Deduction { variable, allowed } in found {
      match state.narrow(variable.index, allowed) {
        :unchanged => {}
        :narrowed => agenda.add_all(@watchers[variable.index], edit effort)
        :emptied => return position
      }
    }
  }

  none
}

// The variable with the fewest values for its weight, or none if they're all fixed. Starting at a
// random one varies how ties are broken.
fn next_to_split(state: Board, weights: [Int], edit rng: Rng) -> Size? {
  claim if result is none {
    every open in state.domains { open.is_fixed() }
  }

  count = state.domains.size
  start = rng.below(count + 1)
  var best: Size? = none, best_score = 0.0
  for offset in 0..count {
    invariant best is not none or every at, passed in state.domains {
      passed.is_fixed() or (if at >= start { at - start } else { at + count - start }) >= offset
    }

    index = if start + offset < count { start + offset } else { start + offset - count }
    open = state.domains[index]
    if open.is_fixed() { continue }
    score = F64(weights[index]) / F64(open.size())
    if best is none or score > best_score { (best, best_score) = (index, score) }
  }

  best
}

fn Solver.preferred_value(self, state: Board, index: Size, aim: Aim, edit rng: Rng) -> Int {
  open = state.domains[index]
  if aim == :near_answer and open.has(@answer[index]) { return @answer[index] }
  open.value_at(rng.below(open.size()))
}

fn Agenda.full(count: Size) -> Agenda {
  var agenda = Agenda { queue: Deque(), is_queued: List.filled(count, true) }
  for position in 0..count { agenda.queue.push_back(position) }
  agenda
}

fn Agenda.add_all(edit self, positions: [Size], edit effort: Effort) {
  effort.handle(positions.size)
  for position in positions {
    if not replace(edit @is_queued[position], true) { @queue.push_back(position) }
  }
}

fn Agenda.next(edit self) -> Size? {
  position = try @queue.pop_front()
  @is_queued[position] = false
  position
}

fn Agenda.clear(edit self) {
  while @next() is not none {}
}

pub spec fn Solver.is_rival(self, values: [Int]) -> Bool {
  are_in(values, @ranges) and values != @answer and all_true(@conditions, values)
}

// This package uses conditions such as this one, and no `proved require` or claim on a type. An
// importer would have to prove those again, and couldn't if a test of theirs might panic.
pub spec fn Solver.is_sound(self) -> Bool {
  are_in(@answer, @ranges) and are_faithful(@tactics, @conditions, @ranges)
}

spec fn are_faithful(tactics: [Tactic], conditions: [Condition], ranges: [Span]) -> Bool {
  tactics.size == conditions.size
    and every at, rule in conditions { tactics[at].is_faithful_to(rule, ranges) }
}
