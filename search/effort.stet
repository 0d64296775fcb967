// What all the searches for one puzzle share: random numbers, and a count of their steps.

import random { Rng }

// Handling this many items takes about as long as a look at a small condition (see workload.stet).
pub const items_per_step = 32

pub type Effort {
  pub rng: Rng,
  pub readonly steps: Size,
  pub readonly max_steps: Size?,
  item_steps: Size,  // Those of the steps that came from `handle`.
}

// The search was cut short, so nothing is known about the puzzle.
pub data OutOfSteps { max_steps: Size }

OutOfSteps is Shown {
  fn text(self) -> Text {
    "the search didn't finish within max_steps, which is {@max_steps}"
  }
}

pub fn Effort.new(seed: Int, max_steps: Size?) -> Effort {
  claim result.steps == 0 and result.max_steps == max_steps

  Effort { rng: random.new(seed), steps: 0, max_steps, item_steps: 0 }
}

pub fn Effort.take_steps(edit self, count: Size) {
  claim fails == (@max_steps is some(limit) and old @steps + count > limit)
  claim @steps == old @steps + (if succeeds { count } else { 0 })
  claim @max_steps == old @max_steps

  if @max_steps is some(max_steps) and @steps + count > max_steps { fail OutOfSteps { max_steps } }
  @steps += count
}

// Counts work that grows with the size of a condition or of the pool. Call it before doing the
// work.
pub fn Effort.handle(edit self, items: Size) {
  count = items / items_per_step
  if count == 0 { return }
  @take_steps(count)
  @item_steps += count
}

// Runs a search that may come to nothing. If it does, its steps still count, but the random numbers
// that it drew are put back, so that later searches go as they would have without it.
pub fn Effort.tentatively<T>(edit self, search: fn(edit Effort) -> T? fails OutOfSteps) -> T?
    fails OutOfSteps {
  unused = @rng
  found = search(edit self)
  if found is none { @rng = unused }
  found
}

// The steps that went on branches and looks, however large the conditions were.
pub fn Effort.search_steps(self) -> Size { @steps - @item_steps }
