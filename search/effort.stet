// What all the searches for one puzzle share: random numbers, and a count of their steps.

import random { Rng }

pub type Effort { pub rng: Rng, pub readonly steps: Size, pub readonly max_steps: Size? }

// The search was cut short, so nothing is known about the puzzle.
pub data OutOfSteps { max_steps: Size }

OutOfSteps is Shown {
  fn text(self) -> Text {
    "the search didn't finish within max_steps, which is {@max_steps}"
  }
}

pub fn Effort.new(seed: Int, max_steps: Size?) -> Effort {
  Effort { rng: random.new(seed), steps: 0, max_steps }
}

pub fn Effort.take_steps(edit self, count: Size) {
  if @max_steps is some(max_steps) and @steps + count > max_steps { fail OutOfSteps { max_steps } }
  @steps += count
}
