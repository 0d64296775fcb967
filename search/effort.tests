test "steps add up, and may reach the limit but not pass it" {
  var effort = Effort.new(0, 10)
  effort.take_steps(4)
  expect effort.take_steps(7) fails OutOfSteps { max_steps: 10 }
  effort.take_steps(6)
  expect effort.steps == 10
  expect effort.take_steps(1) fails OutOfSteps { max_steps: 10 }
}

test "handling items counts toward the limit, but not as searching" {
  var effort = Effort.new(0, 10)
  effort.take_steps(1)
  effort.handle(9 * items_per_step)
  expect effort.steps == 10 and effort.search_steps() == 1
  expect effort.handle(items_per_step) fails OutOfSteps { max_steps: 10 }
}

test "a tentative search always uses up steps, and random numbers only if it finds something" {
  found: Int? = each(none, 7)
  var effort = Effort.new(0, none), fresh = Effort.new(0, none)
  (first, second) = (fresh.rng.float(), fresh.rng.float())
  returned = effort.tentatively((edit trial) => {
    trial.take_steps(3)
    _ = trial.rng.float()
    found
  })

  expect returned == found and effort.steps == 3
  expect effort.rng.float() == if found is none { first } else { second }
}
