test "steps add up, and may reach the limit but not pass it" {
  var effort = Effort.new(0, 10)
  effort.take_steps(4)
  expect effort.take_steps(7) fails OutOfSteps { max_steps: 10 }
  effort.take_steps(6)
  expect effort.steps == 10
  expect effort.take_steps(1) fails OutOfSteps { max_steps: 10 }
}
