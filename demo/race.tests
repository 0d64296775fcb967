import system { FakeLog, FakeStdout }

// The last three clues put the runners in a line, Ben, Dot, Ada, Cy, and the first says which way
// round it goes.
test "the race is pinned down as README.md shows" {
  var stdout = FakeStdout.new()
  code = with Console = edit stdout, Log = FakeLog.new() { main() }
  expect code == 0
  expect stdout.out.utf8_lossy().lines() == [
    "Ada wasn't number 2.",
    "    Without it: Ada is 2, not 3; Ben is 4, not 1; Cy is 1, not 4; Dot is 3, not 2",
    "Ada finished next to Cy.",
    "    Without it: Ada is 4, not 3; Ben is 2, not 1; Cy is 1, not 4; Dot is 3, not 2",
    "Ada finished next to Dot.",
    "    Without it: Ben is 2, not 1; Dot is 1, not 2",
    "Ben finished next to Dot.",
    "    Without it: Cy is 2, not 4; Dot is 4, not 2",
  ]
}
