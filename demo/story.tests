import system { FakeLog, FakeStdout }

// No one clue in the pool rules out both of the rivals.
test "the story's clue is kept within the caps, and two clues are shown to be too few" {
  var stdout = FakeStdout.new()
  code = with Console = edit stdout, Log = FakeLog.new() { main() }
  expect code == 0
  expect stdout.out.utf8_lossy().lines() == [
    "Cy fell, and didn't win. (spare)",
    "Ada beat Cy.",
    "Dot wasn't number 1.",
    "Dot beat Ada.",
    "",
    "With room for only two clues:",
    "The caps can't be met. Write clues that rule out several of these at once:",
    "    Ben is 2, not 1; Dot is 1, not 2",
    "    Ada is 2, not 3; Dot is 3, not 2",
  ]
}
