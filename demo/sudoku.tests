import system { FakeEnv, FakeLog, FakeStdout }

// Counts the ways to fill in the zeros, by plain backtracking.
fn count_solutions(edit grid: List<Int>) -> Int {
  open = indexes_of_zeros(grid).map(at => (at, candidates(grid, at)))
  (at, digits) = open.min_by(((_, choices)) => choices.size) else return 1
  var total = 0
  for digit in digits {
    grid[at] = digit
    total += count_solutions(edit grid)
  }

  grid[at] = 0
  total
}

fn indexes_of_zeros(grid: [Int]) -> List<Int> {
  List.filled_by(81, at => at).filter(at => grid[at] == 0)
}

fn candidates(grid: [Int], at: Int) -> List<Int> {
  var is_used = [false; 10]
  for k in 0..9 {
    is_used[grid[at / 9 * 9 + k]] = true
    is_used[grid[k * 9 + at % 9]] = true
    is_used[grid[(at / 27 * 3 + k / 3) * 9 + at % 9 / 3 * 3 + k % 3]] = true
  }

  List.filled_by(9, k => k + 1).filter(digit => not is_used[digit])
}

test "the printed sudoku is symmetric, and has one solution" {
  set_time_limit(120s)
  var stdout = FakeStdout.new()
  code = with Console = edit stdout, Log = FakeLog.new(), Env = FakeEnv.new() { main() }
  expect code == 0

  var grid = stdout.out.utf8_lossy().words().list()[..81].map(word => word.to_int() else 0)
  expect indexes_of_zeros(grid).all(at => grid[80 - at] == 0)
  expect 81 - indexes_of_zeros(grid).size <= 28
  expect count_solutions(edit grid) == 1
}
