import system { FakeLog, FakeStdout }

test "the demo flips between its two takes, and can't in one long take" {
  var stdout = FakeStdout.new()
  with Console = edit stdout, Log = FakeLog.new() { main() }

  printed = stdout.out.utf8_lossy()
  expect printed.contains("flip from 500 to 750 ms (other_solution)")
  expect printed.contains("No plan: the window from 0 to 2100 ms needs a flip by sample 7")
}
