import system { FakeLog, FakeStdout }

test "the demo sends what its titles say" {
  var stdout = FakeStdout.new()
  code = with Console = edit stdout, Log = FakeLog.new() { main() }
  expect code == 0

  printed = stdout.out.utf8_lossy()
  expect printed.lines().filter_map(line => line.trim().strip_prefix("-> ")).join(", ")
    == "f down, f up, Shift down, Shift up, Escape down, Escape up, "
      + "f down, f up, k down, k up, Arrow down, Arrow up"
}
