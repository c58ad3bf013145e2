import system { FakeLog, FakeStdout }

test "readers get December's file until January's is switched in" {
  set_time_limit(120s)
  var stdout = FakeStdout.new()
  code = with Console = edit stdout, Log = FakeLog.new() { main() }
  expect code == 0
  output = stdout.out.utf8_lossy()
  expect output.count("the power is cut") == 2
  expect output.lines().filter_map(line => line.strip_prefix("  readers get "))
    == ["December", "December", "January"]
}
