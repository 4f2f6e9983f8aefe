import system { FakeLog, FakeStdout }

test "the demo forecasts a spring peak, and finds the best bake" {
  var stdout = FakeStdout.new()
  code = with Console = edit stdout, Log = FakeLog.new() { main() }
  expect code == 0

  // The true level in month 63 is 18.35.
  printed = stdout.out.utf8_lossy()
  expect printed.contains("63    18.")
  expect printed.ends_with("The best was 215 degrees for 34 minutes.\n")
}
