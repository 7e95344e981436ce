import system { FakeLog, FakeStdout }

test "the café opens on time, and the demo says why and what sooner costs" {
  var stdout = FakeStdout.new()
  code = with Console = edit stdout, Log = FakeLog.new() { main() }
  expect code == 0
  text = stdout.out.utf8_lossy()
  expect text.starts_with("Open on day 24 for 19500.\n")
  expect text.contains("  joinery: overtime, days 5 to 17\n")
  expect text.contains("What sets the finish:\n  strip out > joinery > fit out\n")
  expect text.contains("To open sooner:\n  day 23: another 650 saves 1 day\n")
}
