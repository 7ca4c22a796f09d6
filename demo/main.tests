import system { FakeLog, FakeStdout }

test "the demo finds the two shorts" {
  var stdout = FakeStdout.new()
  code = with Console = edit stdout, Log = FakeLog.new() { main() }
  expect code == 0
  expect stdout.out.utf8_lossy().lines() == [
    "touch at (2, 4): rail, feed",
    "crossing at (2, 8): feed, return",
    "crossing at (37/7, 4): rail, clock",
    "touch at (7, 7): clock, probe",
    "shared from (8, 4) to (10, 4): rail, patch",
    "short between power and clock: crossing at (37/7, 4)",
    "short between power and ground: crossing at (2, 8)",
  ]
}
