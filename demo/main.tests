import system { FakeLog, FakeStdout }

test "six draws need three pipelines" {
  var stdout = FakeStdout.new()
  code = with Console = edit stdout, Log = FakeLog.new() { main() }
  expect code == 0
  expect stdout.out.utf8_lossy().lines() == [
    "wall prepares #0, the wall pipeline",
    "floor reuses #0, the wall pipeline",
    "window prepares #1, the window pipeline",
    "the blend factor is now 6",
    "smoke prepares #2, the smoke pipeline",
    "door reuses #0, the wall pipeline",
    "bottle reuses #1, the window pipeline",
    "pipelines: 3, transitions followed: 1",
  ]
}
