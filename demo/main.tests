import system { FakeLog, FakeStdout }

test "both ponds get through the night" {
  var stdout = FakeStdout.new()
  code = with Console = edit stdout, Log = FakeLog.new() { main() }
  expect code == 0
  expect stdout.out.utf8_lossy().lines() == [
    "21:45:00 south 5.95 mg/L: paddle 1 is jammed, so the plan is cancelled",
    "21:50:00 south 5.90 mg/L: started paddle 2 (calm_warm_night)",
    "22:10:00 north 5.92 mg/L: started paddle 1 (calm_warm_night)",
    "03:05:00 north 2.97 mg/L: started paddle 2 (low_oxygen)",
    "08:00:00 south 7.06 mg/L: stopped paddle 2 (high_oxygen)",
    "08:30:00 north 7.07 mg/L: stopped paddle 1 (high_oxygen)",
    "08:30:00 north 7.07 mg/L: stopped paddle 2 (high_oxygen)",
  ]
}
