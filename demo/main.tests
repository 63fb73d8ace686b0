import system { FakeLog, FakeStdout }

test "the ponds get through the night, and a frozen probe is caught" {
  var stdout = FakeStdout.new()
  code = with Console = edit stdout, Log = FakeLog.new() { main() }
  expect code == 0
  expect stdout.out.utf8_lossy().lines() == [
    "21:10:00 east 6.50 mg/L: ALARM, the reading is stuck",
    "21:10:00 east 6.50 mg/L: started paddle 1 (no_reading)",
    "21:10:00 east 6.50 mg/L: started paddle 2 (no_reading)",
    "21:10:00 east 6.50 mg/L: started paddle 3 (no_reading)",
    "21:45:00 south 5.95 mg/L: paddle 1 is jammed, so the plan is cancelled",
    "21:50:00 south 5.90 mg/L: started paddle 2 (calm_warm_night)",
    "22:10:00 north 5.92 mg/L: started paddle 1 (calm_warm_night)",
    "23:00:00 east: the probe is serviced",
    "23:00:00 east 4.16 mg/L: the probe alarm is over",
    "03:05:00 north 2.97 mg/L: started paddle 2 (low_oxygen)",
    "05:00:00 east 2.00 mg/L: ALARM, oxygen is critical",
    "06:10:00 east 2.02 mg/L: the critical alarm is over",
    "08:00:00 south 7.06 mg/L: stopped paddle 2 (high_oxygen)",
    "08:25:00 east 7.15 mg/L: stopped paddle 1 (high_oxygen)",
    "08:25:00 east 7.15 mg/L: stopped paddle 2 (high_oxygen)",
    "08:25:00 east 7.15 mg/L: stopped paddle 3 (high_oxygen)",
    "08:30:00 north 7.07 mg/L: stopped paddle 1 (high_oxygen)",
    "08:30:00 north 7.07 mg/L: stopped paddle 2 (high_oxygen)",
  ]
}
