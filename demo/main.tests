import system { FakeLog, FakeStdout }

test "the ponds get through the night, and a frozen probe is caught" {
  var stdout = FakeStdout.new()
  code = with Console = edit stdout, Log = FakeLog.new() { main() }
  expect code == 0
  expect stdout.out.utf8_lossy().lines() == [
    "21:10:00 east 6.50 mg/L: ALARM, the reading is stuck",
    "21:10:00 east 6.50 mg/L: started paddle 1 (no_reading)",
    "21:10:00 east 6.50 mg/L: started paddle 2 (no_reading)",
    "21:10:00 east 6.50 mg/L: started paddle 3 (no_reading)",
    "21:45:00 south 5.95 mg/L: ALARM, paddle 1 didn't start",
    "21:50:00 south 5.90 mg/L: started paddle 2 (calm_warm_night)",
    "22:10:00 north 5.92 mg/L: started paddle 1 (calm_warm_night)",
    "23:00:00 east: the probe is serviced",
    "23:00:00 east 4.16 mg/L: the probe alarm is over",
    "03:05:00 north 2.97 mg/L: started paddle 2 (low_oxygen)",
    "05:00:00 east 2.00 mg/L: ALARM, oxygen is critical",
    "06:10:00 east 2.02 mg/L: the critical alarm is over",
    "08:00:00 south 7.06 mg/L: stopped paddle 2 (high_oxygen)",
    "08:25:00 east 7.15 mg/L: stopped paddle 1 (high_oxygen)",
    "08:25:00 east 7.15 mg/L: stopped paddle 2 (high_oxygen)",
    "08:25:00 east 7.15 mg/L: stopped paddle 3 (high_oxygen)",
    "08:30:00 north 7.07 mg/L: stopped paddle 1 (high_oxygen)",
    "08:30:00 north 7.07 mg/L: stopped paddle 2 (high_oxygen)",
  ]
}

const paddles: List<Text> = ["paddle 1", "paddle 2", "paddle 3"]

fn south_site(oxygen: MgPerLiter, state: MotorState) -> Site {
  Site { name: "south", oxygen, uptake: 0.05, motors: Map.of(paddles, name => (name, state)) }
}

fn south_pond() -> Pond {
  Pond(
    "south",
    Thresholds { critical: 2, low: 4, high: 7 },
    EarlyStart { max_wind: 2, min_temperature: 24, aerators: 1, below: 6 },
    paddles.map(name => Aerator { name, min_run: 20m, min_rest: 10m }),
    ProbeWatch(jump: 1, band: 0.02, stuck_time: 60m, grace: 15m),
  )
}

fn after_dusk(elapsed: Duration) -> MonotonicTime { MonotonicTime.distant_past() + 20h + elapsed }

// Runs the round that's this long after 20:00, and returns the alarms that it raised.
fn alarms_at(edit pond: Pond, edit site: Site, elapsed: Duration) -> List<Text> {
  dusk = Moment.epoch() + 20h
  tonight = Forecast { dusk, dawn: dusk + 10h, wind: 0.5, temperature: 27 }
  var stdout = FakeStdout.new()
  with Console = edit stdout {
    control(edit pond, edit site, after_dusk(elapsed), dusk + elapsed, tonight)
  }

  stdout.out.utf8_lossy().lines().filter_map(line => line.cut_text("ALARM, ").1.map(s => copy s))
}

test "a dead relay doesn't keep the good motors off" {
  var pond = south_pond(), site = south_site(1.5, :stopped)
  site.faults["paddle 1"] = :dead_relay
  for elapsed in [0m, 5m] {
    _ = alarms_at(edit pond, edit site, elapsed)
    site.pass_five_minutes(is_dark: true)
  }

  alarms = alarms_at(edit pond, edit site, 10m)
  expect site.motors.values() == [:stopped, :running, :running]
  expect alarms == ["paddle 1 didn't start"]
}

type Condition = sound | dead_relay | unavailable

test "whichever switches fail, the rest are made, and the alarms and the record are true" {
  (oxygen, before, after, verb) = each<(MgPerLiter, MotorState, MotorState, Text)>(
    (1.5, :stopped, :running, "start"),
    (8, :running, :stopped, "stop"),
  )

  conditions = Map.of(paddles, name => (name, each(Condition.all)))
  dead_relays = paddles.filter(name => conditions[name] == :dead_relay)
  away = paddles.filter(name => conditions[name] == :unavailable)
  var pond = south_pond(), site = south_site(oxygen, before)
  for name in dead_relays { site.faults[name] = :dead_relay }
  for name in away { site.motors[name] = :unavailable }
  pond.report(site.motors, after_dusk(0m))

  alarms = alarms_at(edit pond, edit site, 20m)
  for name, condition in conditions {
    expect (site.motors[name] == after) == (condition == :sound)
    expect alarms.has("{name} didn't {verb}") == (condition == :dead_relay)
    expect pond.motors[name].state == site.motors[name]
  }

  is_short = verb == "start" and not away.is_empty()
  expect alarms.any(alarm => alarm.starts_with("short of {away.size} ")) == is_short
}

test "a bad report raises an alarm, and the next round goes on" {
  var pond = south_pond(), site = south_site(3.5, :stopped)
  expect alarms_at(edit pond, edit site, 0m) == ["short of 1 aerator"]
  _ = site.motors.swap_remove("paddle 3")
  expect alarms_at(edit pond, edit site, 5m) == ["the report doesn't give the state of paddle 3"]
  site.motors["paddle 3"] = :stopped
  expect alarms_at(edit pond, edit site, 10m) == []
  expect site.motors["paddle 1"] == :running
}
