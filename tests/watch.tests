import ../aeration {
  Aerator, EarlyStart, Forecast, MotorState, Oxygen, Pond, ProbeWatch, Reason, Verdict,
}
import ./helpers { early_start, minute, no_forecast, status, thresholds }

const all_four: List<Text> = ["a", "b", "c", "d"]

fn usual_watch() -> ProbeWatch { ProbeWatch(jump: 1, band: 0.02, stuck_time: 60m, grace: 15m) }

fn motors_with(running: [Text]) -> Map<Text, MotorState> {
  Map.of(all_four, name => (name, if running.has(name) { MotorState.running } else { :stopped }))
}

// Returns a pond whose motors have been running or stopped since minute -60.
fn four_motor_pond(watch: ProbeWatch?, running: [Text] = []) -> Pond {
  aerators = all_four.map(name => Aerator { name, min_run: 20m, min_rest: 15m })
  var pond = Pond("north", thresholds, EarlyStart { ..early_start, aerators: 1 }, aerators, watch)
  pond.report(motors_with(running), minute(-60))
  pond
}

data Said {
  verdict: Verdict,
  reason: Reason,
  start: List<Text> = [],
  stop: List<Text> = [],
  shortfall: Int = 0,
  probe_alarm: Bool = false,
  critical_alarm: Bool = false,
}

// Makes a plan at that minute, confirms it at once and returns what it said.
fn round(edit pond: Pond, oxygen: Oxygen?, at: Int, forecast: Forecast? = none) -> Said {
  plan = pond.plan(status(pond, oxygen, minute(at)), () => forecast)
  said = Said {
    verdict: plan.verdict,
    reason: plan.reason,
    start: plan.start.keys(),
    stop: plan.stop.keys(),
    shortfall: plan.shortfall,
    probe_alarm: plan.probe_alarm,
    critical_alarm: plan.critical_alarm,
  }

  pond.confirm(take plan, minute(at))
  said
}

fn believed(reason: Reason) -> Said { Said { verdict: :believed, reason } }

// The plan for no reading.
fn blind(verdict: Verdict, start: List<Text> = []) -> Said {
  Said { verdict, reason: :no_reading, start, probe_alarm: true }
}

test "without a watch, a bubble is believed and stops the motors" {
  var pond = four_motor_pond(none, ["a", "b", "c"])
  expect round(edit pond, 2.5, 0) == believed(:low_oxygen)
  expect round(edit pond, 7.8, 5) == Said { ..believed(:high_oxygen), stop: ["a", "b", "c"] }
}

test "one stray low reading is acted on, and doesn't make the next look jumped" {
  var pond = four_motor_pond(usual_watch())
  expect round(edit pond, 5, 0) == believed(:between_thresholds)
  expect round(edit pond, 0.5, 5)
    == Said { ..believed(:low_oxygen), start: all_four, critical_alarm: true }
  expect round(edit pond, 5.1, 10) == believed(:between_thresholds)
}

test "a jump is measured from just the last two believed readings, however old" {
  var pond = four_motor_pond(usual_watch(), all_four)
  expect round(edit pond, 7, 0).verdict == :believed
  expect round(edit pond, 5, 5).verdict == :believed
  expect round(edit pond, 5.5, 10).verdict == :believed
  expect round(edit pond, 6.51, 100_000) == blind(:jumped)
  expect round(edit pond, 6.5, 100_005).verdict == :believed
}

test "a jumped reading begins a stretch, and ends the one before" {
  var pond = four_motor_pond(usual_watch())
  expect round(edit pond, 5, 0).verdict == :believed
  expect round(edit pond, 6.01, 5).verdict == :jumped
  (oxygen, verdict) =
    each((Oxygen.units(600), Verdict.stuck), (Oxygen.units(500), Verdict.believed))
  expect round(edit pond, oxygen, 65).verdict == verdict
}

test "no reading in the very first plan starts every motor" {
  var pond = four_motor_pond(usual_watch())
  expect round(edit pond, none, 0) == blind(:missing, all_four)
}

test "a stuck reading at critical raises both alarms, with everything running" {
  var pond = four_motor_pond(usual_watch(), all_four)
  expect round(edit pond, 1.5, 0) == Said { ..believed(:low_oxygen), critical_alarm: true }
  expect round(edit pond, 1.5, 55) == Said { ..believed(:low_oxygen), critical_alarm: true }
  expect round(edit pond, 1.5, 70) == Said { ..blind(:stuck), critical_alarm: true }
}

test "without a watch, a reading is only missing or believed, and nothing stands in" {
  var pond = four_motor_pond(none, all_four)
  expect round(edit pond, 2.01, 0) == believed(:low_oxygen)
  expect round(edit pond, 2, 5) == Said { ..believed(:low_oxygen), critical_alarm: true }
  expect round(edit pond, none, 10) == blind(:missing)
  expect round(edit pond, 2, 1_000).verdict == :believed
}

test "a reading counts if its plan is cancelled" {
  var pond = four_motor_pond(usual_watch())
  pond.cancel(pond.plan(status(pond, 5, minute(0)), no_forecast))
  expect round(edit pond, 6.5, 5).verdict == :jumped
}
