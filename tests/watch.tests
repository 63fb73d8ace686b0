import ../aeration { Forecast, Oxygen, Pond, ProbeWatch, Reason, Status, Verdict }
import ./helpers {
  Setup, fully_equipped, minute, no_forecast, pond_with, states, status, usual_watch, wall_minute,
}

const watched = Setup { ..fully_equipped, dropout_time: none }
const unwatched = Setup { ..watched, watch: none }
const all_four: List<Text> = ["a", "b", "c", "d"]

data Said {
  verdict: Verdict,
  reason: Reason,
  start: List<Text> = [],
  stop: List<Text> = [],
  shortfall: Int = 0,
  probe_alarm: Bool = false,
  critical_alarm: Bool = false,
}

// Makes a plan at that minute, confirms it at once and returns what it said.
fn round(edit pond: Pond, oxygen: Oxygen?, at: Int, forecast: Forecast? = none) -> Said {
  plan = pond.plan(status(pond, oxygen, minute(at)), () => forecast)
  said = Said {
    verdict: plan.verdict,
    reason: plan.reason,
    start: plan.start.keys(),
    stop: plan.stop.keys(),
    shortfall: plan.shortfall,
    probe_alarm: plan.probe_alarm,
    critical_alarm: plan.critical_alarm,
  }

  pond.confirm(take plan, minute(at))
  said
}

fn plan_and_cancel(edit pond: Pond, request: Status) {
  pond.cancel(pond.plan(request, no_forecast))
}

fn believed(reason: Reason) -> Said { Said { verdict: :believed, reason } }

// The plan for no reading.
fn blind(verdict: Verdict, start: List<Text> = []) -> Said {
  Said { verdict, reason: :no_reading, start, probe_alarm: true }
}

test "a bubble on the probe switches nothing" {
  var pond = pond_with([:running, :running, :running, :stopped], minute(-60), watched)
  expect round(edit pond, 2.5, 0) == believed(:low_oxygen)
  expect round(edit pond, 7.8, 5) == Said { verdict: :jumped, reason: :low_oxygen }
  expect round(edit pond, 2.45, 10) == believed(:low_oxygen)
}

test "without a watch, a bubble is believed and stops the motors" {
  var pond = pond_with([:running, :running, :running, :stopped], minute(-60), unwatched)
  expect round(edit pond, 2.5, 0) == believed(:low_oxygen)
  expect round(edit pond, 7.8, 5) == Said { ..believed(:high_oxygen), stop: ["a", "b", "c"] }
}

test "a probe that's out of the water starts every motor, and stays jumped until it's serviced" {
  var pond = pond_with([:running, :running, :running, :stopped], minute(-60), watched)
  expect round(edit pond, 2.5, 0) == believed(:low_oxygen)
  expect round(edit pond, 7.8, 5) == Said { verdict: :jumped, reason: :low_oxygen }
  expect round(edit pond, 7.8, 10) == Said { verdict: :jumped, reason: :low_oxygen }
  expect round(edit pond, 7.8, 15) == blind(:jumped, ["d"])
  expect round(edit pond, 7.8, 70) == blind(:jumped)
  pond.probe_serviced()
  expect round(edit pond, 7.8, 75) == Said { ..believed(:high_oxygen), stop: all_four }
}

test "a rise of just the jump is believed, and any more isn't" {
  var pond = pond_with([:stopped; 4], minute(-60), watched)
  expect round(edit pond, 5, 0) == believed(:between_thresholds)
  expect round(edit pond, 6, 5) == believed(:between_thresholds)
  expect round(edit pond, 7.01, 10) == Said { verdict: :jumped, reason: :between_thresholds }
}

test "one stray low reading is acted on, and doesn't make the next look jumped" {
  var pond = pond_with([:stopped; 4], minute(-60), watched)
  expect round(edit pond, 5, 0) == believed(:between_thresholds)
  expect round(edit pond, 0.5, 5)
    == Said { ..believed(:low_oxygen), start: all_four, critical_alarm: true }
  expect round(edit pond, 5.1, 10) == believed(:between_thresholds)
}

test "a jump is measured from just the last two believed readings, however old" {
  var pond = pond_with([:running; 4], minute(-60), watched)
  expect round(edit pond, 7, 0).verdict == :believed
  expect round(edit pond, 5, 5).verdict == :believed
  expect round(edit pond, 5.5, 10).verdict == :believed
  expect round(edit pond, 6.51, 100_000) == blind(:jumped)
  expect round(edit pond, 6.5, 100_005).verdict == :believed
}

test "a jumped reading begins a stretch, and ends the one before" {
  var pond = pond_with([:stopped; 4], minute(-60), watched)
  expect round(edit pond, 5, 0).verdict == :believed
  expect round(edit pond, 6.01, 5).verdict == :jumped
  (oxygen, verdict) = each<(Oxygen, Verdict)>((6, :stuck), (5, :believed))
  expect round(edit pond, oxygen, 65).verdict == verdict
}

test "a frozen probe is stuck until its reading leaves the band" {
  var pond = pond_with([:stopped; 4], minute(-60), watched)
  expect round(edit pond, 7.7, 0) == believed(:high_oxygen)
  expect round(edit pond, 7.72, 30) == believed(:high_oxygen)
  expect round(edit pond, none, 40) == Said { verdict: :missing, reason: :high_oxygen }
  expect round(edit pond, 7.68, 55) == believed(:high_oxygen)
  expect round(edit pond, 7.7, 60) == Said { verdict: :stuck, reason: :high_oxygen }
  expect round(edit pond, 7.7, 70) == blind(:stuck, all_four)
  expect round(edit pond, 7.67, 90) == Said { ..believed(:high_oxygen), stop: all_four }
}

test "a high stand-in for a dropped reading stops nothing" {
  var pond = pond_with([:stopped; 4], minute(-60), watched)
  pond.report(states([:running, :stopped, :stopped, :stopped]), minute(-15))
  expect round(edit pond, 8, 0) == believed(:high_oxygen)
  expect round(edit pond, none, 5) == Said { verdict: :missing, reason: :high_oxygen }
  expect round(edit pond, 8.1, 10) == Said { ..believed(:high_oxygen), stop: ["a"] }
}

test "a stand-in gets the forecast rule, even if its own plan was cancelled" {
  tonight = Forecast { dusk: wall_minute(0), dawn: wall_minute(600), wind: 0, temperature: 28 }
  var pond = pond_with([:stopped; 4], minute(-60), watched)
  plan = pond.plan(status(pond, 5.5, minute(0)), () => tonight)
  expect plan.start.keys() == ["a"]
  pond.cancel(take plan)
  expect round(edit pond, none, 5, tonight)
    == Said { verdict: :missing, reason: :calm_warm_night, start: ["b"] }
}

test "a doubted reading stands in if it's the lower" {
  var pond = pond_with([:stopped; 4], minute(-60), watched)
  expect round(edit pond, 4.01, 0) == believed(:between_thresholds)
  expect round(edit pond, 4.01, 55) == believed(:between_thresholds)
  expect round(edit pond, 3.99, 60) == Said { verdict: :stuck, reason: :low_oxygen, start: ["a"] }
}

test "a critical stand-in raises the critical alarm, for as long as it stands in" {
  var pond = pond_with([:running; 4], minute(-60), watched)
  (oxygen, verdict) = each<(Oxygen?, Verdict)>((7.8, :jumped), (none, :missing))
  expect round(edit pond, 2, 0).critical_alarm
  expect round(edit pond, oxygen, 14) == Said { verdict, reason: :low_oxygen, critical_alarm: true }
  expect round(edit pond, oxygen, 15) == blind(verdict)
}

test "with no grace time, nothing stands in" {
  watch = ProbeWatch(jump: 1, band: 0, stuck_time: 60m, grace: 0s)
  var pond = pond_with([:stopped; 4], minute(-60), Setup { ..watched, watch })
  expect round(edit pond, 8, 0) == believed(:high_oxygen)
  expect round(edit pond, none, 0) == blind(:missing, all_four)
}

test "a doubted reading waits for the minimum rest" {
  var pond = pond_with([:running, :stopped, :stopped, :stopped], minute(-60), watched)
  expect round(edit pond, 8, 0).stop == ["a"]
  pond.report(states([:stopped, :running, :stopped, :stopped]), minute(5))
  pond.report(states([:stopped; 4]), minute(10))
  expect round(edit pond, 9.01, 15) == Said { ..blind(:jumped, ["a", "c", "d"]), shortfall: 1 }
}

test "no reading in the very first plan starts every motor" {
  var pond = pond_with([:stopped; 4], minute(-60), watched)
  expect round(edit pond, none, 0) == blind(:missing, all_four)
}

test "a stuck reading at critical raises both alarms, with everything running" {
  var pond = pond_with([:running; 4], minute(-60), watched)
  expect round(edit pond, 1.5, 0) == Said { ..believed(:low_oxygen), critical_alarm: true }
  expect round(edit pond, 1.5, 55) == Said { ..believed(:low_oxygen), critical_alarm: true }
  expect round(edit pond, 1.5, 70) == Said { ..blind(:stuck), critical_alarm: true }
}

test "without a watch, a reading is only missing or believed, and nothing stands in" {
  var pond = pond_with([:running; 4], minute(-60), unwatched)
  expect round(edit pond, 2.01, 0) == believed(:low_oxygen)
  expect round(edit pond, 2, 5) == Said { ..believed(:low_oxygen), critical_alarm: true }
  expect round(edit pond, none, 10) == blind(:missing)
  expect round(edit pond, 2, 1_000).verdict == :believed
}

test "a reading counts if its plan is cancelled" {
  var pond = pond_with([:stopped; 4], minute(-60), watched)
  plan_and_cancel(edit pond, status(pond, 5, minute(0)))
  expect round(edit pond, 6.5, 5).verdict == :jumped
}

test "a reading doesn't count if its request is refused" {
  var pond = pond_with([:stopped; 4], minute(-60), watched)
  expect round(edit pond, 5, 0) == believed(:between_thresholds)
  var without_d = status(pond, 6, minute(5))
  without_d.motors.retain((name, _) => name != "d")
  expect plan_and_cancel(edit pond, without_d) fails :missing_aerator("d")
  expect round(edit pond, 6.5, 10) == Said { verdict: :jumped, reason: :between_thresholds }
}

test "setting the date changes neither the grace time nor the stuck time" {
  var pond = pond_with([:stopped; 4], minute(-60), watched)
  expect round(edit pond, 5, 0) == believed(:between_thresholds)
  reset = Status { ..status(pond, each(5, 9), minute(5)), wall_clock: wall_minute(100_000) }
  plan = pond.plan(reset, no_forecast)
  expect plan.verdict != :stuck and plan.reason == :between_thresholds
  pond.cancel(take plan)
}

test "a serviced probe begins a new stretch" {
  var pond = pond_with([:stopped; 4], minute(-60), watched)
  expect round(edit pond, 5, 0).verdict == :believed
  expect round(edit pond, 5, 60).verdict == :stuck
  pond.probe_serviced()
  expect round(edit pond, 5, 65).verdict == :believed
  expect round(edit pond, 5, 124).verdict == :believed
  expect round(edit pond, 5, 125).verdict == :stuck
}

test "a serviced probe has no stand-in" {
  var pond = pond_with([:stopped; 4], minute(-60), watched)
  expect round(edit pond, 8, 0) == believed(:high_oxygen)
  pond.probe_serviced()
  expect round(edit pond, none, 1) == blind(:missing, all_four)
}

test "a serviced probe's jumps aren't measured from either of its old readings" {
  var pond = pond_with([:stopped; 4], minute(-60), watched)
  expect round(edit pond, 8, 0).verdict == :believed
  expect round(edit pond, 8, 5).verdict == :believed
  pond.probe_serviced()
  expect round(edit pond, 5, 10).verdict == :believed
  expect round(edit pond, 6.01, 15).verdict == :jumped
}

test "servicing the probe leaves an open plan, the motors and their turns alone" {
  var pond = pond_with([:stopped; 4], minute(-60), each(watched, unwatched))
  plan_and_cancel(edit pond, status(pond, 3.9, minute(0)))
  plan = pond.plan(status(pond, 3.9, minute(5)), no_forecast)
  before = copy pond.motors
  pond.probe_serviced()
  expect pond.is_waiting_for(plan) and pond.motors == before
  pond.confirm(take plan, minute(6))
  expect pond.motors["b"].state == :running
  expect round(edit pond, 3, 10).start == ["c"]
}

// Returns a pond whose probe has read 7.70 from minute 0 to 75, so both motors have run since 70.
fn frozen_pond() -> Pond {
  var pond = pond_with([:stopped; 2], minute(-60), fully_equipped)
  for at in 0..=75 by 5 { _ = round(edit pond, 7.7, at) }
  expect pond.motors.all((_, motor) => motor.state == :running and motor.since == minute(70))
  pond
}

test "a frozen probe is still stuck after a stray high" {
  var pond = frozen_pond()
  expect round(edit pond, 9.9, 80) == blind(:jumped)
  for at in 85..=180 by 5 { expect round(edit pond, 7.7, at) == blind(:stuck) }
}

test "a frozen probe is still stuck after a stray low" {
  var pond = frozen_pond()
  low_stands_in = Said { verdict: :stuck, reason: :low_oxygen, critical_alarm: true }
  expect round(edit pond, 0, 80) == Said { ..believed(:low_oxygen), critical_alarm: true }
  expect round(edit pond, 7.72, 85) == low_stands_in
  expect round(edit pond, 7.72, 90) == low_stands_in
  expect round(edit pond, 7.72, 95) == blind(:stuck)
}

test "two believed readings make a pond forget its stuck level" {
  var pond = frozen_pond()
  expect round(edit pond, 6.9, 80) == believed(:between_thresholds)
  expect round(edit pond, 6.8, 85) == believed(:between_thresholds)
  expect round(edit pond, 7.7, 90) == Said { ..believed(:high_oxygen), stop: ["a", "b"] }
}

test "a stuck reading between two believed ones keeps the stuck level" {
  var pond = frozen_pond()
  expect round(edit pond, 6.9, 80) == believed(:between_thresholds)
  expect round(edit pond, 7.7, 85) == Said { verdict: :stuck, reason: :between_thresholds }
  expect round(edit pond, 6.8, 90) == believed(:between_thresholds)
  expect round(edit pond, 7.7, 95) == Said { verdict: :stuck, reason: :between_thresholds }
}

test "a service makes a pond forget its stuck level" {
  var pond = frozen_pond()
  pond.probe_serviced()
  expect round(edit pond, 7.7, 90) == Said { ..believed(:high_oxygen), stop: ["a", "b"] }
}

test "the stuck level's band is around the stretch's first reading, ends included" {
  var pond = frozen_pond()
  expect round(edit pond, 7.72, 80) == blind(:stuck)
  expect round(edit pond, 9.9, 85) == blind(:jumped)
  (oxygen, verdict) = each<(Oxygen, Verdict)>((7.67, :believed), (7.68, :stuck), (7.73, :believed))
  expect round(edit pond, oxygen, 90).verdict == verdict
}

test "a believed stray above high stops a frozen pond's motors until its grace and their rest end" {
  var pond = frozen_pond()
  expect round(edit pond, 8, 90) == Said { ..believed(:high_oxygen), stop: ["a", "b"] }
  expect round(edit pond, 7.7, 100) == Said { verdict: :stuck, reason: :high_oxygen }
  expect round(edit pond, 7.7, 105) == blind(:stuck, ["a", "b"])
}
