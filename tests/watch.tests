import ../aeration { Forecast, MgPerLiter, Oxygen, Pond, ProbeWatch, Reason, Status, Verdict }
import ./helpers {
  Outcome, Setup, carry_out, fully_equipped, minute, no_forecast, plan_and_cancel, pond_with,
  states, status, wall_minute,
}

const watched = Setup { ..fully_equipped, dropout_time: none }
const unwatched = Setup { ..watched, watch: none }
const all_four: List<Text> = ["a", "b", "c", "d"]

fn believed(reason: Reason) -> Outcome { Outcome { reason } }

// The plan for no reading.
fn blind(verdict: Verdict, start: List<Text> = []) -> Outcome {
  Outcome { verdict, reason: :no_reading, start, probe_alarm: true }
}

test "a bubble on the probe switches nothing" {
  var pond = pond_with([:running, :running, :running, :stopped], minute(-60), watched)
  expect carry_out(edit pond, 2.5, minute(0)) == believed(:low_oxygen)
  expect carry_out(edit pond, 7.8, minute(5)) == Outcome { verdict: :jumped, reason: :low_oxygen }
  expect carry_out(edit pond, 2.45, minute(10)) == believed(:low_oxygen)
}

test "without a watch, a bubble is believed and stops the motors" {
  var pond = pond_with([:running, :running, :running, :stopped], minute(-60), unwatched)
  expect carry_out(edit pond, 2.5, minute(0)) == believed(:low_oxygen)
  expect carry_out(edit pond, 7.8, minute(5))
    == Outcome { reason: :high_oxygen, stop: ["a", "b", "c"] }
}

test "a probe that's out of the water starts every motor, and stays jumped until it's serviced" {
  var pond = pond_with([:running, :running, :running, :stopped], minute(-60), watched)
  expect carry_out(edit pond, 2.5, minute(0)) == believed(:low_oxygen)
  expect carry_out(edit pond, 7.8, minute(5)) == Outcome { verdict: :jumped, reason: :low_oxygen }
  expect carry_out(edit pond, 7.8, minute(10)) == Outcome { verdict: :jumped, reason: :low_oxygen }
  expect carry_out(edit pond, 7.8, minute(15)) == blind(:jumped, ["d"])
  expect carry_out(edit pond, 7.8, minute(70)) == blind(:jumped)
  pond.probe_serviced()
  expect carry_out(edit pond, 7.8, minute(75)) == Outcome { reason: :high_oxygen, stop: all_four }
}

test "a rise of just the jump is believed, and any more isn't" {
  var pond = pond_with([:stopped; 4], minute(-60), watched)
  expect carry_out(edit pond, 5, minute(0)) == believed(:between_thresholds)
  expect carry_out(edit pond, 6, minute(5)) == believed(:between_thresholds)
  expect carry_out(edit pond, 7.01, minute(10))
    == Outcome { verdict: :jumped, reason: :between_thresholds }
}

test "one stray low reading is acted on, and doesn't make the next look jumped" {
  var pond = pond_with([:stopped; 4], minute(-60), watched)
  expect carry_out(edit pond, 5, minute(0)) == believed(:between_thresholds)
  expect carry_out(edit pond, 0.5, minute(5))
    == Outcome { reason: :low_oxygen, start: all_four, critical_alarm: true }
  expect carry_out(edit pond, 5.1, minute(10)) == believed(:between_thresholds)
}

test "a jump is measured from just the last two believed readings, however old" {
  var pond = pond_with([:running; 4], minute(-60), watched)
  expect carry_out(edit pond, 7, minute(0)).verdict == :believed
  expect carry_out(edit pond, 5, minute(5)).verdict == :believed
  expect carry_out(edit pond, 5.5, minute(10)).verdict == :believed
  expect carry_out(edit pond, 6.51, minute(100_000)) == blind(:jumped)
  expect carry_out(edit pond, 6.5, minute(100_005)).verdict == :believed
}

test "a jumped reading begins a stretch, and ends the one before" {
  var pond = pond_with([:stopped; 4], minute(-60), watched)
  expect carry_out(edit pond, 5, minute(0)).verdict == :believed
  expect carry_out(edit pond, 6.01, minute(5)).verdict == :jumped
  (oxygen, verdict) = each<(Oxygen, Verdict)>((6, :stuck), (5, :believed))
  expect carry_out(edit pond, oxygen, minute(65)).verdict == verdict
}

test "a frozen probe is stuck until its reading leaves the band" {
  var pond = pond_with([:stopped; 4], minute(-60), watched)
  expect carry_out(edit pond, 7.7, minute(0)) == believed(:high_oxygen)
  expect carry_out(edit pond, 7.72, minute(30)) == believed(:high_oxygen)
  expect carry_out(edit pond, none, minute(40))
    == Outcome { verdict: :missing, reason: :high_oxygen }
  expect carry_out(edit pond, 7.68, minute(55)) == believed(:high_oxygen)
  expect carry_out(edit pond, 7.7, minute(60)) == Outcome { verdict: :stuck, reason: :high_oxygen }
  expect carry_out(edit pond, 7.7, minute(70)) == blind(:stuck, all_four)
  expect carry_out(edit pond, 7.67, minute(90)) == Outcome { reason: :high_oxygen, stop: all_four }
}

test "a high stand-in for a dropped reading stops nothing" {
  var pond = pond_with([:stopped; 4], minute(-60), watched)
  pond.report(states([:running, :stopped, :stopped, :stopped]), minute(-15))
  expect carry_out(edit pond, 8, minute(0)) == believed(:high_oxygen)
  expect carry_out(edit pond, none, minute(5))
    == Outcome { verdict: :missing, reason: :high_oxygen }
  expect carry_out(edit pond, 8.1, minute(10)) == Outcome { reason: :high_oxygen, stop: ["a"] }
}

test "a stand-in gets the forecast rule, even if its own plan was cancelled" {
  tonight = Forecast { dusk: wall_minute(0), dawn: wall_minute(600), wind: 0, temperature: 28 }
  var pond = pond_with([:stopped; 4], minute(-60), watched)
  plan = pond.plan(status(pond, 5.5, minute(0)), () => tonight)
  expect plan.start.keys() == ["a"]
  pond.cancel(take plan)
  expect carry_out(edit pond, none, minute(5), tonight)
    == Outcome { verdict: :missing, reason: :calm_warm_night, start: ["b"] }
}

test "a doubted reading stands in if it's the lower" {
  var pond = pond_with([:stopped; 4], minute(-60), watched)
  expect carry_out(edit pond, 4.01, minute(0)) == believed(:between_thresholds)
  expect carry_out(edit pond, 4.01, minute(55)) == believed(:between_thresholds)
  expect carry_out(edit pond, 3.99, minute(60))
    == Outcome { verdict: :stuck, reason: :low_oxygen, start: ["a"] }
}

test "a critical stand-in raises the critical alarm, for as long as it stands in" {
  var pond = pond_with([:running; 4], minute(-60), watched)
  (oxygen, verdict) = each<(Oxygen?, Verdict)>((7.8, :jumped), (none, :missing))
  expect carry_out(edit pond, 2, minute(0)).critical_alarm
  expect carry_out(edit pond, oxygen, minute(14))
    == Outcome { verdict, reason: :low_oxygen, critical_alarm: true }
  expect carry_out(edit pond, oxygen, minute(15)) == blind(verdict)
}

test "with no grace time, nothing stands in" {
  watch = ProbeWatch(jump: 1, band: 0, stuck_time: 60m, grace: 0s)
  var pond = pond_with([:stopped; 4], minute(-60), Setup { ..watched, watch })
  expect carry_out(edit pond, 8, minute(0)) == believed(:high_oxygen)
  expect carry_out(edit pond, none, minute(0)) == blind(:missing, all_four)
}

test "a doubted reading waits for the minimum rest" {
  var pond = pond_with([:running, :stopped, :stopped, :stopped], minute(-60), watched)
  expect carry_out(edit pond, 8, minute(0)).stop == ["a"]
  pond.report(states([:stopped, :running, :stopped, :stopped]), minute(5))
  pond.report(states([:stopped; 4]), minute(10))
  expect carry_out(edit pond, 9.01, minute(15))
    == Outcome { ..blind(:jumped, ["a", "c", "d"]), shortfall: 1 }
}

test "no reading in the very first plan starts every motor" {
  var pond = pond_with([:stopped; 4], minute(-60), watched)
  expect carry_out(edit pond, none, minute(0)) == blind(:missing, all_four)
}

test "a stuck reading at critical raises both alarms, with everything running" {
  var pond = pond_with([:running; 4], minute(-60), watched)
  expect carry_out(edit pond, 1.5, minute(0))
    == Outcome { reason: :low_oxygen, critical_alarm: true }
  expect carry_out(edit pond, 1.5, minute(55))
    == Outcome { reason: :low_oxygen, critical_alarm: true }
  expect carry_out(edit pond, 1.5, minute(70)) == Outcome { ..blind(:stuck), critical_alarm: true }
}

test "without a watch, a reading is only missing or believed, and nothing stands in" {
  var pond = pond_with([:running; 4], minute(-60), unwatched)
  expect carry_out(edit pond, 2.01, minute(0)) == believed(:low_oxygen)
  expect carry_out(edit pond, 2, minute(5)) == Outcome { reason: :low_oxygen, critical_alarm: true }
  expect carry_out(edit pond, none, minute(10)) == blind(:missing)
  expect carry_out(edit pond, 2, minute(1_000)).verdict == :believed
}

test "a reading counts if its plan is cancelled" {
  var pond = pond_with([:stopped; 4], minute(-60), watched)
  _ = plan_and_cancel(edit pond, 5, minute(0))
  expect carry_out(edit pond, 6.5, minute(5)).verdict == :jumped
}

test "a reading doesn't count if its request is refused" {
  var pond = pond_with([:stopped; 4], minute(-60), watched)
  expect carry_out(edit pond, 5, minute(0)) == believed(:between_thresholds)
  without_d = states([:stopped; 3])
  expect plan_and_cancel(edit pond, 6, minute(5), without_d) fails :missing_aerator("d")
  expect carry_out(edit pond, 6.5, minute(10))
    == Outcome { verdict: :jumped, reason: :between_thresholds }
}

test "setting the date changes neither the grace time nor the stuck time" {
  var pond = pond_with([:stopped; 4], minute(-60), watched)
  expect carry_out(edit pond, 5, minute(0)) == believed(:between_thresholds)
  reset = Status { ..status(pond, each(5, 9), minute(5)), wall_clock: wall_minute(100_000) }
  plan = pond.plan(reset, no_forecast)
  expect plan.verdict != :stuck and plan.reason == :between_thresholds
  pond.cancel(take plan)
}

test "a serviced probe begins a new stretch" {
  var pond = pond_with([:stopped; 4], minute(-60), watched)
  expect carry_out(edit pond, 5, minute(0)).verdict == :believed
  expect carry_out(edit pond, 5, minute(60)).verdict == :stuck
  pond.probe_serviced()
  expect carry_out(edit pond, 5, minute(65)).verdict == :believed
  expect carry_out(edit pond, 5, minute(124)).verdict == :believed
  expect carry_out(edit pond, 5, minute(125)).verdict == :stuck
}

test "a serviced probe has no stand-in" {
  var pond = pond_with([:stopped; 4], minute(-60), watched)
  expect carry_out(edit pond, 8, minute(0)) == believed(:high_oxygen)
  pond.probe_serviced()
  expect carry_out(edit pond, none, minute(1)) == blind(:missing, all_four)
}

test "a serviced probe's jumps aren't measured from either of its old readings" {
  var pond = pond_with([:stopped; 4], minute(-60), watched)
  expect carry_out(edit pond, 8, minute(0)).verdict == :believed
  expect carry_out(edit pond, 8, minute(5)).verdict == :believed
  pond.probe_serviced()
  expect carry_out(edit pond, 5, minute(10)).verdict == :believed
  expect carry_out(edit pond, 6.01, minute(15)).verdict == :jumped
}

test "servicing the probe leaves an open plan, the motors and their turns alone" {
  var pond = pond_with([:stopped; 4], minute(-60), each(watched, unwatched))
  _ = plan_and_cancel(edit pond, 3.9, minute(0))
  plan = pond.plan(status(pond, 3.9, minute(5)), no_forecast)
  before = copy pond.motors
  pond.probe_serviced()
  expect pond.is_waiting_for(plan) and pond.motors == before
  pond.confirm(take plan, minute(6))
  expect pond.motors["b"].state == :running
  expect carry_out(edit pond, 3, minute(10)).start == ["c"]
}

test "a number just under zero is no reading, and raises no critical alarm" {
  var pond = pond_with([:stopped; 2], minute(-60), fully_equipped)
  reading = Oxygen.of(MgPerLiter.units(-1))
  last_stands_in = Outcome { verdict: :missing, reason: :between_thresholds }
  expect carry_out(edit pond, 5, minute(0)) == believed(:between_thresholds)
  expect carry_out(edit pond, reading, minute(5)) == last_stands_in
  expect carry_out(edit pond, reading, minute(10)) == last_stands_in
  expect carry_out(edit pond, reading, minute(15)) == blind(:missing, ["a", "b"])
}

test "a stray low that comes first makes true readings look jumped, until a service" {
  var pond = pond_with([:stopped; 2], minute(-60), fully_equipped)
  expect carry_out(edit pond, 0.5, minute(0))
    == Outcome { reason: :low_oxygen, start: ["a", "b"], critical_alarm: true }
  expect carry_out(edit pond, 7.7, minute(5))
    == Outcome { verdict: :jumped, reason: :low_oxygen, critical_alarm: true }
  expect carry_out(edit pond, 7.7, minute(15)) == blind(:jumped)
  expect carry_out(edit pond, 7.7, minute(10_080)) == blind(:jumped)
  pond.probe_serviced()
  expect carry_out(edit pond, 7.7, minute(10_085))
    == Outcome { reason: :high_oxygen, stop: ["a", "b"] }
}

test "one quick rise makes true readings look jumped, with no gap" {
  var pond = pond_with([:stopped; 2], minute(-60), fully_equipped)
  readings: List<Oxygen> = [2, 1.9, 3.1, 3.9, 7.5]
  verdicts = List.filled_by(5, i => carry_out(edit pond, readings[i], minute(5 * i)).verdict)
  expect verdicts == [:believed, :believed, :jumped, :jumped, :jumped]
}

// Returns a pond whose probe has read 7.70 from minute 0 to 75, so both motors have run since 70.
fn frozen_pond() -> Pond {
  var pond = pond_with([:stopped; 2], minute(-60), fully_equipped)
  for at in 0..=75 by 5 { _ = carry_out(edit pond, 7.7, minute(at)) }
  expect pond.motors.all((_, motor) => motor.state == :running and motor.since == minute(70))
  pond
}

test "a frozen probe is still stuck after a stray high" {
  var pond = frozen_pond()
  expect carry_out(edit pond, 9.9, minute(80)) == blind(:jumped)
  for at in 85..=180 by 5 {
    expect carry_out(edit pond, 7.7, minute(at)) == blind(:stuck)
  }
}

test "a frozen probe is still stuck after a stray low" {
  var pond = frozen_pond()
  low_stands_in = Outcome { verdict: :stuck, reason: :low_oxygen, critical_alarm: true }
  expect carry_out(edit pond, 0, minute(80))
    == Outcome { reason: :low_oxygen, critical_alarm: true }
  expect carry_out(edit pond, 7.72, minute(85)) == low_stands_in
  expect carry_out(edit pond, 7.72, minute(90)) == low_stands_in
  expect carry_out(edit pond, 7.72, minute(95)) == blind(:stuck)
}

test "two believed readings make a pond forget its stuck level" {
  var pond = frozen_pond()
  expect carry_out(edit pond, 6.9, minute(80)) == believed(:between_thresholds)
  expect carry_out(edit pond, 6.8, minute(85)) == believed(:between_thresholds)
  expect carry_out(edit pond, 7.7, minute(90)) == Outcome { reason: :high_oxygen, stop: ["a", "b"] }
}

test "a stuck reading between two believed ones keeps the stuck level" {
  var pond = frozen_pond()
  expect carry_out(edit pond, 6.9, minute(80)) == believed(:between_thresholds)
  expect carry_out(edit pond, 7.7, minute(85))
    == Outcome { verdict: :stuck, reason: :between_thresholds }
  expect carry_out(edit pond, 6.8, minute(90)) == believed(:between_thresholds)
  expect carry_out(edit pond, 7.7, minute(95))
    == Outcome { verdict: :stuck, reason: :between_thresholds }
}

test "only believed readings count toward forgetting the stuck level" {
  var pond = frozen_pond()
  expect carry_out(edit pond, 6.9, minute(80)) == believed(:between_thresholds)
  expect carry_out(edit pond, none, minute(85)).verdict == :missing
  expect carry_out(edit pond, 9.9, minute(90)).verdict == :jumped

  has_second_believed = each(false, true)
  if has_second_believed {
    expect carry_out(edit pond, 6.8, minute(95)) == believed(:between_thresholds)
    expect carry_out(edit pond, 7.7, minute(100))
      == Outcome { reason: :high_oxygen, stop: ["a", "b"] }
  } else {
    expect carry_out(edit pond, 7.7, minute(95)) == blind(:stuck)
  }
}

test "a new stuck level replaces the old" {
  var pond = frozen_pond()
  expect carry_out(edit pond, 6.9, minute(80)) == believed(:between_thresholds)
  expect carry_out(edit pond, 6.9, minute(140)) == blind(:stuck)
  expect carry_out(edit pond, 7.7, minute(145))
    == Outcome { reason: :high_oxygen, stop: ["a", "b"] }
}

test "a service makes a pond forget its stuck level" {
  var pond = frozen_pond()
  pond.probe_serviced()
  expect carry_out(edit pond, 7.7, minute(90)) == Outcome { reason: :high_oxygen, stop: ["a", "b"] }
}

test "the stuck level's band is around the stretch's first reading, ends included" {
  var pond = frozen_pond()
  expect carry_out(edit pond, 7.72, minute(80)) == blind(:stuck)
  expect carry_out(edit pond, 9.9, minute(85)) == blind(:jumped)
  (oxygen, verdict) = each<(Oxygen, Verdict)>((7.67, :believed), (7.68, :stuck), (7.73, :believed))
  expect carry_out(edit pond, oxygen, minute(90)).verdict == verdict
}

test "a believed stray above high stops a frozen pond's motors until its grace and their rest end" {
  var pond = frozen_pond()
  expect carry_out(edit pond, 8, minute(90)) == Outcome { reason: :high_oxygen, stop: ["a", "b"] }
  expect carry_out(edit pond, 7.7, minute(100)) == Outcome { verdict: :stuck, reason: :high_oxygen }
  expect carry_out(edit pond, 7.7, minute(105)) == blind(:stuck, ["a", "b"])
}
