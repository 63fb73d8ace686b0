import ../aeration { Aerator, DropoutTime, EarlyStart, MotorState, Pond, Thresholds }
import ./helpers {
  aerator, early_start, fully_equipped, minute, plan_and_cancel, pond_with, states, thresholds,
  usual_watch,
}

test "a pond that couldn't be controlled is refused" {
  crossed = Thresholds { ..thresholds, high: 3 }
  expect Pond("north", crossed, early_start, [aerator("a")]) fails :thresholds_out_of_order
  expect Pond("north", thresholds, early_start, []) fails :no_aerators
  expect Pond("north", thresholds, early_start, [
    aerator("a"),
    aerator("a"),
  ]) fails :duplicate_aerator("a")
}

test "an early start that the pond couldn't make is refused" {
  aerators = [aerator("a"), aerator("b")]
  bad_level = EarlyStart { ..early_start, below: each(4, 7.01) }
  expect Pond("north", thresholds, bad_level, aerators) fails :early_level_out_of_range
  bad_count = EarlyStart { ..early_start, aerators: each(0, 3) }
  expect Pond("north", thresholds, bad_count, aerators) fails :early_count_out_of_range
  expect Pond("north", thresholds, EarlyStart { ..early_start, below: 7 }, aerators) succeeds
}

fn refusal_of_setup(levels: Thresholds, early_count: Int, aerators: [Aerator]) -> Text? {
  early = EarlyStart { ..early_start, aerators: early_count }
  _ = Pond("north", levels, early, aerators) catch e { return "{e}" }
  none
}

test "a pond with two bad settings is refused for the first" {
  twins = [aerator("a"), aerator("a")]
  expect refusal_of_setup(Thresholds { ..thresholds, high: 3 }, 1, [])
    == "the thresholds must be in the order critical < low < high"
  expect refusal_of_setup(thresholds, 3, twins)
    == "an early start must be of at least one aerator, and at most all"
  expect refusal_of_setup(thresholds, 1, twins) == "two aerators are named a"
}

test "a pond has a probe watch only if it's given one" {
  aerators = [aerator("a"), aerator("b")]
  expect Pond("north", thresholds, early_start, aerators, usual_watch).watch == usual_watch
  expect Pond("north", thresholds, early_start, aerators).watch is none
}

test "a pond's dropout time is zero unless it's given one" {
  aerators = [aerator("a"), aerator("b")]
  pond = Pond("north", thresholds, early_start, aerators, dropout_time: DropoutTime(10m))
  expect pond.dropout_time == 10m
  expect Pond("north", thresholds, early_start, aerators).dropout_time == 0s
}

test "a report restarts the timers of just the motors that changed" {
  var pond = pond_with([:running, :running, :stopped])
  pond.report(states([:running, :stopped, :stopped]), minute(3))
  expect pond.motors.values().map(motor => motor.state) == [:running, :stopped, :stopped]
  expect pond.motors.values().map(motor => motor.since) == [minute(0), minute(3), minute(0)]
}

test "a report that's refused changes nothing" {
  var pond = pond_with([:stopped; 3])
  before = copy pond.motors
  var report = states([:running; 3])
  expect pond.report(report, minute(-1)) fails :out_of_order
  report["d"] = :running
  expect pond.report(report, minute(1)) fails :unknown_aerator("d")
  report.retain((name, _) => name < "c")
  expect pond.report(report, minute(1)) fails :missing_aerator("c")
  expect pond.motors == before and pond.reported_at == minute(0)
}

fn refusal_of_plan(edit pond: Pond, motors: Map<Text, MotorState>, at: MonotonicTime) -> Text? {
  _ = plan_and_cancel(edit pond, 3, at, motors) catch e { return "{e}" }
  none
}

test "a request for a plan is refused as a report is, and says why" {
  var pond = pond_with([:stopped; 3])
  var motors = states([:running; 3])
  expect refusal_of_plan(edit pond, motors, minute(-1))
    == "the report is older than the pond's last one"
  motors["d"] = :running
  expect refusal_of_plan(edit pond, motors, minute(1)) == "the pond has no aerator named d"
  motors.retain((name, _) => name < "c")
  expect refusal_of_plan(edit pond, motors, minute(1)) == "the report doesn't give the state of c"
}

test "a report with two faults is refused for the first" {
  var pond = pond_with([:stopped; 2], minute(-60), fully_equipped)
  motors = Map<Text, MotorState>.of_pairs([("a", :stopped), ("c", :stopped)])
  expect pond.report(motors, minute(-120)) fails :out_of_order
  expect pond.report(motors, minute(1)) fails :unknown_aerator("c")
  expect refusal_of_plan(edit pond, motors, minute(-120))
    == "the report is older than the pond's last one"
  expect refusal_of_plan(edit pond, motors, minute(1)) == "the pond has no aerator named c"
}
