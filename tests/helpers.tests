import ../aeration {
  Aerator, DropoutTime, EarlyStart, Forecast, MinimumTime, MotorState, Oxygen, Plan, Pond,
  ProbeWatch, Reason, Status, Thresholds, Verdict,
}

pub const thresholds = Thresholds { critical: 2, low: 4, high: 7 }
pub const early_start = EarlyStart { max_wind: 2, min_temperature: 24, aerators: 2, below: 6 }
pub const usual_watch = ProbeWatch(jump: 1, band: 0.02, stuck_time: 60m, grace: 15m)

// No time is before the distant past, so minute 0 is a day later, to leave room for earlier ones.
pub fn minute(n: Int) -> MonotonicTime { MonotonicTime.distant_past() + 24h + n * 1m }

// What the wall clock says at that minute.
pub fn wall_minute(n: Int) -> Moment { Moment.epoch() + n * 1m }

pub fn no_forecast() -> Forecast? { none }

pub fn aerator(name: Str) -> Aerator { Aerator { name, min_run: 10m, min_rest: 5m } }

const motor_names: List<Text> = ["a", "b", "c", "d"]

// Gives the first of these states to motor a, the second to b, and so on.
pub fn states(motors: [MotorState]) -> Map<Text, MotorState> {
  Map.of_pairs(List.filled_by(motors.size, i => (motor_names[i], motors[i])))
}

// The settings that differ among the tests' ponds.
pub data Setup {
  name: Text = "north",
  min_run: MinimumTime = 10m,
  min_rest: MinimumTime = 5m,
  early_start: EarlyStart = early_start,
  watch: ProbeWatch? = none,
  dropout_time: DropoutTime? = none,
}

pub const fully_equipped = Setup {
  min_run: 20m,
  min_rest: 15m,
  early_start: EarlyStart { ..early_start, aerators: 1 },
  watch: usual_watch,
  dropout_time: DropoutTime(10m),
}

// Returns a pond with a motor for each of these states, which were first reported at `since`.
pub fn pond_with(
  motors: [MotorState],
  since: MonotonicTime = minute(0),
  setup: Setup = Setup {},
) -> Pond {
  Setup { min_run, min_rest, watch, dropout_time, .. } = setup
  report = states(motors)
  aerators = report.keys().map(name => Aerator { name, min_run, min_rest })
  var pond = Pond(setup.name, thresholds, setup.early_start, aerators, watch, dropout_time)
  pond.report(report, since)
  pond
}

// Returns a status in which the motors are as the pond last recorded them.
pub fn status(pond: Pond, oxygen: Oxygen?, at: MonotonicTime) -> Status {
  motors = Map.of(pond.motors.entry_list(), entry => (entry.key, entry.value.state))
  Status { oxygen, motors, at, wall_clock: wall_minute(0) + (at - minute(0)) }
}

// What a plan said. Unlike the plan, this can be compared and dropped.
pub data Outcome {
  verdict: Verdict = :believed,
  reason: Reason,
  start: List<Text> = [],
  stop: List<Text> = [],
  shortfall: Int = 0,
  probe_alarm: Bool = false,
  critical_alarm: Bool = false,
}

fn outcome_of(plan: Plan) -> Outcome {
  Outcome {
    verdict: plan.verdict,
    reason: plan.reason,
    start: plan.start.keys(),
    stop: plan.stop.keys(),
    shortfall: plan.shortfall,
    probe_alarm: plan.probe_alarm,
    critical_alarm: plan.critical_alarm,
  }
}

// Makes a plan, confirms it at once and returns what it said.
pub fn carry_out(
  edit pond: Pond,
  oxygen: Oxygen?,
  at: MonotonicTime,
  forecast: Forecast? = none,
) -> Outcome {
  plan = pond.plan(status(pond, oxygen, at), () => forecast)
  outcome = outcome_of(plan)
  pond.confirm(take plan, at)
  outcome
}

// Makes a plan, cancels it and returns what it said. Unless `motors` is given, the request has them
// as the pond last recorded them.
pub fn plan_and_cancel(
  edit pond: Pond,
  oxygen: Oxygen?,
  at: MonotonicTime,
  motors: Map<Text, MotorState>? = none,
) -> Outcome {
  request = status(pond, oxygen, at)
  plan = pond.plan(Status { ..request, motors: motors else request.motors }, no_forecast)
  outcome = outcome_of(plan)
  pond.cancel(take plan)
  outcome
}
