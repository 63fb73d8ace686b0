import ../aeration {
  Aerator, EarlyStart, Forecast, MotorState, Oxygen, Pond, Reason, Status, Thresholds,
}

pub const thresholds = Thresholds { critical: 2, low: 4, high: 7 }
pub const early_start = EarlyStart { max_wind: 2, min_temperature: 24, aerators: 2, below: 6 }

pub fn minute(n: Int) -> MonotonicTime { MonotonicTime.distant_past() + 1h + n * 1m }

// What the wall clock says at that minute.
pub fn wall_minute(n: Int) -> Moment { Moment.epoch() + n * 1m }

pub fn no_forecast() -> Forecast? { none }

pub fn aerator(name: Str) -> Aerator { Aerator { name, min_run: 10m, min_rest: 5m } }

pub fn states(a: MotorState, b: MotorState, c: MotorState) -> Map<Text, MotorState> {
  Map.of_pairs([("a", a), ("b", b), ("c", c)])
}

pub fn new_pond() -> Pond {
  Pond("north", thresholds, early_start, [aerator("a"), aerator("b"), aerator("c")])
}

// Returns a pond whose motors have been in these states since minute 0.
pub fn pond_with(a: MotorState, b: MotorState, c: MotorState) -> Pond {
  var pond = new_pond()
  pond.report(states(a, b, c), minute(0))
  pond
}

// Returns a pond of that name, whose motors have been stopped since minute 0.
pub fn named_pond(name: Str) -> Pond {
  var pond = Pond(name, thresholds, early_start, [aerator("a"), aerator("b"), aerator("c")])
  pond.report(states(:stopped, :stopped, :stopped), minute(0))
  pond
}

// Returns a status in which the motors are as the pond last recorded them.
pub fn status(pond: Pond, oxygen: Oxygen?, at: MonotonicTime) -> Status {
  motors = Map.of(pond.motors.entry_list(), entry => (entry.key, entry.value.state))
  Status { oxygen, motors, at, wall_clock: wall_minute(0) + (at - minute(0)) }
}

pub data Outcome {
  reason: Reason,
  start: List<Text> = [],
  stop: List<Text> = [],
  shortfall: Int = 0,
}

// Makes a plan, confirms it at once and returns what it said.
pub fn carry_out(
  edit pond: Pond,
  oxygen: Oxygen?,
  at: MonotonicTime,
  forecast: Forecast? = none,
) -> Outcome {
  plan = pond.plan(status(pond, oxygen, at), () => forecast)
  outcome = Outcome {
    reason: plan.reason,
    start: plan.start.keys(),
    stop: plan.stop.keys(),
    shortfall: plan.shortfall,
  }

  pond.confirm(take plan, at)
  outcome
}
