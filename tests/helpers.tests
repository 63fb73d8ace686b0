import ../aeration { Aerator, MotorState, Pond, Thresholds }

pub const thresholds = Thresholds { critical: 2, low: 4, high: 7 }

pub fn minute(n: Int) -> MonotonicTime { MonotonicTime.distant_past() + 1h + n * 1m }

pub fn aerator(name: Str) -> Aerator { Aerator { name, min_run: 10m, min_rest: 5m } }

pub fn states(a: MotorState, b: MotorState, c: MotorState) -> Map<Text, MotorState> {
  Map.of_pairs([("a", a), ("b", b), ("c", c)])
}

pub fn new_pond() -> Pond {
  Pond("north", thresholds, [aerator("a"), aerator("b"), aerator("c")])
}

// Returns a pond whose motors have been in these states since minute 0.
pub fn pond_with(a: MotorState, b: MotorState, c: MotorState) -> Pond {
  var pond = new_pond()
  pond.report(states(a, b, c), minute(0))
  pond
}
