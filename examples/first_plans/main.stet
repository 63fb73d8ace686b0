import aeration { Aerator, EarlyStart, MotorState, Oxygen, Pond, Status, Thresholds }

fn main() {
  var pond = Pond(
    "north",
    Thresholds { critical: 2, low: 4, high: 7 },
    EarlyStart { max_wind: 2, min_temperature: 24, aerators: 1, below: 6 },
    ["paddle", "jet"].map(name => Aerator { name, min_run: 20m, min_rest: 10m }),
  )

  var motors = Map<Text, MotorState>.of_pairs([("paddle", :stopped), ("jet", :stopped)])
  readings: List<Oxygen> = [5.0, 3.9, 1.8, 4.5, 7.2]
  began = Clock.monotonic()
  for round, oxygen in readings {
    // These rounds pretend to be 30 minutes apart, and have no forecast.
    at = began + round * 30m
    status = Status { oxygen, motors: copy motors, at, wall_clock: Clock.now() }
    plan = pond.plan(status, () => none)
    Console.print("{oxygen} mg/L: start {plan.start.keys()}, stop {plan.stop.keys()}")

    // A real program switches its relays here.
    for name in plan.start { motors[name] = :running }
    for name in plan.stop { motors[name] = :stopped }
    pond.confirm(take plan, at)
  }
}
