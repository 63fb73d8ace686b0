import aeration {
  Aerator, DropoutTime, EarlyStart, Forecast, MgPerLiter, MotorState, Oxygen, Pond, ProbeWatch,
  Status, Thresholds,
}
import tasks

// All that the loop needs from your farm.
trait Farm {
  read_motors(self) -> Map<Text, MotorState>
  read_probe(self) -> Oxygen?

  // These return false if the motor didn't switch.
  start_motor(edit self, name: Str) -> Bool
  stop_motor(edit self, name: Str) -> Bool

  // Returns true once, when someone has checked the probe and put it back in the water.
  probe_was_serviced(edit self) -> Bool

  // Asks your weather service, with a time limit, and returns none if it doesn't answer.
  fetch_forecast(self) -> Forecast?
}

fn main() {
  var farm = SampleFarm {}
  run(edit farm)
}

fn run(edit farm: any Farm) {
  var pond = Pond(
    "north",
    Thresholds { critical: 2, low: 4, high: 7 },                             // mg/L
    EarlyStart { max_wind: 2, min_temperature: 24, aerators: 1, below: 6 },  // m/s and °C
    [
      Aerator { name: "paddle", min_run: 20m, min_rest: 10m },
      Aerator { name: "jet", min_run: 5m, min_rest: 5m },
    ],
    ProbeWatch(jump: 1, band: 0.02, stuck_time: 60m, grace: 15m),  // Optional, in mg/L.
    dropout_time: DropoutTime(8m),  // Optional. This rides out one missed round, but not two.
  )

  var forecast: Forecast? = none
  loop {
    // A refused report mustn't end the loop, or the pond is unwatched from then on.
    control(edit pond, edit farm, forecast) catch e { Console.print("alarm: {e}") }

    // A lookup can't use the network, so fetch between rounds, where no start has to wait for it.
    // After midnight, a service may give the coming evening's, which mustn't replace tonight's.
    if farm.fetch_forecast() is some(fetched) {
      if is_under_way(fetched) or not is_under_way(forecast) { forecast = fetched }
    }

    if tasks.sleep(5m) is not :woke { return }
  }
}

fn is_under_way(forecast: Forecast?) -> Bool {
  forecast is some(night) and night.dusk <= Clock.now() < night.dawn
}

// One round for one pond.
fn control(edit pond: Pond, edit farm: any Farm, forecast: Forecast?) {
  // Ask before you read the probe, since the next reading is then believed, whatever it is.
  if farm.probe_was_serviced() { pond.probe_serviced() }

  // Read the clock after the motors, so that no rest or run is counted from before it began.
  motors = farm.read_motors()
  oxygen = farm.read_probe()
  status = Status { oxygen, motors, at: Clock.monotonic(), wall_clock: Clock.now() }

  // A motor's rest counts from its first report, so the first round starts nothing.
  plan = pond.plan(status, () => forecast)
  if plan.shortfall > 0 { Console.print("alarm: short of {plan.shortfall}") }
  if plan.probe_alarm {
    Console.print("alarm: the probe's reading is {plan.verdict.name}")
  }

  if plan.critical_alarm { Console.print("alarm: oxygen is critical") }

  // Try every switch, so that one dead relay can't keep the good motors off.
  var faults = List<Text>()
  for name in plan.start {
    if not farm.start_motor(name) { faults.push("{name} didn't start") }
  }

  for name in plan.stop {
    if not farm.stop_motor(name) { faults.push("{name} didn't stop") }
  }

  for fault in faults { Console.print("alarm: {fault}") }
  if faults.is_empty() {
    // allow(slow-guard): checking a plan only goes through the names of its own motors.
    pond.confirm(take plan, Clock.monotonic())
  } else {
    // allow(slow-guard): the same goes for cancelling one.
    pond.cancel(take plan)
    motors_now = farm.read_motors()
    pond.report(motors_now, Clock.monotonic())
  }
}

// Put your own relays, probe and weather service in place of these.
type SampleFarm {}

SampleFarm is Farm {
  fn read_motors(self) -> Map<Text, MotorState> {
    Map.of_pairs([("paddle", :stopped), ("jet", :stopped)])
  }

  fn read_probe(self) -> Oxygen? { Oxygen.of(try MgPerLiter.from_float(3.5, :half_even)) }

  fn start_motor(edit self, name: Str) -> Bool {
    Console.print("start {name}")
    true
  }

  fn stop_motor(edit self, name: Str) -> Bool {
    Console.print("stop {name}")
    true
  }

  fn probe_was_serviced(edit self) -> Bool { false }

  fn fetch_forecast(self) -> Forecast? { none }
}
