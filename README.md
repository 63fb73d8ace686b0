# aeration

A Stet package that decides when to start and stop a fish pond's aerators. Every few minutes, your control program gives it the pond's oxygen reading and motor states, and gets back a plan. You do the switching, and then confirm the plan or cancel it. The package reads no clock and switches nothing itself.

## Using it
Add it to your program with `stet add PATH/TO/THIS/FOLDER farm/aeration`. Keep one `Pond` for each pond, each with a name of its own.

```stet
import farm/aeration {
  Aerator, EarlyStart, Forecast, MgPerLiter, MotorState, Oxygen, Pond, Status, Thresholds,
}
import tasks

fn main() {
  var pond = Pond(
    "north",
    Thresholds { critical: 2, low: 4, high: 7 },  // mg/L
    EarlyStart { max_wind: 2, min_temperature: 24, aerators: 1, below: 6 },  // m/s and °C
    [
      Aerator { name: "paddle", min_run: 20m, min_rest: 10m },
      Aerator { name: "jet", min_run: 5m, min_rest: 5m },
    ],
  )

  var forecast: Forecast? = none
  loop {
    // Read the clock after the motors, so that no rest or run is counted from before it began.
    motors = read_motors()
    status = Status { oxygen: read_probe(), motors, at: Clock.monotonic(), wall_clock: Clock.now() }

    // A motor's rest counts from its first report, so the first round starts nothing.
    plan = pond.plan(status, () => forecast)
    for name in plan.start { Console.print("start {name}") }
    for name in plan.stop { Console.print("stop {name}") }
    if plan.shortfall > 0 { Console.print("alarm: short of {plan.shortfall}") }

    // allow(slow-guard): checking a plan only goes through the names of its own motors.
    pond.confirm(take plan, Clock.monotonic())

    // A lookup can't use the network, so fetch between rounds, where no start has to wait for it.
    forecast = fetch_forecast() else forecast
    if tasks.sleep(5m) is not :woke { return }
  }
}

// Read your own relays and probe in these two.
fn read_motors() -> Map<Text, MotorState> {
  Map.of_pairs([("paddle", :stopped), ("jet", :stopped)])
}

fn read_probe() -> Oxygen? { Oxygen.of(try MgPerLiter.from_float(3.5, :half_even)) }

// Ask your weather service here, with a time limit, and return none if it doesn't answer.
fn fetch_forecast() -> Forecast? { none }
```

[demo/main.stet](demo/main.stet) takes three ponds through a still night, with a jammed motor, a frozen probe and both alarms. Build it with `stet build demo/main.stet -o tmp/demo`, and run `tmp/demo`.

| Call | What it does |
|-|-|
| `pond.plan(status, lookup)` | Records the motors' states, and returns a `Plan` with `start`, `stop`, a `reason` and a `shortfall`. Raise an alarm on a shortfall, since the pond needs that many more aerators than can start. |
| `pond.confirm(take plan, at)` | Records that the whole plan was carried out. Read the clock after the last switch. |
| `pond.cancel(take plan)` | Drops the plan. If you carried out part of it, call `report` next, before you undo any of it. A run that's never reported earns the motor no rest. |
| `pond.report(motors, at)` | Records the motors' states without making a plan. |

Report every motor as `:running`, `:stopped` or `:unavailable`. The last is for one that has tripped, is locked out or can't be reached, and another aerator then stands in for it. It begins a full rest or run when it's back. `Oxygen.of(x)` turns an `MgPerLiter` into a reading, or into none if it's outside 0 to 100 mg/L.

## What it decides
| Oxygen | The plan |
|-|-|
| Above `high` | Stops every motor, on any night. |
| From `low` to `high` | Stops nothing. Only the forecast rule starts anything. |
| Below `low` | Calls for one aerator, and for more at even steps down to `critical`. |
| At or below `critical`, or no reading | Calls for every aerator. |

**The forecast rule.** From the forecast's dusk until its dawn, if the wind is at most `max_wind` and the temperature is at least `min_temperature`, a reading under `below` calls for `aerators` motors. Your lookup is asked only if that's more than are running, and more than the reading calls for. So it's never asked at or below `critical`.

**The lookup** may read a variable, a file or a `readonly` port. It can't make an HTTP call, even a GET, since that could switch a relay. Keep it quick, because the plan waits for it.

In every case, a motor waits out its minimum rest or run.

## What's proved
- No motor is started before its minimum rest is over, or stopped before its minimum run is, by the times that you report. That holds over any run of reports, plans, confirmations and cancellations, and so does this: the record of each motor is what you last reported or confirmed.
- A pond never takes a plan for other switches in place of its own, even from a pond with the same name.
- Only a reading above `high` stops a motor. It stops all that have had their run, and starts none.
- Between the thresholds, a motor starts only if your lookup returned a calm, warm night that's now under way.
- Below `low`, a pond that has a rested motor is never left with nothing running or starting. At `critical`, or with no reading, every rested motor is started.
- A plan starts just enough motors to reach the number that's called for, or else every rested one, with the rest as its shortfall. That number rises at even steps from `low` to `critical`.
- Whatever the forecast, a lower reading never leaves fewer aerators running or called for. On a calm, warm night, that's at least the early start's number at any reading under `below`.
- A plan's `reason` is `:calm_warm_night` just when the forecast rule applied. Otherwise it says where the reading lies, or that there was none.
- Aerators take turns. No rested one is passed over for one that was asked to start more recently, and ties go in the order of setup.
- Your lookup is asked at most once for each plan, and just when the forecast rule above says. It isn't asked with no reading, or for a request that's refused.
- `Pond` accepts your settings exactly when `critical < low < below <= high`, the aerators' names are distinct, and an early start is of between one and all of them. It keeps those settings as you gave them.
- A report or a request for a plan is refused exactly when a plan is still open, its time is earlier than the last one, or it doesn't name just the pond's motors. It then changes nothing. The error from `report` names a fault that's really there.
- The package's own code doesn't panic, apart from the checks at run time below.

**Where the proofs stop.** The claims about plans are proved for a lookup that returns an answer or reads one from a port, whatever that answer is. They don't cover one that panics or never returns. Nor can they tell whether your reports and times are true, or whether you switched what you confirmed.

**The compiler refuses** a program that drops, copies, forges or edits a plan, ends one twice, copies a pond or edits its fields, or passes a lookup that switches or saves something. [test/misuse.sh](test/misuse.sh) tries each of those. A lookup can still print and log, so don't switch motors by printing from one.

**Checked at run time,** with a panic: a plan goes back to a pond that's waiting for one with its name, time and switches, it isn't confirmed at a time before it was made, and no minimum time is negative. Tests set off each of those checks.

**Not checked:** that each real pond has just one `Pond`, with a name of its own. Two `Pond`s for one real pond would each allow switches that the other didn't know of. Two that share a name can't tell their plans apart if those have the same time and switches.

**Only tested:** which error `Pond` or `plan` gives when it refuses, and which numbers `Oxygen.of` accepts. The tests also compare a pond with a plain model, over generated runs, and [test/readme.sh](test/readme.sh) runs the example above.

To check all of this, run `stet prove --thorough` and then `stet test --thorough --scripts`.
