# aeration

On a still summer night, the fish and algae in a pond use up its dissolved oxygen, and no wind puts it back. A farmer can lose the whole pond before dawn. Aerators prevent that, but they cost power, and a motor that's switched too often burns out.

This Stet package decides when to start and stop them. It starts aerators when oxygen is low, adds more as it falls, and stops them once it's high again. On a night that's forecast to be calm and warm, it starts them early. Every motor gets its minimum run and its minimum rest.

Every few minutes, your control program gives it a pond's oxygen reading and motor states, and gets back a plan. You do the switching, and then confirm the plan or cancel it. The package reads no clock and switches nothing itself.

## A first example
Make a program, and add this package to it.

```sh
stet new pond_control tool empty
cd pond_control
stet add PATH/TO/THIS/FOLDER farm/aeration
```

Put this in src/main.stet. It takes a pond with two aerators through five readings. The thresholds are in mg/L, the wind is in m/s and the temperature is in °C.

```stet
import farm/aeration { Aerator, EarlyStart, MotorState, Oxygen, Pond, Status, Thresholds }

fn main() {
  var pond = Pond(
    "north",
    Thresholds { critical: 2, low: 4, high: 7 },
    EarlyStart { max_wind: 2, min_temperature: 24, aerators: 1, below: 6 },
    ["paddle", "jet"].map(name => Aerator { name, min_run: 20m, min_rest: 10m }),
  )

  var motors = Map<Text, MotorState>.of_pairs([("paddle", :stopped), ("jet", :stopped)])
  readings: List<Oxygen> = [5.0, 3.9, 1.8, 4.5, 7.2]
  began = Clock.monotonic()
  for round, oxygen in readings {
    // These rounds pretend to be 30 minutes apart, and have no forecast.
    at = began + round * 30m
    status = Status { oxygen, motors: copy motors, at, wall_clock: Clock.now() }
    plan = pond.plan(status, () => none)
    Console.print("{oxygen} mg/L: start {plan.start.keys()}, stop {plan.stop.keys()}")

    // A real program switches its relays here.
    for name in plan.start { motors[name] = :running }
    for name in plan.stop { motors[name] = :stopped }
    pond.confirm(take plan, at)
  }
}
```

Then `stet run` prints this.

```text
5.00 mg/L: start [], stop []
3.90 mg/L: start ["paddle"], stop []
1.80 mg/L: start ["jet"], stop []
4.50 mg/L: start [], stop []
7.20 mg/L: start [], stop ["paddle", "jet"]
```

The first aerator starts below 4 mg/L, and the second at 2 or less. Both run on until oxygen is above 7. For a real pond, begin from [the full control loop](#the-full-control-loop), which also raises alarms and copes with faults.

## The calls
Keep one `Pond` for each real pond, each with a name of its own. It needs `critical < low < below <= high`, distinct names for its aerators, and an early start of between one and all of them. Otherwise `Pond` fails with a `SetupError`. A probe watch and a dropout time are optional, and have their own sections below.

| Call | What it does |
|-|-|
| `pond.plan(status, lookup)` | Records the motors' states, and returns a `Plan` with `start`, `stop`, a `reason`, a `shortfall`, a `verdict` on the reading, a `probe_alarm` and a `critical_alarm`. Raise an alarm on a shortfall too, since the pond needs that many more aerators than can start. |
| `pond.confirm(take plan, at)` | Records that the whole plan was carried out. Read the clock after the last switch. |
| `pond.cancel(take plan)` | Drops the plan. If a switch fails, try all the others before you cancel, or one dead relay can keep the good motors off. If you tried any of it, call `report` next, before you undo any of it. A run that's never reported earns the motor no rest. |
| `pond.report(motors, at)` | Records the motors' states without making a plan. |
| `pond.probe_serviced()` | Forgets the believed readings, the stretch and the stuck level, and changes nothing else. Call it at any time, even while a plan is open. |

A report, or a request for a plan, is refused with a `ReportError` if a plan is still open, if its time is earlier than the last one, or if it leaves out a motor or names an unknown one. It then changes nothing, and your lookup isn't asked. A refused request starts nothing and raises no alarm, however low the oxygen is, so raise one yourself, as the full control loop does.

Report every motor as `:running`, `:stopped` or `:unavailable`. The last is for one that has tripped, is locked out or can't be reached. It isn't counted as giving air, so below `low` another aerator can start in its place. **Between the thresholds, nothing stands in for a motor that trips,** unless the forecast rule calls for it. An unavailable motor begins a full rest or run when it's back, unless it keeps its clock (see "Riding out dropouts").

`Oxygen.of(x)` turns an `MgPerLiter` into a reading, or into none if it's outside 0 to 100 mg/L. **A number just under zero is no reading, so it raises no critical alarm of its own,** though a probe that's slightly off may give −0.01 in water with no oxygen.

Nothing is saved. A program that restarts makes new ponds, which know nothing of earlier readings. A motor's rest counts from its first report, so a new pond goes one minimum rest without a start, however low its oxygen is.

**If your program survives a panic that loses an open plan, that pond refuses every request from then on.** Only a new `Pond` helps.

## What it decides
Oxygen here is the believed reading, or the stand-in for one that isn't believed (see "Watching the probe").

| Oxygen | The plan |
|-|-|
| Above `high` | Stops every motor that has had its minimum run, and starts none, on any night. A stand-in stops nothing. |
| From `low` to `high` | Stops nothing. Only the forecast rule starts anything. |
| Below `low` | Calls for one aerator, and for more at even steps down to `critical`. |
| At or below `critical`, or no reading | Calls for every aerator. |

A plan starts just enough motors to reach the number that's called for, counting those that are running. It only starts ones that have had their minimum rest. If there are too few, it starts all of those, and its `shortfall` is how many are lacking.

**Aerators take turns.** The rested one that has gone longest without being asked to start goes first, and ties go in the order of setup. A start that's cancelled still counts as a turn.

**The forecast rule.** From the forecast's dusk until its dawn, if the wind is at most `max_wind` and the temperature is at least `min_temperature`, a reading under `below` calls for `aerators` motors. Your lookup is asked once if the reading is under `below`, and `aerators` is more than are running and more than the reading calls for. Otherwise it isn't asked, so a plan at or below `critical`, or with no reading, never waits for it.

A plan's `reason` is `:calm_warm_night` if your lookup was asked and returned such a night. Otherwise it's `:low_oxygen`, `:between_thresholds`, `:high_oxygen` or `:no_reading`.

**Give the forecast for the night that's under way,** or by day for the next one. Its `dawn` is the one after its `dusk`, so don't pair one calendar day's sunset and sunrise. Any other forecast starts nothing, and the plan shows no sign of it. After midnight, a weather service may already give the coming evening's, so keep tonight's until its dawn, as the full control loop does.

**Leave a gap between `below` and `high`.** They may be equal, but on such a night readings of 6.99 and 7.01 around a `high` of 7 then switch motors as often as their minimum times allow.

**The lookup** may read a variable, a file or a `readonly` port. It can't make an HTTP call, even a GET, since that could switch a relay. Keep it quick, because the plan waits for it.

## Riding out dropouts
If the link to a motor misses a round, the pond can't know what the motor did meanwhile, so it begins the motor's rest or run again. A `DropoutTime` lets the motor keep its clock through a short gap.

A motor's dropout lasts from the first report that shows it unavailable to the first that shows it back. A request for a plan counts as a report, unless it's refused. Each dropout is measured alone, motor by motor. While a motor is away, it's never switched or counted on for air.

| The motor is back | Its rest or run |
|-|-|
| In less than the dropout time, in the state that it left in | Keeps its clock. It's counted from where it was before, with the time away included. |
| In the other state, however soon | Begins in full, since the motor may have only just been switched. |
| After the dropout time or longer | Begins in full. |

A motor has no clock to keep if it was unavailable in its first report. Nor has one that a cancelled plan asked to start or stop, if the next report shows it unavailable, since it may have tripped on being switched. Each begins in full when it's back. A dropout time of zero is the same as none, and every dropout then restarts the clock. A negative one fails with a `DropoutError`.

**Any other motor that's switched and switched back while it's away keeps its clock,** since no report shows it. That includes one that trips and is restarted. If you know that it happened, keep reporting the motor as unavailable until the dropout time is up.

**A link that keeps dropping keeps its motors from starting, unless the dropout time is longer than its dropouts.** If their clocks restart more often than their minimum rest, they never start, even at critical oxygen, and each plan that needs them shows a shortfall. To choose a dropout time, multiply the most rounds in a row that your link misses by the time between rounds, and add about half a round, since rounds run late and a dropout has to be shorter. With rounds every 5 minutes, 8 minutes rides out one missed round, and 13 rides out two. Go no longer than you need, since the pond can't see what a motor does while it's away.

## Watching the probe
A probe can freeze at one reading, catch a bubble or be left out of the water, and then show plenty of oxygen in a pond that has none. A `ProbeWatch` judges each reading before the pond acts on it.

Without a `ProbeWatch`, every reading is believed, and nothing stands in for a missing one. A watch's `jump` and `stuck_time` have to be above zero, and its `band` and `grace` can't be negative, or it fails with a `WatchError`. A plan's `verdict` is the first of these that fits:

| Verdict | The reading |
|-|-|
| `:missing` | There's none. |
| `:jumped` | It's more than `jump` above each of the last two believed readings, however old, or above the only one. With none, nothing has jumped. |
| `:stuck` | Its stretch began at least `stuck_time` ago, or it's within `band` of the pond's stuck level, ends included. A stretch lasts while readings stay within `band` of its first, ends included. Jumped readings count in it, and missing ones are skipped. |
| `:believed` | Any other. |

**The stuck level** keeps one stray reading from having a frozen probe believed again. When a reading is stuck because its stretch has lasted `stuck_time`, that stretch's first reading becomes the level. The pond forgets it at a service, or once two readings have been believed since the last stuck one.

**A reading that isn't believed stops nothing.** While the last believed reading is younger than `grace`, it stands in, or the doubted reading does if that's lower. The plan is the one that the stand-in would get, with its reason and forecast. Otherwise it's the plan for no reading, so a doubted 5.0 may start every aerator.

Readings are timed by `status.at`. One counts even if its plan is cancelled, but not if the request is refused.

**Alarms** are raised on any pond, watched or not. `probe_alarm` is raised when the plan is the one for no reading. `critical_alarm` is raised when the reading, believed or not, or its stand-in is at or below `critical`.

**The watch's limits:**
- A truly steady pond looks stuck.
- A frozen probe that flickers by more than `band`, or strays before it's ever stuck, may never be caught.
- A stray that's believed is acted on, even from a frozen probe, so one above `high` stops motors. Two with no stuck reading between them make the pond forget its stuck level.
- True readings may look jumped until the probe is serviced. That can follow a real rise during a gap in readings, or one quick rise with no gap. It can also follow two stray lows in a row, or just one if it's the first reading after a service or a restart.
- Slow drift goes unnoticed.
- A sharp fall looks like one stray low until a second reading is believed. So the reading right after it is believed up to `jump` above the old level, and may stop motors.
- The first reading after a service, or after your program restarts, is believed, even if the probe is still out of the water.

## The full control loop
This program runs one pond with every option, a round every 5 minutes. Put it in src/main.stet, and replace `SampleFarm` with your own relays, probe and weather service. As it stands, `stet run` prints `alarm: short of 1` at once, because no motor has been seen to rest yet, and `start jet` 5 minutes later. It runs until you stop it.

```stet
import farm/aeration {
  Aerator, DropoutTime, EarlyStart, Forecast, MgPerLiter, MotorState, Oxygen, Pond, ProbeWatch,
  Status, Thresholds,
}
import tasks

// All that the loop needs from your farm.
trait Farm {
  read_motors(self) -> Map<Text, MotorState>
  read_probe(self) -> Oxygen?

  // These return false if the motor didn't switch.
  start_motor(edit self, name: Str) -> Bool
  stop_motor(edit self, name: Str) -> Bool

  // Returns true once, when someone has checked the probe and put it back in the water.
  probe_was_serviced(edit self) -> Bool

  // Asks your weather service, with a time limit, and returns none if it doesn't answer.
  fetch_forecast(self) -> Forecast?
}

fn main() {
  var farm = SampleFarm {}
  run(edit farm)
}

fn run(edit farm: any Farm) {
  var pond = Pond(
    "north",
    Thresholds { critical: 2, low: 4, high: 7 },                             // mg/L
    EarlyStart { max_wind: 2, min_temperature: 24, aerators: 1, below: 6 },  // m/s and °C
    [
      Aerator { name: "paddle", min_run: 20m, min_rest: 10m },
      Aerator { name: "jet", min_run: 5m, min_rest: 5m },
    ],
    ProbeWatch(jump: 1, band: 0.02, stuck_time: 60m, grace: 15m),  // Optional, in mg/L.
    dropout_time: DropoutTime(8m),  // Optional. This rides out one missed round, but not two.
  )

  var forecast: Forecast? = none
  loop {
    // A refused report mustn't end the loop, or the pond is unwatched from then on.
    control(edit pond, edit farm, forecast) catch e { Console.print("alarm: {e}") }

    // A lookup can't use the network, so fetch between rounds, where no start has to wait for it.
    // After midnight, a service may give the coming evening's, which mustn't replace tonight's.
    if farm.fetch_forecast() is some(fetched) {
      if is_under_way(fetched) or not is_under_way(forecast) { forecast = fetched }
    }

    if tasks.sleep(5m) is not :woke { return }
  }
}

fn is_under_way(forecast: Forecast?) -> Bool {
  forecast is some(night) and night.dusk <= Clock.now() < night.dawn
}

// One round for one pond.
fn control(edit pond: Pond, edit farm: any Farm, forecast: Forecast?) {
  // Ask before you read the probe, since the next reading is then believed, whatever it is.
  if farm.probe_was_serviced() { pond.probe_serviced() }

  // Read the clock after the motors, so that no rest or run is counted from before it began.
  motors = farm.read_motors()
  oxygen = farm.read_probe()
  status = Status { oxygen, motors, at: Clock.monotonic(), wall_clock: Clock.now() }

  // A motor's rest counts from its first report, so the first round starts nothing.
  plan = pond.plan(status, () => forecast)
  if plan.shortfall > 0 { Console.print("alarm: short of {plan.shortfall}") }
  if plan.probe_alarm {
    Console.print("alarm: the probe's reading is {plan.verdict.name}")
  }

  if plan.critical_alarm { Console.print("alarm: oxygen is critical") }

  // Try every switch, so that one dead relay can't keep the good motors off.
  var faults = List<Text>()
  for name in plan.start {
    if not farm.start_motor(name) { faults.push("{name} didn't start") }
  }

  for name in plan.stop {
    if not farm.stop_motor(name) { faults.push("{name} didn't stop") }
  }

  for fault in faults { Console.print("alarm: {fault}") }
  if faults.is_empty() {
    // allow(slow-guard): checking a plan only goes through the names of its own motors.
    pond.confirm(take plan, Clock.monotonic())
  } else {
    // allow(slow-guard): the same goes for cancelling one.
    pond.cancel(take plan)
    motors_now = farm.read_motors()
    pond.report(motors_now, Clock.monotonic())
  }
}

// Put your own relays, probe and weather service in place of these.
type SampleFarm {}

SampleFarm is Farm {
  fn read_motors(self) -> Map<Text, MotorState> {
    Map.of_pairs([("paddle", :stopped), ("jet", :stopped)])
  }

  fn read_probe(self) -> Oxygen? { Oxygen.of(try MgPerLiter.from_float(3.5, :half_even)) }

  fn start_motor(edit self, name: Str) -> Bool {
    Console.print("start {name}")
    true
  }

  fn stop_motor(edit self, name: Str) -> Bool {
    Console.print("stop {name}")
    true
  }

  fn probe_was_serviced(edit self) -> Bool { false }

  fn fetch_forecast(self) -> Forecast? { none }
}
```

**Keep the fetch under 3 minutes.** It adds to the time between rounds, so with a slower one, the dropout time of 8 minutes no longer rides out a missed round.

[demo/main.stet](demo/main.stet) takes three ponds through a still night, with a jammed motor, a frozen probe and both alarms. Build it with `stet build demo/main.stet -o tmp/demo`, and run `tmp/demo`.

## What's proved
The compiler proves these for every input, and not just for those that a test tries. Oxygen here is the believed reading, or its stand-in.

- **No motor is switched too soon.** It has its whole rest or run after each stop or start that you reported or confirmed, over any run of calls and with any dropout time.
- **The record of each motor is what you last reported or confirmed.** One that's unavailable is never switched, and only those that are running count as giving air.
- **Plans follow the rules in "What it decides".** That covers their starts, stops, shortfall and reason, the aerators' turns, and when your lookup is asked.
- **A pond gets air when it needs it.** Below `low`, no plan leaves it with nothing running or starting while it has a rested motor. At or below `high`, lower oxygen never leaves fewer aerators running or called for, whatever the forecast.
- **Motors keep their clocks just when "Riding out dropouts" says,** and otherwise wait in full.
- **Verdicts, stand-ins, alarms and services are just as "Watching the probe" and "The calls" say.** Only a plan or a service changes what a pond remembers of its readings.
- **Doubting a reading never costs air.** It stops no motor, and never leaves fewer running or called for than it would if believed. The last stuck reading stays doubted over any run of calls, until a service or two believed readings.
- **Settings, reports and requests are refused just when this page says.** Settings are kept as you gave them, a refusal changes nothing, and the error from `report` names a fault that's really there.
- **The package's own code doesn't panic,** apart from the checks at run time below.

### Where the proofs stop
- They go by what you tell the pond. They can't tell whether your reports, times or believed readings are true, or whether you switched what you confirmed.
- A switch that no report shows gets no minimum rest or run, unless a cancelled plan asked for it and the motor is next reported unavailable.
- They cover a lookup that returns an answer or reads one from a port, whatever that answer is, but not one that panics or never returns.
- Nothing checks that each real pond has just one `Pond`, with a name of its own. Two for one real pond would each allow switches that the other didn't know of. Two that share a name can't tell their plans apart if those have the same time and switches.

### What the compiler refuses
A program doesn't compile if it drops, copies, forges or edits a plan, ends one twice, copies a pond or edits its fields, builds a watch or a dropout time without its checks, or passes a lookup that switches or saves something. [test/misuse.sh](test/misuse.sh) tries each of those. A lookup can still print and log, so don't switch motors by printing from one.

### What's checked at run time
Each of these panics if it's broken, and tests set off the first three.

- A plan that's confirmed or cancelled has to have the name, time and switches that the pond is waiting for. It's proved that no plan for other switches passes, even from a pond with the same name.
- A plan can't be confirmed at a time before it was made.
- A minimum time can't be negative.
- A reading or a threshold has to be from 0 to 100 mg/L. So pass your probe's number through `Oxygen.of`, which gives none in place of a panic.

### What's only tested
- It's only tested which error `Pond`, `ProbeWatch` or `plan` gives when it refuses, which fault is named if there are several, and which numbers `Oxygen.of` accepts.
- The two programs on this page are only tested. They're in [examples/](examples), where the full control loop is run with dead relays, bad reports, slow fetches and forecasts for the wrong night. [test/readme.sh](test/readme.sh) checks that this page shows those files, and the first one's output.
- The tests also compare ponds with a plain model over generated runs, with and without a watch and a dropout time.

To check all of this, run `stet prove --thorough` and then `stet test --thorough --scripts`.
