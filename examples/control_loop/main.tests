import system { FakeLog, FakeStdout }
import tasks

// Time is simulated here.
fn printed_within(time: Duration, prefix: Str) -> List<Text> {
  var stdout = FakeStdout.new()
  _ = tasks.within(time, () => with Console = edit stdout, Log = FakeLog.new() { main() })
  output = stdout.out.utf8_lossy()
  output.lines().filter_map(line => line.strip_prefix(prefix).map(rest => copy rest))
}

fn starts_within(time: Duration) -> List<Text> { printed_within(time, "start ") }

// The program may have been restarted just after it stopped a motor. The shortest rest is 5m.
test "the example starts no motor until it has seen it rest" { expect starts_within(5m - 1s) == [] }

test "the example starts a motor once it has rested" {
  expect printed_within(6m, "") == ["alarm: short of 1", "start jet"]
}

// Its probe always reads 3.5, which is last believed at 55m, and stands in for 15m more.
test "the example raises the alarm for its frozen probe" {
  expect printed_within(69m, "alarm: the probe's reading is ") == []
  expect printed_within(71m, "alarm: the probe's reading is ") == ["stuck"]
}

// From here, a farm that follows a script takes the place of the sample one.

type Name = paddle | jet

type Flaw = left_out(Name) | unknown_motor

// These are minutes from the first round. The day between two nights is short, to fit in a test.
table Night | dusk: Int | dawn: Int {
  last      | -1680     | -1080
  tonight   | -240      | 32
  next      | 42        | 600
}

// Every night is warm.
data Weather { night: Night, is_calm: Bool = true }

data Round {
  oxygen: Oxygen? = 3.5,
  away: List<Name> = [],
  dead_relays: List<Name> = [],

  // What's wrong with the motors' states. A late flaw only shows once a switch has failed.
  flaw: Flaw? = none,
  is_flaw_late: Bool = false,

  // What the fetch at the end of the round gives.
  weather: Weather? = none,
}

type ScriptedFarm {
  rounds: List<Round>,
  fetch_time: Duration,
  began: Moment = Moment.epoch(),
  now: Int = -1,
  failed_in: Int? = none,
  states: Map<Text, MotorState> = Map(),
}

ScriptedFarm is Farm {
  // The loop asks this once in each round, before anything else, so it's where a round begins. The
  // clock couldn't tell, since a round may be late. `run_script` splits the output at this line.
  fn probe_was_serviced(edit self) -> Bool {
    Console.print("round")
    @now += 1
    false
  }

  fn read_motors(self) -> Map<Text, MotorState> {
    flaw = if @rounds[@now].is_flaw_late and @failed_in != @now { none } else { @rounds[@now].flaw }
    var states = Map<Text, MotorState>()
    if flaw is some(:unknown_motor) { states["pump"] = :stopped }
    for motor in Name.all {
      if flaw == Flaw.left_out(motor) { continue }
      state = @states.get(motor.name) else :stopped
      states[motor.name] = if @rounds[@now].away.has(motor) { :unavailable } else { state }
    }

    states
  }

  fn read_probe(self) -> Oxygen? { @rounds[@now].oxygen }

  fn start_motor(edit self, name: Str) -> Bool {
    Console.print("start {name}")
    @switch(name, :running)
  }

  fn stop_motor(edit self, name: Str) -> Bool {
    Console.print("stop {name}")
    @switch(name, :stopped)
  }

  fn fetch_forecast(self) -> Forecast? {
    _ = tasks.sleep(@fetch_time)
    Weather { night, is_calm } = try @rounds[@now].weather
    Forecast {
      dusk: @began + night.dusk * 1m,
      dawn: @began + night.dawn * 1m,
      wind: if is_calm { 0.5 } else { 8 },
      temperature: 27,
    }
  }
}

fn ScriptedFarm.switch(edit self, name: Str, state: MotorState) -> Bool {
  if @rounds[@now].dead_relays.any(motor => motor.name == name) {
    @failed_in = @now
    return false
  }

  @states[name] = state
  true
}

// Runs the example for as long as these rounds should take, and returns the lines of each.
fn run_script(rounds: [Round], fetch_time: Duration = 0s) -> List<List<Text>> {
  var stdout = FakeStdout.new()
  var farm = ScriptedFarm { rounds, fetch_time, began: Clock.now() }
  _ = tasks.within(rounds.size * (5m + fetch_time) - 1m, () => {
    with Console = edit stdout, Log = FakeLog.new() { run(edit farm) }
  })

  var printed = List<List<Text>>()
  for line in stdout.out.utf8_lossy().lines() {
    if line == "round" { printed.push([]) } else { printed[printed.size - 1].push(line) }
  }

  printed
}

// The paddle's rest is 10m.
test "the example rides out one missed round, but not two" {
  misses = each(1, 2)
  printed = run_script(List.filled_by(5, i => {
    Round { away: if 1 <= i <= misses { [:paddle, :jet] } else { [:jet] } }
  }))

  expect printed.any(lines => lines.has("start paddle")) == (misses == 1)
}

test "the example only rides out a missed round if its fetch takes under 3 minutes" {
  fetch_time = each(3m - 1s, 3m)
  without_jet = Round { away: [:jet] }
  printed = run_script([without_jet, Round { away: [:paddle, :jet] }, without_jet], fetch_time)
  expect printed[2].has("start paddle") == (fetch_time < 3m)
}

test "a dead relay doesn't keep the good motor off" {
  critical = Round { oxygen: 1.5, dead_relays: [:paddle] }
  printed = run_script([Round { ..critical, away: [:jet] }, critical, critical])
  expect printed[2].has("start jet")
  expect printed[2].has("alarm: paddle didn't start")
}

// With no reading, both motors are asked to start at 10m. The first reading stops them at 35m.
test "whichever switches fail, each is tried, named and tried again in the next round" {
  dead_relays = Name.all.filter(_ => each(false, true))
  (at, verb) = each((2, "start"), (7, "stop"))
  var rounds = List.filled_by(9, i => Round { oxygen: if i < 7 { none } else { 8 } })
  rounds[0].away = [:jet]
  rounds[at].dead_relays = dead_relays

  printed = run_script(rounds)
  for motor in Name.all {
    expect printed[at].has("{verb} {motor.name}")
    expect printed[at].has("alarm: {motor.name} didn't {verb}") == dead_relays.has(motor)
    expect printed[at + 1].has("{verb} {motor.name}") == dead_relays.has(motor)
  }
}

// The jet's run is 5m, so it can only be stopped at 15m if its start was reported at 10m.
test "the example reports what it did of a plan that it cancels" {
  blind = Round { oxygen: none, dead_relays: [:paddle] }
  printed = run_script([Round { ..blind, away: [:jet] }, blind, blind, Round { oxygen: 8 }])
  expect printed[3] == ["stop jet"]
}

test "a bad report raises an alarm, and the next round goes on" {
  printed = run_script([Round {}, Round { flaw: :left_out(:jet) }, Round {}])
  expect printed[1] == ["alarm: the report doesn't give the state of jet"]
  expect printed[2] == ["start paddle"]
}

// Two good rounds come first, so that the motors are rested.
test "whatever goes wrong, every round is run on time, and says why a report was refused" (
  script: List<Round>,
) {
  rounds = [Round { oxygen: 5 }, Round { oxygen: 5 }] + script
  printed = run_script(rounds)
  expect printed.size == rounds.size
  for i, round in rounds {
    flaw = round.flaw else continue
    reason = match flaw {
      :left_out(motor) => "the report doesn't give the state of {motor.name}"
      :unknown_motor => "the pond has no aerator named pump"
    }

    is_shown = not round.is_flaw_late or printed[i].any(line => line.contains("didn't"))
    expect printed[i].has("alarm: {reason}") == is_shown
  }
}

// The probe reads 6.5 while these are fetched, one in each round. Returns the next round's lines,
// for a reading of 5.
fn after_fetching(fetches: List<Weather?>) -> List<Text> {
  rounds = fetches.map(weather => Round { oxygen: 6.5, weather }) + [Round { oxygen: 5 }]
  run_script(rounds)[fetches.size]
}

const calm_tonight = Weather { night: :tonight }
const calm_next = Weather { night: :next }

test "the next night's forecast doesn't replace tonight's" {
  expect after_fetching([calm_tonight, calm_next, calm_next]) == ["start paddle"]
}

test "a newer forecast for tonight replaces the first" {
  windy_tonight = Weather { night: :tonight, is_calm: false }
  expect after_fetching([calm_tonight, calm_next, windy_tonight]) == []
}

test "whatever else is fetched, a night goes by the latest forecast for it" (
  fetches: [Weather?; 5],
) {
  latest = fetches.filter_map(weather => weather).last_where(weather => weather.night == :tonight)
  expect after_fetching(fetches) == if latest == calm_tonight { ["start paddle"] } else { [] }
}

// Dawn is at 32m, so the last two fetches are by day, and the reading of 5 is after dusk.
test "once a night is over, the latest forecast for the next one is kept" {
  (first, second) = (each(false, true), each(false, true))
  by_day = [first, second].map(is_calm => Weather { night: :next, is_calm })
  fetches = List.filled_by<Weather?>(9, i => if i < 7 { calm_tonight } else { by_day[i - 7] })
  expect after_fetching(fetches) == if second { ["start paddle"] } else { [] }
}
