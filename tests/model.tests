// Compares a pond with a plain model of the rules, which calls none of the package's code.

import random
import ../aeration {
  Aerator, Celsius, DropoutTime, EarlyStart, Forecast, MetersPerSecond, MgPerLiter, MotorState,
  Oxygen, Plan, Pond, ProbeWatch, Reason, Status, Verdict,
}
import ./helpers { early_start, minute, thresholds, wall_minute }

type Count = Int where 1 <= it <= 5
type Minutes = Int where 0 <= it <= 12
type Hundredths = Int where 0 <= it <= 900  // An oxygen reading.

table Weather    | wind: Int | temperature: Int {
  still_and_warm | 1         | 28
  still_and_cool | 1         | 12
  windy_and_warm | 8         | 28
}

data Round {
  wait: Minutes,
  oxygen: Hundredths?,
  weather: Weather?,
  is_night: Bool,

  // The probe is serviced while this round's plan is open.
  is_serviced: Bool,

  // A motor that changed behind the pond's back.
  surprise: (Count, MotorState)?,

  // How long the plan took to carry out, or none if it was cancelled.
  switching: Minutes?,
}

// These aren't in alphabetical order, forward or backward.
const names: List<Text> = ["paddle", "vortex", "jet", "spray", "blower"]

data ModelMotor {
  name: Text,
  run: Int,
  rest: Int,
  dropout_time: Int,
  state: MotorState = :stopped,
  since: Int = 0,
  last_turn: Int = -1,

  // Every change of state, and its time.
  changes: List<(MotorState, Int)> = [(:stopped, 0)],

  // The round before this one asked to switch it, and was cancelled.
  is_in_doubt: Bool = false,
}

// The clock is found by going back over each short dropout that has this state on both sides.
fn ModelMotor.become(edit self, state: MotorState, now: Int) {
  if state == @state { return }
  @state = state
  @changes.push((state, now))
  var i = @changes.size - 1
  while i >= 2
      and @changes[i - 1].0 == :unavailable
      and @changes[i - 2].0 == state
      and @changes[i].1 < @changes[i - 1].1 + @dropout_time {
    i -= 2
  }

  @since = @changes[i].1
}

// The jump is in steps of 0.25 mg/L, and the band in hundredths. The stuck time is in steps of 5m.
data ModelWatch { jump: Count, band: Int where 0 <= it <= 3, stuck: Count, grace: Minutes }

// The model keeps every reading since the probe was last serviced.
data Entry { oxygen: Int, at: Int, verdict: Verdict }

fn ModelWatch.is_near(self, a: Int, b: Int) -> Bool { a - @band <= b <= a + @band }

// Returns the first reading of this one's stretch, if that has lasted the stuck time.
fn long_stretch(oxygen: Int, now: Int, earlier: [Entry], watch: ModelWatch) -> Int? {
  readings = earlier.map(entry => (entry.oxygen, entry.at)) + [(oxygen, now)]
  var first = readings[0]
  for next in readings {
    if not watch.is_near(first.0, next.0) { first = next }
  }

  if first.1 + 5 * watch.stuck <= now { first.0 } else { none }
}

// Goes back to the reading that set the level, unless two were believed with no stuck one between.
fn stuck_level(log: [Entry], watch: ModelWatch) -> Int? {
  var believed = 0
  for i, entry in reverse log {
    if entry.verdict == :believed { believed += 1 }
    if believed == 2 { return none }
    if entry.verdict != :stuck { continue }
    if long_stretch(entry.oxygen, entry.at, log[..i], watch) is some(level) { return level }
    believed = 0
  }

  none
}

fn verdict_on(reading: Int?, now: Int, log: [Entry], model_watch: ModelWatch?) -> Verdict {
  oxygen = reading else return :missing
  watch = model_watch else return :believed
  last_two = log.filter(entry => entry.verdict == :believed).last_items(2)
  if not last_two.is_empty() and last_two.all(entry => oxygen > entry.oxygen + 25 * watch.jump) {
    return :jumped
  }

  if long_stretch(oxygen, now, log, watch) is not none { return :stuck }
  if stuck_level(log, watch) is some(level) and watch.is_near(level, oxygen) { return :stuck }
  :believed
}

fn stand_in(doubted: Int?, now: Int, log: [Entry], model_watch: ModelWatch?) -> Int? {
  watch = try model_watch
  last = try log.last_where(entry => entry.verdict == :believed)
  if last.at + watch.grace <= now { return none }
  if doubted is some(oxygen) and oxygen < last.oxygen { oxygen } else { last.oxygen }
}

// The verdict on a round's reading, and the oxygen that its plan should be for.
data Finding { verdict: Verdict, oxygen: Int? }

data Demand { reason: Reason, count: Int, lookups: Int = 0 }

// The thresholds are 2, 4 and 7 mg/L, and an early start is made below 6.
fn called_for(round: Round, finding: Finding, installed: Int, running: Int, early: Int) -> Demand {
  oxygen = finding.oxygen else return Demand { reason: :no_reading, count: installed }
  if oxygen > 700 { return Demand { reason: :high_oxygen, count: 0 } }
  var count = 0
  for k in 0..installed {
    if oxygen < 400 and (400 - oxygen) * (installed - 1) >= 200 * k { count += 1 }
  }

  asks = oxygen < 600 and count < early and running < early
  if asks and round.is_night and round.weather == :still_and_warm {
    return Demand { reason: :calm_warm_night, count: early, lookups: 1 }
  }

  Demand {
    reason: if oxygen < 400 { :low_oxygen } else { :between_thresholds },
    count,
    lookups: Int(asks),
  }
}

// Picks the rested motor whose last turn is oldest, again and again. The earlier one wins a tie.
fn next_in_turn(motors: [ModelMotor], count: Int, now: Int) -> List<Text> {
  var chosen = List<Text>()
  for _ in 0..count {
    var best: ModelMotor? = none
    for motor in motors {
      is_rested = motor.state == :stopped and now >= motor.since + motor.rest
      if not is_rested or chosen.has(motor.name) { continue }
      if best is some(rival) and rival.last_turn <= motor.last_turn { continue }
      best = motor
    }

    if best is some(motor) { chosen.push(motor.name) }
  }

  chosen
}

fn check_plan(
  plan: Plan,
  motors: [ModelMotor],
  round: Round,
  finding: Finding,
  now: Int,
  early: Int,
  lookups: Int,
) {
  rested = motors.filter(m => m.state == :stopped and now >= m.since + m.rest).map(m => m.name)
  has_run = motors.filter(m => m.state == :running and now >= m.since + m.run).map(m => m.name)
  running = motors.count(m => m.state == :running)
  demand = called_for(round, finding, motors.size, running, early)
  missing = max(demand.count - running, 0)
  is_high = finding.verdict == :believed and round.oxygen is some(oxygen) and oxygen > 700

  expect plan.verdict == finding.verdict
  expect plan.probe_alarm == (finding.oxygen is none)
  expect plan.critical_alarm == ((round.oxygen else 900) <= 200 or (finding.oxygen else 900) <= 200)
  expect plan.reason == demand.reason
  expect lookups == demand.lookups
  expect plan.start.all(name => rested.has(name))
  expect plan.start.size == min(missing, rested.size)
  expect plan.start == Set.of(next_in_turn(motors, missing, now))
  expect plan.shortfall == missing - plan.start.size
  expect plan.stop.keys() == if is_high { has_run } else { [] }
}

// A lookup can't edit a counter, so it calls this to be counted.
port Lookups {
  note() readonly
}

fn forecast_for(round: Round, now: Int) -> Forecast? {
  Lookups.note()
  weather = try round.weather
  dusk = wall_minute(if round.is_night { now } else { now + 1 })
  Forecast {
    dusk,
    dawn: dusk + 8h,
    wind: MetersPerSecond(weather.wind),
    temperature: Celsius(weather.temperature),
  }
}

fn real_watch(watch: ModelWatch?) -> ProbeWatch? {
  ModelWatch { jump, band, stuck, grace } = try watch
  ProbeWatch(MgPerLiter.units(25 * jump), MgPerLiter.units(band), stuck * 5m, grace * 1m)
}

fn compare(
  installed: Count,
  early_count: Count,
  watch: ModelWatch?,
  rounds: [Round],
  dropout_time: Int? = none,
) {
  var motors = List.filled_by(installed, i => {
    ModelMotor { name: names[i], run: 3 * i, rest: 8 - 2 * i, dropout_time: dropout_time else 0 }
  })

  early = min(early_count, installed)
  aerators = motors.map(m => Aerator { name: m.name, min_run: m.run * 1m, min_rest: m.rest * 1m })
  var pond = Pond(
    "north",
    thresholds,
    EarlyStart { ..early_start, aerators: early },
    aerators,
    real_watch(watch),
    if dropout_time is some(minutes) { DropoutTime(minutes * 1m) } else { none },
  )
  pond.report(Map.of(motors, m => (m.name, m.state)), minute(0))

  var now = 0, log = List<Entry>()
  for round in rounds {
    now += round.wait
    if round.surprise is some((pick, state)) { motors[pick % installed].become(state, now) }
    for edit motor in motors {
      if motor.is_in_doubt and motor.state == :unavailable { motor.changes = [(:unavailable, now)] }
    }

    status = Status {
      oxygen: round.oxygen.map(hundredths => Oxygen.units(hundredths)),
      motors: Map.of(motors, m => (m.name, m.state)),
      at: minute(now),
      wall_clock: wall_minute(now),
    }

    verdict = verdict_on(round.oxygen, now, log, watch)
    is_believed = verdict == :believed
    finding = Finding {
      verdict,
      oxygen: if is_believed { round.oxygen } else { stand_in(round.oxygen, now, log, watch) },
    }

    if round.oxygen is some(oxygen) { log.push(Entry { oxygen, at: now, verdict }) }

    earlier_lookups = Lookups.note.calls.size
    plan = pond.plan(status, () => forecast_for(round, now))
    check_plan(plan, motors, round, finding, now, early, Lookups.note.calls.size - earlier_lookups)
    for edit motor in motors {
      if plan.start.has(motor.name) { motor.last_turn = now }
      is_asked = plan.start.has(motor.name) or plan.stop.has(motor.name)
      motor.is_in_doubt = is_asked and round.switching is none
    }

    if round.is_serviced {
      pond.probe_serviced()
      log.clear()
    }

    if round.switching is some(delay) {
      now += delay
      for edit motor in motors {
        if plan.start.has(motor.name) { motor.become(:running, now) }
        if plan.stop.has(motor.name) { motor.become(:stopped, now) }
      }

      pond.confirm(take plan, minute(now))
    } else {
      pond.cancel(take plan)
    }

    for motor in motors {
      expect pond.motors[motor.name].state == motor.state
      expect pond.motors[motor.name].since == minute(motor.since)
    }
  }
}

test "a pond agrees with the model" (installed: Count, early_count: Count, rounds: List<Round>) {
  compare(installed, early_count, none, rounds)
}

test "a watched pond agrees with the model" (
  installed: Count,
  early_count: Count,
  watch: ModelWatch,
  rounds: List<Round>,
) {
  compare(installed, early_count, watch, rounds)
}

fn random_round(edit rng: random.Rng, oxygen: Hundredths) -> Round {
  Round {
    wait: rng.below(13),
    oxygen: if rng.below(20) == 0 { none } else { oxygen },
    weather: Weather.all.get(rng.below(4)),
    is_night: rng.below(4) > 0,
    is_serviced: rng.below(20) == 0,
    surprise: if rng.below(5) == 0 {
      (1 + rng.below(5), MotorState.all[rng.below(3)])
    } else {
      none
    },
    switching: if rng.below(5) == 0 { none } else { rng.below(3) },
  }
}

// Generated lists are short, and it takes many starts and stops for the turns to get mixed up.
test "a pond agrees with the model over a long run" (
  installed: Count,
  early_count: Count,
  seed: u64,
) {
  var rng = random.new(seed)
  rounds = List.filled_by(200, _ => {
    oxygen = rng.below(901)
    random_round(edit rng, oxygen)
  })

  compare(installed, early_count, none, rounds)
}

// These readings linger around multiples of 0.25, so that they often land on the edge of a band, a
// jump or a threshold.
test "a watched pond agrees with the model over a long run" (
  installed: Count,
  early_count: Count,
  watch: ModelWatch,
  seed: u64,
) {
  var rng = random.new(seed), level = 500
  rounds = List.filled_by(200, _ => {
    if rng.below(4) == 0 { level = 25 * (1 + rng.below(35)) }
    oxygen = level - 2 + rng.below(5)
    random_round(edit rng, oxygen)
  })

  compare(installed, early_count, watch, rounds)
}

// This probe keeps going back to one level, after any number of stray readings.
test "a pond with a frozen probe agrees with the model over a long run" (
  watch: ModelWatch,
  seed: u64,
) {
  var rng = random.new(seed)
  level = 25 * (1 + rng.below(35))
  rounds = List.filled_by(200, _ => {
    oxygen = if rng.below(4) == 0 { rng.below(901) } else { level + rng.below(watch.band + 2) }
    random_round(edit rng, oxygen)
  })

  compare(2, 1, watch, rounds)
}

// Rounds are close together here, and each has a surprise, so that many dropouts are short.
test "a pond with a dropout time agrees with the model over a long run" (
  installed: Count,
  watch: ModelWatch?,
  dropout_time: Minutes,
  seed: u64,
) {
  var rng = random.new(seed)
  rounds = List.filled_by(200, _ => {
    oxygen = rng.below(901)
    round = random_round(edit rng, oxygen)
    surprise: (Count, MotorState) = (1 + rng.below(5), MotorState.all[rng.below(3)])
    Round { ..round, wait: rng.below(4), surprise }
  })

  compare(installed, 1, watch, rounds, dropout_time)
}
