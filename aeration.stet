// Decides when to start and stop a fish pond's aerators.

pub module

// A crash in the control program would leave every pond unwatched.
must not panic

import ./dropout { Dropouts }
import ./motor { Switches }
import ./night
import ./oxygen
import ./probe { History, Judgment }

pub type DropoutError = dropout.DropoutError
pub type DropoutTime = dropout.DropoutTime
pub type Aerator = motor.Aerator
pub type MinimumTime = motor.MinimumTime
pub type Motor = motor.Motor
pub type MotorState = motor.MotorState
pub type MgPerLiter = oxygen.MgPerLiter
pub type Oxygen = oxygen.Oxygen
pub type Thresholds = oxygen.Thresholds
pub type Celsius = night.Celsius
pub type EarlyStart = night.EarlyStart
pub type Forecast = night.Forecast
pub type MetersPerSecond = night.MetersPerSecond
pub type ProbeWatch = probe.ProbeWatch
pub type Verdict = probe.Verdict
pub type WatchError = probe.WatchError

// A pond can't be copied, since two records of the same motors would each allow a switch that the
// other didn't know of.
pub unique type Pond {
  pub readonly name: Text,
  pub readonly thresholds: Thresholds,
  pub readonly early_start: EarlyStart,
  pub readonly watch: ProbeWatch?,
  pub readonly dropout_time: Duration,  // This is zero if the pond was given none.
  pub readonly motors: Map<Text, Motor>,
  pub readonly reported_at: MonotonicTime,
  pub readonly has_open_plan: Bool,

  // When a plan last asked for each aerator to start, whether or not that plan was carried out.
  last_asked: Map<Text, MonotonicTime> = Map(),

  dropouts: Dropouts = Dropouts(),
  history: History = History {},

  // What the open plan switches, which tells it from the plan of a pond with the same name.
  open_switches: Switches = Switches {},
}
  claim @thresholds.are_in_order() and @thresholds.low < @early_start.below <= @thresholds.high
  claim 1 <= @early_start.aerators <= @motors.size
  claim every _, motor in @motors { motor.since <= @reported_at }
  claim @dropouts.has_no_clock_after(@reported_at)
  claim if @has_open_plan {
    every name: Text { not @dropouts.was_in_cancelled_plan(name) }
  }
  claim every pub method {
    @name == old @name
      and @thresholds == old @thresholds
      and @early_start == old @early_start
      and @watch == old @watch
      and @dropout_time == old @dropout_time
  }

  // The motors stay in the order of setup, and only a plan uses up a turn.
  claim every pub method { @motors.keys() == old @motors.keys() }
  claim every pub method except [plan] { identical(@last_asked, old @last_asked) }

  // Only a report begins a dropout.
  claim every pub method except [report, plan] { @dropouts.has_same_clocks(old @dropouts) }

  // A reading counts however its plan ends.
  claim every pub method except [plan, probe_serviced] { @history == old @history }

// What the control program has just read from a pond.
pub data Status {
  oxygen: Oxygen?,  // This is none if the probe gave no reading that can be trusted.
  motors: Map<Text, MotorState>,

  // Motors are timed by the monotonic clock, so that setting the date can't cut a rest short. Read
  // it after the motors. The wall clock only says whether it's night.
  at: MonotonicTime,
  wall_clock: Moment,
}

pub type Reason = no_reading | low_oxygen | calm_warm_night | between_thresholds | high_oxygen

// The aerators to switch now. The pond that made the plan has to confirm or cancel it.
pub unique type Plan {
  pub readonly pond: Text,
  pub readonly made_at: MonotonicTime,
  pub readonly verdict: Verdict,
  pub readonly reason: Reason,
  pub readonly start: Set<Text>,
  pub readonly stop: Set<Text>,

  // How many more aerators are called for, but are resting or unavailable.
  pub readonly shortfall: Size,

  // The pond has neither a believed reading nor a stand-in, so the plan calls for every aerator.
  pub readonly probe_alarm: Bool,

  // The reading, believed or not, or its stand-in is at or below the critical threshold.
  pub readonly critical_alarm: Bool,
} must finish

pub type SetupError =
  | thresholds_out_of_order
  | no_aerators
  | duplicate_aerator(Text)
  | early_level_out_of_range
  | early_count_out_of_range

SetupError is Shown {
  fn text(self) -> Text {
    match self {
      :thresholds_out_of_order => "the thresholds must be in the order critical < low < high"
      :no_aerators => "a pond needs at least one aerator"
      :duplicate_aerator(name) => "two aerators are named {name}"
      :early_level_out_of_range => "an early start's level must be above low, and not above high"
      :early_count_out_of_range => "an early start must be of at least one aerator, and at most all"
    }
  }
}

pub type ReportError = plan_open | out_of_order | unknown_aerator(Text) | missing_aerator(Text)

ReportError is Shown {
  fn text(self) -> Text {
    match self {
      :plan_open => "the pond's last plan hasn't been confirmed or cancelled"
      :out_of_order => "the report is older than the pond's last one"
      :unknown_aerator(name) => "the pond has no aerator named {name}"
      :missing_aerator(name) => "the report doesn't give the state of {name}"
    }
  }
}

pub fn Pond.new(
  name: Str,
  thresholds: Thresholds,
  early_start: EarlyStart,
  aerators: [Aerator],
  watch: ProbeWatch? = none,
  dropout_time: DropoutTime? = none,
) -> Pond fails SetupError {
  claim succeeds
    == (thresholds.critical < thresholds.low < early_start.below <= thresholds.high
      and 1 <= early_start.aerators <= aerators.size
      and aerators.all_distinct(aerator => aerator.name))

  // A new pond takes a report from any time.
  claim if succeeds {
    not result.has_open_plan and result.reported_at == MonotonicTime.distant_past()
  }

  claim if succeeds {
    every aerator in aerators {
      result.last_turn(aerator.name) is none
        and result.clock_to_keep(aerator.name) is none
        and not result.was_in_cancelled_plan(aerator.name)
    }
  }

  claim if succeeds { result.remembers_no_reading() }

  // Each motor is held to its own aerator's times.
  claim if succeeds {
    every aerator in aerators {
      result.motors.get(aerator.name) is some(motor)
        and motor.min_run == aerator.min_run
        and motor.min_rest == aerator.min_rest
        and motor.state is :unavailable
        and motor.since == MonotonicTime.distant_past()
    }
  }

  claim if succeeds {
    result.name == name
      and result.thresholds == thresholds
      and result.early_start == early_start
      and result.watch == watch
      and result.dropout_time == (dropout_time?.duration else 0s)
      and result.motors.keys() == aerators.map(aerator => aerator.name)
  }

  if not thresholds.are_in_order() { fail :thresholds_out_of_order }
  if aerators.is_empty() { fail :no_aerators }
  if not (thresholds.low < early_start.below <= thresholds.high) { fail :early_level_out_of_range }
  if not (1 <= early_start.aerators <= aerators.size) { fail :early_count_out_of_range }

  var motors = Map<Text, Motor>()
  for aerator in aerators {
    if motors.has(aerator.name) { fail :duplicate_aerator(aerator.name) }
    motors[aerator.name] = Motor(aerator)
  }

  Pond {
    name,
    thresholds,
    early_start,
    watch,
    dropout_time: dropout_time?.duration else 0s,
    motors,
    reported_at: MonotonicTime.distant_past(),
    has_open_plan: false,
  }
}

// Records the state of every motor in the pond. One that has changed, whoever switched it, begins
// its minimum run or rest at `at`, unless it keeps its clock through a dropout (see dropout.stet).
pub fn Pond.report(edit self, states: Map<Text, MotorState>, at: MonotonicTime) fails ReportError {
  claim succeeds == (old self).accepts(states, at)
  claim if fails { identical(self, old self) }
  claim if succeeds {
    not @has_open_plan and @reported_at == at and @has_recorded(old self, states, at)
  }

  claim if succeeds and @dropout_time == 0s { is_recorded(old @motors, @motors, states, at) }
  claim if succeeds {
    every name, motor in @motors { states.get(name) == motor.state }
  }

  claim if succeeds {
    every name: Text { not @was_in_cancelled_plan(name) }
  }

  // A refusal names a real fault.
  claim if fails :plan_open { old @has_open_plan }
  claim if fails :out_of_order { at < old @reported_at }
  claim if fails :unknown_aerator(name) { states.has(name) and not @motors.has(name) }
  claim if fails :missing_aerator(name) { @motors.has(name) and not states.has(name) }

  if @has_open_plan { fail :plan_open }
  if at < @reported_at { fail :out_of_order }
  for name, _ in states {
    if not @motors.has(name) { fail :unknown_aerator(name) }
  }

  for name, _ in @motors {
    if not states.has(name) { fail :missing_aerator(name) }
  }

  for name, edit motor in @motors {
    invariant @dropouts.has_no_clock_after(old @reported_at)
    invariant every other, _ in old @motors {
      if _rest.has(other) {
        @clock_to_keep(other) == (old self).clock_to_keep(other)
      } else {
        @has_recorded_motor(old self, other, states, at)
      }
    }

    @dropouts.record(name, edit motor, states[name], at, @dropout_time)
  }

  @dropouts.report_ended()
  @reported_at = at
}

// Records the motors' states as `report` does, and then decides which of them to switch. If the
// reading isn't believed, the plan is for its stand-in, or else for no reading, and stops nothing.
//
// `lookup` returns tonight's forecast, or none if it has none. It's called at most once, and only
// if a calm, warm night would call for more aerators than are running or the reading calls for.
pub fn Pond.plan(edit self, status: Status, lookup: readonly fn() -> Forecast?) -> Plan
    fails ReportError {
  // This is the believed reading or its stand-in, or none if there's neither.
  spec planned_for = (old self).oxygen_for(status)

  claim succeeds == (old self).accepts(status.motors, status.at)
  claim if fails { identical(self, old self) }

  // The record has what was reported, and nothing of the plan.
  claim if succeeds {
    @is_waiting_for(result)
      and @reported_at == status.at
      and @has_recorded(old self, status.motors, status.at)
  }

  claim if succeeds and @dropout_time == 0s {
    is_recorded(old @motors, @motors, status.motors, status.at)
  }

  // A motor that's unavailable is never switched, and only those reported running count for air.
  claim if succeeds {
    every name in result.start { status.motors.get(name) == :stopped }
  }

  claim if succeeds {
    every name in result.stop { status.motors.get(name) == :running }
  }

  claim if succeeds {
    @running_count() == @motors.count((name, _) => status.motors.get(name) == :running)
  }

  // The plan is open, and is this pond's. This doesn't rest on `is_waiting_for`.
  claim if succeeds {
    @has_open_plan and result.pond == @name and result.made_at == status.at
  }

  claim if succeeds {
    every name: Text { not @was_in_cancelled_plan(name) }
  }

  // No plan for other switches can be confirmed or cancelled in this one's place, whoever made it.
  claim if succeeds {
    every other: Plan {
      if @is_waiting_for(other) { other.start == result.start and other.stop == result.stop }
    }
  }

  // No motor is started before its minimum rest is over, or stopped before its minimum run is.
  claim if succeeds {
    every name in result.start {
      @motors.get(name) is some(motor) and motor.has_rested(status.at)
    }
  }

  claim if succeeds {
    every name in result.stop {
      @motors.get(name) is some(motor) and motor.has_run(status.at)
    }
  }

  claim if succeeds { result.verdict == (old self).verdict_for(status) }
  claim if succeeds and @watch is some(watch) {
    @history.follows(old @history, watch, status.oxygen, status.at)
  }

  // While a pond has a stuck level, no reading within the band of it is believed.
  claim if succeeds and status.oxygen is some(oxygen) and (old self).is_stuck_near(oxygen) {
    result.verdict is not :believed
  }

  // No verdict can hide a critical reading.
  claim if succeeds and status.oxygen is some(oxygen) and oxygen <= @thresholds.critical {
    result.critical_alarm
  }

  claim if succeeds { result.probe_alarm == (planned_for is none) }
  claim if succeeds {
    result.critical_alarm
      == ((status.oxygen is some(reading) and reading <= @thresholds.critical)
        or (planned_for is some(oxygen) and oxygen <= @thresholds.critical))
  }

  // Only a believed reading above the high threshold stops a motor, and it stops all that may stop.
  claim if succeeds {
    if result.verdict is :believed and status.oxygen is some(oxygen) and oxygen > @thresholds.high {
      result.start.is_empty() and every name, motor in @motors {
        if motor.has_run(status.at) { result.stop.has(name) }
      }
    } else {
      result.stop.is_empty()
    }
  }

  // Between the thresholds, only the forecast of a calm, warm night starts a motor.
  claim if succeeds and planned_for is some(oxygen) and oxygen >= @thresholds.low {
    result.start.is_empty() or result.reason is :calm_warm_night
  }

  claim if succeeds {
    (result.reason is :calm_warm_night) == any ask(_) returned answer {
      answer is some(forecast)
        and forecast.dusk <= status.wall_clock < forecast.dawn
        and forecast.wind <= @early_start.max_wind
        and forecast.temperature >= @early_start.min_temperature
    }
  }

  // Any other reason is that of the reading or its stand-in.
  claim if succeeds and result.reason is not :calm_warm_night {
    result.reason == @reason_for(planned_for)
  }

  // The forecast is asked for just when it could add to what's running and what the reading needs.
  claim if succeeds and planned_for is some(oxygen) {
    ask.calls.size == Int(
      oxygen < @early_start.below
        and @thresholds.aerators_for(oxygen, @motors.size) < @early_start.aerators
        and @running_count() < @early_start.aerators
    )
  }

  claim if fails or planned_for is none { ask never called }

  // A plan starts as many as it takes to reach what's called for, and no more. It falls short of
  // that only if it starts every motor that may start.
  claim if succeeds and planned_for is some(oxygen) {
    if result.reason is :calm_warm_night {
      result.start.size + result.shortfall == @early_start.aerators - @running_count()
    } else {
      result.start.size + result.shortfall
        == max(@thresholds.aerators_for(oxygen, @motors.size) - @running_count(), 0)
    }
  }

  claim if succeeds and planned_for is none {
    result.start.size + result.shortfall == @motors.size - @running_count()
  }

  claim if succeeds and result.shortfall > 0 { @starts_all_it_may(result) }

  // A pond that's low on oxygen is never left without air while it has a motor that may start.
  claim if succeeds and planned_for is some(oxygen) and oxygen < @thresholds.low {
    not result.start.is_empty()
      or (any _, motor in @motors { motor.state is :running })
      or every _, motor in @motors { not motor.has_rested(status.at) }
  }

  // If oxygen is critical or unknown, no motor that may start is left idle.
  claim if succeeds and (planned_for else 0) <= @thresholds.critical { @starts_all_it_may(result) }

  // No rested aerator is passed over for one whose turn comes later.
  claim if succeeds {
    every chosen in result.start {
      every name, motor in @motors {
        if motor.has_rested(status.at) and not result.start.has(name) {
          (old self).goes_before(chosen, name)
        }
      }
    }
  }

  claim if succeeds {
    every name: Text {
      @last_turn(name)
        == if result.start.has(name) { status.at } else { (old self).last_turn(name) }
    }
  }

  @report(status.motors, status.at)
  judgment = @judge(status)
  forecast = if @needs_forecast(judgment) { ask(lookup) } else { none }
  @open_plan(status, judgment, forecast)
}

// Records that the whole plan was carried out. Read the clock for `at` after the last switch, since
// the motors' minimum times are counted from it.
// allow(slow-guard): checking a plan only goes through the names of its own motors.
pub fn Pond.confirm(edit self, take plan: Plan, at: MonotonicTime) {
  require @is_waiting_for(plan), at >= plan.made_at

  claim not @has_open_plan and @reported_at == at and @motors.size == old @motors.size
  claim every name: Text { not @was_in_cancelled_plan(name) }
  claim every name, before in old @motors {
    @motors.get(name) is some(motor)
      and motor.follows(before, at)
      and motor.state
        == if (old plan.start).has(name) {
          :running
        } else if (old plan.stop).has(name) {
          :stopped
        } else {
          before.state
        }
  }

  Plan { start, stop, .. } = take plan
  for name, edit motor in @motors {
    if start.has(name) {
      motor.record(:running, at)
    } else if stop.has(name) {
      motor.record(:stopped, at)
    }
  }

  @reported_at = at
  @close_plan()
}

// Drops the plan, and leaves the record as it was. If some of the plan was carried out, follow this
// with a `report` of the motors as they now are. A motor that the plan asked to switch has no clock
// to keep if the next report shows it unavailable.
// allow(slow-guard): checking a plan only goes through the names of its own motors.
pub fn Pond.cancel(edit self, take plan: Plan) {
  require @is_waiting_for(plan)

  claim not @has_open_plan and @reported_at == old @reported_at and identical(@motors, old @motors)
  claim every name: Text {
    @was_in_cancelled_plan(name) == ((old plan.start).has(name) or (old plan.stop).has(name))
  }

  Plan { start, stop, .. } = take plan
  @close_plan()
  @dropouts.plan_cancelled(Switches { start, stop })
}

fn Pond.close_plan(edit self) {
  @has_open_plan = false
  @open_switches.clear()
}

// Says that the probe has been serviced, so that its next reading is believed, whatever it is. This
// may be called at any time, even while a plan is open.
pub fn Pond.probe_serviced(edit self) {
  claim @remembers_no_reading()
  claim identical(self, Pond { ..old self, history: @history })

  @history = History {}
}

// Whether this is the pond's open plan. Two ponds may have one name and plan at one time, so the
// switches have to match too.
pub fn Pond.is_waiting_for(self, plan: Plan) -> Bool {
  @has_open_plan
    and plan.pond == @name
    and plan.made_at == @reported_at
    and plan.start == @open_switches.start
    and plan.stop == @open_switches.stop
}

pub fn Pond.running_count(self) -> Size {
  claim result == @motors.values().count(motor => motor.state == :running)

  @motors.count((_, motor) => motor.state is :running)
}

fn Pond.judge(edit self, status: Status) -> Judgment {
  if @watch is some(watch) { return watch.judge(edit @history, status.oxygen, status.at) }
  verdict: Verdict = if status.oxygen is none { :missing } else { :believed }
  Judgment { verdict, oxygen: status.oxygen }
}

// Whether a calm, warm night would call for more aerators than the pond gets without one.
fn Pond.needs_forecast(self, judgment: Judgment) -> Bool {
  oxygen = judgment.oxygen else return false
  by_reading = @thresholds.aerators_for(oxygen, @motors.size)
  oxygen < @early_start.below and max(by_reading, @running_count()) < @early_start.aerators
}

// The lookup is only called through this, since a claim can't name the calls of a parameter.
fn ask(lookup: readonly fn() -> Forecast?) -> Forecast? { lookup() }

fn Pond.open_plan(edit self, status: Status, judgment: Judgment, forecast: Forecast?) -> Plan {
  // The request's report has ended any doubt about an earlier plan.
  proved require every name: Text { not @was_in_cancelled_plan(name) }

  (reason, wanted) = @demand(judgment, forecast, status.wall_clock)
  needed = max(wanted - @running_count(), 0)
  start = @choose_starts(needed)
  may_stop = reason is :high_oxygen and judgment.verdict is :believed
  stop = if may_stop { @choose_stops() } else { Set<Text>() }
  for name in start { @last_asked[name] = status.at }
  @has_open_plan = true
  @open_switches = Switches { start, stop }
  Plan {
    pond: @name,
    made_at: status.at,
    verdict: judgment.verdict,
    reason,
    start,
    stop,
    shortfall: needed - start.size,
    probe_alarm: reason is :no_reading,
    critical_alarm: @thresholds.is_critical(status.oxygen)
      or @thresholds.is_critical(judgment.oxygen),
  }
}

// Returns how many aerators should be running at the least, and why. There's only a forecast if
// `needs_forecast` asked for one.
fn Pond.demand(
  self,
  judgment: Judgment,
  forecast: Forecast?,
  wall_clock: Moment,
) -> (Reason, Size) {
  // A failed probe could be hiding a collapse, and wasted power costs less than a dead pond.
  oxygen = judgment.oxygen else return (:no_reading, @motors.size)
  if oxygen > @thresholds.high { return (:high_oxygen, 0) }
  if forecast is some(tonight) and @early_start.applies(tonight, wall_clock) {
    return (:calm_warm_night, @early_start.aerators)
  }

  if oxygen >= @thresholds.low { return (:between_thresholds, 0) }
  (:low_oxygen, @thresholds.aerators_for(oxygen, @motors.size))
}

// Aerators take turns. That shares the wear, and keeps one that won't start from being asked for
// again and again while a good one stands idle.
fn Pond.choose_starts(self, needed: Size) -> Set<Text> {
  claim result.size <= needed
  claim every name in result {
    @motors.get(name) is some(motor) and motor.has_rested(@reported_at)
  }

  claim if result.size < needed or needed >= @motors.size - @running_count() {
    every name, motor in @motors {
      if motor.has_rested(@reported_at) { result.has(name) }
    }
  }

  claim every chosen in result {
    every name, motor in @motors {
      if motor.has_rested(@reported_at) and not result.has(name) { @goes_before(chosen, name) }
    }
  }

  var ready = @motors.filter((_, motor) => motor.may_start(@reported_at)).keys()
  prove ready.size <= @motors.size - @running_count()
  ready.sort_by(name => @place_in_line(name))
  prove every name, motor in @motors {
    if motor.has_rested(@reported_at) { ready.has(name) }
  }

  Set.of(ready.first_items(needed))
}

// An aerator that has never been asked comes before any that has, however long ago.
fn Pond.place_in_line(self, name: Str) -> (Bool, MonotonicTime) {
  asked_at = @last_asked.get(name) else return (false, MonotonicTime.distant_past())
  (true, asked_at)
}

fn Pond.choose_stops(self) -> Set<Text> {
  Set.of(@motors.filter((_, motor) => motor.may_stop(@reported_at)).keys())
}

// The claims above are written in terms of these definitions.

pub spec fn Pond.accepts(self, states: Map<Text, MotorState>, at: MonotonicTime) -> Bool {
  not @has_open_plan
    and at >= @reported_at
    and every name: Text { states.has(name) == @motors.has(name) }
}

pub spec fn Pond.verdict_for(self, status: Status) -> Verdict {
  if @watch is some(watch) { return @history.verdict_for(watch, status.oxygen, status.at) }
  if status.oxygen is none { :missing } else { :believed }
}

// The oxygen that a plan for this status would go by.
pub spec fn Pond.oxygen_for(self, status: Status) -> Oxygen? {
  watch = @watch else return status.oxygen
  if @verdict_for(status) is :believed { return status.oxygen }
  @history.stand_in_for(watch, status.oxygen, status.at)
}

pub spec fn Pond.last_believed_at(self) -> MonotonicTime? { @history.last_believed?.at }

// Whether the pond has a stuck level, and this reading is within the band of it.
pub spec fn Pond.is_stuck_near(self, oxygen: Oxygen) -> Bool {
  @watch is some(watch) and @history.stuck_level is some(level) and watch.is_near(level, oxygen)
}

pub spec fn Pond.has_believed_since_stuck(self) -> Bool { @history.has_believed_since_stuck }

pub spec fn Pond.remembers_no_reading(self) -> Bool {
  @history.last_believed is none
    and @history.believed_before is none
    and @history.stretch_start is none
    and @history.stuck_level is none
}

pub spec fn Pond.reason_for(self, reading: Oxygen?) -> Reason {
  oxygen = reading else return :no_reading
  if oxygen < @thresholds.low { return :low_oxygen }
  if oxygen <= @thresholds.high { :between_thresholds } else { :high_oxygen }
}

// When a plan last asked for this aerator to start, or none if no plan has.
pub spec fn Pond.last_turn(self, name: Text) -> MonotonicTime? { @last_asked.get(name) }

// The aerator that has waited longer goes first, and ties go in the order of setup.
pub spec fn Pond.goes_before(self, first: Text, second: Text) -> Bool {
  if @last_turn(first) == @last_turn(second) {
    return appears_before(@motors.keys(), first, second)
  }

  first_turn = @last_turn(first) else return true
  @last_turn(second) is some(second_turn) and first_turn < second_turn
}

pub spec fn Pond.starts_all_it_may(self, plan: Plan) -> Bool {
  every name, motor in @motors {
    if motor.has_rested(plan.made_at) { plan.start.has(name) }
  }
}

// A cancelled plan asked to switch this motor, and there's been no report since.
pub spec fn Pond.was_in_cancelled_plan(self, name: Text) -> Bool {
  @dropouts.was_in_cancelled_plan(name)
}

// The motor's record from just before its latest dropout. It's none if the motor has never dropped
// out, if a cancelled plan may have just switched it, or if the pond has no dropout time.
pub spec fn Pond.clock_to_keep(self, name: Text) -> Motor? { @dropouts.clock_to_keep(name) }

// What a motor's rest or run is counted from, once it's been reported in this state.
pub spec fn Pond.clock_for(
  self,
  name: Text,
  state: MotorState,
  at: MonotonicTime,
) -> MonotonicTime {
  motor = @motors.get(name) else return at
  @dropouts.clock_for(name, motor, state, at, @dropout_time)
}

// Every motor is in the state that was reported for it, and has the clock that goes with that.
pub spec fn Pond.has_recorded(
  self,
  before: Pond,
  states: Map<Text, MotorState>,
  at: MonotonicTime,
) -> Bool {
  @motors.size == before.motors.size
    and every name, _ in before.motors { @has_recorded_motor(before, name, states, at) }
}

spec fn Pond.has_recorded_motor(
  self,
  before: Pond,
  name: Text,
  states: Map<Text, MotorState>,
  at: MonotonicTime,
) -> Bool {
  before.motors.get(name) is some(motor)
    and @motors.get(name) is some(recorded)
    and states.get(name) == recorded.state
    and recorded.min_run == motor.min_run
    and recorded.min_rest == motor.min_rest
    and recorded.since == before.clock_for(name, recorded.state, at)
    and @clock_to_keep(name)
      == before.dropouts.next_clock_to_keep(name, motor, recorded.state, @dropout_time)
}

// Every motor is in the state that was reported for it, and every change restarted a clock. That's
// all there is to a report in a pond with no dropout time.
pub spec fn is_recorded(
  before: Map<Text, Motor>,
  after: Map<Text, Motor>,
  states: Map<Text, MotorState>,
  at: MonotonicTime,
) -> Bool {
  after.size == before.size and every name, motor in before {
    after.get(name) is some(recorded)
      and states.get(name) == recorded.state
      and recorded.follows(motor, at)
  }
}
