// The terms that the claims on a pond are written in. They're kept apart from the code that they
// check, however alike the two look, so that one slip can't change both.

part of aeration

pub spec fn Pond.accepts(self, states: Map<Text, MotorState>, at: MonotonicTime) -> Bool {
  not @has_open_plan
    and at >= @reported_at
    and every name: Text { states.has(name) == @motors.has(name) }
}

pub spec fn Pond.verdict_for(self, status: Status) -> Verdict {
  if @watch is some(watch) { return @history.verdict_for(watch, status.oxygen, status.at) }
  if status.oxygen is none { :missing } else { :believed }
}

// The oxygen that a plan for this status would go by.
pub spec fn Pond.oxygen_for(self, status: Status) -> Oxygen? {
  watch = @watch else return status.oxygen
  if @verdict_for(status) is :believed { return status.oxygen }
  @history.stand_in_for(watch, status.oxygen, status.at)
}

pub spec fn Pond.last_believed_at(self) -> MonotonicTime? { @history.last_believed?.at }

// Whether the pond has a stuck level, and this reading is within the band of it.
pub spec fn Pond.is_stuck_near(self, oxygen: Oxygen) -> Bool {
  @watch is some(watch)
    and @history.stuck_level is some(level)
    and watch.is_near(level.oxygen, oxygen)
}

pub spec fn Pond.has_believed_since_stuck(self) -> Bool { @history.has_believed_since_stuck() }

pub spec fn Pond.remembers_no_reading(self) -> Bool {
  @history.last_believed is none
    and @history.believed_before is none
    and @history.stretch_start is none
    and @history.stuck_level is none
}

pub spec fn Pond.reason_for(self, reading: Oxygen?) -> Reason {
  oxygen = reading else return :no_reading
  if oxygen < @thresholds.low { return :low_oxygen }
  if oxygen <= @thresholds.high { :between_thresholds } else { :high_oxygen }
}

// When a plan last asked for this aerator to start, or none if no plan has.
pub spec fn Pond.last_turn(self, name: Text) -> MonotonicTime? { @last_asked.get(name) }

// The aerator that has waited longer goes first, and ties go in the order of setup.
pub spec fn Pond.goes_before(self, first: Text, second: Text) -> Bool {
  if @last_turn(first) == @last_turn(second) {
    return appears_before(@motors.keys(), first, second)
  }

  first_turn = @last_turn(first) else return true
  @last_turn(second) is some(second_turn) and first_turn < second_turn
}

pub spec fn Pond.starts_all_it_may(self, plan: Plan) -> Bool {
  every name, motor in @motors {
    if motor.has_rested(plan.made_at) { plan.start.has(name) }
  }
}

// A cancelled plan asked to switch this motor, and there's been no report since.
pub spec fn Pond.was_in_cancelled_plan(self, name: Text) -> Bool {
  @dropouts.was_in_cancelled_plan(name)
}

// The motor's record from just before its latest dropout. It's none if the motor has never dropped
// out, if a cancelled plan may have just switched it, or if the pond has no dropout time.
pub spec fn Pond.clock_to_keep(self, name: Text) -> Motor? { @dropouts.clock_to_keep(name) }

// What a motor's rest or run is counted from, once it's been reported in this state.
pub spec fn Pond.clock_for(
  self,
  name: Text,
  state: MotorState,
  at: MonotonicTime,
) -> MonotonicTime {
  motor = @motors.get(name) else return at
  @dropouts.clock_for(name, motor, state, at, @dropout_time)
}

// Every motor is in the state that was reported for it, and has the clock that goes with that.
pub spec fn Pond.follows_report(
  self,
  before: Pond,
  states: Map<Text, MotorState>,
  at: MonotonicTime,
) -> Bool {
  @motors.size == before.motors.size
    and every name, _ in before.motors { @has_right_state_and_clock(before, name, states, at) }
}

// One motor's share of `follows_report`.
spec fn Pond.has_right_state_and_clock(
  self,
  before: Pond,
  name: Text,
  states: Map<Text, MotorState>,
  at: MonotonicTime,
) -> Bool {
  before.motors.get(name) is some(motor)
    and @motors.get(name) is some(recorded)
    and states.get(name) == recorded.state
    and recorded.min_run == motor.min_run
    and recorded.min_rest == motor.min_rest
    and recorded.since == before.clock_for(name, recorded.state, at)
    and @clock_to_keep(name)
      == before.dropouts.next_clock_to_keep(name, motor, recorded.state, @dropout_time)
}

// Every motor is in the state that was reported for it, and every change restarted a clock. That's
// all there is to a report in a pond with no dropout time.
pub spec fn every_change_restarts_its_clock(
  before: Map<Text, Motor>,
  after: Map<Text, Motor>,
  states: Map<Text, MotorState>,
  at: MonotonicTime,
) -> Bool {
  after.size == before.size and every name, motor in before {
    after.get(name) is some(recorded)
      and states.get(name) == recorded.state
      and recorded.follows(motor, at)
  }
}
