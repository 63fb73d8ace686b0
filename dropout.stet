// The dropout rule, which says when a motor that was out of reach keeps the clock of its rest or
// run.
//
// A motor keeps its clock if it's back in less than the dropout time, in the state that it left in.
// But it has no clock to keep if a cancelled plan asked to switch it, and the next report shows it
// unavailable, since it may have tripped on being switched.

import ./motor { Motor, MotorState, Switches }

pub type DropoutTime { pub readonly duration: Duration }
  claim @duration >= 0s

// This isn't a case of SetupError, since a program that matches on all of those would no longer
// compile.
pub type DropoutError = | negative_dropout_time

pub DropoutError is Shown {
  fn text(self) -> Text { "a dropout time can't be negative" }
}

pub fn DropoutTime.new(duration: Duration) -> DropoutTime fails DropoutError {
  claim succeeds == (duration >= 0s)
  claim if succeeds { result.duration == duration }

  if duration < 0s { fail :negative_dropout_time }
  DropoutTime { duration }
}

// What a pond remembers for the dropout rule. These aren't fields of Motor, since a program whose
// pattern names all of those would no longer compile.
internal type Dropouts {
  // Each motor's record from just before its latest dropout, if it has a clock to keep.
  before_dropout: Map<Text, Motor> = Map(),

  // What a cancelled plan asked for, until the next report shows what became of it.
  cancelled: Switches = Switches {},
}

internal fn Dropouts.new() -> Dropouts { Dropouts {} }

internal fn Dropouts.plan_cancelled(edit self, take switches: Switches) { @cancelled = switches }

// Records the state that a report gives for one motor. This runs for every motor in every report,
// so it and its helpers are inline.
internal inline fn Dropouts.record(
  edit self,
  name: Str,
  edit motor: Motor,
  state: MotorState,
  at: MonotonicTime,
  dropout_time: Duration,
) {
  if state == motor.state { return }
  if state is :unavailable and dropout_time > 0s { @set_clock_aside(name, motor) }
  if @clock_to_resume(name, motor, state, at, dropout_time) is some(since) {
    motor.resume(state, since)
  } else {
    motor.record(state, at)
  }
}

// Every motor has been recorded, so a cancelled plan has no bearing on any later dropout.
internal fn Dropouts.report_ended(edit self) { @cancelled.clear() }

inline fn Dropouts.set_clock_aside(edit self, name: Str, motor: Motor) {
  if @cancelled.has(name) {
    // The plan may have switched it, and then even a clock from an earlier dropout is too old.
    _ = @before_dropout.swap_remove(name)
  } else {
    @before_dropout[name] = motor
  }
}

// Returns when the motor's rest or run began, if it's back from a dropout and keeps its clock.
inline fn Dropouts.clock_to_resume(
  self,
  name: Str,
  motor: Motor,
  state: MotorState,
  at: MonotonicTime,
  dropout_time: Duration,
) -> MonotonicTime? {
  was_briefly_away = motor.state is :unavailable and at - motor.since < dropout_time
  if not was_briefly_away { return none }
  before = try @before_dropout.get(name)

  // A motor that's back in the other state was switched while it was away, perhaps just now.
  if before.state == state { before.since } else { none }
}

// Claims use the definitions below in place of the code above, so that a slip in that is caught.

internal spec fn Dropouts.clock_to_keep(self, name: Text) -> Motor? { @before_dropout.get(name) }

internal spec fn Dropouts.was_in_cancelled_plan(self, name: Text) -> Bool {
  @cancelled.start.has(name) or @cancelled.stop.has(name)
}

internal spec fn Dropouts.has_no_clock_after(self, time: MonotonicTime) -> Bool {
  every _, kept in @before_dropout { kept.since <= time }
}

internal spec fn Dropouts.has_same_clocks(self, other: Dropouts) -> Bool {
  identical(@before_dropout, other.before_dropout)
}

// What a motor's rest or run is counted from, once it's been reported in this state.
internal spec fn Dropouts.clock_for(
  self,
  name: Text,
  motor: Motor,
  state: MotorState,
  at: MonotonicTime,
  dropout_time: Duration,
) -> MonotonicTime {
  if state == motor.state { return motor.since }
  if motor.state != :unavailable or at - motor.since >= dropout_time { return at }
  if @clock_to_keep(name) is some(kept) and kept.state == state { kept.since } else { at }
}

// The clock that a motor has to keep, once it's been reported in this state.
internal spec fn Dropouts.next_clock_to_keep(
  self,
  name: Text,
  motor: Motor,
  state: MotorState,
  dropout_time: Duration,
) -> Motor? {
  drops_out = state == :unavailable and motor.state != :unavailable
  if not (dropout_time > 0s and drops_out) { return @clock_to_keep(name) }
  if @was_in_cancelled_plan(name) { none } else { motor }
}
