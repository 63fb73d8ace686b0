// One aerator's motor: what was last reported of it, and when it may be switched.

pub type MinimumTime = Duration where it >= 0s

// An aerator as it's installed. Its name has to be unique in its pond.
pub data Aerator { name: Text, min_run: MinimumTime, min_rest: MinimumTime }

// A motor is unavailable if it has tripped, is locked out or can't be reached. It's then never
// switched, and isn't counted on for air.
pub type MotorState = running | stopped | unavailable

// The names of the motors that a plan starts and stops.
internal data Switches { start: Set<Text> = Set(), stop: Set<Text> = Set() }

internal inline fn Switches.has(self, name: Str) -> Bool { @start.has(name) or @stop.has(name) }

internal fn Switches.clear(edit self) {
  @start.clear()
  @stop.clear()
}

pub type Motor {
  pub readonly min_run: MinimumTime,
  pub readonly min_rest: MinimumTime,
  pub readonly state: MotorState,

  // When the motor was first reported in this state. The change itself may have been earlier, but
  // not later, so a time that's counted from here is never too short. dropout.stet says when a
  // motor that was out of reach gets back the time that it had before.
  pub readonly since: MonotonicTime,
}

// Nothing is known of a new motor, so its first report counts as a change.
pub fn Motor.new(aerator: Aerator) -> Motor {
  Motor {
    min_run: aerator.min_run,
    min_rest: aerator.min_rest,
    state: :unavailable,
    since: MonotonicTime.distant_past(),
  }
}

pub fn Motor.may_start(self, now: MonotonicTime) -> Bool {
  @state is :stopped and now - @since >= @min_rest
}

pub fn Motor.may_stop(self, now: MonotonicTime) -> Bool {
  @state is :running and now - @since >= @min_run
}

internal fn Motor.record(edit self, state: MotorState, at: MonotonicTime) {
  if state == @state { return }
  @state = state
  @since = at
}

// Goes back to a rest or run that began at `since`.
internal fn Motor.resume(edit self, state: MotorState, since: MonotonicTime) {
  @state = state
  @since = since
}

// Claims use these two in place of `may_start` and `may_stop`, so that a slip in those is caught.
pub spec fn Motor.has_rested(self, now: MonotonicTime) -> Bool {
  @state == :stopped and now - @since >= @min_rest
}

pub spec fn Motor.has_run(self, now: MonotonicTime) -> Bool {
  @state == :running and now - @since >= @min_run
}

// A motor keeps its minimum times, and its timer restarts exactly when its state changes.
pub spec fn Motor.follows(self, before: Motor, at: MonotonicTime) -> Bool {
  @min_run == before.min_run
    and @min_rest == before.min_rest
    and @since == if @state == before.state { before.since } else { at }
}
