// Decides when to start and stop a fish pond's aerators.

pub module

import ./motor
import ./oxygen

pub type Aerator = motor.Aerator
pub type MinimumTime = motor.MinimumTime
pub type Motor = motor.Motor
pub type MotorState = motor.MotorState
pub type MgPerLiter = oxygen.MgPerLiter
pub type Oxygen = oxygen.Oxygen
pub type Thresholds = oxygen.Thresholds

// A pond can't be copied, since two records of the same motors would each allow a switch that the
// other didn't know of.
pub unique type Pond {
  pub readonly name: Text,
  pub readonly thresholds: Thresholds,
  pub readonly motors: Map<Text, Motor>,
  pub readonly reported_at: MonotonicTime,
}
  claim @thresholds.are_in_order() and @motors.size >= 1
  claim every _, motor in @motors { motor.since <= @reported_at }

pub type SetupError = thresholds_out_of_order | no_aerators | duplicate_aerator(Text)

SetupError is Shown {
  fn text(self) -> Text {
    match self {
      :thresholds_out_of_order => "the thresholds must be in the order critical < low < high"
      :no_aerators => "a pond needs at least one aerator"
      :duplicate_aerator(name) => "two aerators are named {name}"
    }
  }
}

pub type ReportError = out_of_order | unknown_aerator(Text) | missing_aerator(Text)

ReportError is Shown {
  fn text(self) -> Text {
    match self {
      :out_of_order => "the report is older than the pond's last one"
      :unknown_aerator(name) => "the pond has no aerator named {name}"
      :missing_aerator(name) => "the report doesn't give the state of {name}"
    }
  }
}

pub fn Pond.new(name: Str, thresholds: Thresholds, aerators: [Aerator]) -> Pond fails SetupError {
  // Each motor is held to its own aerator's times.
  claim if succeeds {
    every aerator in aerators {
      result.motors.get(aerator.name) is some(motor)
        and motor.min_run == aerator.min_run
        and motor.min_rest == aerator.min_rest
        and motor.state is :unavailable
    }
  }

  claim if succeeds {
    result.thresholds == thresholds and result.motors.size == aerators.size
  }

  if not thresholds.are_in_order() { fail :thresholds_out_of_order }
  if aerators.is_empty() { fail :no_aerators }
  var motors = Map<Text, Motor>()
  for aerator in aerators {
    if motors.has(aerator.name) { fail :duplicate_aerator(aerator.name) }
    motors[aerator.name] = Motor(aerator)
  }

  Pond { name, thresholds, motors, reported_at: MonotonicTime.distant_past() }
}

// Records the state of every motor in the pond. One that has changed, whoever switched it, begins
// its minimum run or rest at `at`.
pub fn Pond.report(edit self, states: Map<Text, MotorState>, at: MonotonicTime) fails ReportError {
  claim succeeds == (old self).accepts(states, at)
  claim if fails { identical(self, old self) }
  claim if succeeds {
    @reported_at == at and is_recorded(old @motors, @motors, states, at)
  }

  if at < @reported_at { fail :out_of_order }
  for name, _ in states {
    if not @motors.has(name) { fail :unknown_aerator(name) }
  }

  for name, _ in @motors {
    if not states.has(name) { fail :missing_aerator(name) }
  }

  for name, edit motor in @motors { motor.record(states[name], at) }
  @reported_at = at
}

// The claims above are written in terms of these definitions.

pub spec fn Pond.accepts(self, states: Map<Text, MotorState>, at: MonotonicTime) -> Bool {
  at >= @reported_at and every name: Text { states.has(name) == @motors.has(name) }
}

// Every motor is in the state that was reported for it.
pub spec fn is_recorded(
  before: Map<Text, Motor>,
  after: Map<Text, Motor>,
  states: Map<Text, MotorState>,
  at: MonotonicTime,
) -> Bool {
  after.size == before.size and every name, motor in before {
    after.get(name) is some(recorded)
      and states.get(name) == recorded.state
      and recorded.follows(motor, at)
  }
}
