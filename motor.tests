fn minute(n: Int) -> MonotonicTime { MonotonicTime.distant_past() + 1h + n * 1m }

fn motor_that_is(state: MotorState) -> Motor {
  var motor = Motor(Aerator { name: "paddle", min_run: 10m, min_rest: 5m })
  motor.record(state, minute(0))
  motor
}

test "a stopped motor may start once it has had its whole rest" {
  motor = motor_that_is(:stopped)
  expect not motor.may_start(minute(5) - 1us)
  expect motor.may_start(minute(5))
  expect not motor.may_stop(minute(60))
}

test "a running motor may stop once it has had its whole run" {
  motor = motor_that_is(:running)
  expect not motor.may_stop(minute(10) - 1us)
  expect motor.may_stop(minute(10))
  expect not motor.may_start(minute(60))
}

test "hearing the same state again doesn't restart the timer" {
  var motor = motor_that_is(:stopped)
  motor.record(:stopped, minute(4))
  expect motor.may_start(minute(5))
}

test "an unavailable motor is never switched, and rests when it comes back" {
  var motor = motor_that_is(:unavailable)
  expect not motor.may_start(minute(60)) and not motor.may_stop(minute(60))
  motor.record(:stopped, minute(60))
  expect not motor.may_start(minute(64)) and motor.may_start(minute(65))
}
