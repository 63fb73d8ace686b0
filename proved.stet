// Laws about the package as a caller sees it. This file is only here for their proofs, and users
// can't import it.

import ./aeration {
  Aerator, Forecast, Motor, MotorState, Oxygen, Plan, Pond, ProbeWatch, ReportError, Status,
}
import ./oxygen { less_oxygen_never_gets_less_air }

pub type Step =
  | report(Map<Text, MotorState>, MonotonicTime)
  | plan(Status, Forecast?, Ending)
  | service

pub type Ending = confirm(MonotonicTime) | cancel

// The caller's own note of one motor, which it keeps without looking at the pond's record.
type Logbook {
  dropout_time: Duration,
  state: MotorState = :unavailable,

  // The state that it was last seen in, if any, and when it was first seen in that and not the
  // other. These two take no notice of dropouts.
  last_seen: MotorState? = none,
  switched_at: MonotonicTime = MonotonicTime.distant_past(),

  // When its latest dropout began, and what its rest or run is counted from.
  left_at: MonotonicTime = MonotonicTime.distant_past(),
  counted_from: MonotonicTime = MonotonicTime.distant_past(),

  // A cancelled plan asked to switch it, and there's been no report since.
  was_in_cancelled_plan: Bool = false,
}

fn Logbook.write(edit self, state: MotorState, at: MonotonicTime) {
  // If it went away before anyone saw what that plan did, either state counts as a new switch.
  if @was_in_cancelled_plan and state is :unavailable { @last_seen = none }
  @was_in_cancelled_plan = false

  if state == @state { return }
  @state = state
  if state is :unavailable {
    @left_at = at
  } else if @last_seen != state {
    @last_seen = state
    @switched_at = at
    @counted_from = at
  } else if at - @left_at >= @dropout_time {
    @counted_from = at
  }
}

fn Logbook.matches(self, motor: Motor) -> Bool {
  motor.state == @state
    and motor.since == if @state is :unavailable { @left_at } else { @counted_from }
}

// Runs a pond through any steps, and watches any one of its aerators. By the logbook, that motor is
// never switched too soon, and the pond's record of it never differs from the logbook. However long
// the dropout time, it also has its whole rest or run after any switch that the caller saw, and
// after any that a cancelled plan may have made just before the motor dropped out.
pub fn motor_is_protected(edit pond: Pond, watched: Aerator, steps: [Step]) -> Bool {
  // This is how `Pond.new` leaves it.
  require not pond.has_open_plan, pond.motors.get(watched.name) == Motor(watched)
  proved require pond.clock_to_keep(watched.name) is none
    and not pond.was_in_cancelled_plan(watched.name)

  claim result

  var log = Logbook { dropout_time: pond.dropout_time }
  name = watched.name
  for step in steps {
    invariant pond.motors.get(name) is some(motor)
      and motor.min_run == watched.min_run
      and motor.min_rest == watched.min_rest
      and log.matches(motor)
    invariant log.switched_at <= log.counted_from <= pond.reported_at
    invariant log.was_in_cancelled_plan == pond.was_in_cancelled_plan(name)
    invariant if log.state is not :unavailable { log.last_seen == log.state }
    invariant if log.state is :unavailable { not log.was_in_cancelled_plan }
    invariant if log.state is :unavailable and log.dropout_time > 0s {
      if pond.clock_to_keep(name) is some(kept) {
        log.last_seen == kept.state and kept.since == log.counted_from
      } else {
        log.last_seen is none
      }
    }

    match step {
      :report(states, at) => {
        pond.report(states, at) catch _ { continue }
        log.write(states[name], at)
      }
      :service => pond.probe_serviced()
      :plan(status, forecast, ending) => {
        plan = pond.plan(status, () => forecast) catch _ { continue }
        log.write(status.motors[name], status.at)
        prove log.matches(pond.motors[name])
        starts = plan.start.has(name)
        stops = plan.stop.has(name)
        elapsed = min(status.at - log.counted_from, status.at - log.switched_at)
        has_rested = log.state is :stopped and elapsed >= watched.min_rest
        has_run = log.state is :running and elapsed >= watched.min_run

        match ending {
          :confirm(at) => {
            pond.confirm(take plan, at)
            if starts { log.write(:running, at) }
            if stops { log.write(:stopped, at) }
          }
          :cancel => {
            pond.cancel(take plan)
            log.was_in_cancelled_plan = starts or stops
          }
        }

        if (starts and not has_rested) or (stops and not has_run) { return false }
      }
    }

    if not log.matches(pond.motors[name]) { return false }
  }

  true
}

pub port Weather {
  tonight() readonly -> Forecast?
}

// The claims on `plan` can only see the calls of its own helper. These see the caller's lookup, so
// they also catch a call that goes around the helper, and an answer that's changed on the way.
pub fn plan_by_weather(edit pond: Pond, status: Status) -> Plan fails ReportError {
  spec planned_for = (old pond).oxygen_for(status)

  claim Weather.tonight.calls.size <= 1
  claim if fails or planned_for is none { Weather.tonight never called }
  claim if succeeds and planned_for is some(oxygen) {
    (Weather.tonight called)
      == (oxygen < pond.early_start.below
        and pond.thresholds.aerators_for(oxygen, pond.motors.size) < pond.early_start.aerators
        and pond.running_count() < pond.early_start.aerators)
  }

  claim if succeeds {
    (result.reason is :calm_warm_night)
      == any Weather.tonight() returned answer {
        answer is some(forecast)
          and forecast.dusk <= status.wall_clock < forecast.dawn
          and forecast.wind <= pond.early_start.max_wind
          and forecast.temperature >= pond.early_start.min_temperature
      }
  }

  pond.plan(status, () => Weather.tonight())
}

// How many aerators a pond has running or asks for, given this status and forecast.
fn air_called_for(edit pond: Pond, status: Status, forecast: Forecast?) -> Int fails ReportError {
  spec planned_for = (old pond).oxygen_for(status)

  claim if succeeds and planned_for is some(oxygen) {
    result == max(
      max(pond.running_count(), pond.thresholds.aerators_for(oxygen, pond.motors.size)),
      if oxygen < pond.early_start.below
          and forecast is some(tonight)
          and pond.early_start.applies(tonight, status.wall_clock) {
        pond.early_start.aerators
      } else {
        0
      },
    )
  }

  claim if succeeds and planned_for is none { result == pond.motors.size }
  claim if succeeds { pond.follows_report(old pond, status.motors, status.at) }

  claim pond.motors.keys() == old pond.motors.keys()
  claim pond.thresholds == old pond.thresholds and pond.early_start == old pond.early_start

  plan = pond.plan(status, () => forecast)
  total = pond.running_count() + plan.start.size + plan.shortfall
  pond.cancel(take plan)
  total
}

// A calm, warm night gets its aerators at any reading or stand-in under the early level, whatever
// came before.
pub fn calm_night_gets_its_air(edit pond: Pond, status: Status, tonight: Forecast) -> Bool
    fails ReportError {
  proved require (pond.oxygen_for(status) else 0) < pond.early_start.below
  require tonight.dusk <= status.wall_clock < tonight.dawn
  require tonight.wind <= pond.early_start.max_wind
  require tonight.temperature >= pond.early_start.min_temperature

  claim if succeeds { result }

  air_called_for(edit pond, status, tonight) >= pond.early_start.aerators
}

// Whatever the forecast, a pond never calls for less air than it would with more oxygen to go by.
// Without a watch, that's the reading itself.
pub fn lower_reading_gets_no_less_air(
  edit pond: Pond,
  status: Status,
  other_reading: Oxygen?,
  forecast: Forecast?,
) -> ProofOnly<Bool> fails ReportError {
  claim if succeeds { result }

  other = Status { ..status, oxygen: other_reading }
  spec higher = pond.oxygen_for(status) else 0
  at_higher = air_called_for(edit pond, status, forecast)
  spec motors = pond.motors
  spec lower = pond.oxygen_for(other) else 0
  at_lower = air_called_for(edit pond, other, forecast)

  // Both plans were made from the same report, so they began with the same motors running.
  prove pond.motors.keys() == motors.keys()
  prove pond.motors.values() == motors.values()

  // So they differ only in what their oxygen calls for.
  proof less_oxygen_never_gets_less_air(pond.thresholds, min(lower, higher), higher, motors.size)
  proof_only(if lower <= higher { at_lower >= at_higher })
}

// A reading never gets less air for being doubted. Servicing the probe has the same reading
// believed, which shows what it would have got.
pub fn doubted_reading_gets_no_less_air(
  edit pond: Pond,
  status: Status,
  forecast: Forecast?,
) -> ProofOnly<Bool> fails ReportError {
  require status.oxygen is not none

  claim if succeeds { result }

  spec planned_for = pond.oxygen_for(status) else 0
  as_judged = air_called_for(edit pond, status, forecast)
  spec motors = pond.motors
  pond.probe_serviced()
  spec verdict = pond.verdict_for(status)
  as_believed = air_called_for(edit pond, status, forecast)

  // Both plans were made from the same report, so they began with the same motors running.
  prove pond.motors.keys() == motors.keys()
  prove pond.motors.values() == motors.values()  // This gives them the same running count.

  // So they differ only in what their oxygen calls for.
  proof less_oxygen_never_gets_less_air(
    pond.thresholds,
    planned_for,
    status.oxygen else 0,
    motors.size,
  )
  proof_only(verdict is :believed and as_judged >= as_believed)
}

// Runs a watched pond through any steps, while the caller notes when a plan last said that its
// reading was believed. No other plan stops a motor, and once the grace time is over, each of them
// raises the probe alarm and starts every motor that may start.
pub fn bad_probe_is_never_trusted(edit pond: Pond, watch: ProbeWatch, steps: [Step]) -> Bool {
  // This is how `Pond.new` leaves it.
  proved require pond.watch == watch and pond.remembers_no_reading()

  claim result

  var believed_at: MonotonicTime? = none
  for step in steps {
    invariant pond.watch == watch and pond.last_believed_at() == believed_at

    match step {
      :report(states, at) => pond.report(states, at) catch _ { continue }
      :service => {
        pond.probe_serviced()
        believed_at = none
      }
      :plan(status, forecast, ending) => {
        plan = pond.plan(status, () => forecast) catch _ { continue }
        is_believed = plan.verdict is :believed
        in_grace = believed_at is some(at) and status.at - at < watch.grace
        starts_all =
          pond.motors.all((name, motor) => plan.start.has(name) or not motor.may_start(status.at))
        is_safe = plan.stop.is_empty() and (in_grace or (plan.probe_alarm and starts_all))

        match ending {
          :confirm(at) => pond.confirm(take plan, at)
          :cancel => pond.cancel(take plan)
        }

        if is_believed { believed_at = status.at } else if not is_safe { return false }
      }
    }
  }

  true
}

// Runs a pond through any steps, while the caller notes the last reading that a plan called stuck.
// Whatever strays come between, that reading isn't believed again and stops no motor, until the
// probe has been serviced or has given two believed readings.
pub fn stuck_reading_stays_doubted(edit pond: Pond, steps: [Step]) -> Bool {
  claim result

  var last_stuck: Oxygen? = none, believed_since = 0
  for step in steps {
    invariant 0 <= believed_since <= 2
    invariant if last_stuck is some(oxygen) and believed_since < 2 {
      pond.is_stuck_near(oxygen) and pond.has_believed_since_stuck() == (believed_since == 1)
    }

    match step {
      :report(states, at) => pond.report(states, at) catch _ { continue }
      :service => {
        pond.probe_serviced()
        last_stuck = none
      }
      :plan(status, forecast, ending) => {
        plan = pond.plan(status, () => forecast) catch _ { continue }
        verdict = plan.verdict
        is_trusted = verdict is :believed or not plan.stop.is_empty()

        match ending {
          :confirm(at) => pond.confirm(take plan, at)
          :cancel => pond.cancel(take plan)
        }

        is_repeat = last_stuck is some(oxygen) and status.oxygen == oxygen
        if is_repeat and believed_since < 2 and is_trusted { return false }
        if verdict is :believed { believed_since = min(believed_since + 1, 2) }
        if verdict is :stuck {
          last_stuck = status.oxygen
          believed_since = 0
        }
      }
    }
  }

  true
}
