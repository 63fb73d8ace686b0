// Making a pond from its settings.

part of aeration

pub type SetupError =
  | thresholds_out_of_order
  | no_aerators
  | duplicate_aerator(Text)
  | early_level_out_of_range
  | early_count_out_of_range

SetupError is Shown {
  fn text(self) -> Text {
    match self {
      :thresholds_out_of_order => "the thresholds must be in the order critical < low < high"
      :no_aerators => "a pond needs at least one aerator"
      :duplicate_aerator(name) => "two aerators are named {name}"
      :early_level_out_of_range => "an early start's level must be above low, and not above high"
      :early_count_out_of_range => "an early start must be of at least one aerator, and at most all"
    }
  }
}

pub fn Pond.new(
  name: Str,
  thresholds: Thresholds,
  early_start: EarlyStart,
  aerators: [Aerator],
  watch: ProbeWatch? = none,
  dropout_time: DropoutTime? = none,
) -> Pond fails SetupError {
  // Just the settings that README.md allows are accepted.
  claim succeeds
    == (thresholds.critical < thresholds.low < early_start.below <= thresholds.high
      and 1 <= early_start.aerators <= aerators.size
      and aerators.all_distinct(aerator => aerator.name))

  // A new pond takes a report from any time.
  claim if succeeds {
    not result.has_open_plan and result.reported_at == MonotonicTime.distant_past()
  }

  // It remembers no turn, dropout, plan or reading.
  claim if succeeds {
    every aerator in aerators {
      result.last_turn(aerator.name) is none
        and result.clock_to_keep(aerator.name) is none
        and not result.was_in_cancelled_plan(aerator.name)
    }
  }

  claim if succeeds { result.remembers_no_reading() }

  // Each motor is held to its own aerator's times.
  claim if succeeds {
    every aerator in aerators {
      result.motors.get(aerator.name) is some(motor)
        and motor.min_run == aerator.min_run
        and motor.min_rest == aerator.min_rest
        and motor.state is :unavailable
        and motor.since == MonotonicTime.distant_past()
    }
  }

  // Every setting is kept as it was given.
  claim if succeeds {
    result.name == name
      and result.thresholds == thresholds
      and result.early_start == early_start
      and result.watch == watch
      and result.dropout_time == (dropout_time?.duration else 0s)
      and result.motors.keys() == aerators.map(aerator => aerator.name)
  }

  if not thresholds.are_in_order() { fail :thresholds_out_of_order }
  if aerators.is_empty() { fail :no_aerators }
  if not (thresholds.low < early_start.below <= thresholds.high) { fail :early_level_out_of_range }
  if not (1 <= early_start.aerators <= aerators.size) { fail :early_count_out_of_range }

  var motors = Map<Text, Motor>()
  for aerator in aerators {
    if motors.has(aerator.name) { fail :duplicate_aerator(aerator.name) }
    motors[aerator.name] = Motor(aerator)
  }

  Pond {
    name,
    thresholds,
    early_start,
    watch,
    dropout_time: dropout_time?.duration else 0s,
    motors,
    reported_at: MonotonicTime.distant_past(),
    has_open_plan: false,
  }
}
