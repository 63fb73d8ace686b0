// Recording the motors' states.

part of aeration

pub type ReportError = plan_open | out_of_order | unknown_aerator(Text) | missing_aerator(Text)

ReportError is Shown {
  fn text(self) -> Text {
    match self {
      :plan_open => "the pond's last plan hasn't been confirmed or cancelled"
      :out_of_order => "the report is older than the pond's last one"
      :unknown_aerator(name) => "the pond has no aerator named {name}"
      :missing_aerator(name) => "the report doesn't give the state of {name}"
    }
  }
}

// Records the state of every motor in the pond. One that has changed, whoever switched it, begins
// its minimum run or rest at `at`, unless it keeps its clock through a dropout (see dropout.stet).
pub fn Pond.report(edit self, states: Map<Text, MotorState>, at: MonotonicTime) fails ReportError {
  // A report is refused only for a real fault, which the error names, and then changes nothing.
  claim succeeds == (old self).accepts(states, at)
  claim if fails { identical(self, old self) }
  claim if fails :plan_open { old @has_open_plan }
  claim if fails :out_of_order { at < old @reported_at }
  claim if fails :unknown_aerator(name) { states.has(name) and not @motors.has(name) }
  claim if fails :missing_aerator(name) { @motors.has(name) and not states.has(name) }

  // The record has what was reported (rule 5 in NOTES.md).
  claim if succeeds {
    not @has_open_plan and @reported_at == at and @follows_report(old self, states, at)
  }

  // With no dropout time, no motor keeps its clock. This follows from `follows_report`, but stays
  // because it doesn't rest on the dropout rule's definitions, and so would catch a slip in them.
  claim if succeeds and @dropout_time == 0s {
    every_change_restarts_its_clock(old @motors, @motors, states, at)
  }

  // A cancelled plan only bears on the first report after it.
  claim if succeeds {
    every name: Text { not @was_in_cancelled_plan(name) }
  }

  if @has_open_plan { fail :plan_open }
  if at < @reported_at { fail :out_of_order }
  for name, _ in states {
    if not @motors.has(name) { fail :unknown_aerator(name) }
  }

  for name, _ in @motors {
    if not states.has(name) { fail :missing_aerator(name) }
  }

  for name, edit motor in @motors {
    invariant @dropouts.has_no_clock_after(old @reported_at)
    invariant every other, _ in old @motors {
      if _rest.has(other) {
        @clock_to_keep(other) == (old self).clock_to_keep(other)
      } else {
        @has_right_state_and_clock(old self, other, states, at)
      }
    }

    @dropouts.record(name, edit motor, states[name], at, @dropout_time)
  }

  @dropouts.report_ended()
  @reported_at = at
}
