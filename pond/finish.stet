// Confirming or cancelling the open plan.

part of aeration

// Records that the whole plan was carried out. Read the clock for `at` after the last switch, since
// the motors' minimum times are counted from it.
// allow(slow-guard): checking a plan only goes through the names of its own motors.
pub fn Pond.confirm(edit self, take plan: Plan, at: MonotonicTime) {
  require @is_waiting_for(plan), at >= plan.made_at

  // The record has just the plan's switches, each timed from `at` (rules 1 and 5 in NOTES.md).
  claim not @has_open_plan and @reported_at == at and @motors.size == old @motors.size
  claim every name: Text { not @was_in_cancelled_plan(name) }
  claim every name, before in old @motors {
    @motors.get(name) is some(motor)
      and motor.follows(before, at)
      and motor.state
        == if (old plan.start).has(name) {
          :running
        } else if (old plan.stop).has(name) {
          :stopped
        } else {
          before.state
        }
  }

  Plan { start, stop, .. } = take plan
  for name, edit motor in @motors {
    if start.has(name) {
      motor.record(:running, at)
    } else if stop.has(name) {
      motor.record(:stopped, at)
    }
  }

  @reported_at = at
  @close_plan()
}

// Drops the plan, and leaves the record as it was. If some of the plan was carried out, follow this
// with a `report` of the motors as they now are. A motor that the plan asked to switch has no clock
// to keep if the next report shows it unavailable.
// allow(slow-guard): checking a plan only goes through the names of its own motors.
pub fn Pond.cancel(edit self, take plan: Plan) {
  require @is_waiting_for(plan)

  // The record is as it was, but any of the plan's motors may have been switched (rules 1 and 5).
  claim not @has_open_plan and @reported_at == old @reported_at and identical(@motors, old @motors)
  claim every name: Text {
    @was_in_cancelled_plan(name) == ((old plan.start).has(name) or (old plan.stop).has(name))
  }

  Plan { start, stop, .. } = take plan
  @close_plan()
  @dropouts.plan_cancelled(Switches { start, stop })
}

fn Pond.close_plan(edit self) {
  @has_open_plan = false
  @open_switches.clear()
}

// Whether this is the pond's open plan. Two ponds may have one name and plan at one time, so the
// switches have to match too.
pub fn Pond.is_waiting_for(self, plan: Plan) -> Bool {
  @has_open_plan
    and plan.pond == @name
    and plan.made_at == @reported_at
    and plan.start == @open_switches.start
    and plan.stop == @open_switches.stop
}
