// Asking for a plan, and all that a plan promises. decide.stet has the steps that work it out.
// The rules' numbers are those in NOTES.md.

part of aeration

// What the control program has just read from a pond.
pub data Status {
  // This is none if the probe gave no reading. Pass on a doubtful one, for the watch to judge.
  oxygen: Oxygen?,
  motors: Map<Text, MotorState>,

  // Motors are timed by the monotonic clock, so that setting the date can't cut a rest short. Read
  // it after the motors. The wall clock only says whether it's night.
  at: MonotonicTime,
  wall_clock: Moment,
}

pub type Reason = no_reading | low_oxygen | calm_warm_night | between_thresholds | high_oxygen

// The aerators to switch now. The pond that made the plan has to confirm or cancel it.
pub unique type Plan {
  pub readonly pond: Text,
  pub readonly made_at: MonotonicTime,
  pub readonly verdict: Verdict,
  pub readonly reason: Reason,
  pub readonly start: Set<Text>,
  pub readonly stop: Set<Text>,

  // How many more aerators are called for, but are resting or unavailable.
  pub readonly shortfall: Size,

  // The pond has neither a believed reading nor a stand-in, so the plan calls for every aerator.
  pub readonly probe_alarm: Bool,

  // The reading, believed or not, or its stand-in is at or below the critical threshold.
  pub readonly critical_alarm: Bool,
} must finish

// Records the motors' states as `report` does, and then decides which of them to switch. If the
// reading isn't believed, the plan is for its stand-in, or else for no reading, and stops nothing.
//
// `lookup` returns tonight's forecast, or none if it has none. It's called at most once, and only
// if a calm, warm night would call for more aerators than are running or the reading calls for.
pub fn Pond.plan(edit self, status: Status, lookup: readonly fn() -> Forecast?) -> Plan
    fails ReportError {
  // This is the believed reading or its stand-in, or none if there's neither.
  spec planned_for = (old self).oxygen_for(status)

  // --- The record (rule 5) ---

  // A request is refused just when its report would be, and then changes nothing.
  claim succeeds == (old self).accepts(status.motors, status.at)
  claim if fails { identical(self, old self) }

  // The record has what was reported, and nothing of the plan.
  claim if succeeds {
    @reported_at == status.at
      and @follows_report(old self, status.motors, status.at)
      and every name: Text { not @was_in_cancelled_plan(name) }
  }

  // With no dropout time, no motor keeps its clock. This stays for the reason that `report` gives.
  claim if succeeds and @dropout_time == 0s {
    every_change_restarts_its_clock(old @motors, @motors, status.motors, status.at)
  }

  // The plan is open, and is this pond's. The rest is spelled out to check `is_waiting_for` itself.
  claim if succeeds {
    @is_waiting_for(result)
      and @has_open_plan
      and result.pond == @name
      and result.made_at == status.at
  }

  // No plan for other switches can be confirmed or cancelled in this one's place, whoever made it.
  claim if succeeds {
    every other: Plan {
      if @is_waiting_for(other) { other.start == result.start and other.stop == result.stop }
    }
  }

  // --- Which motors are switched ---

  // No motor is started before its minimum rest is over, or stopped before its run is (rule 1).
  claim if succeeds {
    every name in result.start {
      @motors.get(name) is some(motor) and motor.has_rested(status.at)
    }
  }

  claim if succeeds {
    every name in result.stop {
      @motors.get(name) is some(motor) and motor.has_run(status.at)
    }
  }

  // An unavailable motor is never switched, or counted on for air (rule 6). These follow from the
  // claims above, but stay because they go by the caller's own report, and not by the record.
  claim if succeeds {
    (every name in result.start { status.motors.get(name) == :stopped })
      and every name in result.stop { status.motors.get(name) == :running }
  }

  claim if succeeds {
    @running_count() == @motors.count((name, _) => status.motors.get(name) == :running)
  }

  // Aerators take turns. No rested one is passed over for one whose turn comes later.
  claim if succeeds {
    every chosen in result.start {
      every name, motor in @motors {
        if motor.has_rested(status.at) and not result.start.has(name) {
          (old self).goes_before(chosen, name)
        }
      }
    }
  }

  // Being asked to start is what uses up a turn.
  claim if succeeds {
    every name: Text {
      @last_turn(name)
        == if result.start.has(name) { status.at } else { (old self).last_turn(name) }
    }
  }

  // --- The probe and the alarms ---

  // The reading is judged and remembered as probe.stet defines.
  claim if succeeds { result.verdict == (old self).verdict_for(status) }
  claim if succeeds and @watch is some(watch) {
    @history.follows(old @history, watch, status.oxygen, status.at)
  }

  // No reading within the band of a stuck level is believed (rule 8). This follows from
  // `verdict_for`, but stays to catch a slip in that.
  claim if succeeds and status.oxygen is some(oxygen) and (old self).is_stuck_near(oxygen) {
    result.verdict is not :believed
  }

  // The probe alarm is raised just when there's no oxygen to go by (rule 7).
  claim if succeeds { result.probe_alarm == (planned_for is none) }

  // A critical reading raises the critical alarm whatever its verdict (rule 9), as does a stand-in.
  claim if succeeds {
    result.critical_alarm
      == ((status.oxygen is some(reading) and reading <= @thresholds.critical)
        or (planned_for is some(oxygen) and oxygen <= @thresholds.critical))
  }

  // --- How much air ---

  // Only a believed reading above high stops a motor, and it stops all that may stop (rule 2).
  claim if succeeds {
    if result.verdict is :believed and status.oxygen is some(oxygen) and oxygen > @thresholds.high {
      result.start.is_empty() and every name, motor in @motors {
        if motor.has_run(status.at) { result.stop.has(name) }
      }
    } else {
      result.stop.is_empty()
    }
  }

  // A plan's starts and its shortfall add up to what's called for and isn't running (rule 4).
  claim if succeeds and planned_for is some(oxygen) {
    if result.reason is :calm_warm_night {
      result.start.size + result.shortfall == @early_start.aerators - @running_count()
    } else {
      result.start.size + result.shortfall
        == max(@thresholds.aerators_for(oxygen, @motors.size) - @running_count(), 0)
    }
  }

  // With no oxygen to go by, every aerator is called for (rule 7).
  claim if succeeds and planned_for is none {
    result.start.size + result.shortfall == @motors.size - @running_count()
  }

  // A plan only falls short if it starts every motor that may start (rule 4).
  claim if succeeds and result.shortfall > 0 { @starts_all_it_may(result) }

  // The next three follow from those sums, but stay because they don't rest on `aerators_for`.
  // Between the thresholds, only the forecast of a calm, warm night starts a motor (rule 3).
  claim if succeeds and planned_for is some(oxygen) and oxygen >= @thresholds.low {
    result.start.is_empty() or result.reason is :calm_warm_night
  }

  // A pond that's low is never left without air while it has a motor that may start (rule 4).
  claim if succeeds and planned_for is some(oxygen) and oxygen < @thresholds.low {
    not result.start.is_empty()
      or (any _, motor in @motors { motor.state is :running })
      or every _, motor in @motors { not motor.has_rested(status.at) }
  }

  // If oxygen is critical or unknown, no motor that may start is left idle (rules 4 and 7).
  claim if succeeds and (planned_for else 0) <= @thresholds.critical { @starts_all_it_may(result) }

  // --- The forecast and the reason ---

  // The forecast is asked for just when it could add to what's running and what the reading needs.
  claim if fails or planned_for is none { ask never called }
  claim if succeeds and planned_for is some(oxygen) {
    ask.calls.size == Int(
      oxygen < @early_start.below
        and @thresholds.aerators_for(oxygen, @motors.size) < @early_start.aerators
        and @running_count() < @early_start.aerators
    )
  }

  // The night is the reason just when the lookup gave a calm, warm one that's under way (rule 3).
  claim if succeeds {
    (result.reason is :calm_warm_night) == any ask(_) returned answer {
      answer is some(forecast)
        and forecast.dusk <= status.wall_clock < forecast.dawn
        and forecast.wind <= @early_start.max_wind
        and forecast.temperature >= @early_start.min_temperature
    }
  }

  // Any other reason is that of the reading or its stand-in.
  claim if succeeds and result.reason is not :calm_warm_night {
    result.reason == @reason_for(planned_for)
  }

  @report(status.motors, status.at)
  judgment = @judge(status)
  forecast = if @needs_forecast(judgment) { ask(lookup) } else { none }
  @open_plan(status, judgment, forecast)
}
