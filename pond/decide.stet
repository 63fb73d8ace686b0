// The steps that work out a plan.

part of aeration

fn Pond.judge(edit self, status: Status) -> Judgment {
  if @watch is some(watch) { return watch.judge(edit @history, status.oxygen, status.at) }
  verdict: Verdict = if status.oxygen is none { :missing } else { :believed }
  Judgment { verdict, oxygen: status.oxygen }
}

// Whether a calm, warm night would call for more aerators than the pond gets without one.
fn Pond.needs_forecast(self, judgment: Judgment) -> Bool {
  oxygen = judgment.oxygen else return false
  by_reading = @thresholds.aerators_for(oxygen, @motors.size)
  oxygen < @early_start.below and max(by_reading, @running_count()) < @early_start.aerators
}

// The lookup is only called through this, since a claim can't name the calls of a parameter.
fn ask(lookup: readonly fn() -> Forecast?) -> Forecast? { lookup() }

fn Pond.open_plan(edit self, status: Status, judgment: Judgment, forecast: Forecast?) -> Plan {
  // The request's report has settled what became of any cancelled plan.
  proved require every name: Text { not @was_in_cancelled_plan(name) }

  (reason, wanted) = @demand(judgment, forecast, status.wall_clock)
  needed = max(wanted - @running_count(), 0)
  start = @choose_starts(needed)
  may_stop = reason is :high_oxygen and judgment.verdict is :believed
  stop = if may_stop { @choose_stops() } else { Set<Text>() }
  for name in start { @last_asked[name] = status.at }
  @has_open_plan = true
  @open_switches = Switches { start, stop }
  Plan {
    pond: @name,
    made_at: status.at,
    verdict: judgment.verdict,
    reason,
    start,
    stop,
    shortfall: needed - start.size,
    probe_alarm: reason is :no_reading,
    critical_alarm: @thresholds.is_critical(status.oxygen)
      or @thresholds.is_critical(judgment.oxygen),
  }
}

// Returns how many aerators should be running at the least, and why. There's only a forecast if
// `needs_forecast` asked for one.
fn Pond.demand(
  self,
  judgment: Judgment,
  forecast: Forecast?,
  wall_clock: Moment,
) -> (Reason, Size) {
  // A failed probe could be hiding a collapse, and wasted power costs less than a dead pond.
  oxygen = judgment.oxygen else return (:no_reading, @motors.size)
  if oxygen > @thresholds.high { return (:high_oxygen, 0) }
  if forecast is some(tonight) and @early_start.applies(tonight, wall_clock) {
    return (:calm_warm_night, @early_start.aerators)
  }

  if oxygen >= @thresholds.low { return (:between_thresholds, 0) }
  (:low_oxygen, @thresholds.aerators_for(oxygen, @motors.size))
}

// Aerators take turns. That shares the wear, and keeps one that won't start from being asked for
// again and again while a good one stands idle.
fn Pond.choose_starts(self, needed: Size) -> Set<Text> {
  claim result.size <= needed
  claim every name in result {
    @motors.get(name) is some(motor) and motor.has_rested(@reported_at)
  }

  claim if result.size < needed or needed >= @motors.size - @running_count() {
    every name, motor in @motors {
      if motor.has_rested(@reported_at) { result.has(name) }
    }
  }

  claim every chosen in result {
    every name, motor in @motors {
      if motor.has_rested(@reported_at) and not result.has(name) { @goes_before(chosen, name) }
    }
  }

  var ready = @motors.filter((_, motor) => motor.may_start(@reported_at)).keys()
  prove ready.size <= @motors.size - @running_count()
  ready.sort_by(name => @place_in_line(name))
  prove every name, motor in @motors {
    if motor.has_rested(@reported_at) { ready.has(name) }
  }

  Set.of(ready.first_items(needed))
}

// An aerator that has never been asked comes before any that has, however long ago.
fn Pond.place_in_line(self, name: Str) -> (Bool, MonotonicTime) {
  asked_at = @last_asked.get(name) else return (false, MonotonicTime.distant_past())
  (true, asked_at)
}

fn Pond.choose_stops(self) -> Set<Text> {
  Set.of(@motors.filter((_, motor) => motor.may_stop(@reported_at)).keys())
}
