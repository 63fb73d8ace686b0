// A control program that takes three ponds through a calm, warm night. The ponds are simulated, so
// replace `Site` with your own probes and relays.

import aeration {
  Aerator, EarlyStart, Forecast, MgPerLiter, MotorState, Oxygen, Plan, Pond, ProbeWatch, Status,
  Thresholds,
}
import time

type Fault =
  | jammed      // The motor trips when it's switched, and is then unavailable.
  | dead_relay  // The motor just stays as it is.

table Switch | state: MotorState | past_tense: Str {
  start      | :running          | "started"
  stop       | :stopped          | "stopped"
}

// The water and the machinery of one pond.
type Site {
  name: Text,
  oxygen: MgPerLiter,
  uptake: MgPerLiter,  // What the fish and algae use in five minutes of darkness.
  motors: Map<Text, MotorState>,
  faults: Map<Text, Fault> = Map(),
  frozen_at: MgPerLiter? = none,  // What the probe reads, if it has frozen.
  probe_light: Bool = false,
  critical_light: Bool = false,
}

// Returns false if the motor didn't switch.
fn Site.switch(edit self, aerator: Str, state: MotorState) -> Bool {
  match @faults.get(aerator) {
    none => @motors[aerator] = state
    some(:jammed) => @motors[aerator] = :unavailable
    some(:dead_relay) => return false
  }

  @motors[aerator] == state
}

// Tries every switch, so that one dead relay can't keep the good motors off. Returns false if any
// of them failed.
fn Site.carry_out(edit self, plan: Plan, label: Str) -> Bool {
  var is_done = true
  for switch in Switch.all {
    for name in if switch is :start { plan.start } else { plan.stop } {
      if @switch(name, switch.state) {
        Console.print("{label}: {switch.past_tense} {name} ({plan.reason.name})")
      } else {
        Console.print("{label}: ALARM, {name} didn't {switch.name}")
        is_done = false
      }
    }
  }

  is_done
}

fn Site.show_alarms(edit self, plan: Plan, label: Str) {
  probe_cause = "the reading is {plan.verdict.name}"
  show_alarm(edit @probe_light, plan.probe_alarm, "probe", probe_cause, label)
  show_alarm(edit @critical_light, plan.critical_alarm, "critical", "oxygen is critical", label)
}

// A plan raises an alarm for as long as its cause lasts, so this prints only the changes.
fn show_alarm(edit light: Bool, is_raised: Bool, name: Str, cause: Str, label: Str) {
  if is_raised == light { return }
  light = is_raised
  news = if is_raised { "ALARM, {cause}" } else { "the {name} alarm is over" }
  Console.print("{label}: {news}")
}

fn Site.pass_five_minutes(edit self, is_dark: Bool) {
  per_aerator: MgPerLiter = 0.03
  @oxygen += per_aerator * @motors.count((_, state) => state is :running)
  @oxygen += if is_dark { -@uptake } else { 0.1 }
}

// One round for one pond. A real program reads `at` from Clock.monotonic(), again after switching,
// and `wall_clock` from Clock.now().
fn control(
  edit pond: Pond,
  edit site: Site,
  at: MonotonicTime,
  wall_clock: Moment,
  tonight: Forecast,
) {
  // A failure would end the program, and leave every pond unwatched.
  claim succeeds

  reading = site.frozen_at else site.oxygen
  status = Status { oxygen: Oxygen.of(reading), motors: site.motors, at, wall_clock }
  label = "{time.time_of_day(wall_clock)} {pond.name} {reading} mg/L"
  plan = pond.plan(status, () => tonight) catch e {
    Console.print("{label}: ALARM, {e}")
    return
  }

  // The alarms hold even if the plan has to be cancelled.
  site.show_alarms(plan, label)
  if plan.shortfall > 0 {
    Console.print("{label}: ALARM, short of {plan.shortfall.with_noun("aerator", "aerators")}")
  }

  if site.carry_out(plan, label) {
    pond.confirm(take plan, at)
  } else {
    pond.cancel(take plan)
    pond.report(site.motors, at) catch e { Console.print("{label}: ALARM, {e}") }
  }
}

fn main() {
  thresholds = Thresholds { critical: 2, low: 4, high: 7 }
  early_start = EarlyStart { max_wind: 2, min_temperature: 24, aerators: 1, below: 6 }
  watch = ProbeWatch(jump: 1, band: 0.02, stuck_time: 60m, grace: 15m)
  aerators =
    ["paddle 1", "paddle 2", "paddle 3"].map(name => Aerator { name, min_run: 20m, min_rest: 10m })
  all_stopped = Map.of(aerators, aerator => (aerator.name, MotorState.stopped))
  south_faults = Map<Text, Fault>.of_pairs([("paddle 1", :jammed)])

  var sites: List<Site> = [
    Site { name: "north", oxygen: 8, uptake: 0.08, motors: all_stopped },
    Site { name: "south", oxygen: 7, uptake: 0.05, motors: all_stopped, faults: south_faults },
    Site { name: "east", oxygen: 6.5, uptake: 0.12, motors: all_stopped, frozen_at: 6.5 },
  ]

  var ponds = sites.map(site => Pond(site.name, thresholds, early_start, aerators, watch))

  dusk = Moment.epoch() + 20h
  tonight = Forecast { dusk, dawn: dusk + 10h, wind: 0.5, temperature: 27 }
  began = Clock.monotonic()
  for round in 0..14 * 12 {
    elapsed = round * 5m
    for i, edit site in sites {
      if elapsed == 3h and site.frozen_at is not none {
        Console.print("{time.time_of_day(dusk + elapsed)} {site.name}: the probe is serviced")
        site.frozen_at = none
        ponds[i].probe_serviced()
      }

      control(edit ponds[i], edit site, began + elapsed, dusk + elapsed, tonight)
      site.pass_five_minutes(is_dark: dusk + elapsed < tonight.dawn)
    }
  }
}
