// Decides when to start and stop a fish pond's aerators. This file has what a pond remembers, and
// the parts in pond/ have its calls.

pub module

// A crash in the control program would leave every pond unwatched.
must not panic

import ./dropout { Dropouts }
import ./motor { Switches }
import ./night
import ./oxygen
import ./probe { History, Judgment }

part pond/setup, pond/report, pond/plan, pond/decide, pond/finish, pond/definitions

pub type DropoutError = dropout.DropoutError
pub type DropoutTime = dropout.DropoutTime
pub type Aerator = motor.Aerator
pub type MinimumTime = motor.MinimumTime
pub type Motor = motor.Motor
pub type MotorState = motor.MotorState
pub type MgPerLiter = oxygen.MgPerLiter
pub type Oxygen = oxygen.Oxygen
pub type Thresholds = oxygen.Thresholds
pub type Celsius = night.Celsius
pub type EarlyStart = night.EarlyStart
pub type Forecast = night.Forecast
pub type MetersPerSecond = night.MetersPerSecond
pub type ProbeWatch = probe.ProbeWatch
pub type Verdict = probe.Verdict
pub type WatchError = probe.WatchError

// A pond can't be copied, since two records of the same motors would each allow a switch that the
// other didn't know of.
pub unique type Pond {
  pub readonly name: Text,
  pub readonly thresholds: Thresholds,
  pub readonly early_start: EarlyStart,
  pub readonly watch: ProbeWatch?,
  pub readonly dropout_time: Duration,  // This is zero if the pond was given none.
  pub readonly motors: Map<Text, Motor>,
  pub readonly reported_at: MonotonicTime,
  pub readonly has_open_plan: Bool,

  // When a plan last asked for each aerator to start, whether or not that plan was carried out.
  last_asked: Map<Text, MonotonicTime> = Map(),

  dropouts: Dropouts = Dropouts(),
  history: History = History {},

  // What the open plan switches, which tells it from the plan of a pond with the same name.
  open_switches: Switches = Switches {},
}
  // The settings are ones that `Pond.new` accepts.
  claim @thresholds.are_in_order() and @thresholds.low < @early_start.below <= @thresholds.high
  claim 1 <= @early_start.aerators <= @motors.size

  // No rest or run is counted from a time that's still to come.
  claim every _, motor in @motors { motor.since <= @reported_at }
  claim @dropouts.has_no_clock_after(@reported_at)

  // A request for a plan is a report, so it settles what became of a cancelled one.
  claim if @has_open_plan {
    every name: Text { not @dropouts.was_in_cancelled_plan(name) }
  }

  // The settings never change.
  claim every pub method {
    @name == old @name
      and @thresholds == old @thresholds
      and @early_start == old @early_start
      and @watch == old @watch
      and @dropout_time == old @dropout_time
  }

  // The motors stay in the order of setup, and only a plan uses up a turn.
  claim every pub method { @motors.keys() == old @motors.keys() }
  claim every pub method except [plan] { identical(@last_asked, old @last_asked) }

  // Only a report begins a dropout.
  claim every pub method except [report, plan] { @dropouts.has_same_clocks(old @dropouts) }

  // A reading counts however its plan ends.
  claim every pub method except [plan, probe_serviced] { @history == old @history }

// Says that the probe has been serviced, so that its next reading is believed, whatever it is. This
// may be called at any time, even while a plan is open.
pub fn Pond.probe_serviced(edit self) {
  claim @remembers_no_reading()
  claim identical(self, Pond { ..old self, history: @history })

  @history = History {}
}

pub fn Pond.running_count(self) -> Size {
  claim result == @motors.values().count(motor => motor.state == :running)

  @motors.count((_, motor) => motor.state is :running)
}
