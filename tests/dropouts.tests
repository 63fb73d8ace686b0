import ../aeration { DropoutTime, Status }
import ./helpers {
  Outcome, Setup, carry_out, fully_equipped, minute, no_forecast, plan_and_cancel, pond_with,
  states, status,
}

const unwatched = Setup { ..fully_equipped, watch: none }

// The plan for a critical reading.
fn starts(start: List<Text>, shortfall: Int = 0) -> Outcome {
  Outcome { reason: :low_oxygen, start, shortfall, critical_alarm: true }
}

fn stops(stop: List<Text>) -> Outcome { Outcome { reason: :high_oxygen, stop } }

fn after_a_missed_round(dropout_time: DropoutTime?) -> Outcome {
  var pond = pond_with([:stopped; 2], minute(0), Setup { ..unwatched, dropout_time })
  pond.report(states([:unavailable; 2]), minute(5))
  pond.report(states([:stopped; 2]), minute(10))
  carry_out(edit pond, 1.5, minute(15))
}

test "a missed round doesn't restart a rest" {
  expect after_a_missed_round(DropoutTime(10m)) == starts(["a", "b"])
}

test "a missed round restarts a rest if the dropout time is none or zero" {
  expect after_a_missed_round(none) == starts([], shortfall: 2)
  expect after_a_missed_round(DropoutTime(0s)) == starts([], shortfall: 2)
}

test "a dropout that lasts the whole dropout time restarts a rest" {
  var pond = pond_with([:stopped; 2], minute(-60), unwatched)
  pond.report(states([:unavailable; 2]), minute(0))
  pond.report(states([:unavailable; 2]), minute(5))
  pond.report(states([:stopped, :unavailable]), minute(9))
  pond.report(states([:stopped; 2]), minute(10))
  expect carry_out(edit pond, 1.5, minute(10)) == starts(["a"], shortfall: 1)
  expect carry_out(edit pond, 1.5, minute(24)) == starts([], shortfall: 1)
  expect carry_out(edit pond, 1.5, minute(25)) == starts(["b"])
}

test "a run goes on through a short dropout" {
  var pond = pond_with([:running, :stopped], minute(0), unwatched)
  pond.report(states([:unavailable, :stopped]), minute(10))
  pond.report(states([:running, :stopped]), minute(15))
  expect carry_out(edit pond, 8, minute(19)) == stops([])
  expect carry_out(edit pond, 8, minute(20)) == stops(["a"])
}

test "while a motor is away, another stands in for it, and it isn't switched" {
  var pond = pond_with([:running, :stopped], minute(-60), unwatched)
  pond.report(states([:unavailable, :stopped]), minute(0))
  expect carry_out(edit pond, 3, minute(0)) == Outcome { reason: :low_oxygen, start: ["b"] }
  expect carry_out(edit pond, 8, minute(5)) == stops([])
  pond.report(states([:running, :running]), minute(8))
  expect carry_out(edit pond, 8, minute(8)) == stops(["a"])
}

test "each dropout is measured alone" {
  var pond = pond_with([:stopped; 2], minute(0), unwatched)
  pond.report(states([:unavailable; 2]), minute(1))
  pond.report(states([:stopped; 2]), minute(7))
  pond.report(states([:unavailable; 2]), minute(8))
  pond.report(states([:stopped; 2]), minute(14))
  expect carry_out(edit pond, 1.5, minute(15)) == starts(["a", "b"])
}

test "a motor that was unavailable in its first report has no clock to keep" {
  dropout_time = DropoutTime(each(10m, Duration.from_ms(Int.max_value())))
  var pond = pond_with([:unavailable; 2], minute(0), Setup { ..unwatched, dropout_time })
  pond.report(states([:stopped; 2]), minute(5))
  expect carry_out(edit pond, 1.5, minute(19)) == starts([], shortfall: 2)
  expect carry_out(edit pond, 1.5, minute(20)) == starts(["a", "b"])
}

test "a watched pond with no reading starts the motors that are just back" {
  var pond = pond_with([:stopped; 2], minute(-60), fully_equipped)
  pond.report(states([:unavailable; 2]), minute(0))
  request = Status { ..status(pond, none, minute(5)), motors: states([:stopped; 2]) }
  plan = pond.plan(request, no_forecast)
  expect plan.start.keys() == ["a", "b"] and plan.shortfall == 0 and plan.probe_alarm
  pond.confirm(take plan, minute(5))
}

test "a motor that ran, and is back stopped, has a full rest" {
  var pond = pond_with([:running; 2], minute(-60), unwatched)
  pond.report(states([:unavailable; 2]), minute(0))
  pond.report(states([:stopped; 2]), minute(5))
  expect carry_out(edit pond, 1.5, minute(19)) == starts([], shortfall: 2)
  expect carry_out(edit pond, 1.5, minute(20)) == starts(["a", "b"])
}

test "a motor that was stopped, and is back running, has a full run" {
  var pond = pond_with([:stopped; 2], minute(-60), unwatched)
  pond.report(states([:unavailable; 2]), minute(0))
  pond.report(states([:running; 2]), minute(5))
  expect carry_out(edit pond, 8, minute(24)) == stops([])
  expect carry_out(edit pond, 8, minute(25)) == stops(["a", "b"])
}

test "a short dropout doesn't bring back the clock that a long one lost" {
  var pond = pond_with([:stopped; 2], minute(-60), unwatched)
  pond.report(states([:unavailable; 2]), minute(-30))
  pond.report(states([:stopped; 2]), minute(0))
  pond.report(states([:unavailable; 2]), minute(1))
  pond.report(states([:stopped; 2]), minute(2))
  expect carry_out(edit pond, 1.5, minute(14)) == starts([], shortfall: 2)
  expect carry_out(edit pond, 1.5, minute(15)) == starts(["a", "b"])
}

test "a request for a plan begins and ends a dropout, even if the plan is cancelled" {
  back = each(9, 10)
  var pond = pond_with([:stopped; 2], minute(-60), unwatched)
  _ = plan_and_cancel(edit pond, 5, minute(0), states([:unavailable; 2]))
  _ = plan_and_cancel(edit pond, 5, minute(back), states([:stopped; 2]))
  expect pond.motors["a"].since == minute(if back == 9 { -60 } else { 10 })
}

test "a request that's refused neither begins a dropout nor ends one" {
  var pond = pond_with([:stopped; 2], minute(-60), unwatched)
  plan = pond.plan(status(pond, 5, minute(-30)), no_forecast)
  expect plan_and_cancel(edit pond, 5, minute(-20), states([:unavailable; 2])) fails :plan_open
  pond.cancel(take plan)
  pond.report(states([:unavailable; 2]), minute(0))
  pond.report(states([:stopped; 2]), minute(5))
  expect pond.motors["a"].since == minute(-60)

  pond.report(states([:unavailable; 2]), minute(10))
  pond.report(states([:unavailable; 2]), minute(15))
  expect plan_and_cancel(edit pond, 5, minute(14), states([:stopped; 2])) fails :out_of_order
  pond.report(states([:stopped; 2]), minute(20))
  expect pond.motors["a"].since == minute(20)
}

test "a motor that trips on starting has a full rest from when it's back" {
  var pond = pond_with([:stopped; 2], minute(-60), fully_equipped)
  expect plan_and_cancel(edit pond, 1.5, minute(0)) == starts(["a", "b"])
  pond.report(states([:unavailable, :stopped]), minute(0))
  pond.report(states([:stopped; 2]), minute(1))
  expect carry_out(edit pond, 1.5, minute(1)) == starts(["b"], shortfall: 1)
  expect carry_out(edit pond, 1.5, minute(15)) == starts([], shortfall: 1)
  expect carry_out(edit pond, 1.5, minute(16)) == starts(["a"])
}

test "a motor that drops out on stopping has a full run from when it's back" {
  var pond = pond_with([:running; 2], minute(-60), fully_equipped)
  expect plan_and_cancel(edit pond, 8, minute(0)) == stops(["a", "b"])
  pond.report(states([:unavailable, :stopped]), minute(0))
  pond.report(states([:running, :stopped]), minute(1))
  expect carry_out(edit pond, 8, minute(1)) == stops([])
  expect carry_out(edit pond, 8, minute(20)) == stops([])
  expect carry_out(edit pond, 8, minute(21)) == stops(["a"])
}

test "a motor that a cancelled plan didn't ask for keeps its clock" {
  var pond = pond_with([:stopped; 2], minute(-60), fully_equipped)
  expect plan_and_cancel(edit pond, 3.5, minute(0)) == Outcome { reason: :low_oxygen, start: ["a"] }
  pond.report(states([:unavailable; 2]), minute(0))
  pond.report(states([:stopped; 2]), minute(1))
  expect carry_out(edit pond, 1.5, minute(1)) == starts(["b"], shortfall: 1)
}

test "a motor that's seen after a cancelled plan keeps its clock through a later dropout" {
  var pond = pond_with([:stopped; 2], minute(-60), fully_equipped)
  expect plan_and_cancel(edit pond, 1.5, minute(0)) == starts(["a", "b"])
  pond.report(states([:stopped; 2]), minute(0))
  pond.report(states([:unavailable, :stopped]), minute(1))
  pond.report(states([:stopped; 2]), minute(2))
  expect carry_out(edit pond, 1.5, minute(2)) == starts(["a", "b"])
}

test "after a cancelled plan, a request counts as the next report, unless it's refused" {
  var pond = pond_with([:stopped; 2], minute(-60), fully_equipped)
  expect plan_and_cancel(edit pond, 1.5, minute(0)) == starts(["a", "b"])
  expect plan_and_cancel(edit pond, 5, minute(-1), states([:stopped; 2])) fails :out_of_order
  _ = plan_and_cancel(edit pond, 5, minute(0), states([:unavailable; 2]))
  pond.report(states([:stopped; 2]), minute(1))
  expect pond.motors["a"].since == minute(1)
}

test "a motor that trips on starting doesn't get the clock from an earlier dropout" {
  var pond = pond_with([:stopped; 2], minute(-60), fully_equipped)
  pond.report(states([:unavailable; 2]), minute(-10))
  pond.report(states([:stopped; 2]), minute(-5))
  expect plan_and_cancel(edit pond, 1.5, minute(0)) == starts(["a", "b"])
  pond.report(states([:unavailable; 2]), minute(0))
  pond.report(states([:stopped; 2]), minute(1))
  expect pond.motors["a"].since == minute(1)
}

test "a service doesn't give back the clock of a motor that a cancelled plan asked for" {
  var pond = pond_with([:stopped; 2], minute(-60), fully_equipped)
  expect plan_and_cancel(edit pond, 1.5, minute(0)) == starts(["a", "b"])
  pond.probe_serviced()
  pond.report(states([:unavailable, :stopped]), minute(0))
  pond.report(states([:stopped; 2]), minute(1))
  expect carry_out(edit pond, 1.5, minute(1)) == starts(["b"], shortfall: 1)
  expect carry_out(edit pond, 1.5, minute(16)) == starts(["a"])
}

test "a motor that a confirmed plan started keeps its clock" {
  var pond = pond_with([:stopped; 2], minute(-60), fully_equipped)
  expect carry_out(edit pond, 1.5, minute(0)) == starts(["a", "b"])
  pond.report(states([:unavailable; 2]), minute(1))
  pond.report(states([:running; 2]), minute(2))
  expect pond.motors["a"].since == minute(0)
}
