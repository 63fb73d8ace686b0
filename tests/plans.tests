import ./helpers {
  Setup, carry_out, minute, no_forecast, plan_and_cancel, pond_with, states, status,
}

test "a switch is timed from when it's confirmed" {
  var pond = pond_with([:running, :stopped, :stopped])
  plan = pond.plan(status(pond, 9, minute(10)), no_forecast)
  expect pond.motors["a"].state == :running
  pond.confirm(take plan, minute(12))
  expect pond.motors["a"].state == :stopped and pond.motors["a"].since == minute(12)
}

test "a cancelled plan leaves the record alone, and can be made again at once" {
  var pond = pond_with([:running, :stopped, :stopped])
  before = copy pond.motors
  _ = plan_and_cancel(edit pond, 9, minute(10))
  expect pond.motors == before
  expect carry_out(edit pond, 9, minute(10)).stop == ["a"]
}

test "a plan that was half done is cancelled, and the motors are reported" {
  var pond = pond_with([:stopped; 3])
  _ = plan_and_cancel(edit pond, 3, minute(10))
  pond.report(states([:running, :unavailable, :stopped]), minute(11))
  expect carry_out(edit pond, 3, minute(11)).start == ["c"]
  expect carry_out(edit pond, 9, minute(20)).stop == []
}

test "a pond takes no report and makes no plan while one is open" {
  var pond = pond_with([:stopped; 3])
  plan = pond.plan(status(pond, 3, minute(10)), no_forecast)
  expect pond.report(states([:stopped; 3]), minute(11)) fails :plan_open
  expect carry_out(edit pond, 3, minute(11)) fails :plan_open
  pond.cancel(take plan)
}

// mistakes.tests goes on to confirm and cancel such a plan, which has to panic.
test "a pond isn't waiting for another pond's plan, even for the same switches" {
  var north = pond_with([:stopped; 3])
  var south = pond_with([:stopped; 3], setup: Setup { name: "south" })
  north_plan = north.plan(status(north, 3, minute(10)), no_forecast)
  south_plan = south.plan(status(south, 3, minute(10)), no_forecast) catch e { panic("{e}") }
  expect north.is_waiting_for(north_plan) and not south.is_waiting_for(north_plan)
  north.cancel(take north_plan)
  south.cancel(take south_plan)
}

test "after a start is cancelled, the next plan tries another aerator" {
  var pond = pond_with([:stopped; 3])
  expect plan_and_cancel(edit pond, 3.5, minute(10)).start == ["a"]
  expect carry_out(edit pond, 3.5, minute(10)).start == ["b"]
}

test "a start at the clock's earliest time counts as a turn" {
  earliest = MonotonicTime.distant_past()
  var pond = pond_with([:stopped; 3], earliest, Setup { min_run: 0s, min_rest: 0s })
  expect plan_and_cancel(edit pond, 3.5, earliest).start == ["a"]
  expect carry_out(edit pond, 3.5, minute(10)).start == ["b"]
}
