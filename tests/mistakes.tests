// A caller's mistakes that the compiler can't see. Each has to panic before it spoils a record.

import sim
import tasks
import ../aeration { Aerator, MotorState, Oxygen, Plan, Pond }
import ./helpers { Setup, minute, no_forecast, pond_with, status }

type Ending = confirm | cancel

fn end(edit pond: Pond, take plan: Plan, ending: Ending) {
  at = plan.made_at + 1h
  match ending {
    :confirm => pond.confirm(take plan, at)
    :cancel => pond.cancel(take plan)
  }
}

fn panics(work: concurrent fn()) -> Bool {
  sim.allow_panics(1)
  tasks.isolated(() => work()) catch tasks.StopReport(stop) { return stop.reason is :panic }
  false
}

fn plan_at(edit pond: Pond, at: MonotonicTime) -> Plan {
  pond.plan(status(pond, 3, at), no_forecast) catch e { panic("{e}") }
}

// Has two ponds make a plan each, and then swaps the plans.
fn swap_plans(other_name: Str, other_time: MonotonicTime, ending: Ending) {
  var pond = pond_with([:stopped; 3])
  var other = pond_with([:stopped; 3], setup: Setup { name: other_name })
  plan = plan_at(edit pond, minute(10))
  other_plan = plan_at(edit other, other_time)
  end(edit pond, take other_plan, ending)
  end(edit other, take plan, ending)
}

test "one pond's plan doesn't close another pond's" {
  ending = each(Ending.all)
  expect panics(() => swap_plans("south", minute(10), ending))
}

test "a pond refuses a plan that its namesake made at another time" {
  ending = each(Ending.all)
  expect panics(() => swap_plans("north", minute(11), ending))
}

test "a pond refuses a plan that its namesake made at the same time, for other switches" {
  ending = each(Ending.all)

  // The pond's own plan starts two aerators. Its namesake's starts one, or none, or stops them all.
  (state, oxygen) = each(
    (MotorState.stopped, Oxygen.units(350)),
    (MotorState.stopped, Oxygen.units(500)),
    (MotorState.running, Oxygen.units(900)),
  )

  expect panics(() => {
    var pond = pond_with([:stopped; 3]), namesake = pond_with([state; 3])
    other_plan = namesake.plan(status(namesake, oxygen, minute(10)), no_forecast)
    plan = plan_at(edit pond, minute(10))
    end(edit pond, take other_plan, ending)
    end(edit namesake, take plan, ending)
  })
}

test "a pond that has no open plan refuses one" {
  ending = each(Ending.all)
  expect panics(() => {
    var pond = pond_with([:stopped; 3]), namesake = pond_with([:stopped; 3])
    end(edit namesake, plan_at(edit pond, namesake.reported_at), ending)
  })
}

test "a plan can't be confirmed at a time before it was made" {
  offset = each(-1us, 0us)
  refused = panics(() => {
    var pond = pond_with([:stopped; 3])
    plan = plan_at(edit pond, minute(10))
    pond.confirm(take plan, minute(10) + offset)
  })

  expect refused == (offset < 0s)
}

test "a minimum time may be zero, but not negative" {
  (min_run, min_rest) = (each(-1us, 0us), each(-1us, 0us))
  refused = panics(() => { _ = Aerator { name: "a", min_run, min_rest } })
  expect refused == (min_run < 0s or min_rest < 0s)
}

test "two ponds each end their own plan, while both are open" {
  (first, second) = (each(Ending.all), each(Ending.all))
  var north = pond_with([:stopped; 3])
  var south = pond_with([:stopped; 3], setup: Setup { name: "south" })
  north_plan = plan_at(edit north, minute(10))
  south_plan = plan_at(edit south, minute(10))
  end(edit south, take south_plan, first)
  was_still_open = north.has_open_plan
  end(edit north, take north_plan, second)
  expect was_still_open and not north.has_open_plan and not south.has_open_plan
}
