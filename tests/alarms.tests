import ../aeration { MotorState, Oxygen, Pond }
import ./helpers { minute, no_forecast, pond_with, status }

data Alarms { probe: Bool = false, critical: Bool = false }

fn alarms_for(edit pond: Pond, oxygen: Oxygen?, at: MonotonicTime) -> Alarms {
  plan = pond.plan(status(pond, oxygen, at), no_forecast)
  alarms = Alarms { probe: plan.probe_alarm, critical: plan.critical_alarm }
  pond.confirm(take plan, at)
  alarms
}

test "critical oxygen and a missing reading each raise their own alarm, whatever is running" {
  state = each(MotorState.all)
  var pond = pond_with([state; 3])
  expect alarms_for(edit pond, 2.01, minute(60)) == Alarms {}
  expect alarms_for(edit pond, each(2, 0), minute(65)) == Alarms { critical: true }
  expect alarms_for(edit pond, none, minute(70)) == Alarms { probe: true }
  expect alarms_for(edit pond, 2.01, minute(75)) == Alarms {}
}
