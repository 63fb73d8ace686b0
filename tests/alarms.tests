import ../aeration { MotorState, Oxygen }
import ./helpers { carry_out, minute, pond_with }

test "critical oxygen and a missing reading each raise their own alarm, whatever is running" {
  state = each(MotorState.all)
  var pond = pond_with([state; 3])
  readings: List<Oxygen?> = [2.01, each(2, 0), none, 2.01]
  outcomes = List.filled_by(4, i => carry_out(edit pond, readings[i], minute(60 + 5 * i)))
  expect outcomes.map(outcome => outcome.critical_alarm) == [false, true, false, false]
  expect outcomes.map(outcome => outcome.probe_alarm) == [false, false, true, false]
}
