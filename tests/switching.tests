import ../aeration { MotorState, Pond }
import ./helpers {
  Outcome, aerator, carry_out, early_start, fully_equipped, minute, pond_with, states, thresholds,
}

test "aerators are added as oxygen falls, and stay on until it's high" {
  var pond = pond_with([:stopped; 3])
  expect carry_out(edit pond, 4, minute(10)) == Outcome { reason: :between_thresholds }
  expect carry_out(edit pond, 3.99, minute(20)) == Outcome { reason: :low_oxygen, start: ["a"] }
  expect carry_out(edit pond, 3, minute(30)).start == ["b"]
  expect carry_out(edit pond, 2, minute(40)).start == ["c"]
  expect carry_out(edit pond, 3.9, minute(50)) == Outcome { reason: :low_oxygen }
  expect carry_out(edit pond, 7, minute(60)) == Outcome { reason: :between_thresholds }
  expect carry_out(edit pond, 7.01, minute(70))
    == Outcome { reason: :high_oxygen, stop: ["a", "b", "c"] }
}

test "high oxygen waits for each motor's own minimum run" {
  var pond = pond_with([:running, :stopped, :stopped])
  expect carry_out(edit pond, 3, minute(5)).start == ["b"]
  expect carry_out(edit pond, 9, minute(9)).stop == []
  expect carry_out(edit pond, 9, minute(10)).stop == ["a"]
  expect carry_out(edit pond, 9, minute(15)).stop == ["b"]
}

test "even a collapse waits for the minimum rest, and the plan says what's missing" {
  var pond = pond_with([:running, :running, :stopped])
  expect carry_out(edit pond, 9, minute(10)).stop == ["a", "b"]
  expect carry_out(edit pond, 0, minute(14))
    == Outcome { reason: :low_oxygen, start: ["c"], shortfall: 2, critical_alarm: true }
  expect carry_out(edit pond, 0, minute(15))
    == Outcome { reason: :low_oxygen, start: ["a", "b"], critical_alarm: true }
}

test "a new pond's motors rest from their first report" {
  var pond = pond_with([:stopped; 3], minute(100))
  expect carry_out(edit pond, 1, minute(104))
    == Outcome { reason: :low_oxygen, shortfall: 3, critical_alarm: true }
  expect carry_out(edit pond, 1, minute(105)).start == ["a", "b", "c"]
}

test "another aerator stands in for one that drops out" {
  var pond = pond_with([:running, :stopped, :stopped])
  pond.report(states([each(:stopped, :unavailable), :stopped, :stopped]), minute(20))
  expect carry_out(edit pond, 3.5, minute(20)).start == ["b"]
}

test "between the thresholds, nothing stands in for a motor that trips" {
  var pond = pond_with([:stopped; 2], minute(-60), fully_equipped)
  expect carry_out(edit pond, 3.9, minute(0)) == Outcome { reason: :low_oxygen, start: ["a"] }
  pond.report(states([:unavailable, :stopped]), minute(10))
  expect carry_out(edit pond, 4.2, minute(10)) == Outcome { reason: :between_thresholds }
  expect carry_out(edit pond, 3.99, minute(15)) == Outcome { reason: :low_oxygen, start: ["b"] }
}

test "a failed probe calls for every aerator" {
  var pond = pond_with([:running, :unavailable, :stopped])
  expect carry_out(edit pond, none, minute(20)) == Outcome {
    verdict: :missing,
    reason: :no_reading,
    start: ["c"],
    shortfall: 1,
    probe_alarm: true,
  }
}

test "aerators take turns to start first" {
  var pond = pond_with([:stopped; 3])
  for round, name in ["a", "b", "c", "a"] {
    expect carry_out(edit pond, 3.5, minute(60 * round + 10)).start == [name]
    expect carry_out(edit pond, 9, minute(60 * round + 30)).stop == [name]
  }
}

test "ties go in the order of setup, and not by name or by the order of a report" {
  names: List<Text> = ["paddle", "vortex", "jet"]
  var pond = Pond("north", thresholds, early_start, names.map(aerator))
  pond.report(Map.of(names.reversed(), name => (name, MotorState.stopped)), minute(0))
  expect carry_out(edit pond, 3, minute(10)).start == ["paddle", "vortex"]
  expect carry_out(edit pond, 9, minute(20)).stop == ["paddle", "vortex"]

  // The first two were last asked together, so they tie again.
  expect carry_out(edit pond, 3, minute(30)).start == ["jet", "paddle"]
}
