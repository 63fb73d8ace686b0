import ../aeration { EarlyStart, Forecast, MotorState, Oxygen, Pond }
import ./helpers {
  Outcome, aerator, carry_out, early_start, fully_equipped, minute, pond_with, status, thresholds,
  wall_minute,
}

// This night is only just calm and warm enough.
const tonight = Forecast { dusk: wall_minute(60), dawn: wall_minute(600), wind: 2, temperature: 24 }

test "a calm, warm night starts aerators before oxygen is low" {
  var pond = pond_with([:stopped; 3])
  expect carry_out(edit pond, 5.99, each(minute(60), minute(600) - 1us), tonight)
    == Outcome { reason: :calm_warm_night, start: ["a", "b"] }
}

test "a breeze, a cool night or no forecast starts nothing" {
  var pond = pond_with([:stopped; 3])
  forecasts: List<Forecast?> = [
    Forecast { ..tonight, wind: 2.1 },
    Forecast { ..tonight, temperature: 23.9 },
    none,
  ]
  expect carry_out(edit pond, 5, minute(100), forecasts[each(0..3)])
    == Outcome { reason: :between_thresholds }
}

test "a forecast counts only during its own night" {
  var pond = pond_with([:stopped; 3])
  at = each(minute(60) - 1us, minute(600), minute(100) + 24h)
  expect carry_out(edit pond, 5, at, tonight) == Outcome { reason: :between_thresholds }
}

test "a forecast whose dawn is before its dusk starts nothing" {
  var pond = pond_with([:stopped; 2], minute(-60), fully_equipped)
  (dawn, outcome) = each(
    (-960, Outcome { reason: :between_thresholds }),
    (480, Outcome { reason: :calm_warm_night, start: ["a"] }),
  )

  forecast = Forecast { ..tonight, dusk: wall_minute(-120), dawn: wall_minute(dawn) }
  expect carry_out(edit pond, 5, minute(0), forecast) == outcome
}

test "an early start waits for the minimum rest" {
  var pond = pond_with([:running, :running, :stopped])
  expect carry_out(edit pond, 8, minute(100), tonight).stop == ["a", "b"]
  expect carry_out(edit pond, 5, minute(104), tonight)
    == Outcome { reason: :calm_warm_night, start: ["c"], shortfall: 1 }
}

test "a pond near the high threshold doesn't hunt on and off all night" {
  var pond = pond_with([:running, :running, :stopped])
  expect carry_out(edit pond, 7.01, minute(100), tonight).stop == ["a", "b"]
  expect carry_out(edit pond, each(7, 6), minute(200), tonight).start == []
}

test "aerators that started early run on past dawn, until oxygen is high" {
  var pond = pond_with([:stopped; 3])
  expect carry_out(edit pond, 5, minute(100), tonight).start == ["a", "b"]
  expect carry_out(edit pond, 6.5, minute(700), tonight).stop == []
  expect carry_out(edit pond, 7.5, minute(800), tonight).stop == ["a", "b"]
}

test "a pond that's already low at dusk gets its early aerators at once" {
  var pond = pond_with([:stopped; 3])
  expect carry_out(edit pond, 3.9, minute(60), tonight)
    == Outcome { reason: :calm_warm_night, start: ["a", "b"] }
  expect carry_out(edit pond, 3.9, minute(61), tonight) == Outcome { reason: :low_oxygen }
}

test "a low pond gets what its reading calls for when there's no forecast" {
  var pond = pond_with([:stopped; 3])
  expect carry_out(edit pond, 3.9, minute(60)) == Outcome { reason: :low_oxygen, start: ["a"] }
}

test "oxygen that keeps falling doesn't hold back the night's aerators" {
  aerators = List.filled_by(6, i => aerator("paddle {i}"))
  var pond = Pond("north", thresholds, EarlyStart { ..early_start, aerators: 5 }, aerators)
  pond.report(Map.of(aerators, paddle => (paddle.name, MotorState.stopped)), minute(0))

  // Each of these readings calls for one more aerator than the last.
  readings: List<Oxygen> = [3.9, 3.5, 3.1]
  for round, oxygen in readings {
    _ = carry_out(edit pond, oxygen, minute(60 + 5 * round), tonight)
  }

  expect pond.running_count() == 5
}

port Weather {
  tonight() readonly -> Forecast?
}

fn lookups_for(edit pond: Pond, oxygen: Oxygen?) -> Int {
  plan = pond.plan(status(pond, oxygen, minute(100)), () => Weather.tonight())
  pond.cancel(take plan)
  Weather.tonight.calls.size
}

test "the forecast is looked up once if it could start an aerator" {
  var pond = pond_with([:stopped; 3])
  Weather.tonight.answer_next(tonight)
  expect lookups_for(edit pond, each(5, 3.99, 3.01)) == 1
}

test "a start that the forecast couldn't add to doesn't wait for it, and nor does a stop" {
  var pond = pond_with([:stopped; 3])
  expect lookups_for(edit pond, each(3, 2, 0, 9)) == 0
  expect lookups_for(edit pond, none) == 0
}
