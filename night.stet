// The forecast rule. On a calm, warm night the pond uses more oxygen and the wind puts none back,
// so aerators start before the reading is low.

import ./oxygen { Oxygen }

pub type Celsius = Decimal(1)
pub type MetersPerSecond = Decimal(1)

// The weather that's expected for the night that's under way, or else for the next one.
pub data Forecast { dusk: Moment, dawn: Moment, wind: MetersPerSecond, temperature: Celsius }

pub data EarlyStart {
  max_wind: MetersPerSecond,
  min_temperature: Celsius,

  // On such a night, this many aerators are called for once oxygen is below this level. The gap
  // between it and the high threshold is the night's hysteresis.
  aerators: Int,
  below: Oxygen,
}

// A forecast for any other night than the one that `now` is in doesn't count.
pub fn EarlyStart.applies(self, forecast: Forecast, now: Moment) -> Bool {
  forecast.dusk <= now < forecast.dawn
    and forecast.wind <= @max_wind
    and forecast.temperature >= @min_temperature
}
