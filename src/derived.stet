// What's worked out from the readings: humidity and pressure trends.
import ./readings { Hectopascals, Observation, Tenths }

// ## Humidity

// The Magnus formula over water, from WMO-No. 8, annex 4.B.
const magnus_pressure = 6.112
const magnus_slope = 17.62
const magnus_offset = 243.12

const psychrometer_coefficient = 0.000799  // per degree, for an unventilated screen
const standard_pressure: Hectopascals = 1013.2

pub data Humidity { percent: Int, dew_point: Tenths }

// Returns none if a bulb's reading is missing, or if no air could give the two readings.
pub fn humidity(observation: Observation) -> Humidity? {
  dry = float(try observation.dry)
  wet = float(try observation.wet)
  pressure = float(observation.pressure else standard_pressure)
  vapor = saturation_pressure(wet) - psychrometer_coefficient * pressure * (dry - wet)
  percent = 100.0 * vapor / saturation_pressure(dry)
  if wet > dry or percent < 1.0 { return none }

  log_ratio = (vapor / magnus_pressure).ln()
  dew_point = magnus_offset * log_ratio / (magnus_slope - log_ratio)
  Humidity {
    percent: percent.round().to_int(1, 100) else panic("the wet bulb isn't above the dry"),
    dew_point: Tenths.from_float(dew_point, :half_up) else panic("there is some vapor"),
  }
}

fn saturation_pressure(celsius: F64) -> F64 {
  magnus_pressure * (magnus_slope * celsius / (magnus_offset + celsius)).exp()
}

fn float(value: Tenths) -> F64 { F64(value.units) / 10.0 }

// ## Pressure trends

pub const short_span = 3  // hours
pub const long_span = 24

// The station's pressure one short span and one long span away from an observation.
pub data Pressures { short: Hectopascals? = none, long: Hectopascals? = none }

// A change is none unless both of its readings are known.
pub data Trends { short: Tenths? = none, long: Tenths? = none }

pub fn trends(observation: Observation, earlier: Pressures) -> Trends {
  now = observation.pressure else return Trends {}
  Trends {
    short: earlier.short.map(then => now - then),
    long: earlier.long.map(then => now - then),
  }
}

pub type Tendency = rising | steady | falling

pub fn tendency(change: Tenths) -> Tendency {
  if change > 0 { :rising } else if change < 0 { :falling } else { :steady }
}

// ## For the observer

pub fn summary(observation: Observation, changes: Trends) -> List<Text> {
  var parts = List<Text>()
  if humidity(observation) is some(air) {
    parts.push("humidity {air.percent}%, dew point {air.dew_point}")
  }

  if changes.short is some(change) { parts.push(describe_change(change, short_span)) }
  if changes.long is some(change) { parts.push(describe_change(change, long_span)) }
  parts
}

fn describe_change(change: Tenths, hours: Int) -> Text {
  "pressure {tendency(change).name} {change.abs()} in {hours} h"
}
