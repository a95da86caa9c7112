// Readings that are possible, but rare enough on a tropical island that they have to be confirmed.
import ./answers
import ./derived
import ./nearby { Nearby }
import ./rare
import ./readings { Celsius, Field, Hectopascals, Observation, Reading }
import ./sky { Layers, Meters }

// Each case holds the values that it's about, so confirming it confirms no others.
pub type Extreme =
  | reading(Field, Reading)
  | dry_air(dry: Celsius, wet: Celsius)
  | low_cloud_in_dry_air(base: Meters, dry: Celsius, wet: Celsius)
  | thunder_without_cb(Layers)
  | pressure_change(from: Hectopascals, to: Hectopascals, hours: Int)

pub fn find(observation: Observation, nearby: Nearby) -> List<Extreme> {
  // **Every extreme is found,** with its own values, and nothing else has to be confirmed.
  claim every extreme: Extreme {
    result.has(extreme) == rare.is_in(extreme, observation, nearby)
  }

  var found = List<Extreme>()
  for field in Field.all {
    if observation.get(field) is some(reading) and not is_usual(reading) {
      found.push(:reading(field, reading))
    }
  }

  now = observation.pressure
  combined = [
    dry_air(observation),
    low_cloud_in_dry_air(observation),
    thunder_without_cb(observation),
    pressure_change(nearby.earlier.short, now, derived.short_span),
    pressure_change(nearby.earlier.long, now, derived.long_span),
    pressure_change(now, nearby.later.short, derived.short_span),
    pressure_change(now, nearby.later.long, derived.long_span),
  ]
  found + combined.filter_map(extreme => extreme)
}

fn is_usual(reading: Reading) -> Bool {
  match reading {
    :dry(celsius) | :max(celsius) | :min(celsius) => 10 <= celsius <= 38
    :wet(celsius) => celsius <= 31
    :pressure(pressure) => 980 <= pressure <= 1035
    :wind(knots) => knots < 48  // storm force
    :gust(knots) => knots < 64  // hurricane force
    :rain(gauge) => {
      gauge.amount is not :measured(depth) or depth.units < 500 + 500 * min(gauge.quarters, 4)
    }
    :direction(_) | :cloud(_) | :layers(_) | :weather(_) => true
  }
}

fn dry_air(seen: Observation) -> Extreme? {
  if (try derived.humidity(seen)).percent >= 25 { return none }
  :dry_air(try seen.dry, try seen.wet)
}

// Air with this spread between the bulbs has to rise some 800 m before cloud forms in it.
fn low_cloud_in_dry_air(seen: Observation) -> Extreme? {
  (base, dry, wet) = ((try seen.layers)[0].base, try seen.dry, try seen.wet)
  if base <= 150 and dry - wet >= 5 { :low_cloud_in_dry_air(base, dry, wet) } else { none }
}

// This isn't a conflict, since other cloud can hide a cumulonimbus.
fn thunder_without_cb(seen: Observation) -> Extreme? {
  layers = try seen.layers
  if seen.weather is not some(:thunder | :thunderstorm) { return none }
  if layers.any(layer => layer.genus is :cb) { none } else { :thunder_without_cb(layers) }
}

// No change is too large to confirm, since a cyclone's eye may have passed.
fn pressure_change(from: Hectopascals?, to: Hectopascals?, hours: Int) -> Extreme? {
  (first, second) = (try from, try to)
  change = (second - first).abs()
  is_large = if hours == derived.short_span { change >= 5 } else { change >= 10 }
  if is_large { :pressure_change(first, second, hours) } else { none }
}

// Whether two observations agree on every reading that has a part in this extreme.
pub fn Extreme.has_same_readings(self, first: Observation, second: Observation) -> Bool {
  fields: List<Field> = match self {
    :reading(field, _) => [field]
    :dry_air(_, _) => [:dry, :wet, :pressure]
    :low_cloud_in_dry_air(_, _, _) => [:layers, :dry, :wet]
    :thunder_without_cb(_) => [:layers, :weather]
    :pressure_change(_, _, _) => [:pressure]
  }

  fields.all(field => first.get(field) == second.get(field))
}

// The reading that CONFIRM names it by.
pub fn Extreme.field(self) -> Field {
  match self {
    :reading(field, _) => field
    :dry_air(_, _) => :wet
    :low_cloud_in_dry_air(_, _, _) => :layers
    :thunder_without_cb(_) => :weather
    :pressure_change(_, _, _) => :pressure
  }
}

pub fn Extreme.describe(self) -> Text {
  match self {
    :reading(field, reading) => "{field.name} {answers.text(reading)}"
    :dry_air(dry, wet) => "very dry air (dry {dry}; wet {wet})"
    :low_cloud_in_dry_air(base, dry, wet) => "cloud at {base} m in dry air (dry {dry}; wet {wet})"
    :thunder_without_cb(_) => "thunder, but no cb among the layers"
    :pressure_change(from, to, hours) => "pressure from {from} to {to} in {hours} h"
  }
}
