// What an observer has to confirm. Only claims use this. It's written without the tests in
// extremes.stet, so that a slip in those breaks a proof.
import ./derived
import ./extremes { Extreme }
import ./nearby { Nearby }
import ./rain { Gauge }
import ./readings { Field, Hectopascals, Observation, Reading }

// Whether this extreme, with the very values that it holds, is in the observation.
pub spec fn is_in(extreme: Extreme, seen: Observation, nearby: Nearby) -> Bool {
  match extreme {
    :reading(field, reading) => is_rare_reading(field, reading, seen)
    :dry_air(dry, wet) => {
      seen.dry == dry
        and seen.wet == wet
        and derived.humidity(seen) is some(air)
        and air.percent < 25
    }
    :low_cloud_in_dry_air(base, dry, wet) => {
      seen.dry == dry
        and seen.wet == wet
        and dry.units - wet.units >= 50
        and seen.layers is some(layers)
        and layers[0].base == base
        and base <= 150
    }
    :thunder_without_cb(layers) => {
      seen.weather is some(:thunder | :thunderstorm)
        and seen.layers == layers
        and every layer in layers { layer.genus is not :cb }
    }
    :pressure_change(from, to, hours) => {
      change = (to.units - from.units).abs()
      (hours == 3
          and change >= 50
          and is_leg(from, to, nearby.earlier.short, seen.pressure, nearby.later.short))
        or (hours == 24
          and change >= 100
          and is_leg(from, to, nearby.earlier.long, seen.pressure, nearby.later.long))
    }
  }
}

spec fn is_rare_reading(field: Field, reading: Reading, seen: Observation) -> Bool {
  match (field, reading) {
    (:dry, :dry(value)) => seen.dry == value and (value < 10 or value > 38)
    (:wet, :wet(value)) => seen.wet == value and value > 31
    (:max, :max(value)) => seen.max == value and (value < 10 or value > 38)
    (:min, :min(value)) => seen.min == value and (value < 10 or value > 38)
    (:pressure, :pressure(value)) => seen.pressure == value and (value < 980 or value > 1035)
    (:wind, :wind(knots)) => seen.wind == knots and knots >= 48
    (:gust, :gust(knots)) => seen.gust == knots and knots >= 64
    (:rain, :rain(gauge)) => seen.rain == gauge and is_downpour(gauge)
    else => false
  }
}

spec fn is_downpour(gauge: Gauge) -> Bool {
  gauge.amount is :measured(depth) and match gauge.quarters {
    1 => depth >= 100
    2 => depth >= 150
    3 => depth >= 200
    else => depth >= 250
  }
}

// Whether the pressure went from one value to the other on the way to this report, or on from it.
spec fn is_leg(
  from: Hectopascals,
  to: Hectopascals,
  earlier: Hectopascals?,
  now: Hectopascals?,
  later: Hectopascals?,
) -> Bool {
  (earlier == from and now == to) or (now == from and later == to)
}
