// Readings that can't all be true. A report isn't sent while it has a conflict.
import ./believable
import ./derived
import ./nearby { Nearby, Neighbor }
import ./overlaps
import ./rain { Gauge, Period }
import ./readings { Field, Observation, Tenths, max_min_hours }
import ./retakes { Suspects }
import ./sky { Layers, Weather }

// Fog needs air that's close to saturated. This is about 85% in the tropics.
const widest_spread_in_fog: Tenths = 2.0

pub table Conflict      | text: Str {
  wet_above_dry         | "the wet bulb is warmer than the dry"
  no_moisture           | "the bulbs are too far apart for any air"
  max_below_dry         | "the maximum is below the dry bulb"
  max_below_wet         | "the maximum is below the wet bulb"
  min_above_dry         | "the minimum is above the dry bulb"
  gust_below_wind       | "the gust is below the mean wind"
  layer_above_total     | "a layer covers more than the total cloud"
  layers_below_total    | "the layers add up to less than the total cloud"
  layers_out_of_order   | "each layer must be no lower than the one before"
  wrong_height          | "a cloud type can't have its base at that height"
  fog_in_dry_air        | "there is fog, but the bulbs show dry air"
  weather_without_cloud | "that weather needs cloud, but the sky is clear"
  rain_from_high_cloud  | "rain is falling, but there is only high cloud"
  obscured_but_fine     | "the sky is obscured, but the weather is fine"
  rain_with_dry_gauge   | "rain is falling, so the gauge has at least a trace"
  rain_overlap          | "the rain doesn't fit the reports that it overlaps"
  max_below_sent_dry    | "the maximum is below a dry bulb in its period"
  min_above_sent_dry    | "the minimum is above a dry bulb in its period"
  dry_above_sent_max    | "the dry bulb is above its period's maximum"
  dry_below_sent_min    | "the dry bulb is below its period's minimum"
  max_below_sent_min    | "the maximum is below a minimum that it overlaps"
  min_above_sent_max    | "the minimum is above a maximum that it overlaps"
  rain_in_sent_zero     | "rain is falling, but its period was sent as dry"
  zero_over_sent_rain   | "the gauge is dry, but rain fell in its period"
}

// The readings of which at least one is wrong, with the likeliest first.
pub fn Conflict.suspects(self) -> Suspects {
  match self {
    :wet_above_dry | :no_moisture => [:wet, :dry]
    :max_below_dry => [:max, :dry]
    :max_below_wet => [:max, :wet]
    :min_above_dry => [:min, :dry]
    :gust_below_wind => [:gust, :wind]
    :layer_above_total | :layers_below_total => [:layers, :cloud]
    :layers_out_of_order | :wrong_height => [:layers]
    :fog_in_dry_air => [:wet, :weather, :dry]
    :weather_without_cloud | :obscured_but_fine => [:cloud, :weather]
    :rain_from_high_cloud => [:layers, :weather]
    :rain_with_dry_gauge => [:rain, :weather]
    :rain_overlap | :zero_over_sent_rain => [:rain]
    :max_below_sent_dry | :max_below_sent_min => [:max]
    :min_above_sent_dry | :min_above_sent_max => [:min]
    :dry_above_sent_max | :dry_below_sent_min => [:dry]
    :rain_in_sent_zero => [:weather]
  }
}

pub data Findings {
  conflicts: List<Conflict>,
  clashing_rain: List<Period> = [],  // enough periods to show a `rain_overlap`, if there is one
}

pub fn find(observation: Observation, nearby: Nearby) -> Findings {
  // **Every contradiction is found,** and a believable observation is never queried.
  claim result.conflicts.is_empty() == believable.is_believable(observation, nearby)

  spec rain_clashes = find_clashing_rain(observation, nearby) is not none
  claim every conflict: Conflict {
    result.conflicts.has(conflict) == (conflict.test(observation, nearby, rain_clashes) == true)
  }

  prove every other in nearby.neighbors {
    believable.neighbor_agrees(observation, other)
      == Conflict.all.all(conflict => conflict.sent_field(observation, other) is none)
  }

  clashing = find_clashing_rain(observation, nearby)
  conflicts = Conflict.all.filter(it => it.test(observation, nearby, clashing is not none) == true)
  Findings { conflicts, clashing_rain: clashing else [] }
}

// Returns none unless the observation has rain that doesn't fit the station's other periods.
fn find_clashing_rain(seen: Observation, nearby: Nearby) -> List<Period>? {
  own = (try seen.rain).period(try nearby.rain_end)
  overlaps.find_conflict(nearby.other_rain + [own])
}

// The suspects are the right ones to retake: a conflict stays for as long as they do. The pressure
// has a small part in the humidity, but is never blamed for it.
pub proof fn only_a_suspect_settles(
  conflict: Conflict,
  seen: Observation,
  changed: Observation,
  nearby: Nearby,
) {
  require every field in conflict.suspects() { changed.get(field) == seen.get(field) }
  require conflict is not :no_moisture or changed.pressure == seen.pressure

  claim if find(seen, nearby) returns before and find(changed, nearby) returns after {
    after.conflicts.has(conflict) == before.conflicts.has(conflict)
  }

  prove every other in nearby.neighbors {
    conflict.sent_field(changed, other) == conflict.sent_field(seen, other)
  }

  prove every rain_clashes: Bool {
    conflict.test(changed, nearby, rain_clashes) == conflict.test(seen, nearby, rain_clashes)
  }
}

// And any one of them is enough, since the observer can withhold it.
pub proof fn any_suspect_settles(conflict: Conflict, seen: Observation, nearby: Nearby) {
  require any field in conflict.suspects() { seen.get(field) is none }

  claim if find(seen, nearby) returns found { not found.conflicts.has(conflict) }
}

// Returns none if a reading that the test needs is missing. The rain is searched beforehand, so
// that `find` can keep what that turns up.
fn Conflict.test(self, seen: Observation, nearby: Nearby, rain_clashes: Bool) -> Bool? {
  match self {
    :wet_above_dry => try seen.wet > try seen.dry
    :no_moisture => try seen.wet < try seen.dry and derived.humidity(seen) is none
    :max_below_dry => try seen.max < try seen.dry
    :max_below_wet => try seen.max < try seen.wet
    :min_above_dry => try seen.min > try seen.dry
    :gust_below_wind => try seen.gust < try seen.wind
    :layer_above_total => {
      :oktas(total) = try seen.cloud else return false
      (try seen.layers).any(layer => layer.oktas > total)
    }
    :layers_below_total => try seen.cloud is :oktas(total) and most_cover(try seen.layers) < total
    :layers_out_of_order => not (try seen.layers).map(layer => layer.base).is_sorted()
    :wrong_height => {
      (try seen.layers).any(layer => not (layer.genus.lowest <= layer.base <= layer.genus.highest))
    }
    :fog_in_dry_air => seen.weather == :fog and try seen.dry - try seen.wet > widest_spread_in_fog
    :weather_without_cloud => (try seen.weather).needs_cloud and seen.cloud == :oktas(0)
    :rain_from_high_cloud => {
      (try seen.weather).is_falling
        and (try seen.layers).all(layer => layer.genus is :ci | :cc | :cs)
    }
    :obscured_but_fine => seen.cloud == :obscured and seen.weather == :fine
    :rain_with_dry_gauge => (try seen.weather).is_falling and (try seen.rain).amount is :zero
    :rain_overlap => rain_clashes
    :max_below_sent_dry | :min_above_sent_dry | :dry_above_sent_max | :dry_below_sent_min
        | :max_below_sent_min | :min_above_sent_max | :rain_in_sent_zero | :zero_over_sent_rain => {
      nearby.neighbors.any(other => @sent_field(seen, other) is not none)
    }
  }
}

// If the observation has this conflict with a report that was sent, returns which of that report's
// readings is in it.
pub fn Conflict.sent_field(self, seen: Observation, other: Neighbor) -> Field? {
  (sent, later) = (other.observation, other.hours_later)
  match self {
    :max_below_sent_dry if covers(max_min_hours, -later) and try seen.max < try sent.dry => :dry
    :min_above_sent_dry if covers(max_min_hours, -later) and try seen.min > try sent.dry => :dry
    :dry_above_sent_max if covers(max_min_hours, later) and try seen.dry > try sent.max => :max
    :dry_below_sent_min if covers(max_min_hours, later) and try seen.dry < try sent.min => :min
    :max_below_sent_min if covers(max_min_hours, later.abs()) and try seen.max < try sent.min =>
      :min
    :min_above_sent_max if covers(max_min_hours, later.abs()) and try seen.min > try sent.max =>
      :max
    :rain_in_sent_zero if denies_rain(try sent.rain, later, try seen.weather) => :rain
    :zero_over_sent_rain if denies_rain(try seen.rain, -later, try sent.weather) => :weather
    else => none
  }
}

// A period covers the reports that are after its start and before its end.
fn covers(period_hours: Int, hours_before_end: Int) -> Bool { 0 < hours_before_end < period_hours }

fn denies_rain(gauge: Gauge, hours_before_end: Int, weather: Weather) -> Bool {
  gauge.amount is :zero and weather.is_falling and covers(gauge.hours(), hours_before_end)
}

// The most oktas that the sky could have. A full list may have had to leave out some layers.
fn most_cover(layers: Layers) -> Int {
  if layers.size == sky.max_layers { 8 } else { layers.sum(layer => layer.oktas) }
}
