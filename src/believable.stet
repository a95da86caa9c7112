// What a forecaster can rely on in any report. Only claims use this. It's written without the tests
// in conflicts.stet or the columns in sky.stet, so that a slip in those breaks a proof.
import ./derived
import ./nearby { Nearby, Neighbor }
import ./rainfall { Rainfall, explains }
import ./readings { Celsius, Observation }
import ./sky { Cover, Layer, Weather }

pub spec fn is_believable(seen: Observation, nearby: Nearby) -> Bool {
  temperatures_agree(seen)
    and (seen.wind is not some(wind) or seen.gust is not some(gust) or wind <= gust)
    and (seen.layers is not some(layers) or layers_agree(layers, seen.cloud))
    and (seen.weather is not some(weather) or weather_agrees(weather, seen))
    and rain_agrees(seen, nearby)
    and every other in nearby.neighbors { neighbor_agrees(seen, other) }
}

spec fn temperatures_agree(seen: Observation) -> Bool {
  is_in_order(seen.wet, seen.dry)
    and is_in_order(seen.min, seen.dry)
    and is_in_order(seen.dry, seen.max)
    and is_in_order(seen.wet, seen.max)
    and (seen.dry is none
      or seen.wet is none
      or seen.wet == seen.dry
      or derived.humidity(seen) is not none)
}

spec fn is_in_order(low: Celsius?, high: Celsius?) -> Bool {
  low is not some(lower) or high is not some(higher) or lower <= higher
}

spec fn layers_agree(layers: [Layer], cloud: Cover?) -> Bool {
  (every layer in layers { is_at_its_height(layer) })
    and (every at in 1..layers.size { layers[at - 1].base <= layers[at].base })
    and (cloud is not some(:oktas(total)) or make_up(layers, total))
}

// Layers may hide one another. If there are four, a fifth may have been left out.
spec fn make_up(layers: [Layer], total: Int) -> Bool {
  (every layer in layers { layer.oktas <= total })
    and (layers.size == 4 or total <= layers.sum(layer => layer.oktas))
}

spec fn is_at_its_height(layer: Layer) -> Bool {
  match layer.genus {
    :ci | :cc | :cs => layer.base >= 3000
    :ac | :as => 1500 <= layer.base <= 8000
    :ns | :cu | :cb => layer.base <= 4000
    :sc => layer.base <= 3000
    :st => layer.base <= 2000
  }
}

spec fn weather_agrees(weather: Weather, seen: Observation) -> Bool {
  is_clear = seen.cloud is some(:oktas(0))
  match weather {
    :fine => seen.cloud is not some(:obscured)
    :smoke | :haze | :mist | :lightning | :squall => true
    :fog => seen.dry is not some(dry) or seen.wet is not some(wet) or dry.units - wet.units <= 20
    :thunder => not is_clear
    :drizzle | :light_rain | :rain | :heavy_rain | :shower | :heavy_shower | :thunderstorm => {
      not is_clear and seen.rain?.amount is not some(:zero) and could_rain(seen)
    }
  }
}

spec fn could_rain(seen: Observation) -> Bool {
  seen.layers is not some(layers) or any layer in layers { layer.genus is not :ci | :cc | :cs }
}

spec fn rain_agrees(seen: Observation, nearby: Nearby) -> Bool {
  seen.rain is not some(gauge)
    or nearby.rain_end is not some(end)
    or any rainfall: Rainfall { explains(rainfall, nearby.other_rain + [gauge.period(end)]) }
}

pub spec fn neighbor_agrees(seen: Observation, other: Neighbor) -> Bool {
  periods_allow(other.observation, other.hours_later, seen)
    and periods_allow(seen, -other.hours_later, other.observation)
}

// Whether the periods that end at one report allow what was seen this many hours before it.
pub spec fn periods_allow(ending: Observation, hours_before: Int, seen: Observation) -> Bool {
  is_in_day = 0 < hours_before < 24
  is_in_dry_spell =
    ending.rain is some(gauge) and gauge.amount is :zero and 0 < hours_before < 6 * gauge.quarters
  (not is_in_day or share_a_temperature(ending, seen))
    and not (is_in_dry_spell and is_raining(seen))
}

// The air at the time of `seen` was within the limits of both reports. So nothing that it was at
// least is above anything that it was at most.
spec fn share_a_temperature(ending: Observation, seen: Observation) -> Bool {
  is_in_order(ending.min, seen.dry)
    and is_in_order(ending.min, seen.max)
    and is_in_order(seen.dry, ending.max)
    and is_in_order(seen.min, ending.max)
}

spec fn is_raining(seen: Observation) -> Bool {
  seen.weather
    is some(:drizzle | :light_rain | :rain | :heavy_rain | :shower | :heavy_shower | :thunderstorm)
}
