// What a station's other reports say about the time around an observation. How far that reaches
// depends on its readings.
import ./derived { Pressures }
import ./rain { Boundary, Period }
import ./readings { Observation, max_min_hours }

// It's negative for an earlier hour. No period reaches any further.
pub type HoursLater = Int where -rain.max_hours < it < rain.max_hours

// Another report that the station has sent.
pub data Neighbor { hours_later: HoursLater, observation: Observation }

pub data Nearby {
  earlier: Pressures = Pressures {},
  later: Pressures = Pressures {},  // known only if this report is late, or is a correction
  rain_end: Boundary? = none,       // where this report's rain period ends, if it has one
  other_rain: List<Period> = [],    // in its rain day, or linked to its rain by overlaps
  neighbors: List<Neighbor> = [],   // all that are within its reach
}

// An observation can't contradict a report that's this many hours before or after it, or more.
pub data Reach { before: Int, after: Int }
  where 0 < before <= rain.max_hours and 0 < after <= rain.max_hours

// Only rain of 0 against falling rain is checked over more than a day.
pub fn reach(seen: Observation) -> Reach {
  dry_hours = if seen.rain is some(gauge) and gauge.amount is :zero { gauge.hours() } else { 0 }
  is_raining = seen.weather is some(weather) and weather.is_falling
  Reach {
    before: max(dry_hours, max_min_hours),
    after: if is_raining { rain.max_hours } else { max_min_hours },
  }
}
