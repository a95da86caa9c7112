// What a station's other reports say about the time around an observation.
import ./derived { Pressures }
import ./rain { Period, Quarters }

pub data Nearby {
  earlier: Pressures = Pressures {},
  later: Pressures = Pressures {},  // known only if this report is late, or is a correction
  rain_end: Quarters? = none,       // where this report's rain period ends, if it has one
  other_rain: List<Period> = [],    // in the same rain day
}
