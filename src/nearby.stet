// What a station's other reports say about the time around an observation. How far that reaches
// depends on its readings.
import ./derived { Pressures }
import ./rain { Boundary, Period }
import ./readings { Observation, max_min_hours }

// It's negative for an earlier hour. No period reaches any further.
pub type HoursLater = Int where -max_min_hours < it < max_min_hours

// Another report that the station has sent.
pub data Neighbor { hours_later: HoursLater, observation: Observation }

pub data Nearby {
  earlier: Pressures = Pressures {},
  later: Pressures = Pressures {},  // known only if this report is late, or is a correction
  rain_end: Boundary? = none,       // where this report's rain period ends, if it has one
  other_rain: List<Period> = [],    // in its rain day, or linked to its rain by overlaps
  neighbors: List<Neighbor> = [],   // all that are less than a day away
}
