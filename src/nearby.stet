// What a station's other reports say about the time around an observation.
import ./derived { Pressures }

// There are later reports only if this one is late, or is a correction.
pub data Nearby { earlier: Pressures = Pressures {}, later: Pressures = Pressures {} }
