// All that was found out about a trace.

import ./forks { Fork }
import ./gaps { Gap }
import ./missing_paths { MissingPath }
import ./route { Route, Snap }

// What became of a reading. Each Int is a position in the list that it's named for.
pub type Fate = matched(route: Int, snap: Int) | outlier | in_gap(gap: Int)

// There's one fate for each reading. The other lists are in order of time.
pub data Matching {
  fates: List<Fate>,
  routes: List<Route>,
  gaps: List<Gap>,
  forks: List<Fork>,
  missing_paths: List<MissingPath>,
}

// Where the vehicle was at a reading, or none if that reading wasn't matched.
pub fn Matching.snap(self, reading: Int) -> Snap? {
  require 0 <= reading < @fates.size

  if @fates[reading] is :matched(route, snap) { @routes[route].snaps[snap] } else { none }
}

internal fn fates_of(reading_count: Size, routes: [Route], gaps: [Gap]) -> List<Fate> {
  var fates = List.filled(reading_count, Fate.outlier)
  for r, route in routes {
    for s, snap in route.snaps { fates[snap.reading] = :matched(r, s) }
  }

  for g, gap in gaps {
    for reading in gap.first..gap.end { fates[reading] = :in_gap(g) }
  }

  fates
}
