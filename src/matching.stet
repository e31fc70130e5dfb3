// All that was found out about a trace.

import ./forks { Fork, PlacedFork }
import ./gaps { Gap }
import ./missing_paths { MissingPath }
import ./route { Route, Snap }

// What became of a reading. Each Int is a position in the list that it's named for.
pub type Fate = matched(route: Int, snap: Int) | outlier | in_gap(gap: Int)

// There's one fate for each reading. The other lists are in order of time.
pub data Matching {
  fates: List<Fate>,
  routes: List<Route>,
  gaps: List<Gap>,
  forks: List<Fork>,
  missing_paths: List<MissingPath>,
}

// Where the vehicle was at a reading, or none if that reading wasn't matched.
pub fn Matching.snap(self, reading: Int) -> Snap? {
  require 0 <= reading < @fates.size

  if @fates[reading] is :matched(route, snap) { @routes[route].snaps[snap] } else { none }
}

// A matching before its stubs are trimmed, whose forks still know where they are on their routes.
internal data Untrimmed {
  fates: List<Fate>,
  routes: List<Route>,
  gaps: List<Gap>,
  forks: List<PlacedFork>,
  missing_paths: List<MissingPath>,
}

internal fn Untrimmed.into_matching(take self) -> Matching {
  Untrimmed { fates, routes, gaps, forks, missing_paths } = take self
  Matching { fates, routes, gaps, forks: forks.map(placed => placed.fork), missing_paths }
}

internal fn fates_of(reading_count: Size, routes: [Route], gaps: [Gap]) -> List<Fate> {
  var fates = List.filled(reading_count, Fate.outlier)
  for r, route in routes {
    for s, snap in route.snaps { fates[snap.reading] = :matched(r, s) }
  }

  for g, gap in gaps {
    for reading in gap.first..gap.end { fates[reading] = :in_gap(g) }
  }

  fates
}
