// The places where a trace has no route.

import ./route { Route }

// The readings `first..end` belong to no route. That range is empty if the trail went from one
// route straight to the next, with no plausible way between them.
pub data Gap { first: Int, end: Int, route_before: Int?, route_after: Int? }

// There's a gap between each two routes. At either end of the trace, a few unmatched readings are
// outliers, and more are a gap.
internal fn gaps_around(routes: [Route], reading_count: Int, max_outliers: Size) -> List<Gap> {
  var gaps = List<Gap>()
  for next in 0..=routes.size {
    route_before = if next > 0 { some(next - 1) } else { none }
    route_after = if next < routes.size { some(next) } else { none }
    first = if next > 0 { routes[next - 1].last_snap().reading + 1 } else { 0 }
    end = if next < routes.size { routes[next].snaps[0].reading } else { reading_count }
    is_gap = match (route_before, route_after) {
      (some(_), some(_)) => true
      (none, none) => end > first
      else => end - first > max_outliers
    }

    if is_gap { gaps.push(Gap { first, end, route_before, route_after }) }
  }

  gaps
}
