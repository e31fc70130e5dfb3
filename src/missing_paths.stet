// Finds the parts of a gap that look like real travel along a path that the map doesn't have.

import ./gaps { Gap }
import ./geometry { Point }
import ./outrunning { is_in_reach }
import ./route { Route }
import ./stretches { Stretch }
import ./trace { Options, Reading }

// `points` is the trail from `first_reading` to `last_reading`, without its wild readings. If it
// leaves or rejoins a route, it begins or ends at that route's snap, on the link that's given here.
pub data MissingPath {
  gap: Int,
  first_reading: Int,
  last_reading: Int,
  points: List<Point>,
  leaves_link: Int?,
  rejoins_link: Int?,
}

// A stretch suggests a path if it joins two routes, or goes further than noise could explain.
internal fn missing_path(
  gap: Gap,
  index: Int,
  stretch: Stretch,
  routes: [Route],
  readings: [Reading],
  options: Options,
) -> MissingPath? {
  claim if result is some(path) { path.gap == index }

  (first_reading, last_reading) = stretch.span()
  if not is_in_reach(readings[first_reading], readings[last_reading], options) { return none }

  var points = stretch.numbers.map(at => readings[at].position)
  var leaves_link: Int? = none, rejoins_link: Int? = none
  if first_reading < gap.first and gap.route_before is some(r) {
    snap = routes[r].last_snap()
    points[0] = snap.point
    leaves_link = routes[r].steps[snap.step].link
  }

  if last_reading >= gap.end and gap.route_after is some(r) {
    snap = routes[r].snaps[0]
    points[points.size - 1] = snap.point
    rejoins_link = routes[r].steps[snap.step].link
  }

  joins_routes = leaves_link is not none and rejoins_link is not none
  if not (joins_routes or goes_far(points, stretch, readings, options)) { return none }
  MissingPath { gap: index, first_reading, last_reading, points, leaves_link, rejoins_link }
}

// There's a point for each reading of the stretch.
fn goes_far(points: [Point], stretch: Stretch, readings: [Reading], options: Options) -> Bool {
  for i, point in points {
    noise = options.noise_between(readings[stretch.numbers[0]], readings[stretch.numbers[i]])
    if point.distance_to(points[0]) > 8.0 * noise { return true }
  }

  false
}
