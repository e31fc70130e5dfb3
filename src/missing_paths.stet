// Finds the parts of a gap that look like real travel along a path that the map doesn't have.

import ./gaps { Gap }
import ./geometry { Point }
import ./route { Route }
import ./trace { Options, Reading }

// `points` is the trail from `first_reading` to `last_reading`, without its wild readings. If it
// leaves or rejoins a route, it begins or ends at that route's snap, on the link that's given here.
pub data MissingPath {
  gap: Int,
  first_reading: Int,
  last_reading: Int,
  points: List<Point>,
  leaves_link: Int?,
  rejoins_link: Int?,
}

// A gap's readings, with the matched reading on each side of it, cut wherever the trail jumps. Each
// stretch lists readings that the vehicle could have passed in turn, if it had no need of links.
internal fn stretches_of(gap: Gap, readings: [Reading], options: Options) -> List<List<Int>> {
  (first, last) = gap.span()
  var stretches = List<List<Int>>(), stretch: List<Int> = [first], at = first
  while at < last {
    ahead = readings[at + 1..min(at + 1 + options.max_outliers, last) + 1]
    skipped = ahead.find_where(next => is_in_reach(readings[at], next, options))
    if skipped is none { stretches.push(replace(edit stretch, [])) }
    at += 1 + (skipped else 0)
    stretch.push(at)
  }

  stretches.push(stretch)
  stretches
}

// The allowance covers the noise in both readings.
internal fn is_in_reach(from: Reading, to: Reading, options: Options) -> Bool {
  in_time = options.speed_limit * (to.time - from.time).float_seconds()
  from.position.distance_to(to.position) <= in_time + 6.0 * options.noise_between(from, to)
}

// A stretch suggests a path if it joins two routes, or goes further than noise could explain.
internal fn missing_path(
  gap: Gap,
  index: Int,
  stretch: [Int],
  routes: [Route],
  readings: [Reading],
  options: Options,
) -> MissingPath? {
  claim if result is some(path) { path.gap == index }

  (first_reading, last_reading) = (stretch[0], stretch[stretch.size - 1])
  if not is_in_reach(readings[first_reading], readings[last_reading], options) { return none }

  var points = stretch.map(at => readings[at].position)
  var leaves_link: Int? = none, rejoins_link: Int? = none
  if first_reading < gap.first and gap.route_before is some(r) {
    snap = routes[r].last_snap()
    points[0] = snap.point
    leaves_link = routes[r].steps[snap.step].link
  }

  if last_reading >= gap.end and gap.route_after is some(r) {
    snap = routes[r].snaps[0]
    points[points.size - 1] = snap.point
    rejoins_link = routes[r].steps[snap.step].link
  }

  joins_routes = leaves_link is not none and rejoins_link is not none
  if not (joins_routes or goes_far(points, stretch, readings, options)) { return none }
  MissingPath { gap: index, first_reading, last_reading, points, leaves_link, rejoins_link }
}

// There's a point for each reading of the stretch.
fn goes_far(points: [Point], stretch: [Int], readings: [Reading], options: Options) -> Bool {
  for i, point in points {
    noise = options.noise_between(readings[stretch[0]], readings[stretch[i]])
    if point.distance_to(points[0]) > 8.0 * noise { return true }
  }

  false
}
