// The rules that missing paths keep, and the check that they pass before a caller sees them.

import ./gaps { Gap }
import ./geometry { Point }
import ./matching { Matching }
import ./missing_paths { MissingPath }
import ./trace { Options, Reading, larger_noise }

// A missing path is drawn from its own gap's readings, and the routes on each side. It's no jump,
// and it joins two routes or goes further than 8 times the noise.
pub spec fn follows_the_trail(
  path: MissingPath,
  found: Matching,
  readings: [Reading],
  options: Options,
) -> Bool {
  gap = found.gaps.get(path.gap) else return false
  start = path.points.first() else return false
  end = path.points.last() else return false
  gap.first - 1 <= path.first_reading < path.last_reading <= gap.end
    and could_travel(path.first_reading, path.last_reading, readings, options)
    and is_an_end(start, path.leaves_link, path.first_reading, found, readings)
    and is_an_end(end, path.rejoins_link, path.last_reading, found, readings)
    and (every i in 1..path.points.size - 1 { was_read(path.points[i], path, readings) })
    and ((path.leaves_link is not none and path.rejoins_link is not none)
      or goes_somewhere(path, readings, options))
}

// One of its points is further from the first than 8 times the larger noise of their readings.
spec fn goes_somewhere(path: MissingPath, readings: [Reading], options: Options) -> Bool {
  start = path.points.first() else return false
  end = path.points.last() else return false
  first = readings.get(path.first_reading) else return false
  last = readings.get(path.last_reading) else return false
  end.distance_to(start) > 8.0 * larger_noise(first, last, options) or any at, reading in readings {
    path.first_reading < at < path.last_reading
      and reading.position.distance_to(start) > 8.0 * larger_noise(first, reading, options)
      and any point in path.points { point == reading.position }
  }
}

// The straight line between two readings is within the speed limit, plus 6 times their larger
// noise.
spec fn could_travel(first: Int, last: Int, readings: [Reading], options: Options) -> Bool {
  from = readings.get(first) else return false
  to = readings.get(last) else return false
  from.position.distance_to(to.position)
    <= options.speed_limit * (to.time - from.time).float_seconds()
      + 6.0 * larger_noise(from, to, options)
}

// A path ends at its reading's snap, and names that link. In a gap, it ends at the reading itself.
spec fn is_an_end(point: Point, link: Int?, at: Int, found: Matching, readings: [Reading]) -> Bool {
  match found.fates.get(at) {
    some(:matched(r, s)) => found.routes.get(r) is some(route)
      and route.snaps.get(s) is some(snap)
      and route.steps.get(snap.step) is some(step)
      and point == snap.point
      and link == step.link
    some(:in_gap(_)) => link is none and readings.get(at)?.position == point
    else => false
  }
}

spec fn was_read(point: Point, path: MissingPath, readings: [Reading]) -> Bool {
  any at, reading in readings {
    path.first_reading < at < path.last_reading and reading.position == point
  }
}

// An unmapped gap between two routes has a missing path, if the vehicle could have gone straight
// across it, or if it has no readings. A path is no jump, so a bare jump is never unmapped.
pub spec fn suggests_every_path(found: Matching, readings: [Reading], options: Options) -> Bool {
  every g, gap in found.gaps {
    if needs_a_path(gap, readings, options) {
      any path in found.missing_paths { path.gap == g }
    }
  }
}

spec fn needs_a_path(gap: Gap, readings: [Reading], options: Options) -> Bool {
  gap.cause is :unmapped
    and gap.route_before is not none
    and gap.route_after is not none
    and (gap.first == gap.end or could_travel(gap.first - 1, gap.end, readings, options))
}

internal fn check_path(
  path: MissingPath,
  found: Matching,
  readings: [Reading],
  options: Options,
) -> Bool {
  claim if result { follows_the_trail(path, found, readings, options) }

  gap = found.gaps[path.gap]
  points = path.points
  joins_routes = path.leaves_link is not none and path.rejoins_link is not none
  points.size >= 2
    and gap.first - 1 <= path.first_reading < path.last_reading <= gap.end
    and check_reach(readings[path.first_reading], readings[path.last_reading], options)
    and check_end(points[0], path.leaves_link, path.first_reading, found, readings)
    and check_end(points[points.size - 1], path.rejoins_link, path.last_reading, found, readings)
    and check_middle(path, readings)
    and (joins_routes or check_extent(path, readings, options))
}

fn check_extent(path: MissingPath, readings: [Reading], options: Options) -> Bool {
  claim if result { goes_somewhere(path, readings, options) }

  (start, first) = (path.points[0], readings[path.first_reading])
  (end, last) = (path.points[path.points.size - 1], readings[path.last_reading])
  if end.distance_to(start) > 8.0 * options.noise_between(first, last) { return true }

  for at in path.first_reading + 1..path.last_reading {
    position = readings[at].position
    is_far = position.distance_to(start) > 8.0 * options.noise_between(first, readings[at])
    if is_far and path.points.any(point => point == position) { return true }
  }

  false
}

fn check_reach(from: Reading, to: Reading, options: Options) -> Bool {
  in_time = options.speed_limit * (to.time - from.time).float_seconds()
  from.position.distance_to(to.position) <= in_time + 6.0 * options.noise_between(from, to)
}

fn check_end(point: Point, link: Int?, at: Int, found: Matching, readings: [Reading]) -> Bool {
  claim if result { is_an_end(point, link, at, found, readings) }

  match found.fates[at] {
    :matched(r, s) => {
      snap = found.routes[r].snaps[s]
      point == snap.point and link == found.routes[r].steps[snap.step].link
    }
    :in_gap(_) => point == readings[at].position and link is none
    :outlier => false
  }
}

// The points between a path's ends have to be its readings, in order.
fn check_middle(path: MissingPath, readings: [Reading]) -> Bool {
  claim if result {
    every i in 1..path.points.size - 1 { was_read(path.points[i], path, readings) }
  }

  var next = 1
  for at in path.first_reading + 1..path.last_reading {
    invariant 1 <= next and every i in 1..next {
      i < path.points.size and was_read(path.points[i], path, readings)
    }

    if next < path.points.size - 1 and readings[at].position == path.points[next] { next += 1 }
  }

  next == path.points.size - 1
}

internal fn check_coverage(found: Matching, readings: [Reading], options: Options) -> Bool {
  claim if result { suggests_every_path(found, readings, options) }

  with_paths = Set.of(found.missing_paths.map(path => path.gap))
  for g, gap in found.gaps {
    if gap.cause is not :unmapped or with_paths.has(g) { continue }
    if gap.route_before is none or gap.route_after is none { continue }
    if gap.first == gap.end or check_reach(readings[gap.first - 1], readings[gap.end], options) {
      return false
    }
  }

  true
}
