// The rules that a whole matching keeps, and the check that each one passes before a caller sees
// it.

import ./gaps { Gap }
import ./matching { Matching }
import ./network { Network }
import ./route { Route, Snap }
import ./route_rules { check_connections, check_snaps, check_speed, check_steps }
import ./trace { Options, Reading, own_noise }

// Each reading has a fate, and a route or a gap has a reading exactly when its fate says so. So no
// reading is in two places.
pub spec fn accounts_for_every_reading(found: Matching, reading_count: Int) -> Bool {
  found.fates.size == reading_count
    and (every reading in 0..reading_count { is_where_its_fate_says(found, reading) })
    and (every r, route in found.routes {
      every s, snap in route.snaps { found.fates.get(snap.reading) == :matched(r, s) }
    })
    and every g, gap in found.gaps {
      every reading in gap.first..gap.end { found.fates.get(reading) == :in_gap(g) }
    }
}

spec fn is_where_its_fate_says(found: Matching, reading: Int) -> Bool {
  match found.fates.get(reading) {
    some(:matched(r, s)) =>
      found.routes.get(r) is some(route) and route.snaps.get(s)?.reading == reading
    some(:in_gap(g)) => found.gaps.get(g) is some(gap) and gap.first <= reading < gap.end
    some(:outlier) => true
    none => false
  }
}

// Wherever one route ends and another begins, a gap has all of the readings between them.
pub spec fn reports_every_split(found: Matching) -> Bool {
  every r in 1..found.routes.size {
    any g in 0..found.gaps.size { separates(found, g, r) }
  }
}

spec fn separates(found: Matching, g: Int, r: Int) -> Bool {
  gap = found.gaps.get(g) else return false
  last = found.routes.get(r - 1)?.snaps.last() else return false
  next = found.routes.get(r)?.snaps.first() else return false
  gap.route_before == r - 1
    and gap.route_after == r
    and last.reading + 1 == gap.first <= gap.end == next.reading
}

// A gap has all of the readings from the route before it to the route after it, or to the end of
// the trace, so it's never inside a route. With a route on just one side, it has too many to be
// outliers.
pub spec fn lies_between_routes(gap: Gap, found: Matching, max_outliers: Int) -> Bool {
  next = if gap.route_before is some(r) { r + 1 } else { 0 }
  is_at_one_end = (gap.route_before is none) != (gap.route_after is none)
  0 <= gap.first <= gap.end <= found.fates.size
    and (if gap.route_before is some(r) {
      found.routes.get(r)?.snaps.last() is some(last) and gap.first == last.reading + 1
    } else {
      gap.first == 0 < gap.end
    })
    and (if gap.route_after is some(r) {
      r == next and found.routes.get(r)?.snaps.first()?.reading == gap.end
    } else {
      next == found.routes.size and gap.end == found.fates.size
    })
    and (not is_at_one_end or gap.end - gap.first > max_outliers)
}

// No more than `max_outliers` readings in a row are outliers, and none is if there's no route.
pub spec fn rejects_few_readings(found: Matching, max_outliers: Int) -> Bool {
  (every end in 0..=found.fates.size {
    every first in 0..end {
      if are_outliers(found, first, end) { end - first <= max_outliers }
    }
  })
    and if found.routes.is_empty() {
      every fate in found.fates { fate is not :outlier }
    }
}

spec fn are_outliers(found: Matching, first: Int, end: Int) -> Bool {
  every at, fate in found.fates {
    if first <= at < end { fate is :outlier }
  }
}

// A trace's first or last reading isn't in a gap if it's within its noise of a link. So such a
// trace has a route.
pub spec fn has_no_needless_end_gap(
  found: Matching,
  network: Network,
  readings: [Reading],
  options: Options,
) -> Bool {
  every at, reading in readings {
    if (at == 0 or at == readings.size - 1) and found.fates.get(at) is some(:in_gap(_)) {
      not network.passes_near(reading.position, own_noise(reading, options))
    }
  }
}

// Each snap's point is the one that its offset names, and is within 4 times its reading's noise
// of that reading. The extra millimeter is for rounding.
pub spec fn snaps_nearby(
  route: Route,
  network: Network,
  readings: [Reading],
  options: Options,
) -> Bool {
  every snap in route.snaps {
    route.steps.get(snap.step) is some(step)
      and 0 <= step.link < network.links.size
      and 0 <= snap.offset_mm <= network.lengths_mm[step.link]
      and snap.point == network.point_at(step.link, snap.offset_mm)
      and readings.get(snap.reading) is some(reading)
      and reading.position.distance_to(snap.point) <= 4.0 * own_noise(reading, options) + 0.001
  }
}

internal fn check_route(
  route: Route,
  network: Network,
  readings: [Reading],
  options: Options,
) -> Bool {
  check_steps(route.steps, network)
    and check_snaps(route)
    and check_speed(route.snaps, readings, options.speed_limit_mm())
    and check_connections(route.snaps, readings, options)
    and check_points(route, network, readings, options)
}

internal fn check_points(
  route: Route,
  network: Network,
  readings: [Reading],
  options: Options,
) -> Bool {
  claim if result { snaps_nearby(route, network, readings, options) }

  for snap in route.snaps {
    point = network.point_at(route.steps[snap.step].link, snap.offset_mm)
    distance = readings[snap.reading].position.distance_to(snap.point)
    radius = options.radius_of(readings[snap.reading])
    if not (snap.point == point and distance <= radius + 0.001) { return false }
  }

  true
}

internal fn check_fates(found: Matching, reading_count: Int) -> Bool {
  claim if result { accounts_for_every_reading(found, reading_count) }

  if found.fates.size != reading_count { return false }
  for reading, fate in found.fates {
    is_there = match fate {
      :matched(r, s) => found.routes[r].snaps[s].reading == reading
      :in_gap(g) => found.gaps[g].first <= reading < found.gaps[g].end
      :outlier => true
    }

    if not is_there { return false }
  }

  for r, route in found.routes {
    for s, snap in route.snaps {
      if found.fates[snap.reading] != :matched(r, s) { return false }
    }
  }

  for g, gap in found.gaps {
    for reading in gap.first..gap.end {
      if found.fates[reading] != :in_gap(g) { return false }
    }
  }

  true
}

internal fn check_splits(found: Matching) -> Bool {
  claim if result { reports_every_split(found) }

  has_leading_gap = found.gaps.first() is some(gap) and gap.route_before is none
  for r in 1..found.routes.size {
    g = if has_leading_gap { r } else { r - 1 }
    gap = found.gaps.get(g) else return false
    if gap.route_before != r - 1 or gap.route_after != r or gap.end < gap.first { return false }
    if gap.first != found.routes[r - 1].last_snap().reading + 1 { return false }
    if gap.end != found.routes[r].snaps[0].reading { return false }
  }

  true
}

internal fn check_gap(gap: Gap, found: Matching, max_outliers: Size) -> Bool {
  claim if result { lies_between_routes(gap, found, max_outliers) }

  var first = 0, end = found.fates.size, next = 0
  if gap.route_before is some(r) {
    (first, next) = (found.routes[r].last_snap().reading + 1, r + 1)
  }

  if next < found.routes.size { end = found.routes[next].snaps[0].reading }
  if gap.route_after != (if next < found.routes.size { some(next) } else { none }) { return false }
  if gap.first != first or gap.end != end or not 0 <= first <= end <= found.fates.size {
    return false
  }

  match (gap.route_before, gap.route_after) {
    (some(_), some(_)) => true
    (none, none) => end > first
    else => end - first > max_outliers
  }
}

internal fn check_outliers(found: Matching, max_outliers: Size) -> Bool {
  claim if result { rejects_few_readings(found, max_outliers) }

  var run_start = 0
  for at, fate in found.fates {
    invariant 0 <= run_start <= at
      and (run_start == 0 or found.fates[run_start - 1] is not :outlier)

    if fate is not :outlier {
      run_start = at + 1
    } else if at - run_start >= max_outliers or found.routes.is_empty() {
      return false
    }
  }

  true
}

// A route can begin at the first reading, or end at the last, with no more splits than a gap there
// needs. So the search always prefers to match one that's this near.
internal fn check_ends(
  found: Matching,
  network: Network,
  readings: [Reading],
  options: Options,
) -> Bool {
  claim if result { has_no_needless_end_gap(found, network, readings, options) }

  if readings.is_empty() { return true }
  for at in [0, readings.size - 1] {
    noise = options.noise_of(readings[at])
    if found.fates[at] is :in_gap(_) and network.passes_near(readings[at].position, noise) {
      return false
    }
  }

  true
}
