// Works out why each gap is there, so that a rider who broke a rule isn't taken for a hole in the
// map. It matches the trace again with a rule relaxed, and sees which gaps close. Nothing that's
// found that way becomes part of a route.

import ./gaps { Gap, gaps_around }
import ./lattice { Lattice }
import ./missing_paths { MissingPath, is_in_reach, missing_path, stretches_of }
import ./model { Model }
import ./route { Route }
import ./trace { Options, Reading }

// How many times the speed limit is tried. Anything faster is plain from the readings alone.
const speeding = 4

// Sets the cause of each gap, and returns the paths that seem to be missing from the map.
internal fn diagnose(edit gaps: [Gap], routes: [Route], model: Model) -> List<MissingPath> {
  if gaps.is_empty() { return [] }

  two_way = Model { ..model, ignores_one_way: true }
  faster = Model { ..two_way, speed_limit_mm: model.speed_limit_mm * speeding }
  two_way_gaps = gaps_under(two_way)
  faster_gaps = gaps_under(faster)

  readings = model.readings
  options = model.options
  var paths = List<MissingPath>()
  for g in 0..gaps.size {
    gap = gaps[g]
    if has_closed(gap, two_way_gaps, routes) {
      gaps[g].cause = :wrong_way
    } else if has_closed(gap, faster_gaps, routes)
        and outruns_limit(gap, routes, readings, options) {
      gaps[g].cause = :too_fast
    } else {
      stretches = stretches_of(gap, readings, options)
      found = stretches.filter_map(stretch => {
        missing_path(gaps, g, stretch, routes, readings, options)
      })

      (first, last) = gap.span()
      jumps = stretches.size > 1 or not is_in_reach(readings[first], readings[last], options)
      gaps[g].cause = if jumps and found.is_empty() { :too_fast } else { :unmapped }
      paths.append(found)
    }
  }

  paths
}

fn gaps_under(model: Model) -> List<Gap> {
  lattice = Lattice.new(model)
  spans = lattice.best_chains().map(chain => {
    (lattice.states[chain[0]].reading, lattice.states[chain[chain.size - 1]].reading)
  })

  gaps_around(spans, model.readings.size, model.options.max_outliers)
}

// Another matching may put the same gap a few readings earlier or later, so this looks for it as
// far as the middle of the route on each side.
fn has_closed(gap: Gap, others: [Gap], routes: [Route]) -> Bool {
  from = if gap.route_before is some(r) { middle_reading(routes[r]) } else { -1 }
  to = if gap.route_after is some(r) { middle_reading(routes[r]) } else { gap.end }
  next = others.get(others.partition_point(other => other.end <= from)) else return true
  next.first > to
}

fn middle_reading(route: Route) -> Int { route.snaps[route.snaps.size / 2].reading }

// Whether even straight lines through the gap are too long for the time. If they aren't, a shortcut
// is a likelier explanation than a fast detour.
fn outruns_limit(gap: Gap, routes: [Route], readings: [Reading], options: Options) -> Bool {
  var points = readings[gap.first..gap.end].map(reading => reading.position)
  if gap.route_before is some(r) { points.insert(0, routes[r].last_snap().point) }
  if gap.route_after is some(r) { points.push(routes[r].snaps[0].point) }

  var length = 0.0
  for i in 1..points.size { length += points[i - 1].distance_to(points[i]) }
  (first, last) = gap.span()
  length > options.speed_limit * (readings[last].time - readings[first].time).float_seconds()
}
