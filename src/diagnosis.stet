// Works out why each gap is there, so that a rider who broke a rule isn't taken for a hole in the
// map. It matches the trace again with a rule relaxed, and sees which gaps close. Nothing that's
// found that way becomes part of a route.

import ./assembly { level_travel_mm }
import ./gaps { Gap, blames_nobody_off_the_map, blames_only_speeders, gaps_around, keeps_to }
import ./lattice { Lattice, State }
import ./missing_paths { MissingPath, is_in_reach, missing_path, stretches_of }
import ./model { Model }
import ./route { Route }
import ./trace { Options, Reading }

// How many times the speed limit is tried. Anything faster is plain from the readings alone.
const speeding = 4

// How far past the limit noise may carry a reading, as a multiple of the noise.
const noisy_excess = 4.0

// How much a trail has to save between two readings to be a shortcut, as a multiple of the noise.
// With less, a noisy or sparse trail that rounds a mapped corner would often count as one.
const least_saving = 5.0

// In meters. Without it, rounding could put a trail that's exactly at the limit over it.
const rounding = 1e-6

// Sets the cause of each gap, and returns the paths that seem to be missing from the map.
internal fn diagnose(edit gaps: [Gap], routes: [Route], model: Model) -> List<MissingPath> {
  claim blames_only_speeders(gaps, model.readings, model.options.speed_limit)
  claim blames_nobody_off_the_map(gaps, model.network, model.readings, 4.0 * model.options.noise)

  if gaps.is_empty() { return [] }

  two_way = Model { ..model, ignores_one_way: true }
  faster = Model { ..two_way, speed_limit_mm: model.speed_limit_mm * speeding }
  two_way_gaps = rematch(two_way).gaps
  at_speed = rematch(faster)

  readings = model.readings
  options = model.options
  var paths = List<MissingPath>()
  for g in 0..gaps.size {
    gap = gaps[g]
    around = surroundings(gap, routes)
    may_have_sped = outruns_limit(around, readings, options, rounding)
    if has_closed(around, two_way_gaps) and not is_off_the_map(gap, model) {
      gaps[g].cause = :wrong_way
    } else if may_have_sped
        and has_closed(around, at_speed.gaps)
        and not may_be_shortcut(gap, at_speed.states, faster) {
      gaps[g].cause = :too_fast
    } else {
      stretches = stretches_of(gap, readings, options)
      found = stretches.filter_map(stretch => {
        missing_path(gaps, g, stretch, routes, readings, options)
      })

      (first, last) = gap.span()
      jumps = stretches.size > 1 or not is_in_reach(readings[first], readings[last], options)
      gaps[g].cause = if may_have_sped and jumps and found.is_empty() {
        :too_fast
      } else {
        :unmapped
      }

      paths.append(found)
    }
  }

  paths
}

// A matching under relaxed rules. It has a state for each reading that it matched, in order.
data Rematch { states: List<State>, gaps: List<Gap> }

fn rematch(model: Model) -> Rematch {
  lattice = Lattice.new(model)
  chains = lattice.best_chains()
  spans = chains.map(chain => {
    (lattice.states[chain[0]].reading, lattice.states[chain[chain.size - 1]].reading)
  })

  Rematch {
    states: chains.flat_map(chain => chain.map(at => lattice.states[at])),
    gaps: gaps_around(spans, model.readings.size, model.options.max_outliers),
  }
}

// A gap may lie a few readings before or after whatever caused it, so this goes as far as the
// middle of the route on each side. It returns the first and last readings.
fn surroundings(gap: Gap, routes: [Route]) -> (Int, Int) {
  from = if gap.route_before is some(r) { middle_reading(routes[r]) } else { gap.first }
  to = if gap.route_after is some(r) { middle_reading(routes[r]) } else { gap.end - 1 }
  (from, to)
}

fn middle_reading(route: Route) -> Int { route.snaps[route.snaps.size / 2].reading }

// Whether another matching has no gap in a span of readings.
fn has_closed(span: (Int, Int), others: [Gap]) -> Bool {
  (from, to) = span
  next = others.get(others.partition_point(other => other.end <= from)) else return true
  next.first > to
}

// Whether a gap has readings, and none is near a link. Another matching can close such a gap, by
// rejecting them all and going round by links that the vehicle was never seen on. One reading near
// a link is enough to say no, since the others may be wild.
fn is_off_the_map(gap: Gap, model: Model) -> Bool {
  radius = model.options.search_radius()
  gap.first < gap.end
    and not model.readings[gap.first..gap.end].any(
      reading => model.network.passes_near(reading.position, radius)
    )
}

// Whether some reading in a span is further from the one before it than the limit allows, by more
// than `allowance` meters. Snaps can't show this, since they may be far from where the vehicle was.
fn outruns_limit(span: (Int, Int), readings: [Reading], options: Options, allowance: F64) -> Bool {
  claim if allowance >= 0.0 and keeps_to(options.speed_limit, readings) { not result }

  (first, last) = span
  for at in first..last {
    (from, to) = (readings[at], readings[at + 1])
    in_time = options.speed_limit * (to.time - from.time).float_seconds()
    if from.position.distance_to(to.position) > in_time + allowance { return true }
  }

  false
}

// More speed closes a gap if the vehicle sped, but also if it took a shortcut and the links go the
// long way round. That's the likelier if the trail saves more distance than noise could explain,
// and breaks the limit by no more than noise could. The readings' speed can't settle it alone,
// since a vehicle that's a little over the limit gains less at each reading than noise does.
//
// `states` are from the faster matching, which has to cross the gap on one route.
fn may_be_shortcut(gap: Gap, states: [State], faster: Model) -> Bool {
  readings = faster.readings
  options = faster.options
  if outruns_limit(gap.span(), readings, options, noisy_excess * options.noise) { return false }

  (first, last) = gap.span()
  for i in max(states.partition_point(state => state.reading <= first), 1)..states.size {
    (from, to) = (states[i - 1], states[i])
    if from.reading >= last { break }

    straight = readings[from.reading].position.distance_to(readings[to.reading].position)
    saving = F64(level_travel_mm(from, to, faster)) / 1000.0 - straight
    if saving > least_saving * options.noise { return true }
  }

  false
}
