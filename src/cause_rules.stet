// What a gap's cause has to be, going by the routes around it. gaps.stet has the rules that depend
// on the readings and the map alone.
//
// `relaxed` is the gaps that are left when the trace is matched again with a rule relaxed.

import ./gaps { Gap }
import ./missing_paths { MissingPath }
import ./network { Network }
import ./route { Route }
import ./trace { Options, Reading, larger_noise, own_noise }

pub spec fn has_paths_only_where_unmapped(gaps: [Gap], paths: [MissingPath]) -> Bool {
  every path in paths {
    0 <= path.gap < gaps.size and gaps[path.gap].cause is :unmapped
  }
}

// A gap is the wrong way only if the matching with one-way links open `goes_against` one near it,
// and never if it `is_excused` as a speeder's way round. Otherwise it has to be if it also closes,
// and it has no readings, or has one that's within 4 times its noise of a link.
pub spec fn reports_wrong_way(
  gap: Gap,
  routes: [Route],
  relaxed: [Gap],
  goes_against: Bool,
  is_excused: Bool,
  network: Network,
  readings: [Reading],
  options: Options,
) -> Bool {
  is_on_the_map = gap.first == gap.end or any at, reading in readings {
    gap.first <= at < gap.end
      and network.passes_near(reading.position, 4.0 * own_noise(reading, options))
  }

  is_to_blame = goes_against and not is_excused
  if gap.cause is :wrong_way { return is_to_blame }
  not (is_to_blame and is_on_the_map and closes(gap, routes, relaxed))
}

// A gap is no fault of the map if it closes with more speed, and a reading across it outruns the
// limit by more than 4 times the noise.
pub spec fn reports_speeding(
  gap: Gap,
  routes: [Route],
  relaxed: [Gap],
  readings: [Reading],
  options: Options,
) -> Bool {
  has_sped = any at in 1..readings.size {
    gap.first <= at <= gap.end
      and looked_from(gap, routes) < at <= looked_to(gap, routes)
      and outruns_past_noise(readings[at - 1], readings[at], options)
  }

  if has_sped and closes(gap, routes, relaxed) { gap.cause is not :unmapped }
}

// A gap is too fast only if a reading near it outruns the limit, by over a micrometer.
pub spec fn blames_speeding_nearby(
  gap: Gap,
  routes: [Route],
  readings: [Reading],
  speed_limit: F64,
) -> Bool {
  if gap.cause is :too_fast {
    any at in 1..readings.size {
      looked_from(gap, routes) < at <= looked_to(gap, routes)
        and outruns(readings[at - 1], readings[at], speed_limit, 1e-6)
    }
  }
}

pub spec fn outruns(from: Reading, to: Reading, speed_limit: F64, allowance: F64) -> Bool {
  from.position.distance_to(to.position)
    > speed_limit * (to.time - from.time).float_seconds() + allowance
}

pub spec fn outruns_past_noise(from: Reading, to: Reading, options: Options) -> Bool {
  outruns(from, to, options.speed_limit, 4.0 * larger_noise(from, to, options))
}

// No gap is left from the middle of the route before this one to the middle of the route after it.
spec fn closes(gap: Gap, routes: [Route], relaxed: [Gap]) -> Bool {
  every other in relaxed {
    other.end <= looked_from(gap, routes) or other.first > looked_to(gap, routes)
  }
}

spec fn looked_from(gap: Gap, routes: [Route]) -> Int {
  middle_of(gap.route_before, routes) else gap.first
}

spec fn looked_to(gap: Gap, routes: [Route]) -> Int {
  middle_of(gap.route_after, routes) else (gap.end - 1)
}

spec fn middle_of(r: Int?, routes: [Route]) -> Int? {
  at = try r
  route = try routes.get(at)
  route.snaps.get(route.snaps.size / 2)?.reading
}
