// The places where a trace has no route.

import ./geometry { Point }
import ./network { Network }
import ./route { Route }
import ./trace { Options, Reading, own_noise }

// The likeliest reason for a gap.
// - unmapped: the vehicle was somewhere, or went some way, that the map doesn't have.
// - wrong_way: the trail fits the map, but goes against a one-way link.
// - too_fast: the trail moves, or jumps, faster than the speed limit.
pub type Cause = unmapped | wrong_way | too_fast

// The readings `first..end` belong to no route. That range is empty if the trail went from one
// route straight to the next, with no plausible way between them.
pub data Gap {
  first: Int,
  end: Int,
  route_before: Int?,
  route_after: Int?,
  cause: Cause = :unmapped,
}

// A trail that never moves faster than the limit has no gap that's too fast.
pub spec fn blames_only_speeders(gaps: [Gap], readings: [Reading], speed_limit: F64) -> Bool {
  if keeps_to(speed_limit, readings) {
    every gap in gaps { gap.cause is not :too_fast }
  }
}

// No reading is further from the one before it than the limit allows in that time.
pub spec fn keeps_to(speed_limit: F64, readings: [Reading]) -> Bool {
  every i in 1..readings.size {
    readings[i - 1].position.distance_to(readings[i].position)
      <= speed_limit * (readings[i].time - readings[i - 1].time).float_seconds()
  }
}

// A gap isn't the wrong way if it has readings, and each is over 4 times its noise from every link.
pub spec fn blames_nobody_off_the_map(
  gaps: [Gap],
  network: Network,
  readings: [Reading],
  options: Options,
) -> Bool {
  every gap in gaps {
    if gap.first < gap.end and has_only_far_readings(gap, network, readings, options) {
      gap.cause is not :wrong_way
    }
  }
}

spec fn has_only_far_readings(
  gap: Gap,
  network: Network,
  readings: [Reading],
  options: Options,
) -> Bool {
  every at, reading in readings {
    if gap.first <= at < gap.end {
      is_far_from_links(reading.position, network, 4.0 * own_noise(reading, options))
    }
  }
}

spec fn is_far_from_links(point: Point, network: Network, radius: F64) -> Bool {
  every link in 0..network.links.size {
    every offset_mm in 0..=network.lengths_mm[link] {
      point.distance_to(network.point_at(link, offset_mm)) > radius
    }
  }
}

// The first and last readings of the gap, counting the matched one on each side.
internal fn Gap.span(self) -> (Int, Int) {
  (@first - Int(@route_before is not none), @end - Int(@route_after is none))
}

// There's a gap between each two routes. At either end of the trace, a few unmatched readings are
// outliers, and more are a gap. `spans` has each route's first and last readings.
internal fn gaps_around(spans: [(Int, Int)], reading_count: Int, max_outliers: Size) -> List<Gap> {
  var gaps = List<Gap>()
  for next in 0..=spans.size {
    route_before = if next > 0 { some(next - 1) } else { none }
    route_after = if next < spans.size { some(next) } else { none }
    first = if next > 0 { spans[next - 1].1 + 1 } else { 0 }
    end = if next < spans.size { spans[next].0 } else { reading_count }
    is_gap = match (route_before, route_after) {
      (some(_), some(_)) => true
      (none, none) => end > first
      else => end - first > max_outliers
    }

    if is_gap { gaps.push(Gap { first, end, route_before, route_after }) }
  }

  gaps
}

// A vehicle that averages less than this share of its speed limit is taken to have stopped.
const crawl = 0.05

// A trail that's off the map still brushes against links, as where it crosses a road. A short route
// with a gap on each side is no evidence that those were used, unless the vehicle stopped there.
// Returns the positions of such routes.
internal fn scraps_among(routes: [Route], readings: [Reading], options: Options) -> Set<Int> {
  gaps = gaps_around(routes.map(route => route.span()), readings.size, options.max_outliers)
  follows_gap = Set.of(gaps.filter_map(gap => gap.route_after))
  stranded = gaps.filter_map(gap => gap.route_before).filter(r => follows_gap.has(r))
  Set.of(stranded.filter(r => is_fleeting(routes[r], readings, options)))
}

fn is_fleeting(route: Route, readings: [Reading], options: Options) -> Bool {
  radii = route.snaps.map(snap => options.radius_of(readings[snap.reading]))
  width = 2.0 * (radii.min() else panic("a route has a snap"))
  (first, last) = route.span()
  stay = readings[last].time - readings[first].time
  route.length() < width and stay.float_seconds() * crawl * options.speed_limit < width
}
