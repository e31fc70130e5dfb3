// A slow, plain version of finding stops. It says where a test can't expect exact readings to be
// snapped to where they were read.

import tracematch { Matching, Options, Point, Reading, match_trace }
import ./helpers { courier, map_of, trace_of }
import ./plain_rules { distance }

// The runs `first..end` of 7 or more readings that could be those of a parked vehicle. Once a stop
// has begun, it carries on past a wild reading if most of the next six come back, and soon.
fn possible_stops(readings: [Reading], options: Options) -> List<(Int, Int)> {
  noise = options.noise
  points = readings.map(reading => reading.position)
  var stops = List<(Int, Int)>()
  for first in 0..points.size {
    var kept = List<Point>(), is_stop = false
    for at in first..points.size {
      if is_stop {
        place = mean(kept)
        next = points[at + 1..].first_items(6).map(point => distance(point, place))
        returns = next.count(away => away <= 4.0 * noise) > 3
          and next.first_items(options.max_outliers).any(away => away <= 4.0 * noise)
        if distance(points[at], place) > 8.0 * noise and returns { continue }
      }

      kept.push(points[at])
      is_stop = kept.size >= 7 and spread(kept) <= 1.75 * noise
      if is_stop { stops.push((first, at + 1)) }
    }
  }

  stops
}

fn mean(points: [Point]) -> Point {
  count = F64(points.size)
  Point { x: points.sum(point => point.x) / count, y: points.sum(point => point.y) / count }
}

// The root mean square of the points' distances from their mean.
fn spread(points: [Point]) -> F64 {
  center = mean(points)
  (points.sum(point => distance(point, center).powi(2)) / F64(points.size)).sqrt()
}

// The readings that are more than six readings from any possible stop.
fn clear_of_stops(readings: [Reading], options: Options) -> List<Int> {
  stops = possible_stops(readings, options)
  List
    .filled_by(readings.size, at => at)
    .filter(at => { not stops.any(((first, end)) => first - 6 <= at < end + 6) })
}

// A ride that shuffles about within the noise may be taken to have stood still, but only there.
pub fn expect_snapped_clear_of_stops(found: Matching, readings: [Reading], options: Options) {
  for at in clear_of_stops(readings, options) {
    expect found.fates[at] is :matched(0, _)
    expect found.snap(at) is some(snap)
      and distance(snap.point, readings[at].position) <= options.noise
  }
}

test "a wait excuses only the readings that are within six of it" {
  places = List.filled_by(20, i => (5 * i, 0))
    + List.filled(30, (100, 0))
    + List.filled_by(21, i => (100 + 5 * i, 0))
  readings = trace_of(places, 1s)
  options = Options { speed_limit: 9.0, noise: 1.0 }
  found = match_trace(map_of([(0, 0), (200, 0)], "0-1"), readings, options)
  expect found.fates.size == 71 and found.routes.size == 1 and found.gaps.is_empty()

  // The wait is readings 20 to 50, and the one on each side could be part of it.
  expect clear_of_stops(readings, options)
    == List.filled_by(13, i => i) + List.filled_by(13, i => 58 + i)
  expect_snapped_clear_of_stops(found, readings, options)
}

test "a possible stop carries on past a far reading, if the next ones come back" {
  xs = [0, 15, 30]
    + List.filled(6, 45)
    + [-15]
    + List.filled(5, 45)
    + [-15, 15, 45, 45, 45, 25, 5, -15]
  readings = trace_of(xs.map(x => (x, 0)), 15s)
  expect possible_stops(readings, courier).has((2, 15))
  found = match_trace(map_of([(-15, 0), (45, 0)], "0-1 0-1"), readings, courier)
  expect found.routes.size == 1 and found.gaps.is_empty()
  expect_snapped_clear_of_stops(found, readings, courier)
}
