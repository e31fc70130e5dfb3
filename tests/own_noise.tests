// Readings that say how far off they may be.

import tracematch { Cause, Network, Options, Reading, match_trace }
import ./helpers { causes, courier, gap_ranges, links_of, map_of, picture, trace_of, with_noise }

fn road() -> Network { map_of([(0, 0), (600, 0)], "0-1") }

// Readings 4 to 6 have this noise, and are this far to the side of the road.
fn swerve(aside: Int, noise: F64?) -> List<Reading> {
  places = List.filled_by(11, i => (50 + 50 * i, if 4 <= i <= 6 { aside } else { 0 }))
  with_noise(trace_of(places, 10s), i => if 4 <= i <= 6 { noise } else { none })
}

test "poor readings that are well to the side of a road are matched to it" {
  found = match_trace(road(), swerve(60, each(30.0, 50.0)), courier)
  expect picture(found) == "00000000000" and found.gaps.is_empty()
  expect found.routes[0].length().is_near(500.0, 5.0)
}

test "better readings that are as far to the side are a missing path" {
  found = match_trace(road(), swerve(60, each(some(14.0), none)), courier)
  expect picture(found) == "0000...1111" and causes(found) == [:unmapped]
  expect found.missing_paths.size == 1
}

test "a reading's noise that's out of range refuses the trace" {
  var readings = swerve(60, none)
  readings[5].noise = each(0.0, -1.0, 2e9, F64.nan())
  expect match_trace(road(), readings, courier) fails :bad_reading_noise(5)
}

test "a reading that's better than the option is only snapped as far as its own noise allows" {
  var readings = swerve(0, none)
  readings[5].position.y = 5.0
  readings[5].noise = 1.0
  expect picture(match_trace(road(), readings, courier)) == "00000x00000"
}

test "a few good readings choose the road, against twice as many poor ones" {
  network = map_of([(0, 0), (600, 0), (0, 30), (600, 30)], "0-1 2-3")
  (lower, upper, link) = each((8.0, 40.0, 0), (40.0, 8.0, 1))
  places = List.filled_by(19, i => (50 + 25 * i, if i % 3 == 0 { 0 } else { 30 }))
  readings = with_noise(trace_of(places, 5s), i => if i % 3 == 0 { lower } else { upper })
  found = match_trace(network, readings, courier)
  expect links_of(found) == [[link]] and picture(found) == "0".repeat(19)
}

// Every third reading has a noise of 40, from reading 1.
fn one_in_three_poor(take readings: List<Reading>) -> List<Reading> {
  with_noise(readings, i => if i % 3 == 1 { 40.0 } else { none })
}

test "poor readings among good ones don't excuse speeding" {
  readings = one_in_three_poor(trace_of(List.filled_by(76, i => (50 + 24 * i, 0)), 2s))
  found = match_trace(map_of([(0, 0), (2000, 0)], "0-1"), readings, courier)
  expect found.routes.size > 1 and causes(found).all(cause => cause is :too_fast)
  expect found.missing_paths.is_empty()
}

test "a step to another road is within reach by the larger noise of its two readings" {
  // It's 40 m, which is 31 m past the limit. Readings 5 and 6 are on each side of it.
  (at, noise, cause) =
    each((5, 5.2, Cause.unmapped), (6, 5.2, Cause.unmapped), (4, 5.2, Cause.too_fast))
  network = map_of([(0, 0), (200, 0), (0, 40), (200, 40)], "0-1 2-3")
  var readings =
    trace_of(List.filled_by(12, i => if i < 6 { (5 * i, 0) } else { (5 * i - 5, 40) }), 1s)
  readings[at].noise = noise
  expect causes(match_trace(network, readings, courier)) == [cause]
}

test "a shortcut has to save more than 5 times the larger noise of its two readings" {
  // Readings 3 and 4 are 60 m apart, and the way round is 26 m more.
  (at, cause) = each((2, Cause.unmapped), (3, Cause.too_fast), (4, Cause.too_fast))
  corners = [(-200, 0), (0, 0), (0, 13), (60, 13), (60, 0), (260, 0)]
  var readings = trace_of([-120, -80, -40, 0, 60, 100, 140, 180].map(x => (x, 0)), 4100ms)
  readings[at].noise = 5.3
  options = Options { speed_limit: 10.0, noise: 5.0, max_outliers: 0 }
  found = match_trace(map_of(corners, "0-1 1-2 2-3 3-4 4-5"), readings, options)
  expect gap_ranges(found) == [(4, 4)] and causes(found) == [cause]
}

test "a trail that's all off the map has to go 8 times the larger noise from its first reading" {
  // It goes 100 m, and comes back halfway.
  (at, noise, paths) = each((0, 12.4, 1), (0, 12.5, 0), (1, 12.4, 1), (1, 12.5, 0), (2, 12.5, 1))
  var readings = trace_of([(0, 300), (100, 300), (60, 300)], 20s)
  readings[at].noise = noise
  options = Options { ..courier, noise: 8.0 }
  expect match_trace(road(), readings, options).missing_paths.size == paths
}

test "a route between two gaps needs 8 times the smallest noise of its readings in length" {
  // It's 50 m long.
  (best, routes) = each((6.25, 1), (6.3, 0))
  off_road = List.filled(6, (100, 100))
  places = off_road + List.filled_by(11, i => (100 + 5 * i, 0)) + off_road
  readings = with_noise(trace_of(places, 1s), i => if i == 10 { best } else { 8.0 })
  expect match_trace(road(), readings, courier).routes.size == routes
}
