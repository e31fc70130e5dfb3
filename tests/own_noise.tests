// Readings that say how far off they may be.

import random
import tracematch { Cause, Matching, Network, Options, Reading, match_trace }
import ./helpers {
  causes, courier, gap_ranges, links_of, map_of, picture, road, swerve, shaken, trace_of,
  with_noise,
}

test "poor readings that are well to the side of a road are matched to it" {
  found = match_trace(road(), swerve(60, each(30.0, 50.0)), courier)
  expect picture(found) == "00000000000" and found.gaps.is_empty()
  expect found.routes[0].length().is_near(500.0, 5.0)
}

test "better readings that are as far to the side are a missing path" {
  found = match_trace(road(), swerve(60, each(some(14.0), none)), courier)
  expect picture(found) == "0000...1111" and causes(found) == [:unmapped]
  expect found.missing_paths.size == 1
}

test "a reading's noise that's out of range refuses the trace" {
  var readings = swerve(60, none)
  readings[5].noise = each(0.0, -1.0, 2e9, F64.nan())
  expect match_trace(road(), readings, courier) fails :bad_reading_noise(5)
}

test "a reading that's better than the option is only snapped as far as its own noise allows" {
  var readings = swerve(0, none)
  readings[5].position.y = 5.0
  readings[5].noise = 1.0
  expect picture(match_trace(road(), readings, courier)) == "00000x00000"
}

test "a few good readings choose the road, against twice as many poor ones" {
  network = map_of([(0, 0), (600, 0), (0, 30), (600, 30)], "0-1 2-3")
  (lower, upper, link) = each((8.0, 40.0, 0), (40.0, 8.0, 1))
  places = List.filled_by(19, i => (50 + 25 * i, if i % 3 == 0 { 0 } else { 30 }))
  readings = with_noise(trace_of(places, 5s), i => if i % 3 == 0 { lower } else { upper })
  found = match_trace(network, readings, courier)
  expect links_of(found) == [[link]] and picture(found) == "0".repeat(19)
}

// Every third reading has a noise of 40, from reading 1.
fn one_in_three_poor(take readings: List<Reading>) -> List<Reading> {
  with_noise(readings, i => if i % 3 == 1 { 40.0 } else { none })
}

test "poor readings among good ones don't excuse speeding" {
  readings = one_in_three_poor(trace_of(List.filled_by(76, i => (50 + 24 * i, 0)), 2s))
  found = match_trace(map_of([(0, 0), (2000, 0)], "0-1"), readings, courier)
  expect found.routes.size > 1 and causes(found).all(cause => cause is :too_fast)
  expect found.missing_paths.is_empty()
}

test "a step to another road is within reach by the larger noise of its two readings" {
  // It's 40 m, which is 31 m past the limit. Readings 5 and 6 are on each side of it.
  (at, noise, cause) =
    each((5, 5.2, Cause.unmapped), (6, 5.2, Cause.unmapped), (4, 5.2, Cause.too_fast))
  network = map_of([(0, 0), (200, 0), (0, 40), (200, 40)], "0-1 2-3")
  var readings =
    trace_of(List.filled_by(12, i => if i < 6 { (5 * i, 0) } else { (5 * i - 5, 40) }), 1s)
  readings[at].noise = noise
  expect causes(match_trace(network, readings, courier)) == [cause]
}

test "a shortcut has to save more than 5 times the larger noise of its two readings" {
  // Readings 3 and 4 are 60 m apart, and the way round is 26 m more.
  (at, cause) = each((2, Cause.unmapped), (3, Cause.too_fast), (4, Cause.too_fast))
  corners = [(-200, 0), (0, 0), (0, 13), (60, 13), (60, 0), (260, 0)]
  var readings = trace_of([-120, -80, -40, 0, 60, 100, 140, 180].map(x => (x, 0)), 4100ms)
  readings[at].noise = 5.3
  options = Options { speed_limit: 10.0, noise: 5.0, max_outliers: 0 }
  found = match_trace(map_of(corners, "0-1 1-2 2-3 3-4 4-5"), readings, options)
  expect gap_ranges(found) == [(4, 4)] and causes(found) == [cause]
}

test "a trail that's all off the map has to go 8 times the larger noise from its first reading" {
  // It goes 100 m, and comes back halfway.
  (at, noise, paths) = each((0, 12.4, 1), (0, 12.5, 0), (1, 12.4, 1), (1, 12.5, 0), (2, 12.5, 1))
  var readings = trace_of([(0, 300), (100, 300), (60, 300)], 20s)
  readings[at].noise = noise
  options = Options { ..courier, noise: 8.0 }
  expect match_trace(road(), readings, options).missing_paths.size == paths
}

test "a route between two gaps needs 8 times the smallest noise of its readings in length" {
  // It's 50 m long.
  (best, routes) = each((6.25, 1), (6.3, 0))
  off_road = List.filled(6, (100, 100))
  places = off_road + List.filled_by(11, i => (100 + 5 * i, 0)) + off_road
  readings = with_noise(trace_of(places, 1s), i => if i == 10 { best } else { 8.0 })
  expect match_trace(road(), readings, courier).routes.size == routes
}

// A road that goes round three sides of a field, from x = 300 to x = 700.
fn road_round_a_field() -> Network {
  map_of([(0, 0), (300, 0), (300, 60), (700, 60), (700, 0), (1000, 0)], "0-1 1-2 2-3 3-4 4-5")
}

// Readings 35 to 55 go from x = 400 to x = 600.
fn across_the_field() -> List<Reading> { trace_of(List.filled_by(91, i => (50 + 10 * i, 0)), 2s) }

fn expect_path_across_the_field(found: Matching) {
  expect found.routes.size == 2 and causes(found) == [:unmapped] and found.missing_paths.size == 1
  expect found.gaps[0].first <= 35 and found.gaps[0].end > 55
}

test "poor readings among good ones don't hide an unmapped street" {
  readings = one_in_three_poor(across_the_field())
  expect_path_across_the_field(match_trace(road_round_a_field(), readings, courier))
}

test "up to six poor readings in a row don't hide it, whatever their noise" {
  (in_a_row, noise) = (each(1..=6), each(7.6, 16.0, 25.0, 50.0))
  readings = with_noise(across_the_field(), i => if i % (in_a_row + 1) > 0 { noise } else { none })
  options = Options { ..courier, max_outliers: each(0, 2, 3) }
  expect_path_across_the_field(match_trace(road_round_a_field(), readings, options))
}

test "noise seldom lets poor readings hide it" {
  share = each(0.1, 0.3, 0.5)
  var reported = 0
  for seed in 0..20 {
    var rng = random.new(seed)
    readings = with_noise(across_the_field(), _ => if rng.chance(share) { 40.0 } else { none })
    found = match_trace(road_round_a_field(), shaken(readings, seed, courier), courier)
    if causes(found) == [:unmapped] and found.missing_paths.size == 1 { reported += 1 }
  }

  expect reported >= 19
}

test "poor readings among good ones don't hide riding the wrong way" {
  network =
    map_of([(0, 0), (300, 0), (300, 60), (700, 60), (700, 0), (1000, 0)], "0-1 1-2 2-3 3-4 4-5 4>1")
  found = match_trace(network, one_in_three_poor(across_the_field()), courier)
  expect causes(found) == [:wrong_way]
}

test "good readings that are off the map don't overrule a poor spell, or any if they're wild" {
  // Three good readings are `apart`, with poor ones on the road between them.
  (apart, aside, gaps) = each((7, 60, 1), (8, 60, 0), (2, 60, 1), (2, 500, 0))
  goods = [10, 10 + apart, 10 + 2 * apart]
  places = List.filled_by(50, i => (50 + 10 * i, if goods.has(i) { aside } else { 0 }))
  readings = with_noise(trace_of(places, 2s), i => if goods.has(i) { none } else { 30.0 })
  expect match_trace(road(), readings, courier).gaps.size == gaps
}
