// A vehicle that waits in one place, while its readings scatter around it.

import random { Rng }
import tracematch { Link, Network, Options, Point, Reading, match_trace }
import ./helpers { at, courier, map_of, points_along, ride, shaken, timed, trace_of, with_noise }

// Exact readings, one a second, of a ride from (0, 0) to (200, 0) that waits halfway.
fn ride_with_a_wait(place: Point, count: Int) -> List<Reading> {
  arriving = points_along([at(0, 0), at(95, 0)], 5.0)
  leaving = points_along([at(105, 0), at(200, 0)], 5.0)
  timed(arriving + List.filled(count, place) + leaving, 1s)
}

test "a long wait at the side of a road isn't a missing path" {
  (aside, count) = each((7, 3600), (10, 600))
  readings = shaken(ride_with_a_wait(at(100, aside), count), 1, courier)
  found = match_trace(map_of([(0, 0), (200, 0)], "0-1"), readings, courier)
  expect found.gaps.is_empty() and found.missing_paths.is_empty()
}

test "no wait within twice the noise of a road splits the route, however long" (seed: u32) {
  var rng = random.new(seed)
  place = Point { x: 100.0, y: rng.float() * 20.0 - 10.0 }
  readings = shaken(ride_with_a_wait(place, 1 << rng.below(13)), seed, courier)

  // Up to 1 reading in 40 is out of reach of the road, so a few in a row have to be allowed.
  options = Options { ..courier, max_outliers: 5 }
  found = match_trace(map_of([(0, 0), (200, 0)], "0-1"), readings, options)
  expect found.routes.size == 1 and found.gaps.is_empty()
}

test "a bike that's parked at a small roundabout doesn't ride round it" {
  places = [(0, 0), (94, 0), (100, 6), (106, 0), (100, -6), (200, 0)]
  network = map_of(places, "0-1 1>2 2>3 3>4 4>1 3-5")
  found = match_trace(network, shaken(ride_with_a_wait(at(100, 0), 3600), 1, courier), courier)
  expect found.routes.size == 1 and found.routes[0].length() < 250.0
}

// A road from (0, 0) to (200, 0), with a knot of short links at its middle.
fn knotted_road(edit rng: Rng) -> Network {
  var nodes: List<Point> = [at(0, 0), at(200, 0), at(95, 0), at(105, 0)]
  for _ in 0..rng.below(4) { nodes.push(at(90 + rng.below(21), rng.below(21) - 10)) }

  knot = List.filled_by(1 + rng.below(8), _ => Link {
    from: 2 + rng.below(nodes.size - 2),
    to: 2 + rng.below(nodes.size - 2),
    is_one_way: rng.chance(0.5),
  })

  Network.new(
    nodes,
    knot + [Link { from: 0, to: 2 }, Link { from: 2, to: 3 }, Link { from: 3, to: 1 }],
  )
}

test "a long wait doesn't become a ride, whatever links are around it" (seed: u32) {
  var rng = random.new(seed)
  network = knotted_road(edit rng)
  var readings = shaken(ride_with_a_wait(at(100, 0), 600), seed, courier)
  for _ in 0..rng.below(10) { readings[30 + rng.below(580)].position = at(100, 500) }

  // The wait's own readings zigzag for 5 km. The first few may be taken for part of the arrival.
  found = match_trace(network, readings, Options { ..courier, max_outliers: 5 })
  expect found.routes.size == 1 and found.routes[0].length() < 600.0
}

test "laps of a small block are kept, unless noise could explain them" {
  // Along the sides of a square, the root mean square distance from its center is 0.58 of a side.
  (side, is_kept) = each((15, false), (16, true))
  corners: List<(Int, Int)> = [(0, 0), (side, 0), (side, side), (0, side)]
  laps = ride(List.filled(50, corners).flat_map(lap => lap), 3.0)
  found = match_trace(map_of(corners, "0>1 1>2 2>3 3>0"), laps, courier)
  expect found.gaps.is_empty()
  expect found.routes[0].length().is_near(if is_kept { 199.0 * F64(side) } else { 0.0 }, 20.0)
}

test "a trip that has one reading isn't lost in the long wait around it" {
  places = List.filled(100, (0, 0)) + [(100, 0)] + List.filled(100, (0, 0))
  found = match_trace(map_of([(0, 0), (200, 0)], "0-1"), trace_of(places, 1m), courier)
  expect found.routes.map(route => route.length()) == [200.0]
}

// Six good readings on each side of a wait at (300, 0). The nearest are `short` meters from it.
fn wait_indoors(waiting: [(Int, Int)], short: Int) -> List<Reading> {
  arriving = List.filled_by(6, i => (50 - short + 50 * i, 0))
  leaving = List.filled_by(6, i => (300 + short + 50 * i, 0))
  readings = trace_of(arriving + waiting + leaving, 10s)
  with_noise(readings, i => if 6 <= i < 6 + waiting.size { 30.0 } else { none })
}

test "poor readings from indoors don't take the route up the streets around them" {
  network = map_of([(300, 0), (0, 0), (600, 0), (300, 100), (300, -100)], "0-1 0-2 0-3 0-4")
  waiting = List.filled_by(60, i => [(340, 0), (300, 40), (260, 0), (300, -40)][i % 4])
  found = match_trace(network, wait_indoors(waiting, 0), courier)
  expect found.gaps.is_empty() and found.routes.map(route => route.links()) == [[0, 1]]
  expect found.routes[0].length().is_near(500.0, 5.0)
}

test "the last good reading on the way to an indoor wait doesn't hide that it's a stop" {
  // There's a block of 40 m to go round.
  places = [(-100, 0), (280, 0), (320, 0), (700, 0), (320, 40), (280, 40)]
  waiting = List.filled_by(60, i => [(330, -10), (330, 50), (270, 50), (270, -10)][i % 4])
  short = each(0, 30, 50, 70)
  found =
    match_trace(map_of(places, "0-1 1-2 2-3 2-4 4-5 5-1"), wait_indoors(waiting, short), courier)
  expect found.gaps.is_empty() and found.routes[0].length().is_near(F64(500 + 2 * short), 5.0)
}

test "a few good readings say where a stop is, against many poor ones" {
  network = map_of([(0, 0), (200, 0), (0, 30), (200, 30)], "0-1 2-3")
  places = List.filled_by(63, i => (100, if i % 30 == 0 { 0 } else { 30 }))
  readings = with_noise(trace_of(places, 10s), i => if i % 30 == 0 { none } else { 30.0 })
  found = match_trace(network, readings, courier)
  expect found.gaps.is_empty() and found.routes.map(route => route.links()) == [[0]]
}

test "a long wait doesn't become a ride, whatever share of its readings are poor" (seed: u32) {
  var rng = random.new(seed)
  network = knotted_road(edit rng)
  share = [0.05, 0.3, 0.5, 0.9][rng.below(4)]
  readings = with_noise(ride_with_a_wait(at(100, 0), 600), i => {
    if 20 <= i < 620 and rng.chance(share) { 40.0 } else { none }
  })

  found =
    match_trace(network, shaken(readings, seed, courier), Options { ..courier, max_outliers: 5 })
  expect found.routes.size == 1 and found.routes[0].length() < 600.0
}

test "poor readings don't push a parked vehicle away from its good ones" {
  var rng = random.new(each(1, 2, 3))
  readings = with_noise(ride_with_a_wait(at(100, 0), 1200), _ => 3.0 + 45.0 * rng.float().powi(2))
  network = map_of([(0, 0), (200, 0)], each("0-1", "0>1"))
  found = match_trace(network, shaken(readings, 1), courier)
  expect found.routes.size == 1 and found.gaps.is_empty()
  for snap in found.routes[0].snaps {
    if 200 < snap.reading < 1100 { expect snap.point.x.is_near(100.0, 3.0) }
  }
}
