import tracematch { Cause, Network, Options, match_trace }
import ./helpers {
  at, bike, causes, courier, links_of, map_of, picture, points_along, ride, shaken, timed, trace_of,
}

// Three parallel roads that don't meet.
fn terraces() -> Network {
  map_of([(0, 0), (200, 0), (0, 50), (200, 50), (0, 100), (200, 100)], "0-1 2-3 4-5")
}

test "a road that's only crossed isn't a route" {
  readings = ride([(0, 0), (100, 0), (100, 100), (200, 100)], each(0.7, 5.0))
  found = match_trace(terraces(), readings, bike)
  expect links_of(found) == [[0], [2]] and found.gaps.size == 1
}

test "a road where the vehicle stopped is a route" {
  arriving = points_along([at(0, 0), at(100, 0), at(100, 50)], 5.0)
  leaving = points_along([at(100, 50), at(100, 100), at(200, 100)], 5.0)
  readings = timed(arriving + List.filled(60, at(100, 50)) + leaving, 1s)
  expect links_of(match_trace(terraces(), readings, bike)) == [[0], [1], [2]]
}

test "a route between two gaps needs 8 times the noise in length, or a long enough stay" {
  // 8 times the noise is 16 m, and 20 times as long as that takes at the limit is 32 s.
  (length, stay, is_kept) = each((16, 10s, true), (15, 10s, false), (0, 33s, true), (0, 31s, false))
  on_road = List.filled_by(11, i => (50 + length * i / 10, 50))
  off_road = List.filled(6, (50, 75))
  found = match_trace(terraces(), trace_of(off_road + on_road + off_road, stay / 10), bike)
  expect found.routes.size == Int(is_kept)
}

test "a shortcut between two roads suggests a missing path" {
  readings = shaken(ride([(0, 0), (100, 0), (100, 50), (200, 50)], each(1.5, 5.0)), each(0..5))
  found = match_trace(terraces(), readings, bike)
  expect causes(found) == [:unmapped] and found.missing_paths.size == 1

  path = found.missing_paths[0]
  expect path.gap == 0 and path.leaves_link == 0 and path.rejoins_link == 1
  expect path.points.first()?.y == 0.0 and path.points.last()?.y == 50.0
  expect path.points.all(point => (point.x - 100.0).abs() < 10.0)
}

test "a wild reading is left out of a missing path" {
  var readings = ride([(0, 0), (100, 0), (100, 50), (200, 50)], 5.0)
  readings[25].position = at(900, 25)
  paths = match_trace(terraces(), readings, bike).missing_paths
  expect paths.size == 1 and paths[0].points.all(point => point.x == 100.0)
}

test "a missing path is cut by more wild readings in a row than can be outliers" {
  wild = each(2, 3)
  spans: List<(Int, Int)> = if wild == 2 { [(0, 30)] } else { [(0, 13), (17, 30)] }
  var readings = ride([(0, 25), (150, 25)], 5.0)
  for i in 14..14 + wild { readings[i].position.y = 900.0 }
  paths = match_trace(terraces(), readings, bike).missing_paths
  expect paths.map(path => (path.first_reading, path.last_reading)) == spans
}

test "a junction that the map lacks suggests a missing path" {
  network = map_of([(0, 0), (200, 0), (100, -100), (100, 100)], "0>1 2>3")
  found = match_trace(network, shaken(ride([(0, 0), (100, 0), (100, 100)], 5.0), each(0..5)), bike)
  expect causes(found) == [:unmapped]
  expect found.missing_paths.map(path => (path.leaves_link, path.rejoins_link))
    == [(some(0), some(1))]
}

test "a shortcut between sparse readings isn't taken for speeding around the block" {
  network = map_of([(0, 0), (120, 0), (120, 30), (0, 30)], "0-1 1-2 2-3")
  places = [(50, 0), (60, 0), (70, 0), (80, 0), (80, 30), (70, 30), (60, 30), (50, 30)]
  found = match_trace(network, trace_of(places, 4s), bike)
  expect causes(found) == [:unmapped] and found.missing_paths.size == 1
}

test "a trail that's all off the map suggests a path only if it goes somewhere" {
  moving = match_trace(terraces(), ride([(0, 25), (100, 25)], 5.0), bike)
  expect moving.missing_paths.map(path => (path.first_reading, path.last_reading)) == [(0, 20)]
  expect moving.missing_paths[0].leaves_link is none
    and moving.missing_paths[0].rejoins_link is none

  parked = match_trace(terraces(), shaken(timed(List.filled(100, at(50, 25)), 1s), 1), bike)
  expect causes(parked) == [:unmapped] and parked.missing_paths.is_empty()
}

test "riding the wrong way is a gap, and no fault of the map" {
  network = map_of([(0, 0), (100, 0), (200, 0), (300, 0)], "0-1 2>1 2-3")
  readings = shaken(ride([(0, 0), (300, 0)], each(0.7, 2.0, 5.0)), each(0..5))
  found = match_trace(network, readings, bike)
  expect causes(found) == [:wrong_way] and found.missing_paths.is_empty()
}

test "speeding is a gap, and no fault of the map" {
  network = map_of([(0, 0), (2000, 0)], "0-1")
  readings = shaken(ride([(0, 0), (2000, 0)], each(11.0, 15.0, 30.0, 100.0)), each(0..3))
  found = match_trace(network, readings, bike)
  expect found.gaps.size > 0 and found.gaps.all(gap => gap.cause is :too_fast)
  expect found.missing_paths.is_empty()
}

test "a jump to another road is no fault of the map" {
  places = [(0, 0), (5, 0), (10, 0), (15, 0), (150, 100), (155, 100), (160, 100), (165, 100)]
  found = match_trace(terraces(), trace_of(places, 1s), bike)
  expect causes(found) == [:too_fast] and found.missing_paths.is_empty()
}

test "a step to another road is a jump if it's past the limit by over 6 times the noise" {
  (width, cause, paths) = each((22, Cause.unmapped, 1), (23, Cause.too_fast, 0))
  network = map_of([(0, 0), (200, 0), (0, width), (200, width)], "0-1 2-3")
  places = List.filled_by(12, i => if i < 6 { (5 * i, 0) } else { (5 * i - 5, width) })
  found = match_trace(network, trace_of(places, 1s), bike)
  expect causes(found) == [cause] and found.missing_paths.size == paths
}

test "a trail that speeds off the map is too fast, though no one reading is a jump" {
  found = match_trace(terraces(), ride([(0, 25), (195, 25)], 15.0), bike)
  expect causes(found) == [:too_fast] and found.missing_paths.is_empty()
}

test "a vehicle that's parked off the map isn't too fast, though noise outruns its limit" {
  readings = trace_of(List.filled_by(20, i => (50 + 3 * (i % 2), 25)), 1s)
  found = match_trace(terraces(), readings, Options { ..bike, speed_limit: 1.0 })
  expect causes(found) == [:unmapped] and found.missing_paths.is_empty()
}

test "a sparse trail is sent round an unmapped street, unless no reading may be rejected" {
  corners = [(0, 0), (300, 0), (300, 80), (380, 80), (380, 0), (680, 0)]
  network = map_of(corners, "0-1 1-2 2-3 3-4 4-5")
  readings = trace_of(List.filled_by(9, i => (40 + 75 * i, 0)), 15s)
  found = match_trace(network, readings, courier)
  expect picture(found) == "000xx0000" and found.routes[0].length() == 760.0

  strict = match_trace(network, readings, Options { ..courier, max_outliers: 0 })
  expect picture(strict) == "0000.1111"
  expect causes(strict) == [:unmapped] and strict.missing_paths.size == 1
}
