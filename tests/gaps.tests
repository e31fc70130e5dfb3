import tracematch { Network, match_trace }
import ./helpers { at, bike, causes, links_of, map_of, points_along, ride, shaken, timed, trace_of }

// Three parallel roads that don't meet.
fn terraces() -> Network {
  map_of([(0, 0), (200, 0), (0, 50), (200, 50), (0, 100), (200, 100)], "0-1 2-3 4-5")
}

test "a road that's only crossed isn't a route" {
  readings = ride([(0, 0), (100, 0), (100, 100), (200, 100)], each(0.7, 5.0))
  found = match_trace(terraces(), readings, bike)
  expect links_of(found) == [[0], [2]] and found.gaps.size == 1
}

test "a road where the vehicle stopped is a route" {
  arriving = points_along([at(0, 0), at(100, 0), at(100, 50)], 5.0)
  leaving = points_along([at(100, 50), at(100, 100), at(200, 100)], 5.0)
  readings = timed(arriving + List.filled(60, at(100, 50)) + leaving, 1s)
  expect links_of(match_trace(terraces(), readings, bike)) == [[0], [1], [2]]
}

test "a shortcut between two roads suggests a missing path" {
  readings = shaken(ride([(0, 0), (100, 0), (100, 50), (200, 50)], each(1.5, 5.0)), each(0..5))
  found = match_trace(terraces(), readings, bike)
  expect causes(found) == [:unmapped] and found.missing_paths.size == 1

  path = found.missing_paths[0]
  expect path.gap == 0 and path.leaves_link == 0 and path.rejoins_link == 1
  expect path.points.first()?.y == 0.0 and path.points.last()?.y == 50.0
  expect path.points.all(point => (point.x - 100.0).abs() < 10.0)
}

test "a wild reading is left out of a missing path" {
  var readings = ride([(0, 0), (100, 0), (100, 50), (200, 50)], 5.0)
  readings[25].position = at(900, 25)
  paths = match_trace(terraces(), readings, bike).missing_paths
  expect paths.size == 1 and paths[0].points.all(point => point.x == 100.0)
}

test "a junction that the map lacks suggests a missing path" {
  network = map_of([(0, 0), (200, 0), (100, -100), (100, 100)], "0>1 2>3")
  found = match_trace(network, shaken(ride([(0, 0), (100, 0), (100, 100)], 5.0), each(0..5)), bike)
  expect causes(found) == [:unmapped]
  expect found.missing_paths.map(path => (path.leaves_link, path.rejoins_link))
    == [(some(0), some(1))]
}

test "a shortcut between sparse readings isn't taken for speeding around the block" {
  network = map_of([(0, 0), (120, 0), (120, 30), (0, 30)], "0-1 1-2 2-3")
  places = [(50, 0), (60, 0), (70, 0), (80, 0), (80, 30), (70, 30), (60, 30), (50, 30)]
  found = match_trace(network, trace_of(places, 4s), bike)
  expect causes(found) == [:unmapped] and found.missing_paths.size == 1
}

test "a trail that's all off the map suggests a path only if it goes somewhere" {
  moving = match_trace(terraces(), ride([(0, 25), (100, 25)], 5.0), bike)
  expect moving.missing_paths.map(path => (path.first_reading, path.last_reading)) == [(0, 20)]
  expect moving.missing_paths[0].leaves_link is none
    and moving.missing_paths[0].rejoins_link is none

  parked = match_trace(terraces(), shaken(timed(List.filled(100, at(50, 25)), 1s), 1), bike)
  expect causes(parked) == [:unmapped] and parked.missing_paths.is_empty()
}

test "riding the wrong way is a gap, and no fault of the map" {
  network = map_of([(0, 0), (100, 0), (200, 0), (300, 0)], "0-1 2>1 2-3")
  readings = shaken(ride([(0, 0), (300, 0)], each(0.7, 2.0, 5.0)), each(0..5))
  found = match_trace(network, readings, bike)
  expect causes(found) == [:wrong_way] and found.missing_paths.is_empty()
}

test "speeding is a gap, and no fault of the map" {
  network = map_of([(0, 0), (2000, 0)], "0-1")
  readings = shaken(ride([(0, 0), (2000, 0)], each(11.0, 15.0, 30.0, 100.0)), each(0..3))
  found = match_trace(network, readings, bike)
  expect found.gaps.size > 0 and found.gaps.all(gap => gap.cause is :too_fast)
  expect found.missing_paths.is_empty()
}

test "a jump to another road is no fault of the map" {
  places = [(0, 0), (5, 0), (10, 0), (15, 0), (150, 100), (155, 100), (160, 100), (165, 100)]
  found = match_trace(terraces(), trace_of(places, 1s), bike)
  expect causes(found) == [:too_fast] and found.missing_paths.is_empty()
}
