import tracematch { Network, match_trace }
import ./helpers { at, bike, links_of, map_of, points_along, ride, timed }

// Three parallel roads that don't meet.
fn terraces() -> Network {
  map_of([(0, 0), (200, 0), (0, 50), (200, 50), (0, 100), (200, 100)], "0-1 2-3 4-5")
}

test "a road that's only crossed isn't a route" {
  readings = ride([(0, 0), (100, 0), (100, 100), (200, 100)], each(0.7, 5.0))
  found = match_trace(terraces(), readings, bike)
  expect links_of(found) == [[0], [2]] and found.gaps.size == 1
}

test "a road where the vehicle stopped is a route" {
  arriving = points_along([at(0, 0), at(100, 0), at(100, 50)], 5.0)
  leaving = points_along([at(100, 50), at(100, 100), at(200, 100)], 5.0)
  readings = timed(arriving + List.filled(60, at(100, 50)) + leaving, 1s)
  expect links_of(match_trace(terraces(), readings, bike)) == [[0], [1], [2]]
}
