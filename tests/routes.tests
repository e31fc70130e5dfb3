import tracematch { Options, Step, match_trace }
import ./helpers { at, bike, links_of, map_of, picture, points_along, ride, road, timed, trace_of }

test "the search radius is 4 times the option's noise" {
  (noise, radius) = each((5.0, 20.0), (0.25, 1.0))
  expect Options { ..bike, noise }.search_radius() == radius
}

test "a noisy trail is snapped around a corner" {
  network = map_of([(0, 0), (20, 0), (20, 40), (60, 0)], "0-1 2-1 1-3")
  readings = trace_of([(2, 1), (9, -2), (15, 1), (21, 4), (19, 11), (22, 18)], 1s)
  found = match_trace(network, readings, bike)
  expect picture(found) == "000000" and found.gaps.is_empty()
  expect found.routes[0].steps == [
    Step { link: 0, from_mm: 2000, to_mm: 20_000 },
    Step { link: 1, from_mm: 40_000, to_mm: 22_000 },
  ]

  expect found.snap(1)?.point == at(9, 0) and found.snap(3)?.point == at(20, 4)
}

test "a nearer road isn't chosen if the vehicle couldn't have got to it" {
  network = map_of([(0, 0), (100, 0), (0, 5), (100, 5)], "0-1 2-3")
  readings = trace_of([(10, 0), (15, 1), (20, 4), (25, 4), (30, 0), (35, -1)], 1s)
  expect links_of(match_trace(network, readings, bike)) == [[0]]
}

test "of two carriageways, the one that goes the vehicle's way is chosen" {
  network = map_of([(0, 0), (100, 0), (0, 5), (100, 5)], "0>1 3>2")
  expect links_of(match_trace(network, ride([(10, 4), (90, 4)], 5.0), bike)) == [[0]]
  expect links_of(match_trace(network, ride([(90, 1), (10, 1)], 5.0), bike)) == [[1]]
}

test "links that no reading was near are filled in, going around a one-way link" {
  places = [(-100, 0), (0, 0), (50, 0), (150, 0), (25, 20)]
  readings = trace_of([(-50, 0), (100, 0)], 30s)
  direct = map_of(places, "0-1 1>2 2-3 1-4 4-2")
  opposed = map_of(places, "0-1 2>1 2-3 1-4 4-2")
  expect links_of(match_trace(direct, readings, bike)) == [[0, 1, 2]]
  expect links_of(match_trace(opposed, readings, bike)) == [[0, 3, 4, 2]]
}

test "a delivery up a dead end goes in and comes back" {
  network = map_of([(0, 0), (100, 0), (200, 0), (100, 50)], "0-1 1-2 1-3")
  readings = trace_of([(10, 0), (60, 0), (100, 40), (140, 0), (190, 0)], 15s)
  expect links_of(match_trace(network, readings, bike)) == [[0, 2, 2, 1]]
}

test "links that cross without a node aren't joined" {
  network = map_of([(0, 0), (100, 0), (50, -50), (50, 50)], "0-1 2-3")
  found = match_trace(network, ride([(0, 0), (50, 0), (50, 50)], 5.0), bike)
  expect links_of(found) == [[0], [1]]
  expect found.gaps.map(gap => (gap.route_before, gap.route_after)) == [(some(0), some(1))]
}

test "a connection is made only if there was time for it" {
  network = map_of([(0, 0), (100, 0), (100, 30), (0, 30)], "0-1 1-2 2-3")
  places = [(50, 0), (60, 0), (70, 0), (80, 0), (80, 30), (70, 30), (60, 30), (50, 30)]
  expect picture(match_trace(network, trace_of(places, 7s), bike)) == "00000000"
  expect picture(match_trace(network, trace_of(places, 1s), bike)) == "00001111"
}

test "a long detour isn't plausible, even with time to spare" {
  network = map_of([(0, 0), (300, 0), (300, 30), (0, 30)], "0-1 1-2 2-3")
  places = [(50, 0), (60, 0), (70, 0), (80, 0), (80, 30), (70, 30), (60, 30), (50, 30)]
  readings = trace_of(places, 10m)
  expect picture(match_trace(network, readings, bike)) == "00001111"
  expect picture(match_trace(network, readings, Options { ..bike, max_detour: 50.0 })) == "00000000"
}

test "a detour is implausible beyond 3 times the straight distance, plus 24 times the noise" {
  // The middle two readings are 1000 m apart, so the way round may be 3048 m.
  (top, routes) = each((1083, 1), (1085, 2))
  network = map_of([(0, 0), (0, top), (1000, top), (1000, 0)], "0-1 1-2 2-3")
  places = [(0, 0), (0, 20), (0, 40), (0, 60), (1000, 60), (1000, 40), (1000, 20), (1000, 0)]
  options = Options { ..bike, max_outliers: 0 }
  expect match_trace(network, trace_of(places, 1h), options).routes.size == routes
}

test "a long wait at each end doesn't make a detour plausible" {
  // Readings in one place weigh little, and so does the way between them. These are 12 m apart, so
  // that way may be 84 m.
  (end, routes) = each((86, 1), (96, 2))
  network = map_of([(0, 0), (end, 0), (end, 12), (0, 12)], "0>1 1>2 2>3")
  places = List.filled(30, (50, 0)) + List.filled(30, (50, 12))
  expect match_trace(network, trace_of(places, 1m), bike).routes.size == routes
}

test "wild readings are rejected, at the ends of a trace too" {
  places = [(5, 70), (10, 0), (15, 0), (600, 0), (25, 0), (30, 90), (35, -90), (40, 0), (9, 9)]
  found = match_trace(road(1000), trace_of(places, 1s), bike)
  expect picture(found) == "x00x0xx0x" and found.gaps.is_empty() and found.snap(0) is none
}

test "too many wild readings in a row make a gap" {
  var readings = ride([(0, 0), (55, 0)], 5.0)
  for i in 4..8 { readings[i].position.y = 500.0 }
  expect picture(match_trace(road(1000), readings, bike)) == "0000....1111"
  expect picture(match_trace(road(1000), readings, Options { ..bike, max_outliers: 4 }))
    == "0000xxxx0000"
}

test "a trail may begin and end off the map" {
  readings = ride([(0, 30), (0, 0), (50, 0), (50, 30)], 10.0)
  found = match_trace(road(1000), readings, bike)
  expect picture(found) == "...000000..."
  expect found.gaps.map(gap => (gap.first, gap.end)) == [(0, 3), (9, 12)]
}

test "there may be no readings, one reading or no map" {
  one = trace_of([(5, 1)], 1s)
  expect match_trace(road(1000), [], bike).gaps.is_empty()
  expect match_trace(road(1000), one, bike).routes[0].points(road(1000)) == [at(5, 0), at(5, 0)]
  expect picture(match_trace(map_of([], ""), one, bike)) == "."
}

test "readings that share a time share a place" {
  found = match_trace(road(1000), trace_of([(50, 0), (51, 1), (49, -1)], 0s), bike)
  expect picture(found) == "000" and found.routes[0].length() == 0.0
}

test "readings that are out of order are refused" {
  expect match_trace(road(1000), trace_of([(5, 0), (9, 0)], -1s), bike) fails :reading_out_of_order(
    1
  )
}

test "a long wait at a junction doesn't pull the route up a side street" {
  network = map_of([(0, 0), (50, 0), (100, 0), (50, 50)], "0>1 1>2 1>3")
  waiting = List.filled(600, at(50, 3))
  points =
    points_along([at(0, 0), at(50, 0)], 5.0) + waiting + points_along([at(50, 0), at(100, 0)], 5.0)
  expect links_of(match_trace(network, timed(points, 1s), bike)) == [[0, 1]]
}

test "a cart that's read only at each end of its run has every trip matched" {
  places = List.filled_by(20, i => (100 * (i % 2), 0))
  found = match_trace(road(1000), trace_of(places, 30s), bike)
  expect found.routes.map(route => route.length()) == [1900.0]
}
