// Rides whose answers aren't the true ones. README.md warns of each, and these hold it to its word.

import tracematch { Options, Point, match_trace }
import ./helpers {
  causes, courier, gap_ranges, joins, lengths_of, links_of, map_of, ride, road, timed,
}

test "after a silence, a lawful rider is the wrong way, unless max_detour is larger" {
  corners: List<(Int, Int)> = [(0, 0), (300, 0), (300, 100), (0, 100)]
  network = map_of(corners, "0>1 1-2 2-3 3-0")
  readings =
    ride(corners + corners[..2], 5.0).filter(reading => not 40 < reading.time.seconds() < 180)
  expect readings.size == 82

  found = match_trace(network, readings, courier)
  expect links_of(found) == [[0], [0]] and lengths_of(found) == [200.0, 200.0]
  expect gap_ranges(found) == [(41, 41)] and causes(found) == [:wrong_way]
  expect found.missing_paths.is_empty()

  lenient = match_trace(network, readings, Options { ..courier, max_detour: 10.0 })
  expect links_of(lenient) == [[0, 1, 2, 3, 0]] and lengths_of(lenient) == [1100.0]
  expect lenient.gaps.is_empty()
}

test "a silent ride round by a bridge is a missing path, unless max_detour is larger" {
  corners: List<(Int, Int)> = [(0, 0), (1200, 0), (1200, 100), (0, 100)]
  network = map_of(corners, "0-1 1-2 2-3")
  readings = ride(corners, 5.0).filter(reading => reading.position.x <= 300.0)
  expect readings.size == 122

  found = match_trace(network, readings, courier)
  expect links_of(found) == [[0], [2]] and lengths_of(found) == [300.0, 300.0]
  expect gap_ranges(found) == [(61, 61)] and causes(found) == [:unmapped]
  expect found.missing_paths.map(path => (path.first_reading, path.last_reading)) == [(60, 61)]
  expect joins(found) == [(some(0), some(2))]

  lenient = match_trace(network, readings, Options { ..courier, max_detour: 30.0 })
  expect lengths_of(lenient) == [2500.0] and lenient.gaps.is_empty()
}

test "times that are rounded to whole seconds break up a trace that's read more often" {
  cart = Options { speed_limit: 4.0, noise: 0.1 }
  var readings = timed(List.filled_by(751, i => Point { x: F64(2 * i) / 5.0, y: 0.0 }), 200ms)
  exact = match_trace(road(), readings, cart)
  expect lengths_of(exact) == [300.0] and exact.gaps.is_empty()

  for edit reading in readings { reading.time = Moment.from_seconds(reading.time.seconds()) }
  rounded = match_trace(road(), readings, cart)
  expect rounded.routes.size == 50 and rounded.gaps.size == 49
  expect causes(rounded).count(cause => cause is :too_fast) == 48
}
