// Telling a rider who goes the wrong way from one who takes a street that the map lacks.

import tracematch { Matching, Network, Reading, match_trace }
import ./helpers {
  at, causes, courier, gap_ranges, joins, map_of, points_along, ride, shaken, timed,
}

// Two roads, with a one-way street from the upper to the lower.
fn block(height: Int) -> Network {
  map_of([(0, 0), (300, 0), (0, height), (300, height), (600, height)], "0-1 2-3 3-4 3>1")
}

// A ride at 5 m/s, with a reading every 15 seconds.
fn sparse_ride(corners: [(Int, Int)]) -> List<Reading> {
  timed(points_along(corners.map(((x, y)) => at(x, y)), 75.0), 15s)
}

fn up_the_unmapped_street(height: Int) -> List<Reading> {
  sparse_ride([(0, 0), (225, 0), (225, height), (450, height)])
}

const up_the_one_way_street: List<(Int, Int)> = [(0, 0), (300, 0), (300, 225), (525, 225)]

fn expect_wrong_way(found: Matching, count: Int, gap: (Int, Int)) {
  expect found.fates.size == count and gap_ranges(found) == [gap]
  expect causes(found) == [:wrong_way] and found.missing_paths.is_empty()
}

test "an unmapped street near a one-way street is a missing path" {
  (height, count, end) = each((225, 10, 6), (150, 9, 5))
  found = match_trace(block(height), up_the_unmapped_street(height), courier)
  expect found.fates.size == count and found.routes.size == 2 and gap_ranges(found) == [(4, end)]
  expect causes(found) == [:unmapped] and joins(found) == [(some(0), some(1))]
  expect found.missing_paths.map(path => (path.first_reading, path.last_reading)) == [(3, end)]
}

test "noise seldom hides an unmapped street near a one-way street" {
  var reported = 0
  for seed in 0..100 {
    found = match_trace(block(225), shaken(up_the_unmapped_street(225), seed, courier), courier)
    if not causes(found).has(:wrong_way) and joins(found).has((some(0), some(1))) { reported += 1 }
  }

  expect reported >= 95
}

test "sparse readings up a one-way street are the wrong way" {
  expect_wrong_way(match_trace(block(225), sparse_ride(up_the_one_way_street), courier), 11, (5, 7))
}

test "a wild reading doesn't excuse riding the wrong way" {
  var readings = ride(up_the_one_way_street, 5.0)
  readings[80].position = at(220, 100)
  expect_wrong_way(match_trace(block(225), readings, courier), 151, (63, 103))
}

test "a one-way link that's passed between two readings is the wrong way" {
  network = map_of([(0, 0), (320, 0), (360, 0), (700, 0)], "0-1 2>1 2-3")
  expect_wrong_way(match_trace(network, sparse_ride([(0, 0), (675, 0)]), courier), 10, (5, 5))
}
