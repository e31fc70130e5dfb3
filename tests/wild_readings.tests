// Bursts of wild readings, which are too many in a row to be outliers.

import tracematch { Network, Reading, match_trace }
import ./helpers { at, causes, courier, gap_ranges, map_of, points_along, ride, shaken, timed }

const round_the_park: List<(Int, Int)> = [
  (0, 0),
  (300, 0),
  (300, 500),
  (400, 500),
  (400, 0),
  (700, 0),
]

fn park() -> Network { map_of(round_the_park, "0-1 1-2 2-3 3-4 4-5") }

// It goes at 20 m/s on the three sides of the park, and at 5 m/s before and after.
fn speeding_round_the_park() -> List<Reading> {
  corners = round_the_park.map(((x, y)) => at(x, y))
  (before, after) = (points_along(corners[..2], 5.0), points_along(corners[4..], 5.0))
  timed(before + points_along(corners[1..5], 20.0)[1..] + after[1..], 1s)
}

fn with_burst(take readings: List<Reading>, first: Int, count: Int) -> List<Reading> {
  for edit reading in readings[first..first + count] { reading.position = at(0, 1000) }
  readings
}

test "wild readings don't turn speeding into a missing path" {
  found = match_trace(park(), with_burst(speeding_round_the_park(), 70, each(3..=10)), courier)
  expect found.fates.size == 176
  expect causes(found) == [:too_fast] and found.missing_paths.is_empty()
}

test "noise and wild readings seldom turn speeding into a missing path" {
  var wrong = 0
  for seed in 0..200 {
    readings = with_burst(shaken(speeding_round_the_park(), seed, courier), 70, 3)
    if not match_trace(park(), readings, courier).missing_paths.is_empty() { wrong += 1 }
  }

  expect wrong <= 2
}

test "an unmapped street is reported through a burst of wild readings" {
  readings = with_burst(ride(round_the_park, 5.0), 70, 3)
  found = match_trace(map_of(round_the_park, "0-1 4-5"), readings, courier)
  expect readings.size == 341 and gap_ranges(found) == [(63, 278)] and causes(found) == [:unmapped]
  expect found.missing_paths.map(path => (path.first_reading, path.last_reading))
    == [(62, 69), (73, 278)]
}
