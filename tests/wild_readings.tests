// Bursts of wild readings, which are too many in a row to be outliers.

import random { Rng }
import tracematch { Network, Options, Point, Reading, match_trace }
import ../bench/town { Habits, town, wander }
import ./helpers { at, causes, courier, gap_ranges, map_of, points_along, ride, shaken, timed }

const round_the_park: List<(Int, Int)> = [
  (0, 0),
  (300, 0),
  (300, 500),
  (400, 500),
  (400, 0),
  (700, 0),
]

fn park() -> Network { map_of(round_the_park, "0-1 1-2 2-3 3-4 4-5") }

// It goes at 20 m/s on the three sides of the park, and at 5 m/s before and after.
fn speeding_round_the_park() -> List<Reading> {
  corners = round_the_park.map(((x, y)) => at(x, y))
  (before, after) = (points_along(corners[..2], 5.0), points_along(corners[4..], 5.0))
  timed(before + points_along(corners[1..5], 20.0)[1..] + after[1..], 1s)
}

fn with_burst(take readings: List<Reading>, first: Int, count: Int) -> List<Reading> {
  for edit reading in readings[first..first + count] { reading.position = at(0, 1000) }
  readings
}

test "wild readings don't turn speeding into a missing path" {
  found = match_trace(park(), with_burst(speeding_round_the_park(), 70, each(3..=10)), courier)
  expect found.fates.size == 176
  expect causes(found) == [:too_fast] and found.missing_paths.is_empty()
}

test "noise and wild readings seldom turn speeding into a missing path" {
  var wrong = 0
  for seed in 0..200 {
    readings = with_burst(shaken(speeding_round_the_park(), seed, courier), 70, 3)
    if not match_trace(park(), readings, courier).missing_paths.is_empty() { wrong += 1 }
  }

  expect wrong <= 2
}

test "an unmapped street is reported through a burst of wild readings" {
  readings = with_burst(ride(round_the_park, 5.0), 70, 3)
  found = match_trace(map_of(round_the_park, "0-1 4-5"), readings, courier)
  expect readings.size == 341 and gap_ranges(found) == [(63, 278)] and causes(found) == [:unmapped]
  expect found.missing_paths.map(path => (path.first_reading, path.last_reading))
    == [(62, 69), (73, 278)]
}

test "a burst doesn't turn speeding into a missing path, whichever corners it hides" {
  (first, count) = (55 + 3 * each(0..22), each(3, 8, 25, 50))
  found = match_trace(park(), with_burst(speeding_round_the_park(), first, count), courier)
  expect causes(found).all(cause => cause is :too_fast) and found.missing_paths.is_empty()
}

// Moves up to three runs of readings far out of town. A run may stick in one place, be scattered,
// or keep the shape of the ride.
fn with_any_bursts(take readings: List<Reading>, edit rng: Rng) -> List<Reading> {
  truth = readings.map(reading => reading.position)
  for _ in 0..1 + rng.below(3) {
    count = 1 + rng.below([4, 25][rng.below(2)])
    first = 3 + rng.below(readings.size - count - 6)
    (shape, scatter) = [(0.0, 0.0), (0.0, 300.0), (1.0, 0.0)][rng.below(3)]
    far = Point { x: 20_000.0 + 20_000.0 * rng.float(), y: 20_000.0 * rng.normal() }
    for i in first..first + count {
      readings[i].position = Point {
        x: far.x + truth[i].x * shape + rng.normal() * scatter,
        y: far.y + truth[i].y * shape + rng.normal() * scatter,
      }
    }
  }

  readings
}

test "no bursts turn speeding along a town's streets into a missing path" (seed: u32) {
  var rng = random.new(seed)
  network = town(edit rng, 8)
  speed = [10.5, 13.0, 20.0, 30.0, 60.0][rng.below(5)]
  habits = Habits { speed, interval: 500ms * (1 + rng.below(4)), noise: 0.0 }
  readings = with_any_bursts(wander(edit rng, network, habits, 100).readings, edit rng)
  found = match_trace(network, readings, Options { ..courier, max_outliers: rng.below(4) })
  expect found.missing_paths.is_empty() and not causes(found).has(:unmapped)
}

test "no burst hides an unmapped street, even from a rider who sped before it" (seed: u32) {
  var rng = random.new(seed)
  corners = round_the_park.map(((x, y)) => at(x, y))
  speed = [5.0, 12.0, 20.0][rng.below(3)]
  mapped = points_along(corners[..3], speed)

  // The map lacks the way from the park's third corner to its fourth, which takes 100 readings.
  var readings = timed(mapped + points_along(corners[2..], 5.0)[1..], 1s)
  if rng.chance(0.5) { readings = shaken(readings, seed, courier) }
  (first, count) = (mapped.size + 30 + rng.below(50), 3 + rng.below(20))
  readings = with_burst(readings, first, count)
  found = match_trace(map_of(round_the_park, "0-1 1-2 2-3 4-5"), readings, courier)
  for at in [first - 1, first + count] {
    expect found.missing_paths.any(path => path.points.has(readings[at].position))
  }
}

test "a burst doesn't turn going the wrong way into a missing path" {
  var readings = ride(round_the_park, 5.0)
  if each(false, true) { readings = shaken(readings, 1, courier) }
  network = map_of(round_the_park, "0-1 2>1 2-3 3-4 4-5")
  found = match_trace(network, with_burst(readings, each(70, 100, 140), each(3, 10)), courier)
  expect causes(found) == [:wrong_way] and found.missing_paths.is_empty()
}

test "a wild reading or two don't hide a short passage that no speed would close" {
  network = map_of([(0, 0), (600, 0), (0, 36), (600, 36)], "0-1 2-3")
  readings = shaken(ride([(0, 0), (300, 0), (300, 36), (600, 36)], 5.0), each(0..10), courier)
  found = match_trace(network, with_burst(readings, each(62..66), each(1, 2)), courier)
  expect causes(found) == [:unmapped] and found.missing_paths.size == 1
}
