// Telling a rider who speeds from one who takes a way that the map lacks.

import random
import tracematch { Cause, Matching, Network, Options, match_trace }
import ../bench/town { Habits, town, wander, without_link }
import ./helpers {
  at, causes, courier, gap_ranges, joins, map_of, points_along, ride, road, shaken, timed, trace_of,
  with_noise,
}

const round_the_ladder: List<(Int, Int)> = [(0, 0), (140, 0), (140, 40), (0, 40)]
const through_the_passage: List<(Int, Int)> = [(0, 0), (100, 0), (100, 40), (0, 40)]

fn ladder() -> Network { map_of(round_the_ladder, "0-1 1-2 2-3") }

test "a short passage is a missing path" {
  (speed, count, gap) = each((5.0, 49, (23, 26)), (8.0, 31, (15, 16)))
  found = match_trace(ladder(), ride(through_the_passage, speed), courier)
  expect found.fates.size == count and found.routes.size == 2 and gap_ranges(found) == [gap]
  expect causes(found) == [:unmapped] and joins(found) == [(some(0), some(2))]
}

test "a corner that's cut is a missing path" {
  network = map_of([(0, 0), (160, 0), (160, 146)], "0-1 1-2")
  found = match_trace(network, ride([(0, 0), (100, 0), (160, 45), (160, 146)], 6.0), courier)
  expect found.fates.size == 47 and gap_ranges(found) == [(21, 26)]
  expect causes(found) == [:unmapped] and joins(found) == [(some(0), some(1))]
}

test "noise seldom hides a short passage" {
  var reported = 0
  for seed in 0..100 {
    found = match_trace(ladder(), shaken(ride(through_the_passage, 5.0), seed, courier), courier)
    if not causes(found).has(:too_fast) and joins(found).has((some(0), some(2))) { reported += 1 }
  }

  expect reported >= 90
}

test "speeding by less than the noise at each reading is too fast" {
  found = match_trace(road(1200), ride([(0, 0), (1200, 0)], 12.0), courier)
  expect found.fates.size == 101 and causes(found) == List.filled(10, :too_fast)
  expect found.missing_paths.is_empty()
}

test "speeding round a block is too fast" {
  found = match_trace(ladder(), ride(round_the_ladder, 16.0), courier)
  expect found.fates.size == 21 and gap_ranges(found) == [(5, 16)]
  expect causes(found) == [:too_fast] and found.missing_paths.is_empty()
}

// Matches 600 m of riding in a town whose blocks are so small that the way round one is seldom far
// out of reach. If `is_mapped` is false, the map lacks one of its streets.
fn match_town_ride(seed: Int, habits: Habits, is_mapped: Bool) -> Matching {
  var rng = random.new(seed)
  network = town(edit rng, 8, block: 45.0)
  count = (600.0 / habits.speed / habits.interval.float_seconds()).to_int() else panic("it moves")
  trip = wander(edit rng, network, habits, count)
  mapped = if is_mapped { network } else { without_link(network, trip.middle_link()) }
  match_trace(mapped, trip.readings, courier)
}

test "a rider who keeps to the limit in a town is never too fast" (seed: u32) {
  var rng = random.new(seed)
  speed = [5.0, 7.0, 8.5, 9.0][rng.below(4)]
  habits = Habits { speed, interval: 500ms * (1 + rng.below(8)), noise: 0.0 }
  expect not causes(match_town_ride(seed, habits, false)).has(:too_fast)
}

test "noise seldom makes a rider in a town too fast" {
  habits = Habits { speed: each(5.0, 8.0), interval: each(1s, 3s), noise: courier.noise }
  var gaps = List<Cause>()
  for seed in 0..100 { gaps.append(causes(match_town_ride(seed, habits, false))) }
  expect gaps.size >= 80 and gaps.count(cause => cause is :too_fast) <= 2
}

test "speeding along a town's streets is never a missing path" (seed: u32) {
  var rng = random.new(seed)
  speed = [9.5, 10.0, 11.0, 13.0, 16.0, 25.0][rng.below(6)]
  habits = Habits { speed, interval: 500ms * (1 + rng.below(4)), noise: 0.0 }
  found = match_town_ride(seed, habits, true)
  expect found.missing_paths.is_empty() and not causes(found).has(:unmapped)
}

test "speeding far past the limit is never a missing path, wherever the ride ends" (seed: u32) {
  var rng = random.new(seed)
  times = [4, 5, 6, 10, 50][rng.below(5)]
  speed = courier.speed_limit * F64(times)
  interval = [250ms, 500ms, 1s][rng.below(3)] * 2 / times
  habits = Habits { speed, interval, noise: [0.0, courier.noise][rng.below(2)] }
  found = match_town_ride(seed, habits, true)
  expect found.missing_paths.is_empty() and not causes(found).has(:unmapped)
}

test "noise seldom makes speeding in a town a missing path" {
  habits = Habits { speed: each(10.5, 16.0), interval: each(1s, 2s, 3s), noise: courier.noise }
  var gaps = List<Cause>()
  for seed in 0..100 { gaps.append(causes(match_town_ride(seed, habits, true))) }
  expect gaps.size >= 80 and gaps.count(cause => cause is :unmapped) * 100 <= gaps.size
}

test "a jump across a block is too fast, though the way round is near" {
  width = each(30, 40, 60)
  network = map_of([(0, 0), (120, 0), (120, width), (0, width)], "0-1 1-2 2-3")
  places = List.filled_by(21, i => (5 * i, 0)) + List.filled_by(21, i => (100 - 5 * i, width))
  found = match_trace(network, trace_of(places, 1s), courier)
  expect causes(found) == [:too_fast] and found.missing_paths.is_empty()
}

test "speeding elsewhere on the ride doesn't hide a passage" {
  network = map_of([(-600, 0), (140, 0), (140, 40), (0, 40)], "0-1 1-2 2-3")
  sprint = points_along([at(-600, 0), at(-5, 0)], 14.0)
  passage = points_along(through_the_passage.map(((x, y)) => at(x, y)), 5.0)
  found = match_trace(network, timed(sprint + passage, 1s), courier)
  (speeding, last) = (found.gaps[..found.gaps.size - 1], found.gaps[found.gaps.size - 1])
  expect speeding.size > 0 and speeding.all(gap => gap.cause is :too_fast)
  expect last.cause is :unmapped and joins(found) == [(some(0), some(2))]
}

test "speeding a little all the way through a passage doesn't hide it" {
  network = map_of([(-600, 0), (140, 0), (140, 40), (-600, 40)], "0-1 1-2 2-3")
  corners = [at(-600, 0), at(100, 0), at(100, 40), at(-600, 40)]
  found = match_trace(network, timed(points_along(corners, 52.0), 4s), courier)
  expect causes(found) == [:unmapped] and joins(found) == [(some(0), some(2))]
}

test "a shortcut has to save more than 5 times the noise" {
  // The middle readings are 60 m apart, with time for 41 m. The way round is 84 m or 86 m. The
  // rest are nearly at the limit, so the route can't make up the time there.
  (depth, cause) = each((12, Cause.too_fast), (13, Cause.unmapped))
  corners = [(-200, 0), (0, 0), (0, depth), (60, depth), (60, 0), (260, 0)]
  places = [-120, -80, -40, 0, 60, 100, 140, 180].map(x => (x, 0))
  options = Options { speed_limit: 10.0, noise: 5.0, max_outliers: 0 }
  found = match_trace(map_of(corners, "0-1 1-2 2-3 3-4 4-5"), trace_of(places, 4100ms), options)
  expect gap_ranges(found) == [(4, 4)] and causes(found) == [cause]
}

test "a cart that's driven round a block at 5 times its limit is too fast" {
  corners: List<(Int, Int)> = [(0, 0), (200, 0), (200, 200), (0, 200), (0, 0)]
  network = map_of(corners[..4], "0-1 1-2 2-3 3-0")
  found = match_trace(network, ride(corners, 7.5), Options { speed_limit: 1.5, noise: 2.0 })
  expect causes(found) == [:too_fast] and found.missing_paths.is_empty()
}

test "poor readings among good ones seldom make a town's unmapped street too fast" {
  var gaps = List<Cause>()
  for seed in 0..40 {
    var rng = random.new(seed)
    network = town(edit rng, 8)
    trip = wander(edit rng, network, Habits { speed: 5.0, interval: 3s, noise: 0.0 }, 40)
    readings =
      shaken(with_noise(trip.readings, i => if i % 3 == 1 { 40.0 } else { none }), seed, courier)
    gaps.append(causes(match_trace(without_link(network, trip.middle_link()), readings, courier)))
  }

  expect gaps.size >= 35 and gaps.count(cause => cause is :unmapped) * 10 >= gaps.size * 9
}

test "poor readings among good ones seldom make speeding in a town a missing path" {
  habits = Habits { speed: each(12.0, 16.0), interval: each(1s, 3s), noise: 0.0 }
  var gaps = List<Cause>()
  for seed in 0..15 {
    var rng = random.new(seed)
    network = town(edit rng, 8)
    trip = wander(edit rng, network, habits, 60)
    readings =
      shaken(with_noise(trip.readings, i => if i % 3 == 1 { 40.0 } else { none }), seed, courier)
    gaps.append(causes(match_trace(network, readings, courier)))
  }

  expect gaps.size >= 15 and gaps.count(cause => cause is :unmapped) * 100 <= gaps.size
}
