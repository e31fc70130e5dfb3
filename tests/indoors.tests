// A courier who parks and goes indoors, where the readings are poor and say so.

import random { Rng }
import tracematch { Matching, Network, Point, Reading, match_trace }
import ../bench/town { Street, even_grid }
import ./helpers {
  Call, at, courier, distance_seen, going_indoors, lengths_of, links_of, long_road, making_calls,
  map_of, road, shaken, trace_of, with_noise,
}

// Blocks of 80 m. The streets that cross at (320, 320) may be one-way, to the east and the north.
fn downtown(has_one_way: Bool) -> Network {
  even_grid(9, 80, street => Street { is_one_way: has_one_way and street == 4 })
}

fn along_the_road(wait: F64) -> List<Call> {
  [Call { place: at(0, 0) }, Call { place: at(300, 0), wait }, Call { place: at(600, 0) }]
}

fn across_town(door: Int, wait: F64) -> List<Call> {
  [Call { place: at(0, 320) }, Call { place: at(door, 320), wait }, Call { place: at(640, 320) }]
}

fn is_one_route(found: Matching, shortest: F64, longest: F64) -> Bool {
  found.routes.size == 1
    and found.gaps.is_empty()
    and shortest <= found.routes[0].length() <= longest
}

// How many of 100 noisy rides get one route of such a length, and no gap.
fn right_of_100(network: Network, shortest: F64, longest: F64, ride: fn() -> List<Reading>) -> Int {
  List.filled_by(100, seed => seed).count(seed => {
    is_one_route(match_trace(network, shaken(ride(), seed, courier), courier), shortest, longest)
  })
}

test "poor readings on each side of a parked bike don't send it to and fro" {
  var readings = going_indoors(along_the_road(600.0), 5.0, 1s, () => 40.0)
  expect readings.size == 721 and readings.count(reading => reading.noise == 40.0) == 599
  for i in 70..=650 by 10 {
    readings[i].position.x = if i % 20 == 10 { 400.0 } else { 200.0 }
  }

  expect is_one_route(match_trace(road(), readings, courier), 595.0, 605.0)
}

test "a wait indoors adds no travel along a street" {
  set_time_limit(120s)
  (wait, interval, noise) = each((600.0, 1s, 40.0), (600.0, 5s, 40.0), (1800.0, 1s, 25.0))
  readings = going_indoors(along_the_road(wait), 5.0, interval, () => noise)
  expect right_of_100(road(), 550.0, 650.0, () => readings) >= 98
}

test "a wait indoors at a junction isn't a ride round the town" {
  set_time_limit(300s)
  noise = each(25.0, 40.0)
  readings = going_indoors(across_town(320, 600.0), 5.0, 1s, () => noise)
  expect readings.size == 729
  expect right_of_100(downtown(false), 590.0, 740.0, () => readings) >= 98
}

test "nor is a long one that has a few good readings" {
  set_time_limit(300s)
  var rng = random.new(100)
  right = right_of_100(downtown(false), 590.0, 740.0, () => {
    going_indoors(across_town(320, 1800.0), 5.0, 1s, () => if rng.chance(0.1) { 4.0 } else { 25.0 })
  })

  expect right >= 98
}

test "a wait indoors on a one-way street isn't taken for going the wrong way" {
  set_time_limit(300s)
  readings = going_indoors(across_town(360, 600.0), 5.0, 1s, () => 25.0)
  expect right_of_100(downtown(true), 590.0, 740.0, () => readings) >= 98
}

test "doubling back after a wait indoors is counted, and the wait isn't" {
  set_time_limit(120s)
  var calls = along_the_road(600.0)
  calls.insert(2, Call { place: at(100, 0) })
  readings = going_indoors(calls, 5.0, 1s, () => 25.0)
  expect readings.size == 801
  expect right_of_100(road(), 940.0, 1100.0, () => readings) >= 98
}

test "a shuttle that has only poor readings has its travel counted" {
  calls = List.filled_by(40, i => Call { place: at(100 + 160 * (i % 2), 0) })
  readings = with_noise(making_calls(calls, 5.0, 1s), _ => 25.0)
  expect readings.size == 1249
  expect is_one_route(match_trace(road(), readings, courier), 5500.0, 6300.0)
}

// Whether a noisy ride gets one route that's no longer than it should be. It waits for `count`
// readings at a junction or between two, and then carries on, turns back or ends there.
fn stays_put(edit rng: Rng, count: Int, interval: Duration) -> Bool {
  has_one_way = rng.chance(0.5)
  var calls = across_town([320, 330, 360][rng.below(3)], (interval * count).float_seconds())
  if rng.chance(0.2) {
    _ = calls.pop()
  } else if rng.chance(0.3) and not has_one_way {
    calls[2] = calls[0]
  }

  (poor, good_share) = ([12.0, 25.0, 40.0][rng.below(3)], [0.0, 0.0, 0.02, 0.3][rng.below(4)])
  readings =
    going_indoors(calls, 5.0, interval, () => if rng.chance(good_share) { 4.0 } else { poor })
  found = match_trace(downtown(has_one_way), shaken(readings, rng.below(1 << 32), courier), courier)

  // A route's ends, and a turn, are only placed as well as the readings there allow.
  seen = distance_seen(readings)
  is_one_route(found, seen - 100.0, seen + 30.0 + 2.0 * poor)
}

test "no long wait gains travel or a gap from its poor readings" {
  set_time_limit(120s)
  var rng = random.new(1), wrong = 0
  for _ in 0..100 {
    (count, interval) = (60 << rng.below(5), [1s, 2s, 5s][rng.below(3)])
    if not stays_put(edit rng, count, interval) { wrong += 1 }
  }

  expect wrong <= 1
}

// Along a street, it turns back `turns` times, after moves that are a little over `size`.
fn to_and_fro(edit rng: Rng, turns: Int, size: F64, wait_chance: F64) -> List<Call> {
  var calls: List<Call> = [Call { place: at(-500, 0) }], x = rng.float() * 50.0
  for turn in 0..turns {
    wait = if rng.chance(wait_chance) { [10.0, 100.0, 600.0][rng.below(3)] } else { 0.0 }
    calls.push(Call { place: Point { x, y: 0.0 }, wait })
    x += (size + rng.float() * 20.0) * [-1.0, 1.0][turn % 2]
  }

  calls + [Call { place: Point { x: x + 200.0, y: 0.0 } }]
}

test "doubling back from a wait indoors doesn't split the route" {
  set_time_limit(120s)
  for seed in 0..200 {
    var rng = random.new(seed)
    (poor, interval) = ([8.0, 12.0, 25.0][rng.below(3)], [1s, 2s, 5s][rng.below(3)])
    calls = to_and_fro(edit rng, 4, poor * (3.0 + rng.float() * 7.0), 1.0)
    readings =
      with_noise(making_calls(calls, 7.5, interval), _ => if rng.chance(0.1) { 4.0 } else { poor })
    expect match_trace(long_road(), shaken(readings, seed), courier).gaps.is_empty()
  }
}

// README.md gives the sizes.
test "a move back is counted beside a wait indoors, with good readings or poor ones" {
  set_time_limit(120s)
  for seed in 0..200 {
    var rng = random.new(seed)
    (poor, interval) = ([12.0, 25.0, 40.0][rng.below(3)], [1s, 2s, 5s][rng.below(3)])
    (noise, wait_chance) = ([5.0, poor][rng.below(2)], [0.0, 0.5, 1.0][rng.below(3)])
    size = noise * (if wait_chance > 0.0 { 8.0 } else { 6.0 }) + 5.0 * interval.float_seconds()
    turns = [2, 4][rng.below(2)]
    var readings =
      going_indoors(to_and_fro(edit rng, turns, size, wait_chance), 5.0, interval, () => poor)
    for edit reading in readings {
      if reading.noise is none and reading.position.x > -400.0 { reading.noise = noise }
    }

    found = match_trace(long_road(), readings, courier)
    expect found.routes.size == 1 and found.routes[0].steps.size == turns + 1
  }
}

test "a short wait indoors that's seldom read isn't a ride round the block" {
  readings = going_indoors(across_town(320, 42.0), 5.0, 10s, () => 40.0)
  expect readings.count(reading => reading.noise == 40.0) == 4
  expect right_of_100(downtown(false), 590.0, 740.0, () => readings) >= 98
}

test "a short wait seldom gains travel or a gap from its poor readings, though they're sparse" {
  set_time_limit(120s)
  var rng = random.new(1), wrong = 0
  for _ in 0..1000 {
    (count, interval) = (2 + rng.below(12), [5s, 10s, 15s][rng.below(3)])
    if not stays_put(edit rng, count, interval) { wrong += 1 }
  }

  expect wrong <= 20
}

test "a lap of a block is counted, unless its readings are poor enough to be a wait" {
  corners = [(0, 0), (320, 0), (400, 0), (640, 0), (320, 80), (400, 80)]
  network = map_of(corners, "0-1 1-2 2-3 1-4 4-5 5-2")
  lap = [(380, 0), (400, 60), (350, 80), (320, 30)]
  places =
    List.filled_by(7, i => (20 + 50 * i, 0)) + lap + List.filled_by(6, i => (350 + 50 * i, 0))
  (noise, length, links) =
    each<(F64?, F64, List<Int>)>((none, 900.0, [0, 1, 5, 4, 3, 1, 2]), (40.0, 580.0, [0, 1, 2]))
  readings = with_noise(trace_of(places, 10s), i => if 7 <= i <= 10 { noise } else { none })
  found = match_trace(network, readings, courier)
  expect links_of(found) == [links] and lengths_of(found) == [length]
  expect found.gaps.is_empty() and not found.fates.has(:outlier) and found.forks.is_empty()
}
