// A courier who parks and goes indoors, where the readings are poor and say so.

import random { Rng }
import tracematch { Link, Matching, Network, Reading, match_trace }
import ./helpers { Call, at, courier, making_calls, road, shaken, with_noise }

// Exact readings of a round. Those after it gets to a call and before it leaves have
// `noise_indoors`.
fn going_indoors(
  calls: [Call],
  speed: F64,
  interval: Duration,
  noise_indoors: fn() -> F64,
) -> List<Reading> {
  var readings = making_calls(calls, speed, interval), from = calls[0].place, left_at = 0.0
  for Call { place, wait } in calls {
    arrived_at = left_at + from.distance_to(place) / speed
    (from, left_at) = (place, arrived_at + wait)
    for i, edit reading in readings {
      if arrived_at < (interval * i).float_seconds() < left_at { reading.noise = noise_indoors() }
    }
  }

  readings
}

// Blocks of 80 m. The streets that cross at (320, 320) may be one-way, to the east and the north.
fn grid(has_one_way: Bool) -> Network {
  var links = List<Link>()
  for street in 0..9 {
    is_one_way = has_one_way and street == 4
    for block in 0..8 {
      links.push(Link { from: street * 9 + block, to: street * 9 + block + 1, is_one_way })
      links.push(Link { from: block * 9 + street, to: block * 9 + street + 9, is_one_way })
    }
  }

  Network.new(List.filled_by(81, i => at(i % 9 * 80, i / 9 * 80)), links)
}

fn along_the_road(wait: F64) -> List<Call> {
  [Call { place: at(0, 0) }, Call { place: at(300, 0), wait }, Call { place: at(600, 0) }]
}

fn across_town(door: Int, wait: F64) -> List<Call> {
  [Call { place: at(0, 320) }, Call { place: at(door, 320), wait }, Call { place: at(640, 320) }]
}

fn is_one_route(found: Matching, shortest: F64, longest: F64) -> Bool {
  found.routes.size == 1
    and found.gaps.is_empty()
    and shortest <= found.routes[0].length() <= longest
}

// How many of 100 noisy rides get one route of such a length, and no gap.
fn right_of_100(network: Network, shortest: F64, longest: F64, ride: fn() -> List<Reading>) -> Int {
  List.filled_by(100, seed => seed).count(seed => {
    is_one_route(match_trace(network, shaken(ride(), seed, courier), courier), shortest, longest)
  })
}

test "poor readings on each side of a parked bike don't send it to and fro" {
  var readings = going_indoors(along_the_road(600.0), 5.0, 1s, () => 40.0)
  expect readings.size == 721 and readings.count(reading => reading.noise == 40.0) == 599
  for i in 70..=650 by 10 {
    readings[i].position.x = if i % 20 == 10 { 400.0 } else { 200.0 }
  }

  expect is_one_route(match_trace(road(), readings, courier), 595.0, 605.0)
}

test "a wait indoors adds no travel along a street" {
  set_time_limit(120s)
  (wait, interval, noise) = each((600.0, 1s, 40.0), (600.0, 5s, 40.0), (1800.0, 1s, 25.0))
  readings = going_indoors(along_the_road(wait), 5.0, interval, () => noise)
  expect right_of_100(road(), 550.0, 650.0, () => readings) >= 98
}

test "a wait indoors at a junction isn't a ride round the town" {
  set_time_limit(300s)
  noise = each(25.0, 40.0)
  readings = going_indoors(across_town(320, 600.0), 5.0, 1s, () => noise)
  expect readings.size == 729
  expect right_of_100(grid(false), 590.0, 740.0, () => readings) >= 98
}

test "nor is a long one that has a few good readings" {
  set_time_limit(300s)
  var rng = random.new(100)
  right = right_of_100(grid(false), 590.0, 740.0, () => {
    going_indoors(across_town(320, 1800.0), 5.0, 1s, () => if rng.chance(0.1) { 4.0 } else { 25.0 })
  })

  expect right >= 98
}

test "a wait indoors on a one-way street isn't taken for going the wrong way" {
  set_time_limit(300s)
  readings = going_indoors(across_town(360, 600.0), 5.0, 1s, () => 25.0)
  expect right_of_100(grid(true), 590.0, 740.0, () => readings) >= 98
}

test "doubling back after a wait indoors is counted, and the wait isn't" {
  set_time_limit(120s)
  var calls = along_the_road(600.0)
  calls.insert(2, Call { place: at(100, 0) })
  readings = going_indoors(calls, 5.0, 1s, () => 25.0)
  expect readings.size == 801
  expect right_of_100(road(), 940.0, 1100.0, () => readings) >= 98
}

test "a shuttle that has only poor readings has its travel counted" {
  calls = List.filled_by(40, i => Call { place: at(100 + 160 * (i % 2), 0) })
  readings = with_noise(making_calls(calls, 5.0, 1s), _ => 25.0)
  expect readings.size == 1249
  expect is_one_route(match_trace(road(), readings, courier), 5500.0, 6300.0)
}
