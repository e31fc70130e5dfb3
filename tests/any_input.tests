// What has to hold of any trail on any map.

import random
import tracematch { Fate, Matching, Options, Point, Reading, Route, match_trace }
import ../bench/town { all_two_way }
import ./helpers { with_noise }
import ./plain_rules {
  distance, expect_accounted_for, expect_drivable, expect_forks_apart, expect_real_forks,
}
import ./plain_stops { expect_snapped_clear_of_stops }
import ./tangles { any_input, erratic_trail, lawful_walk, tangle }

test "any trail on any map keeps the rules" (seed: u32) {
  var rng = random.new(seed)
  (network, readings, options, scale) = any_input(edit rng, each(false, true))
  found = match_trace(network, readings, options)
  expect_accounted_for(found, readings.size, options)
  expect_real_forks(found, network, options)
  expect_forks_apart(found)
  expect found.missing_paths.flat_map(path => [path.first_reading, path.last_reading]).is_sorted()
  for route in found.routes {
    expect_drivable(route, network, readings, options, 1e-9 * scale)
  }
}

test "one noise on every reading gives the answer that the option would" (seed: u32) {
  var rng = random.new(seed)
  (network, readings, options, scale) = any_input(edit rng, false)
  other = Options { ..options, noise: [1.0, 7.0, 300.0][rng.below(3)] * scale }
  expect match_trace(network, with_noise(readings, _ => options.noise), other)
    == match_trace(network, readings, options)
}

test "ignored readings change nothing but the numbering, on any map" (seed: u32) {
  var rng = random.new(seed)
  (network, readings, plain, scale) = any_input(edit rng, true)
  options = Options { ..plain, max_stub: each(0.0, 15.0) * scale }
  if readings.is_empty() { return }

  var full = List<Reading>(), numbers = List<Int>()
  for next in 0..=readings.size {
    while rng.chance(0.4) {
      position = Point { x: rng.normal() * 50.0 * scale, y: rng.normal() * 50.0 * scale }
      time = readings[min(next, readings.size - 1)].time
      full.push(Reading { time, position, noise: [50.1, 1000.0][rng.below(2)] * scale })
    }

    if next < readings.size {
      numbers.push(full.size)
      full.push(readings[next])
    }
  }

  var expected = match_trace(network, readings, options)
  for edit route in expected.routes {
    for edit snap in route.snaps { snap.reading = numbers[snap.reading] }
  }

  for edit fork in expected.forks {
    (fork.first_reading, fork.last_reading) =
      (numbers[fork.first_reading], numbers[fork.last_reading])
  }

  for edit path in expected.missing_paths {
    (path.first_reading, path.last_reading) =
      (numbers[path.first_reading], numbers[path.last_reading])
  }

  var fates = List.filled(full.size, Fate.outlier)
  for g in 0..expected.gaps.size {
    edit gap = expected.gaps[g]
    gap.first = if gap.route_before is some(r) { last_reading(expected.routes[r]) + 1 } else { 0 }
    gap.end = if gap.route_after is some(r) {
      expected.routes[r].snaps[0].reading
    } else {
      full.size
    }

    for at in gap.first..gap.end { fates[at] = :in_gap(g) }
  }

  for at, fate in expected.fates { fates[numbers[at]] = fate }
  expect match_trace(network, full, options) == Matching { ..expected, fates }
}

fn last_reading(route: Route) -> Int { route.snaps[route.snaps.size - 1].reading }

test "a trail that keeps to the limit is never too fast, on any map" (seed: u32) {
  var rng = random.new(seed)
  scale = [0.001, 1.0, 1.0, 1.0, 1e6][rng.below(5)]
  network = tangle(edit rng, scale)
  options = Options {
    speed_limit: 12.0 * scale,
    noise: [1.0, 2.0, 9.0][rng.below(3)] * scale,
    max_outliers: rng.below(4),
    max_noise: 50.0 * scale,
  }

  // Each reading comes as soon as the limit allows.
  var readings = erratic_trail(edit rng, network, scale)
  for i in 1..readings.size {
    seconds = distance(readings[i - 1].position, readings[i].position) / options.speed_limit
    micros = (seconds * 1e6).ceil().to_int() else panic("the trail is finite")
    readings[i].time = readings[i - 1].time + 1us * micros
  }

  if each(false, true) {
    readings = with_noise(readings, _ => [1.0, 3.0, 12.0, 90.0][rng.below(4)] * scale)
  }

  expect match_trace(network, readings, options).gaps.all(gap => gap.cause is not :too_fast)
}

test "on a map with no one-way links, no gap is the wrong way" (seed: u32) {
  var rng = random.new(seed)
  network = all_two_way(tangle(edit rng, 1.0))
  options = Options { speed_limit: 12.0, noise: 2.0, max_outliers: rng.below(4) }
  found = match_trace(network, erratic_trail(edit rng, network, 1.0), options)
  expect found.gaps.all(gap => gap.cause is not :wrong_way)
}

test "exact readings of a lawful ride are all on one route, on any map" (seed: u32) {
  var rng = random.new(seed)
  network = tangle(edit rng, 1.0)
  readings = lawful_walk(edit rng, network)
  options = Options {
    speed_limit: [5.5, 12.0, 1000.0][rng.below(3)],
    noise: [0.1, 1.0, 5.0][rng.below(3)],
    max_detour: [1.0, 3.0, 1000.0][rng.below(3)],
    max_outliers: rng.below(4),
  }

  found = match_trace(network, readings, options)
  expect found.gaps.is_empty() and found.routes.size <= 1
  expect_snapped_clear_of_stops(found, readings, options)
}
