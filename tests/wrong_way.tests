// Telling a rider who goes the wrong way from one who takes a street that the map lacks.

import random
import tracematch { Cause, Gap, Link, Matching, Network, Options, Point, Reading, match_trace }
import ../bench/town { Habits, all_two_way, town, wander, without_link }
import ./helpers {
  at, causes, courier, gap_ranges, joins, map_of, points_along, ride, shaken, timed, trace_of,
}

// Two roads, with a one-way street from the upper to the lower.
fn block(height: Int) -> Network {
  map_of([(0, 0), (300, 0), (0, height), (300, height), (600, height)], "0-1 2-3 3-4 3>1")
}

fn road_with_a_short_one_way() -> Network {
  map_of([(0, 0), (320, 0), (360, 0), (700, 0)], "0-1 2>1 2-3")
}

// A ride at 5 m/s, with a reading every 15 seconds.
fn sparse_ride(corners: [(Int, Int)]) -> List<Reading> {
  timed(points_along(corners.map(((x, y)) => at(x, y)), 75.0), 15s)
}

fn up_the_unmapped_street(height: Int) -> List<Reading> {
  sparse_ride([(0, 0), (225, 0), (225, height), (450, height)])
}

const up_the_one_way_street: List<(Int, Int)> = [(0, 0), (300, 0), (300, 225), (525, 225)]

fn expect_wrong_way(found: Matching, count: Int, gap: (Int, Int)) {
  expect found.fates.size == count and gap_ranges(found) == [gap]
  expect causes(found) == [:wrong_way] and found.missing_paths.is_empty()
}

test "an unmapped street near a one-way street is a missing path" {
  (height, count, end) = each((225, 10, 6), (150, 9, 5))
  found = match_trace(block(height), up_the_unmapped_street(height), courier)
  expect found.fates.size == count and found.routes.size == 2 and gap_ranges(found) == [(4, end)]
  expect causes(found) == [:unmapped] and joins(found) == [(some(0), some(1))]
  expect found.missing_paths.map(path => (path.first_reading, path.last_reading)) == [(3, end)]
}

test "noise seldom hides an unmapped street near a one-way street" {
  var reported = 0
  for seed in 0..100 {
    found = match_trace(block(225), shaken(up_the_unmapped_street(225), seed, courier), courier)
    if not causes(found).has(:wrong_way) and joins(found).has((some(0), some(1))) { reported += 1 }
  }

  expect reported >= 95
}

test "sparse readings up a one-way street are the wrong way" {
  expect_wrong_way(match_trace(block(225), sparse_ride(up_the_one_way_street), courier), 11, (5, 7))
}

test "a wild reading doesn't excuse riding the wrong way" {
  var readings = ride(up_the_one_way_street, 5.0)
  readings[80].position = at(220, 100)
  expect_wrong_way(match_trace(block(225), readings, courier), 151, (63, 103))
}

test "a one-way link that's passed between two readings is the wrong way" {
  found = match_trace(road_with_a_short_one_way(), sparse_ride([(0, 0), (675, 0)]), courier)
  expect_wrong_way(found, 10, (5, 5))
}

test "more speed is tried on a whole gap before its stretches are taken for the wrong way" {
  // The trail jumps 300 m on the one-way link, and goes against it at 5 m/s on each side of that.
  network = map_of([(0, 0), (300, 0), (1300, 0), (1600, 0)], "0-1 2>1 2-3")
  places = List.filled_by(28, i => (50 * i + (if i < 14 { 0 } else { 250 }), 0))
  found = match_trace(network, trace_of(places, 10s), courier)
  expect causes(found) == [:too_fast] and found.missing_paths.is_empty()
}

fn distance_to_link(point: Point, link: Link, network: Network) -> F64 {
  (from, to) = (network.nodes[link.from], network.nodes[link.to])
  (dx, dy) = (to.x - from.x, to.y - from.y)
  part = (((point.x - from.x) * dx + (point.y - from.y) * dy) / (dx * dx + dy * dy)).clamp(0.0, 1.0)
  (from.x + dx * part - point.x).hypot(from.y + dy * part - point.y)
}

fn is_all_off_the_map(gap: Gap, network: Network, readings: [Reading]) -> Bool {
  gap.first < gap.end and readings[gap.first..gap.end].all(reading => {
    network.links.all(
      link => distance_to_link(reading.position, link, network) > 4.0 * courier.noise
    )
  })
}

test "a lawful rider who's seen only off a town's map has found a missing path" {
  habits = Habits { speed: each(5.0, 8.0), interval: each(8s, 15s), noise: each(0.0, 5.0) }
  var seen = 0
  for seed in 0..100 {
    var rng = random.new(seed)
    whole = town(edit rng, 8, block: 90.0)
    trip = wander(edit rng, whole, habits, 30)
    network = without_link(whole, trip.middle_link())

    found = match_trace(network, trip.readings, courier)
    for g, gap in found.gaps {
      if not is_all_off_the_map(gap, network, trip.readings) { continue }
      expect gap.cause is :unmapped and found.missing_paths.any(path => path.gap == g)
      seen += 1
    }
  }

  expect seen >= 10
}

// A town, and a ride along its streets that takes no notice of which are one-way.
fn heedless_ride(seed: Int, habits: Habits) -> (Network, List<Reading>) {
  var rng = random.new(seed)
  network = town(edit rng, 8, block: 90.0)
  (network, wander(edit rng, all_two_way(network), habits, 60).readings)
}

test "a ride that's split for ignoring a town's one-way streets is the wrong way" (seed: u32) {
  var rng = random.new(seed)
  habits = Habits {
    speed: [3.0, 5.0, 8.0][rng.below(3)],
    interval: 1s * (1 + rng.below(15)),
    noise: 0.0,
  }

  (network, readings) = heedless_ride(seed, habits)
  found = match_trace(network, readings, courier)
  expect found.gaps.all(gap => gap.cause is :wrong_way) and found.missing_paths.is_empty()
}

test "wild readings don't excuse the wrong way, while one of the gap's is on the map" {
  // Readings 7 to 10 are on the one-way street.
  var readings = timed(points_along(up_the_one_way_street.map(((x, y)) => at(x, y)), 50.0), 10s)
  for wild in each([7], [8], [7, 8], [8, 9], [7, 9], [9, 10]) {
    readings[wild].position = at(each(220, 5000), 100)
  }

  found = match_trace(block(225), readings, courier)
  expect causes(found) == [:wrong_way] and found.missing_paths.is_empty()
}

test "a reading is off the map only if it's more than 4 times the noise from every link" {
  // Only reading 4 is in the gap. The spur is near it, and joins nothing.
  (spur, cause) = each((205.0, Cause.wrong_way), (204.99, Cause.unmapped))
  ends = [Point { x: each(100.0, spur), y: 75.0 }, Point { x: spur, y: 75.0 }]
  network = Network.new(block(150).nodes + ends, block(150).links + [Link { from: 5, to: 6 }])
  found = match_trace(network, up_the_unmapped_street(150), courier)
  expect gap_ranges(found) == [(4, 5)] and causes(found) == [cause]
}

test "it's a reading's own noise that says whether it's off the map" {
  // Only reading 4 is in the gap. It's 24 m from a spur that joins nothing.
  (poorer, cause) = each((4, Cause.wrong_way), (3, Cause.unmapped))
  network = Network.new(
    block(150).nodes + [at(100, 75), at(201, 75)],
    block(150).links + [Link { from: 5, to: 6 }],
  )
  var readings = up_the_unmapped_street(150)
  readings[poorer].noise = 6.1
  found = match_trace(network, readings, courier)
  expect gap_ranges(found) == [(4, 5)] and causes(found) == [cause]
}

test "a gap whose only reading is wild isn't the wrong way, though the ride was" {
  (wild, cause, paths) = each((at(300, 60), Cause.unmapped, 1), (at(300, 900), Cause.too_fast, 0))
  var readings = sparse_ride([(0, 0), (675, 0)])
  readings[4].position = wild
  found = match_trace(road_with_a_short_one_way(), readings, courier)
  expect gap_ranges(found) == [(4, 5)] and causes(found) == [cause]
  expect found.missing_paths.size == paths
}

// The causes of the gaps in 200 seconds of noisy riding that obeys a town's one-way streets.
fn causes_in_town(seed: Int, speed: F64, interval: Duration) -> List<Cause> {
  var rng = random.new(seed)
  network = town(edit rng, 8)
  habits = Habits { speed, interval, noise: courier.noise }
  trip = wander(edit rng, network, habits, 200_000 / interval.ms())
  causes(match_trace(network, trip.readings, courier))
}

test "a rider who's a little over the limit isn't the wrong way" {
  (seed, speed) = each((12, 9.3), (215, 11.0))
  found = causes_in_town(seed, speed, 1s)
  expect found.size > 0 and found.all(cause => cause is :too_fast)
}

test "steady speeding that obeys one-way streets is hardly ever the wrong way" {
  var gaps = List<Cause>()
  for seed in 0..40 {
    gaps.append(causes_in_town(seed, [9.3, 9.6, 10.0, 11.0][seed % 4], 200ms))
  }

  expect gaps.size >= 400 and gaps.count(cause => cause is :wrong_way) == 0
}

// Two roads that meet round the end of a block, with a one-way street across it.
fn block_with_a_way_round() -> Network {
  map_of([(0, 0), (200, 0), (245, 0), (245, 45), (200, 45), (0, 45)], "0-1 1-2 2-3 3-4 4-5 4>1")
}

const along_the_lower_road: List<(Int, Int)> = [(20, 0), (60, 0), (100, 0), (140, 0), (180, 0)]

test "a speeder who's seen going round a block isn't the wrong way" {
  onward: List<(Int, Int)> = [
    (240, 0),
    (235, 45),
    (175, 45),
    (135, 45),
    (95, 45),
    (55, 45),
    (15, 45),
  ]
  found =
    match_trace(block_with_a_way_round(), trace_of(along_the_lower_road + onward, 5s), courier)
  expect found.routes.size == 2 and gap_ranges(found) == [(6, 6)]
  expect causes(found) == [:too_fast] and found.missing_paths.is_empty()
}

test "a rider who's seen going across that block is the wrong way, even with a wild reading" {
  (y, end) = each((45, 6), (145, 7))
  onward: List<(Int, Int)> = [(200, 20), (185, y), (145, 45), (105, 45), (65, 45), (25, 45)]
  found =
    match_trace(block_with_a_way_round(), trace_of(along_the_lower_road + onward, 5s), courier)
  expect found.routes.size == 2
  expect_wrong_way(found, 11, (5, end))
}

test "a wild reading on the way round excuses going across that block" {
  onward: List<(Int, Int)> = [(245, 20), (185, 45), (145, 45), (105, 45), (65, 45), (25, 45)]
  found =
    match_trace(block_with_a_way_round(), trace_of(along_the_lower_road + onward, 5s), courier)
  expect causes(found) == [:too_fast]
}

test "a speeder is still the wrong way if no reading shows the way round" {
  onward: List<(Int, Int)> = [(245, 20), (185, 45), (145, 45), (105, 45), (65, 45), (25, 45)]
  var readings = trace_of(along_the_lower_road + onward, 5s)
  _ = readings.remove(5)
  expect causes(match_trace(block_with_a_way_round(), readings, courier)) == [:wrong_way]
}

// The same streets, with each that's two-way drawn as a one-way link in each direction.
fn in_lanes(network: Network) -> Network {
  backward = network.links
    .filter(link => not link.is_one_way)
    .map(link => Link { from: link.to, to: link.from })
  Network.new(network.nodes, (network.links + backward).map(link => Link {
    ..link,
    is_one_way: true,
  }))
}

// A gap's own readings, and the matched one on each side.
fn span_of(gap: Gap, readings: [Reading]) -> List<Int> {
  first = max(gap.first - 1, 0)
  List.filled_by(min(gap.end + 1, readings.size) - first, i => first + i)
}

fn outruns_the_limit(span: [Int], readings: [Reading]) -> Bool {
  span[1..].any(i => {
    (from, to) = (readings[i - 1], readings[i])
    from.position.distance_to(to.position)
      > courier.speed_limit * (to.time - from.time).float_seconds()
  })
}

fn is_on_one_route(span: [Int], found: Matching) -> Bool {
  found.fates[span[0]] is :matched(route, _)
    and span.all(i => found.fates[i] is :matched(other, _) and other == route)
}

test "a gap that one-way links cause is the wrong way, unless it shows a speeder's way round" {
  var excused = 0, blamed = 0
  for seed in 0..1200 {
    var rng = random.new(seed)
    streets = town(edit rng, 6)
    network = if rng.chance(0.5) { in_lanes(streets) } else { streets }
    habits = Habits {
      speed: [8.0, 12.0, 16.0][rng.below(3)],
      interval: [5s, 8s, 15s][rng.below(3)],
      noise: [0.0, 5.0][rng.below(2)],
      wild_chance: [0.0, 0.05][rng.below(2)],
    }

    ridden = if rng.chance(0.5) { all_two_way(streets) } else { streets }
    readings = wander(edit rng, ridden, habits, 12).readings
    two_way = match_trace(all_two_way(network), readings, courier)
    if two_way.gaps.size > 0 { continue }

    at_speed =
      match_trace(network, readings, Options { ..courier, speed_limit: 4.0 * courier.speed_limit })
    found = match_trace(network, readings, courier)
    for gap in found.gaps {
      span = span_of(gap, readings)
      if outruns_the_limit(span, readings)
          and is_on_one_route(span, at_speed)
          and span.any(i => two_way.fates[i] is :outlier) {
        expect gap.cause is not :wrong_way
        excused += 1
      } else if found.gaps.size == 1 and not is_all_off_the_map(gap, network, readings) {
        expect gap.cause is :wrong_way
        blamed += 1
      }
    }
  }

  expect excused >= 20 and blamed >= 20
}
