// Trimming the few meters by which noise pokes a route into a side street.

import random
import tracematch { Fork, Matching, Network, Options, Point, Reading, TraceProblem, match_trace }
import ../bench/town { Habits, town, wander }
import ./helpers {
  at, causes, courier, gap_ranges, joins, lengths_of, links_of, map_of, picture, points_along, road,
  shaken, timed, trace_of,
}

// Link 0 comes from the west to (300, 0). Links 1, 2 and 3 go east, north and south from there.
fn crossroads() -> Network {
  map_of([(0, 0), (300, 0), (600, 0), (300, 100), (300, -100)], "0-1 1-2 1-3 1-4")
}

fn along(from_x: Int, to_x: Int) -> List<(Int, Int)> {
  List.filled_by((to_x - from_x) / 50 + 1, i => (from_x + 50 * i, 0))
}

fn trimmed(
  places: [(Int, Int)],
  max_stub: F64 = 15.0,
  network: Network = crossroads(),
) -> Matching {
  match_trace(network, trace_of(places, 10s), Options { ..courier, max_stub })
}

fn expect_one_route(found: Matching, length: F64, links: [Int]) {
  expect found.routes.size == 1
  expect found.routes[0].length() == length and found.routes[0].links() == links
}

test "a max_stub that's out of range is refused by name" {
  _ = match_trace(road(), [], Options { ..courier, max_stub: each(0.0, 1e9) })
  bad = Options { ..courier, max_stub: each(-1.0, 2e9, F64.nan(), F64.infinity()) }
  expect match_trace(road(), [], bad) fails :bad_max_stub
  expect "{TraceProblem.bad_max_stub}".starts_with("max_stub ")
}

test "a route's first few meters are trimmed" {
  places = [(292, 0)] + along(350, 550)
  found = trimmed(places)
  expect_one_route(found, 250.0, [1])
  expect found.snap(0)?.point == at(300, 0) and found.snap(1)?.traveled_mm == 50_000
  expect_one_route(trimmed(places, 0.0), 258.0, [0, 1])
  expect match_trace(crossroads(), trace_of(places, 10s), courier) == trimmed(places, 0.0)
}

test "a route's last few meters are trimmed, up to exactly max_stub" {
  places = along(50, 250) + [(308, 0)]
  found = trimmed(places, each(15.0, 8.0))
  expect_one_route(found, 250.0, [0])
  expect found.snap(5)?.point == at(300, 0)
  expect_one_route(trimmed(places, 7.9), 258.0, [0, 1])
}

test "a short trip in and out of a side street is trimmed" {
  places = along(50, 250) + List.filled(10, (300, 12)) + along(350, 550)
  found = trimmed(places)
  expect_one_route(found, 500.0, [0, 1])
  for reading in 5..=14 {
    expect found.snap(reading) is some(snap)
      and snap.point == at(300, 0)
      and snap.traveled_mm == 250_000
  }

  expect_one_route(trimmed(places, 10.0), 524.0, [0, 2, 2, 1])
}

test "a short link that's ridden from end to end is no stub" {
  network = map_of([(0, 0), (300, 0), (305, 0), (600, 0)], "0-1 1-2 2-3")
  expect_one_route(trimmed(along(50, 550), 15.0, network), 500.0, [0, 1, 2])
}

test "a route that's nothing but stubs stays" {
  expect_one_route(trimmed([(292, 0), (308, 0)]), 16.0, [0, 1])
}

test "a last visit stays if there's a gap after it" {
  places = along(50, 250) + [(308, 0), (340, 40), (370, 70), (400, 100), (430, 130)]
  found = trimmed(places)
  expect_one_route(found, 258.0, [0, 1])
  expect causes(found) == [:unmapped] and gap_ranges(found) == [(6, 10)]
  expect found.missing_paths[0].points[0] == at(308, 0) and joins(found) == [(some(1), none)]
  expect found == trimmed(places, 0.0)
}

test "a first visit stays if there's a gap before it, though the route's other end is trimmed" {
  network = map_of([(0, 0), (300, 0), (600, 0), (-100, 0)], "0-1 1-2 0-3")
  places =
    [(430, 130), (400, 100), (370, 70), (340, 40), (308, 0)] + along(50, 250).reversed() + [(-8, 0)]
  found = trimmed(places, 15.0, network)
  expect_one_route(found, 308.0, [1, 0])
  expect joins(found) == [(none, some(1))]
}

test "outliers beside a stub don't keep it" {
  found = trimmed(along(50, 250) + [(308, 0), (900, 900)])
  expect_one_route(found, 250.0, [0])
  expect picture(found) == "000000x"
}

test "trimming isn't repeated" {
  // Without the stub on link 1, the route would go 8 m into link 2 and out again.
  network = map_of([(0, 0), (300, 0), (300, 8), (300, 100), (600, 0)], "0-1 2-3 1-2 1-4")
  places = along(50, 250) + List.filled(10, (300, 16)) + along(350, 550)
  expect_one_route(trimmed(places, 0.0, network), 532.0, [0, 2, 1, 1, 2, 3])
  expect_one_route(trimmed(places, 15.0, network), 516.0, [0, 2, 2, 3])
}

test "a poke across several short links is trimmed only at its tip" {
  network =
    map_of([(0, 0), (300, 0), (600, 0), (300, 5), (300, 10), (300, 100)], "0-1 1-2 1-3 3-4 4-5")
  places = along(50, 250) + List.filled(10, (300, 14)) + along(350, 550)
  expect_one_route(trimmed(places, 0.0, network), 528.0, [0, 2, 3, 4, 4, 3, 2, 1])
  expect_one_route(trimmed(places, 15.0, network), 520.0, [0, 2, 3, 3, 2, 1])
}

test "a stub stays whole if trimming would snap a reading over 4 times its noise away" {
  // The last reading is 16 m along link 1, and 20 m from the junction.
  (noise, length, links) =
    each((5.0, 250.0, [0][..]), (4.9999, 250.0, [0][..]), (4.999, 266.0, [0, 1][..]))
  var readings = trace_of(along(50, 250) + [(308, 0), (316, 12)], 10s)
  readings[6].noise = noise
  network = map_of([(0, 0), (300, 0), (600, 0)], "0-1 1-2")
  found = match_trace(network, readings, Options { ..courier, max_stub: each(16.0, 100.0) })
  expect_one_route(found, length, links)
}

fn ways(found: Matching) -> List<(List<Int>, List<Int>)> {
  found.forks.map(fork => (fork.taken, fork.alternative))
}

test "a stub is taken out of the way that a fork took" {
  // There's a lane by node 2 and another by node 3, and each has a side street.
  nodes = [(0, 0), (100, 0), (200, 1), (200, -2), (300, 0), (400, 0), (200, 100)]
  network = map_of(nodes, "0-1 1-2 2-4 1-3 3-4 4-5 2-6 3-6")
  places = [(50, 0), (120, 0)] + List.filled(10, (200, 14)) + [(280, 0), (350, 0)]
  (before, after) = (trimmed(places, 0.0, network), trimmed(places, 15.0, network))
  expect ways(before) == [([1, 6, 6, 2], [3, 7, 7, 4])]
  expect after.forks == [Fork { ..before.forks[0], taken: [1, 2] }]
  expect links_of(after) == [[0, 1, 2, 5]]
}

test "a stub is taken out of a fork that's on a later route" {
  lanes: List<(Int, Int)> = [(0, 0), (100, 0), (200, 1), (200, -2), (300, 0), (400, 0), (200, 100)]
  network = map_of(lanes + [(0, 1000), (400, 1000)], "0-1 1-2 2-4 1-3 3-4 4-5 2-6 3-6 7-8")
  far_road = along(50, 250).map(((x, _)) => (x, 1000))
  places = far_road + [(50, 0), (120, 0)] + List.filled(10, (200, 14)) + [(280, 0), (350, 0)]

  before = trimmed(places, 0.0, network)
  expect links_of(before) == [[8], [0, 1, 6, 6, 2, 5]] and lengths_of(before) == [200.0, 326.0]
  expect gap_ranges(before) == [(5, 5)] and causes(before) == [:too_fast]
  expect ways(before) == [([1, 6, 6, 2], [3, 7, 7, 4])] and before.forks[0].route == 1

  after = trimmed(places, 15.0, network)
  expect links_of(after) == [[8], [0, 1, 2, 5]] and lengths_of(after) == [200.0, 300.0]
  expect after.forks == [Fork { ..before.forks[0], taken: [1, 2] }]
  expect after.routes[0] == before.routes[0] and after.gaps == before.gaps
}

test "a fork between two side streets goes with its stub" {
  network = map_of([(0, 0), (300, 0), (600, 0), (290, 100), (310, 100)], "0-1 1-2 1-3 1-4")
  places = along(50, 250) + List.filled(10, (300, 14)) + along(350, 550)
  expect ways(trimmed(places, 0.0, network)) == [([2, 2], [3, 3])]
  found = trimmed(places, 15.0, network)
  expect_one_route(found, 500.0, [0, 1])
  expect found.forks.is_empty()
}

// It begins and ends at a junction, and waits for a minute at every fourth. It comes with the links
// that were ridden.
fn round_with_stops(seed: Int, network: Network) -> (List<Reading>, Set<Int>) {
  var rng = random.new(seed), places = List<Point>()
  links = wander(edit rng, network, Habits { speed: 5.0, interval: 3s, noise: 0.0 }, 80).links
  junctions = List.filled_by(links.size - 1, i => {
    (link, next) = (network.links[links[i]], network.links[links[i + 1]])
    network.nodes[if link.to == next.from or link.to == next.to { link.to } else { link.from }]
  })

  for i, junction in junctions {
    places.grow_by(if i % 4 == 3 { 20 } else { 1 }, junction)
    if i + 1 < junctions.size { places.extend(points_along(junctions[i..i + 2], 15.0)[1..]) }
  }

  (shaken(timed(places, 3s), seed, courier), Set.of(links[1..links.size - 1]))
}

test "rounds that stop at junctions seldom list a street that wasn't ridden, and lose none" {
  var rng = random.new(1), wrong_before = 0, wrong_after = 0
  network = town(edit rng, 12)
  for seed in 0..200 {
    (readings, ridden) = round_with_stops(seed, network)
    listed = [0.0, 15.0].map(max_stub => {
      Set.of(
        links_of(match_trace(network, readings, Options { ..courier, max_stub }))
          .flat_map(links => links)
      )
    })

    expect listed[1].has_all(ridden)
    if listed[0] != ridden { wrong_before += 1 }
    if listed[1] != ridden { wrong_after += 1 }
  }

  expect wrong_before > 100 and wrong_after <= 2
}
