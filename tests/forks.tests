import random { Rng }
import tracematch { Link, Network, Options, Point, match_trace }
import ./helpers {
  at, bike, courier, map_of, points_along, ride, shaken, timed, trace_of, with_noise,
}

// A road that divides at node 1 into two lanes, 4 m apart, which meet again at node 6.
fn island() -> Network {
  places = [(0, 0), (50, 0), (55, 2), (145, 2), (55, -2), (145, -2), (150, 0), (200, 0)]
  map_of(places, "0-1 1-2 2-3 3-6 1-4 4-5 5-6 6-7")
}

test "a trail midway between two lanes is a toss-up" {
  found = match_trace(island(), ride([(0, 0), (200, 0)], each(2.0, 7.0)), bike)
  expect found.forks.size == 1

  fork = found.forks[0]
  expect fork.route == 0 and fork.parts_at == 1 and fork.rejoins_at == 6
  expect [fork.taken, fork.alternative].sorted() == [[1, 2, 3], [4, 5, 6]]
  expect found.routes[0].links() == [0] + fork.taken + [7] and fork.odds.is_near(1.0, 0.01)
  expect found.snap(fork.first_reading) is some(snap) and 40.0 < snap.point.x <= 50.0
  expect found.snap(fork.last_reading) is some(snap) and 150.0 <= snap.point.x < 160.0
}

test "a trail that keeps to one lane leaves no doubt" {
  readings = ride([(0, 0), (50, 0), (55, 2), (145, 2), (150, 0), (200, 0)], 5.0)
  found = match_trace(island(), readings, bike)
  expect found.routes[0].links() == [0, 1, 2, 3, 7] and found.forks.is_empty()
}

test "the caller chooses how much doubt is reported" {
  // The middle reading is twice the noise from the other lane, which makes that e² times less
  // likely.
  readings = trace_of([(20, 0), (100, 2), (180, 0)], 20s)
  forks = match_trace(island(), readings, bike).forks
  expect forks.size == 1 and forks[0].taken == [1, 2, 3] and forks[0].odds.is_near(7.39, 0.01)
  expect match_trace(island(), readings, Options { ..bike, doubt_odds: 7.0 }).forks.is_empty()
}

test "the lane that's taken is the likelier, by the odds that the noise gives" (seed: u32) {
  var rng = random.new(seed)
  noise = 2.0 + rng.float() * 2.0
  between = List.filled_by(1 + rng.below(3), i => Point {
    x: 70.0 + 30.0 * F64(i),
    y: rng.float() * 3.0 - 1.5,
  })

  // The lanes are as long as each other, so only the readings' distances from them count.
  var evidence = 0.0
  for point in between {
    evidence += ((point.y + 2.0).powi(2) - (point.y - 2.0).powi(2)) / (2.0 * noise * noise)
  }

  readings = timed([at(20, 0)][..] + between + [at(180, 0)], 20s)
  found = match_trace(island(), readings, Options { ..bike, noise })
  (likelier, other) = if evidence > 0.0 { ([1, 2, 3], [4, 5, 6]) } else { ([4, 5, 6], [1, 2, 3]) }
  odds = evidence.abs().exp()
  expect found.routes[0].links()[1..4] == likelier
  expect found.forks.size == Int(odds < 10.0)
  for fork in found.forks {
    expect fork.taken == likelier and fork.alternative == other and fork.odds.is_near(odds, 1e-6)
  }
}

test "each reading counts toward the odds by its own noise" {
  // One reading is on each lane, and so is 4 m from the other.
  (upper, lower, taken) = each((2.0, 4.0, [1, 2, 3]), (4.0, 2.0, [4, 5, 6]))
  var readings = trace_of([(20, 0), (70, 2), (130, -2), (180, 0)], 20s)
  (readings[1].noise, readings[2].noise) = (upper, lower)
  forks = match_trace(island(), readings, bike).forks
  expect forks.size == 1 and forks[0].taken == taken and forks[0].odds.ln().is_near(2.0 - 0.5, 1e-6)
}

test "doubt at the end of a trace is a fork if it goes past 4 times the last reading's noise" {
  // The last reading is 30 m past the node where the lanes part.
  (others, last, count) = each((2.0, 7.0, 1), (2.0, 8.0, 0), (8.0, 2.0, 1))
  readings =
    with_noise(trace_of([(0, 0), (40, 0), (80, 0)], 10s), i => if i < 2 { others } else { last })
  expect match_trace(island(), readings, bike).forks.size == count
}

test "a choice between two readings is a fork, unless one way is barred" {
  places = [(-50, 0), (0, 0), (50, 0), (0, 50), (50, 50), (100, 50)]
  readings = trace_of([(-30, 0), (80, 50)], 30s)
  forks = match_trace(map_of(places, "0-1 1-2 2-4 1-3 3-4 4-5"), readings, bike).forks
  expect forks.map(fork => [fork.taken, fork.alternative].sorted()) == [[[1, 2], [3, 4]]]
  expect match_trace(map_of(places, "0-1 1-2 2-4 3>1 3-4 4-5"), readings, bike).forks.is_empty()
}

test "a trace may begin or end between the lanes" {
  ending = match_trace(island(), ride([(0, 0), (100, 0)], 5.0), bike)
  beginning = match_trace(island(), ride([(100, 0), (200, 0)], 5.0), bike)
  within = match_trace(island(), ride([(70, 0), (130, 0)], 5.0), bike)
  expect ending.forks.map(fork => (fork.parts_at, fork.rejoins_at)) == [(some(1), none)]
  expect beginning.forks.map(fork => (fork.parts_at, fork.rejoins_at)) == [(none, some(6))]
  expect within.forks.map(fork => (fork.parts_at, fork.rejoins_at)) == [(none, none)]
}

test "forks come in order, each with its own route" {
  readings = ride([(0, 0), (200, 0), (200, 60), (0, 60), (0, 0), (200, 0), (0, 0)], 5.0)
  forks = match_trace(island(), readings, bike).forks
  expect forks.map(fork => (fork.route, fork.parts_at))
    == [(0, some(1)), (1, some(1)), (1, some(6))]
}

test "plain junctions aren't in doubt, even where a trace begins or ends" {
  places = [(0, 0), (100, 0), (200, 0), (-50, 0), (0, 50), (100, 50), (200, 50), (250, 0)]
  network = map_of(places, "0-1 1-2 0-3 0-4 1-5 2-6 2-7")
  readings = shaken(ride([(0, 0), (200, 0)], 5.0), each(0..10))
  expect match_trace(network, readings, bike).forks.is_empty()
}

test "a way that only seems likelier than the route is a toss-up" {
  // The way by link 0 fits the first readings better, but then it can't keep up with the rest.
  network = map_of([(30, 0), (0, 40), (10, 10), (40, 10)], "0-1 1-2 2-3 3-1")
  readings = trace_of([(21, 0), (1, 22), (18, 35), (26, 30)], 2s)
  forks = match_trace(network, readings, courier).forks
  expect forks.map(fork => (fork.taken, fork.alternative, fork.odds)) == [([1], [0], 1.0)]
  expect match_trace(network, readings, Options { ..courier, doubt_odds: 1.0 }).forks.is_empty()
}

test "a longer way between two readings is at best a toss-up" {
  network = map_of([(30, 40), (0, 30), (0, 10), (0, 20)], "0-1 1-2 2-3 3-1")
  forks = match_trace(network, trace_of([(11, -1), (43, 35)], 5s), courier).forks
  expect forks.map(fork => (fork.taken, fork.alternative, fork.odds)) == [([1], [1, 2, 3], 1.0)]
}

test "a link that's only touched at the end of a fork isn't part of the way taken" {
  // The route stops at node 3, which is the tip of link 2. It went along that link earlier.
  network = map_of([(0, 30), (40, 40), (20, 40), (10, 10)], "0-1 1-2 2-3 3-1")
  found = match_trace(network, trace_of([(5, 21), (16, 17), (12, 40), (24, -1)], 10s), courier)
  expect found.routes[0].links() == [2, 1, 3]
  expect found.forks.map(fork => fork.taken) == [[2, 1, 3]]
}

test "a link that's only touched at the start of a fork isn't part of the way taken" {
  network = map_of([(0, 0), (10, 20), (20, 10), (10, 10)], "0-1 1-2 2-3 3-1")
  found = match_trace(network, trace_of([(38, 42), (30, 29), (33, 1), (29, 21)], 9s), courier)
  expect found.routes[0].links() == [2, 3, 1]
  expect found.forks.map(fork => fork.taken) == [[2, 3, 1]]
}

test "doubt about the direction along one link isn't a fork" {
  network = map_of([(0, 20), (0, 40), (10, 30), (30, 10)], "0-1 1-2 2-3 3-0")
  found = match_trace(network, trace_of([(0, 4), (31, 29), (41, 8)], 2s), courier)
  expect found.routes[0].links() == [3]
  expect found.forks.all(fork => fork.alternative != [3])
}

test "doubt about a U-turn isn't a fork" {
  // The first ride turns back, and might have gone on round the block. The second is the opposite.
  (places, links) = each(
    ([(10, 0), (100, 30), (200, 0)], [0, 2, 2, 1]),
    ([(50, 0), (100, 50), (200, 0)], [0, 2, 3, 4]),
  )

  network = map_of([(0, 0), (100, 0), (200, 0), (100, 50), (200, 50)], "0-1 1-2 1-3 3-4 2-4")
  found = match_trace(network, trace_of(places, 30s), bike)
  expect found.routes[0].links() == links and found.forks.is_empty()
}

test "a way that there was no time for isn't a fork" {
  // The two ways are 160 m and about 180 m.
  places = [(-50, 0), (0, 0), (50, 0), (0, 67), (50, 50), (100, 50)]
  (interval, count) = each((20s, 1), (15s, 0))
  readings = trace_of([(-30, 0), (80, 50)], interval)
  found = match_trace(map_of(places, "0-1 1-2 2-4 1-3 3-4 4-5"), readings, bike)
  expect found.routes[0].links() == [0, 1, 2, 5] and found.forks.size == count
}

test "readings that are taken in one place count for as much as six" {
  // Alone, each would make the upper lane e^0.25 times likelier.
  count = each(1, 6, 7, 60)
  waiting = List.filled(count, Point { x: 101.0, y: 0.25 })
  readings = timed([at(20, 0)][..] + waiting + [at(180, 0)], 20s)
  forks = match_trace(island(), readings, bike).forks
  expect forks.size == 1 and forks[0].odds.ln().is_near(0.25 * F64(min(count, 6)), 0.01)
}

test "a lane that the route couldn't have got onto isn't a fork" {
  // The lane begins 4 m from the road, and joins it at node 9. There's a real fork at node 1.
  places = [
    (0, 0),
    (50, 0),
    (55, 2),
    (145, 2),
    (55, -2),
    (145, -2),
    (150, 0),
    (1000, 0),
    (1000, 1000),
    (1300, 1000),
    (1400, 1000),
    (1100, 1004),
    (1295, 1004),
  ]

  network = map_of(places, "0-1 1-2 2-3 3-6 1-4 4-5 5-6 6-7 7-8 8-9 9-10 11-12 12-9")
  corners = [
    (0, 0),
    (1000, 0),
    (1000, 1000),
    (1235, 1000),
    (1240, 1004),
    (1295, 1004),
    (1300, 1000),
    (1400, 1000),
  ]
  found = match_trace(network, ride(corners, 8.0), Options { ..bike, max_outliers: each(2, 1000) })
  expect found.routes.size == 1
  expect found.forks.map(fork => (fork.parts_at, fork.rejoins_at)) == [(some(1), some(6))]
}

test "a fork isn't lost because its other way ends with a short link" {
  // The two ways are 100 m and 111 m. Node 6 is on the straight line from node 3 to node 4.
  places = [(-50, 0), (0, 0), (50, 0), (0, 60), (50, 50), (100, 50), (45, 51)]
  network = map_of(places, "0-1 1-2 2-4 1-3 3-6 6-4 4-5")
  forks = match_trace(network, trace_of([(-30, 0), (80, 50)], 30s), bike).forks
  expect forks.map(fork => (fork.taken, fork.alternative)) == [([1, 2], [3, 4, 5])]
}

// The same ways, with more nodes along them. Some of those have a driveway.
fn in_more_detail(network: Network, edit rng: Rng) -> Network {
  var nodes = copy network.nodes, links = copy network.links
  for _ in 0..rng.below(20) {
    id = rng.below(links.size)
    link = links[id]
    (from, to, part) = (nodes[link.from], nodes[link.to], rng.float())
    place = Point { x: from.x + (to.x - from.x) * part, y: from.y + (to.y - from.y) * part }
    links[id].to = nodes.size
    links.push(Link { ..link, from: nodes.size })
    nodes.push(place)
    if rng.chance(0.3) {
      links.push(Link { from: nodes.size - 1, to: nodes.size })
      nodes.push(Point { x: place.x + 1.0, y: place.y + 1.0 })
    }
  }

  Network.new(nodes, links)
}

test "a choice between two readings doesn't depend on how finely its ways are drawn" (seed: u32) {
  var rng = random.new(seed)
  places = [
    (0, 0),
    (rng.below(100), 1 + rng.below(90)),
    (rng.below(100), -1 - rng.below(90)),
    (100, 0),
  ]
  ways = map_of(places, ["0-1 1-3 0-2 2-3", "0>1 1>3 0-2 2-3", "1-0 3-1 2-0 2>3"][rng.below(3)])
  forks = [ways, in_more_detail(ways, edit rng)].map(middle => {
    roads = [Link { from: middle.nodes.size, to: 0 }, Link { from: 3, to: middle.nodes.size + 1 }]
    network = Network.new(middle.nodes + [at(-80, 0), at(180, 0)], middle.links + roads)
    match_trace(network, trace_of([(-60, 0), (160, 0)], 1m), Options {
      ..bike,
      doubt_odds: 1000.0,
    }).forks
  })

  expect forks.all(
    found => found.map(fork => (fork.parts_at, fork.rejoins_at)) == [(some(0), some(3))]
  )
  expect forks[1][0].odds.ln().is_near(forks[0][0].odds.ln(), 0.001)
}

test "a trip up one of two side streets is a fork, though the ride comes out and carries on" {
  places = [(0, 0), (296, 0), (304, 0), (600, 0), (296, 200), (304, 200)]
  corners = [at(0, 0), at(300, 0), at(300, 200), at(300, 0), at(600, 0)]
  seconds = each(1, 4, 10)
  readings = timed(points_along(corners, 5.0 * F64(seconds)), 1s * seconds)
  found = match_trace(map_of(places, "0-1 1-2 2-3 1-4 2-5"), readings, courier)
  expect found.routes.size == 1 and found.forks.size == 1

  fork = found.forks[0]
  expect fork.parts_at == 1 and fork.rejoins_at == 2 and fork.odds < 2.0
  expect [fork.taken, fork.alternative].sorted() == [[1, 4, 4], [3, 3, 1]]
}

test "a toss-up between two lanes is a fork, though the ride ends where it began" {
  lanes = map_of([(0, 4), (1000, 4), (0, -4), (1000, -4)], "0-1 2-3")
  found = match_trace(lanes, ride([(100, 0), (900, 0), (100, 0)], 5.0), courier)
  expect found.fates.size == 321 and found.routes.map(route => route.length()) == [1600.0]
  expect found.forks.map(fork => [fork.taken, fork.alternative].sorted()) == [[[0, 0], [1, 1]]]
  expect found.forks[0].odds.is_near(1.0, 1e-9)
  expect match_trace(lanes, ride([(100, 4), (900, 4), (100, 4)], 5.0), courier).forks.is_empty()
}

test "doubt about a route's last few meters isn't a fork" {
  network = map_of([(0, 0), (300, 0), (600, 0), (300, 100), (300, -100)], "0-1 1-2 1-3 1-4")
  found =
    match_trace(network, trace_of([50, 100, 150, 200, 250, 308].map(x => (x, 0)), 10s), courier)
  expect found.routes.map(route => route.length()) == [258.0] and found.forks.is_empty()
}
