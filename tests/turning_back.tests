// A vehicle that turns back on a two-way link, once or again and again.

import random { Rng }
import tracematch { Link, Network, Options, Point, Reading, match_trace }
import ../bench/town { town }
import ./helpers {
  Call, at, courier, distance_seen, long_road, making_calls, map_of, road, shaken, trace_of,
}

// A ride along the road that waits at its middle, and then goes back this far before it carries on.
fn overshoot(back: Int, wait: F64) -> List<Reading> {
  calls = [
    Call { place: at(0, 0) },
    Call { place: at(300, 0), wait },
    Call { place: at(300 - back, 0) },
    Call { place: at(600, 0) },
  ]

  making_calls(calls, 5.0, 1s)
}

test "a courier who overshoots a door and doubles back has one route" {
  found = match_trace(road(), overshoot(5 * each(4..=14), each(0.0, 30.0)), courier)
  expect found.routes.size == 1 and found.gaps.is_empty() and found.missing_paths.is_empty()
}

test "noise seldom splits a ride that doubles back" {
  var split = 0
  for seed in 0..200 {
    found = match_trace(road(), shaken(overshoot(35, 30.0), seed, courier), courier)
    if found.routes.size != 1 { split += 1 }
  }

  expect split <= 2
}

test "doubling back is counted in the route's length" {
  readings = overshoot(45, 30.0)
  expect readings.size == 169
  expect 660.0 <= match_trace(road(), readings, courier).routes[0].length() <= 700.0
}

// Goes back and forth from x = 100, for 39 lengths in all.
fn shuttle(length: Int, interval: Duration) -> List<Reading> {
  making_calls(
    List.filled_by(40, i => Call { place: at(100 + length * (i % 2), 0) }),
    5.0,
    interval,
  )
}

test "a cart that shuttles 40 m has its travel counted" {
  readings = shuttle(40, 3s)
  expect readings.size == 105
  found = match_trace(road(), readings, courier)
  expect found.routes.size == 1 and found.gaps.is_empty()
  expect 1200.0 <= found.routes[0].length() <= 1600.0
}

test "a vehicle that's parked on a two-way street doesn't shuttle" {
  calls = [
    Call { place: at(0, 0) },
    Call { place: at(300, 0), wait: 600.0 },
    Call { place: at(600, 0) },
  ]
  interval = each(1s, 3s)
  var wrong = 0
  for seed in 0..200 {
    found = match_trace(road(), shaken(making_calls(calls, 5.0, interval), seed, courier), courier)
    if found.routes.size != 1 or found.routes[0].length() > 650.0 { wrong += 1 }
  }

  expect wrong <= 2
}

// README.md gives this rule.
test "every move back or to and fro is counted, unless it's small enough to be left out" (
  seed: u32,
) {
  var rng = random.new(seed)
  speed = courier.speed_limit * [0.2, 0.55, 0.85][rng.below(3)]
  interval = [250ms, 500ms, 1s, 2s, 3s, 5s, 8s][rng.below(7)]
  (spacing, wait_chance) = (speed * interval.float_seconds(), [0.0, 0.0, 0.3, 1.0][rng.below(4)])
  smallest = courier.noise * (if wait_chance > 0.0 { 8.0 } else { 6.0 }) + spacing
  (turns, variety) = ([2, 2, 4, 20][rng.below(4)], [1.0, 5.0, 40.0][rng.below(3)])

  var calls: List<Call> = [Call { place: at(0, 0) }], x = 200.0 + rng.float() * 50.0
  for turn in 0..turns {
    wait = if rng.chance(wait_chance) { [3.0, 10.0, 100.0][rng.below(3)] } else { 0.0 }
    calls.push(Call { place: Point { x, y: 0.0 }, wait })
    x += (smallest + rng.float() * variety) * [-1.0, 1.0][turn % 2]
  }

  readings = making_calls(calls + [Call { place: Point { x: x + 200.0, y: 0.0 } }], speed, interval)
  found = match_trace(long_road(), readings, courier)
  expect found.routes.size == 1 and found.routes[0].steps.size == turns + 1

  // A turn may be snapped as far as the noise past its reading, and that counts there and back.
  lost_per_turn = (distance_seen(readings) - found.routes[0].length()) / F64(turns)
  expect -2.0 * courier.noise <= lost_per_turn <= 5.0 * courier.noise
}

test "noise seldom adds a move back to a ride that only crawls or waits" {
  (speed, wait) = each((0.5, 0.0), (1.5, 15.0), (5.0, 15.0), (5.0, 60.0))
  calls = [Call { place: at(0, 0) }, Call { place: at(100, 0), wait }, Call { place: at(200, 0) }]
  readings = making_calls(calls, speed, each(1s, 3s, 10s))
  var extra = 0.0
  for seed in 0..50 {
    found = match_trace(road(), shaken(readings, seed, courier), courier)
    extra += found.routes.sum(route => route.length()) - 200.0
  }

  expect extra / 50.0 < courier.noise
}

// Where a vehicle is: `along_mm` from the node `behind`, on one of that node's links.
data Place { link: Int, behind: Int, along_mm: Int }

fn other_end(link: Link, node: Int) -> Int { link.from + link.to - node }

fn Place.call(self, network: Network, wait: F64) -> Call {
  is_forward = network.links[@link].from == @behind
  offset_mm = if is_forward { @along_mm } else { network.lengths_mm[@link] - @along_mm }
  Call { place: network.point_at(@link, offset_mm), wait }
}

// Goes on by any lawful way, and adds a call at each node. It turns back only at a dead end.
fn Place.go(edit self, distance_mm: Int, network: Network, edit calls: List<Call>, edit rng: Rng) {
  @along_mm += distance_mm
  while @along_mm > network.lengths_mm[@link] {
    @along_mm -= network.lengths_mm[@link]
    @behind = other_end(network.links[@link], @behind)
    calls.push(Call { place: network.nodes[@behind] })

    var exits = List<Int>()
    for id, link in network.links {
      may_leave = link.from == @behind or (link.to == @behind and not link.is_one_way)
      if may_leave and id != @link { exits.push(id) }
    }

    if not exits.is_empty() { @link = exits[rng.below(exits.size)] }
  }
}

// A lawful round that turns back wherever it can, after moves of about one size. It may wait at
// some of its turns, at every other one or at all of them.
fn round_with_turns(edit rng: Rng, network: Network) -> List<Call> {
  var place = Place { link: 0, behind: network.links[0].from, along_mm: 0 }
  var calls: List<Call> = [place.call(network, 0.0)]
  place.go(200_000, network, edit calls, edit rng)

  (size_mm, variety_mm) = (5000 + rng.below(60_000), [1, 5000, 40_000][rng.below(3)])
  wait_chances = [[0.0, 0.0], [0.5, 0.5], [1.0, 0.0], [1.0, 1.0]][rng.below(4)]
  for turn in 0..[1, 2, 2, 3, 20][rng.below(5)] {
    wait = if rng.chance(wait_chances[turn % 2]) { [3.0, 10.0, 60.0][rng.below(3)] } else { 0.0 }
    calls.push(place.call(network, wait))
    if not network.links[place.link].is_one_way {
      place.behind = other_end(network.links[place.link], place.behind)
      place.along_mm = network.lengths_mm[place.link] - place.along_mm
    }

    place.go(size_mm + rng.below(variety_mm), network, edit calls, edit rng)
  }

  place.go(100_000, network, edit calls, edit rng)
  calls + [place.call(network, 0.0)]
}

// A map, and exact readings of a round on it that has at least 15% of the limit to spare.
fn any_round(edit rng: Rng) -> (Network, List<Reading>) {
  network = if rng.chance(0.5) { road() } else { town(edit rng, 4) }
  speed = courier.speed_limit * [0.2, 0.55, 0.85][rng.below(3)]
  interval = [250ms, 1s, 1s, 2s, 3s, 5s, 8s][rng.below(7)]
  (network, making_calls(round_with_turns(edit rng, network), speed, interval))
}

test "a lawful round has no gap, however it turns back and waits" (seed: u32) {
  var rng = random.new(seed)
  (network, readings) = any_round(edit rng)
  found = match_trace(network, readings, Options { ..courier, max_outliers: rng.below(4) })
  expect found.routes.size == 1 and found.gaps.is_empty()
}

test "noise doesn't split a lawful round that turns back" {
  for seed in 0..300 {
    var rng = random.new(seed)
    (network, readings) = any_round(edit rng)
    expect match_trace(network, shaken(readings, seed, courier), courier).gaps.is_empty()
  }
}

test "a short move back between two short waits doesn't split the route" {
  (back, interval) = (each(20..30), 1s * each(2, 3, 5, 8, 15))
  wait = (interval * each(2..8)).float_seconds()
  calls = [
    Call { place: at(0, 0) },
    Call { place: at(300, 0), wait },
    Call { place: at(300 - back, 0), wait },
    Call { place: at(600, 0) },
  ]

  expect match_trace(road(), making_calls(calls, 7.5, interval), courier).gaps.is_empty()
}

test "going to and fro round a corner doesn't split the route, though it's seldom read" {
  network = map_of([(-300, 0), (0, 0), (300, 0), (0, 300)], "0-1 1-2 1-3")
  (along, up) = (each(12..30), each(12..30))
  turns = List.filled_by(20, i => [(-along, 0), (0, up), (along, 0), (0, up)][i % 4])
  readings = trace_of([(-100, 0), (-60, 0)][..] + turns + [(0, 60), (0, 100)], 10s)
  expect match_trace(network, readings, courier).gaps.is_empty()
}

test "many brief trips from a long wait don't make a gap of it" {
  (trip, interval, max_outliers) = each((32, 1s, 2), (38, 2s, 2), (38, 3s, 1), (38, 5s, 0))
  calls = List.filled_by(61, i => Call {
    place: at(300 + trip * [0, 1, 0, -1][i % 4], 0),
    wait: if i % 2 == 0 { 100.0 } else { 0.0 },
  })

  options = Options { ..courier, max_outliers }
  expect match_trace(road(), making_calls(calls, 5.0, interval), options).gaps.is_empty()
}
