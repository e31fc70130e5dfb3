// Tangled maps and erratic trails. Whatever comes back has to keep the rules, as a user would
// measure them on a drawing. Nothing here uses the package's own checks.

import random { Rng }
import tracematch {
  Fate, Fork, Link, Matching, Network, Options, Point, Reading, Route, Step, match_trace,
}
import ../bench/town { all_two_way }
import ./helpers { courier, map_of, trace_of, with_noise }

// The grid is coarse, so nodes coincide, and links overlap, repeat or loop back to one node.
fn tangle(edit rng: Rng, scale: F64) -> Network {
  nodes = List.filled_by(1 + rng.below(9), _ => Point {
    x: F64(rng.below(4)) * 20.0 * scale,
    y: F64(rng.below(4)) * 20.0 * scale,
  })

  links = List.filled_by(rng.below(14), _ => Link {
    from: rng.below(nodes.size),
    to: rng.below(nodes.size),
    is_one_way: rng.chance(0.4),
  })

  Network.new(nodes, links)
}

// It heads for one node after another, whether or not a link goes there.
fn erratic_trail(edit rng: Rng, network: Network, scale: F64) -> List<Reading> {
  waits = [0s, 1us, 200ms, 1s, 1s, 1s, 1s, 3s, 20s, 24h * 365_000]
  var readings = List<Reading>(), time = Moment.from_seconds(-30_000_000_000)
  var place = network.nodes[0], goal = place
  for _ in 0..rng.below(30) {
    if rng.chance(0.25) { goal = network.nodes[rng.below(network.nodes.size)] }
    place = Point { x: place.x + (goal.x - place.x) * 0.4, y: place.y + (goal.y - place.y) * 0.4 }
    noise = if rng.chance(0.1) { 30.0 * scale } else { 2.0 * scale }
    position = Point { x: place.x + rng.normal() * noise, y: place.y + rng.normal() * noise }
    time += waits[rng.below(waits.size)]
    readings.push(Reading { time, position })
  }

  readings
}

fn distance(a: Point, b: Point) -> F64 { (a.x - b.x).hypot(a.y - b.y) }

fn noise_of(reading: Reading, options: Options) -> F64 { reading.noise else options.noise }

fn is_between(point: Point, a: Point, b: Point, slack: F64) -> Bool {
  distance(a, point) + distance(point, b) <= distance(a, b) + slack
}

fn expect_drivable(
  route: Route,
  network: Network,
  readings: [Reading],
  options: Options,
  slack: F64,
) {
  line = route.points(network)
  var before: List<F64> = [0.0]
  for i, id in route.links() {
    link = network.links[id]
    (from, to) = (network.nodes[link.from], network.nodes[link.to])
    expect is_between(line[i], from, to, slack) and is_between(line[i + 1], from, to, slack)
    if link.is_one_way {
      expect distance(from, line[i]) <= distance(from, line[i + 1]) + slack
    }

    if i > 0 {
      last = network.links[route.steps[i - 1].link]
      expect [last.from, last.to].any(node => node == link.from or node == link.to)
    }

    before.push(before[i] + distance(line[i], line[i + 1]))
  }

  gone = route.snaps.map(snap => before[snap.step] + distance(line[snap.step], snap.point))
  for i, snap in route.snaps {
    noise = noise_of(readings[snap.reading], options)
    expect is_between(snap.point, line[snap.step], line[snap.step + 1], slack)
    expect distance(snap.point, readings[snap.reading].position) <= 4.0 * noise + 0.001
    if i > 0 {
      straight =
        distance(readings[route.snaps[i - 1].reading].position, readings[snap.reading].position)
      larger = max(noise, noise_of(readings[route.snaps[i - 1].reading], options))
      expect gone[i] - gone[i - 1] <= options.max_detour * straight + 24.0 * larger + slack
    }

    for j in 0..i {
      // Only a limit that isn't a whole number of millimeters may be passed, up to the next one.
      micros = (readings[snap.reading].time - readings[route.snaps[j].reading].time).micros()
      allowed_mm = (options.speed_limit * 1000.0 * F64(micros) / 1e6).ceil()
      expect -slack <= gone[i] - gone[j] <= allowed_mm / 1000.0 + slack
    }
  }
}

fn expect_accounted_for(found: Matching, count: Int, options: Options) {
  var claims = List.filled(count, 0), run = 0
  for route in found.routes {
    for snap in route.snaps { claims[snap.reading] += 1 }
  }

  for gap in found.gaps {
    for reading in gap.first..gap.end { claims[reading] += 1 }
  }

  expect found.fates.size == count
  for reading, fate in found.fates {
    expect claims[reading] == Int(fate is not :outlier)
    run = if fate is :outlier { run + 1 } else { 0 }
    expect run <= options.max_outliers
  }
}

fn find_run(links: [Int], run: [Int]) -> Int? {
  for at in 0..links.size {
    if links[at..].first_items(run.size) == run { return at }
  }

  none
}

// Each way of a fork is a legal walk between the nodes that it names.
fn expect_real_forks(found: Matching, network: Network, options: Options) {
  for fork in found.forks {
    links = found.routes[fork.route].links()
    (first, last) = (found.snap(fork.first_reading), found.snap(fork.last_reading))
    expect first is some(from)
      and last is some(to)
      and find_run(links[from.step..to.step + 1], fork.taken) is not none

    expect not fork.taken.is_empty() and not fork.alternative.is_empty()
    expect fork.taken != fork.alternative
    expect 1.0 <= fork.odds < options.doubt_odds and fork.first_reading <= fork.last_reading
    for reading in [fork.first_reading, fork.last_reading] {
      expect found.fates[reading] is :matched(r, _) and r == fork.route
    }

    var node = fork.parts_at else continue
    for id in fork.alternative {
      link = network.links[id]
      expect link.from == node or (link.to == node and not link.is_one_way)
      node = if link.from == node { link.to } else { link.from }
    }

    expect fork.rejoins_at is none or fork.rejoins_at == node
  }
}

// Each route has room for all of its forks' ways, one after another.
fn expect_forks_apart(found: Matching) {
  expect found.forks.map(fork => (fork.route, fork.first_reading)).is_sorted()
  for r, route in found.routes {
    links = route.links()
    var used = 0
    for fork in found.forks.filter(fork => fork.route == r) {
      from = max(used, found.snap(fork.first_reading)?.step else panic("it's matched"))
      to = found.snap(fork.last_reading)?.step else panic("it's matched")
      at = find_run(links[from..to + 1], fork.taken) else panic("two forks overlap")
      used = from + at + fork.taken.size
    }
  }
}

// A map, a trail and options. If `is_mixed`, most readings have their own noise. None is ignored.
fn any_input(edit rng: Rng, is_mixed: Bool) -> (Network, List<Reading>, Options, F64) {
  scale = [0.001, 1.0, 1.0, 1.0, 1e6][rng.below(5)]
  network = tangle(edit rng, scale)
  var readings = erratic_trail(edit rng, network, scale)
  options = Options {
    speed_limit: [1.0, 12.0, 12.0, 1000.0][rng.below(4)] * scale,
    noise: [1.0, 2.0, 9.0][rng.below(3)] * scale,
    max_detour: [1.0, 3.0, 1000.0][rng.below(3)],
    max_outliers: rng.below(4),
    doubt_odds: [1.0, 10.0, 1e6][rng.below(3)],
    max_noise: 50.0 * scale,
  }

  if is_mixed {
    readings = with_noise(readings, _ => {
      if rng.chance(0.8) { [1.0, 1.0, 1.3, 3.0, 12.0, 50.0][rng.below(6)] * scale } else { none }
    })
  }

  (network, readings, options, scale)
}

test "any trail on any map keeps the rules" (seed: u32) {
  var rng = random.new(seed)
  (network, readings, options, scale) = any_input(edit rng, each(false, true))
  found = match_trace(network, readings, options)
  expect_accounted_for(found, readings.size, options)
  expect_real_forks(found, network, options)
  expect_forks_apart(found)
  expect found.missing_paths.flat_map(path => [path.first_reading, path.last_reading]).is_sorted()
  for route in found.routes {
    expect_drivable(route, network, readings, options, 1e-9 * scale)
  }
}

// The first and last of the steps in the visit that has step `at`.
fn visit_around(at: Int, steps: [Step]) -> (Int, Int) {
  var first = at, last = at
  while steps.get(first - 1)?.link == steps[at].link { first -= 1 }
  while steps.get(last + 1)?.link == steps[at].link { last += 1 }
  (first, last)
}

// The end of its link that step `at` hangs from, if that step is part of a stub.
fn stub_end(at: Int, steps: [Step], network: Network, max_stub: F64) -> Point? {
  (first, last) = visit_around(at, steps)
  offsets = steps[first..last + 1].flat_map(step => [step.from_mm, step.to_mm])
  (link, length_mm) = (network.links[steps[at].link], network.lengths_mm[steps[at].link])
  if offsets.has(0) == offsets.has(length_mm) { return none }

  (node, end_mm) = if offsets.has(0) { (link.from, 0) } else { (link.to, length_mm) }
  if offsets.any(offset => F64((offset - end_mm).abs()) / 1000.0 > max_stub) { return none }
  network.nodes[node]
}

// For each step of untrimmed route `r`, the place that trimming moves its snaps to, if it goes.
fn moves_of(
  r: Int,
  before: Matching,
  network: Network,
  readings: [Reading],
  options: Options,
) -> List<Point?> {
  Route { steps, snaps } = before.routes[r]
  ends = List.filled_by(steps.size, at => stub_end(at, steps, network, options.max_stub))
  List.filled_by(steps.size, at => {
    end = try ends[at]
    (first, last) = visit_around(at, steps)
    stays = ends.all(other => other is not none)
      or (first == 0 and before.gaps.any(gap => gap.route_after == r))
      or (last == steps.size - 1 and before.gaps.any(gap => gap.route_before == r))
      or snaps.any(snap => {
        reading = readings[snap.reading]
        first <= snap.step <= last
          and distance(reading.position, end) > 4.0 * noise_of(reading, options) + 0.00098
      })

    if stays { none } else { some(end) }
  })
}

fn expect_trimmed(after: Route, before: Route, moves: [Point?], slack: F64) {
  var steps = List<Step>()
  for at, step in before.steps {
    if moves[at] is none { steps.push(step) }
  }

  expect after.steps == steps and after.length() <= before.length()
  expect after.snaps.map(snap => snap.reading) == before.snaps.map(snap => snap.reading)
  for s, snap in before.snaps {
    if moves[snap.step] is some(end) {
      expect distance(after.snaps[s].point, end) <= slack
    } else {
      expect after.snaps[s].point == snap.point
        and after.steps[after.snaps[s].step] == before.steps[snap.step]
    }
  }
}

// A fork can only lose links from the way taken, and only those of steps that go.
fn expect_forks_trimmed(after: Matching, before: Matching, moves: [List<Point?>]) {
  for fork in after.forks {
    expect before.forks.any(other => Fork { ..other, taken: fork.taken } == fork)
  }

  for fork in before.forks {
    var lost = Set<Int>()
    for at, step in before.routes[fork.route].steps {
      if moves[fork.route][at] is not none { _ = lost.add(step.link) }
    }

    if not lost.has_any(Set.of(fork.taken)) { expect after.forks.has(fork) }
  }
}

test "trimming takes out just the stubs that it may, and keeps the rules, on any map" (seed: u32) {
  var rng = random.new(seed)
  (network, readings, plain, scale) = any_input(edit rng, each(false, true))
  before = match_trace(network, readings, plain)
  options = Options { ..plain, max_stub: each(3.0, 15.0, 1000.0) * scale }
  after = match_trace(network, readings, options)
  expect after == Matching { ..before, routes: after.routes, forks: after.forks }
  expect after.routes.size == before.routes.size

  moves = List.filled_by(before.routes.size, r => moves_of(r, before, network, readings, options))
  for r, route in after.routes {
    expect_trimmed(route, before.routes[r], moves[r], 1e-9 * scale)
    expect_drivable(route, network, readings, options, 1e-9 * scale)
  }

  expect_forks_trimmed(after, before, moves)
  expect_real_forks(after, network, options)
  expect_forks_apart(after)
}

test "one noise on every reading gives the answer that the option would" (seed: u32) {
  var rng = random.new(seed)
  (network, readings, options, scale) = any_input(edit rng, false)
  other = Options { ..options, noise: [1.0, 7.0, 300.0][rng.below(3)] * scale }
  expect match_trace(network, with_noise(readings, _ => options.noise), other)
    == match_trace(network, readings, options)
}

test "ignored readings change nothing but the numbering, on any map" (seed: u32) {
  var rng = random.new(seed)
  (network, readings, plain, scale) = any_input(edit rng, true)
  options = Options { ..plain, max_stub: each(0.0, 15.0) * scale }
  if readings.is_empty() { return }

  var full = List<Reading>(), numbers = List<Int>()
  for next in 0..=readings.size {
    while rng.chance(0.4) {
      position = Point { x: rng.normal() * 50.0 * scale, y: rng.normal() * 50.0 * scale }
      time = readings[min(next, readings.size - 1)].time
      full.push(Reading { time, position, noise: [50.1, 1000.0][rng.below(2)] * scale })
    }

    if next < readings.size {
      numbers.push(full.size)
      full.push(readings[next])
    }
  }

  var expected = match_trace(network, readings, options)
  for edit route in expected.routes {
    for edit snap in route.snaps { snap.reading = numbers[snap.reading] }
  }

  for edit fork in expected.forks {
    (fork.first_reading, fork.last_reading) =
      (numbers[fork.first_reading], numbers[fork.last_reading])
  }

  for edit path in expected.missing_paths {
    (path.first_reading, path.last_reading) =
      (numbers[path.first_reading], numbers[path.last_reading])
  }

  var fates = List.filled(full.size, Fate.outlier)
  for g in 0..expected.gaps.size {
    edit gap = expected.gaps[g]
    gap.first = if gap.route_before is some(r) { last_reading(expected.routes[r]) + 1 } else { 0 }
    gap.end = if gap.route_after is some(r) {
      expected.routes[r].snaps[0].reading
    } else {
      full.size
    }

    for at in gap.first..gap.end { fates[at] = :in_gap(g) }
  }

  for at, fate in expected.fates { fates[numbers[at]] = fate }
  expect match_trace(network, full, options) == Matching { ..expected, fates }
}

fn last_reading(route: Route) -> Int { route.snaps[route.snaps.size - 1].reading }

test "a trail that keeps to the limit is never too fast, on any map" (seed: u32) {
  var rng = random.new(seed)
  scale = [0.001, 1.0, 1.0, 1.0, 1e6][rng.below(5)]
  network = tangle(edit rng, scale)
  options = Options {
    speed_limit: 12.0 * scale,
    noise: [1.0, 2.0, 9.0][rng.below(3)] * scale,
    max_outliers: rng.below(4),
    max_noise: 50.0 * scale,
  }

  // Each reading comes as soon as the limit allows.
  var readings = erratic_trail(edit rng, network, scale)
  for i in 1..readings.size {
    seconds = distance(readings[i - 1].position, readings[i].position) / options.speed_limit
    micros = (seconds * 1e6).ceil().to_int() else panic("the trail is finite")
    readings[i].time = readings[i - 1].time + 1us * micros
  }

  if each(false, true) {
    readings = with_noise(readings, _ => [1.0, 3.0, 12.0, 90.0][rng.below(4)] * scale)
  }

  expect match_trace(network, readings, options).gaps.all(gap => gap.cause is not :too_fast)
}

test "on a map with no one-way links, no gap is the wrong way" (seed: u32) {
  var rng = random.new(seed)
  network = all_two_way(tangle(edit rng, 1.0))
  options = Options { speed_limit: 12.0, noise: 2.0, max_outliers: rng.below(4) }
  found = match_trace(network, erratic_trail(edit rng, network, 1.0), options)
  expect found.gaps.all(gap => gap.cause is not :wrong_way)
}

// Exact readings of a lawful walk that never turns back, at 5 m/s. It's read at each node, and up
// to three times along each link.
fn lawful_walk(edit rng: Rng, network: Network) -> List<Reading> {
  var readings = List<Reading>(), time = Moment.epoch()
  var node = rng.below(network.nodes.size), last = -1
  for _ in 0..10 {
    var exits = List<(Int, Int)>()
    for id, link in network.links {
      if link.from == node { exits.push((id, link.to)) }
      if link.to == node and not link.is_one_way { exits.push((id, link.from)) }
    }

    exits.retain(exit => exit.0 != last)
    if exits.is_empty() { break }

    (id, next) = exits[rng.below(exits.size)]
    (from, to, count) = (network.nodes[node], network.nodes[next], 1 + rng.below(4))
    for i in 1..=count {
      part = F64(i) / F64(count)
      position = Point { x: from.x + (to.x - from.x) * part, y: from.y + (to.y - from.y) * part }
      time += 200us * (network.lengths_mm[id] / count + 1)
      readings.push(Reading { time, position })
    }

    (node, last) = (next, id)
  }

  readings
}

// The runs `first..end` of 7 or more readings that could be those of a parked vehicle. Once a stop
// has begun, it carries on past a wild reading if most of the next six come back, and soon.
fn possible_stops(readings: [Reading], options: Options) -> List<(Int, Int)> {
  noise = options.noise
  points = readings.map(reading => reading.position)
  var stops = List<(Int, Int)>()
  for first in 0..points.size {
    var kept = List<Point>(), is_stop = false
    for at in first..points.size {
      if is_stop {
        place = mean(kept)
        next = points[at + 1..].first_items(6).map(point => distance(point, place))
        returns = next.count(away => away <= 4.0 * noise) > 3
          and next.first_items(options.max_outliers).any(away => away <= 4.0 * noise)
        if distance(points[at], place) > 8.0 * noise and returns { continue }
      }

      kept.push(points[at])
      is_stop = kept.size >= 7 and spread(kept) <= 1.75 * noise
      if is_stop { stops.push((first, at + 1)) }
    }
  }

  stops
}

fn mean(points: [Point]) -> Point {
  count = F64(points.size)
  Point { x: points.sum(point => point.x) / count, y: points.sum(point => point.y) / count }
}

// The root mean square of the points' distances from their mean.
fn spread(points: [Point]) -> F64 {
  center = mean(points)
  (points.sum(point => distance(point, center).powi(2)) / F64(points.size)).sqrt()
}

// The readings that are more than six readings from any possible stop.
fn clear_of_stops(readings: [Reading], options: Options) -> List<Int> {
  stops = possible_stops(readings, options)
  List
    .filled_by(readings.size, at => at)
    .filter(at => { not stops.any(((first, end)) => first - 6 <= at < end + 6) })
}

// A ride that shuffles about within the noise may be taken to have stood still, but only there.
fn expect_snapped_clear_of_stops(found: Matching, readings: [Reading], options: Options) {
  for at in clear_of_stops(readings, options) {
    expect found.fates[at] is :matched(0, _)
    expect found.snap(at) is some(snap)
      and distance(snap.point, readings[at].position) <= options.noise
  }
}

test "exact readings of a lawful ride are all on one route, on any map" (seed: u32) {
  var rng = random.new(seed)
  network = tangle(edit rng, 1.0)
  readings = lawful_walk(edit rng, network)
  options = Options {
    speed_limit: [5.5, 12.0, 1000.0][rng.below(3)],
    noise: [0.1, 1.0, 5.0][rng.below(3)],
    max_detour: [1.0, 3.0, 1000.0][rng.below(3)],
    max_outliers: rng.below(4),
  }

  found = match_trace(network, readings, options)
  expect found.gaps.is_empty() and found.routes.size <= 1
  expect_snapped_clear_of_stops(found, readings, options)
}

test "a wait excuses only the readings that are within six of it" {
  places = List.filled_by(20, i => (5 * i, 0))
    + List.filled(30, (100, 0))
    + List.filled_by(21, i => (100 + 5 * i, 0))
  readings = trace_of(places, 1s)
  options = Options { speed_limit: 9.0, noise: 1.0 }
  found = match_trace(map_of([(0, 0), (200, 0)], "0-1"), readings, options)
  expect found.fates.size == 71 and found.routes.size == 1 and found.gaps.is_empty()

  // The wait is readings 20 to 50, and the one on each side could be part of it.
  expect clear_of_stops(readings, options)
    == List.filled_by(13, i => i) + List.filled_by(13, i => 58 + i)
  expect_snapped_clear_of_stops(found, readings, options)
}

test "a possible stop carries on past a far reading, if the next ones come back" {
  xs = [0, 15, 30]
    + List.filled(6, 45)
    + [-15]
    + List.filled(5, 45)
    + [-15, 15, 45, 45, 45, 25, 5, -15]
  readings = trace_of(xs.map(x => (x, 0)), 15s)
  expect possible_stops(readings, courier).has((2, 15))
  found = match_trace(map_of([(-15, 0), (45, 0)], "0-1 0-1"), readings, courier)
  expect found.routes.size == 1 and found.gaps.is_empty()
  expect_snapped_clear_of_stops(found, readings, courier)
}

test "the extremes of every range can be matched" {
  nodes = [Point { x: -1e9, y: -1e9 }, Point { x: 1e9, y: 1e9 }, Point { x: 1e9, y: 1e9 - 0.002 }]
  network = Network.new(nodes, [Link { from: 0, to: 1 }, Link { from: 1, to: 2 }])
  readings = [
    Reading { time: Moment.from_seconds(-576_460_752_303), position: nodes[0] },
    Reading { time: Moment.from_seconds(576_460_752_303), position: nodes[2] },
  ]

  options = Options {
    speed_limit: each(0.001, 1e9),
    noise: each(0.001, 1e9),
    max_detour: each(1.0, 1000.0),
    max_outliers: each(0, 1 << 56),
  }

  found = match_trace(network, readings, options)
  expect_accounted_for(found, 2, options)
  if options.speed_limit == 1e9 { expect found.routes.map(route => route.snaps.size) == [2] }
}

test "the extremes of a reading's noise can be matched side by side" {
  network = map_of([(0, 0), (100, 0), (100, 100)], "0-1 1>2")
  (run, waits) = (each(1, 2, 9), each(false, true))
  places = List.filled_by(20, i => (if waits { 50 } else { 5 * i }, 0))
  noises = each([0.001, 1e9], [1e9, 0.001])
  readings = with_noise(trace_of(places, 1s), i => noises[i / run % 2])
  found = match_trace(network, readings, Options { ..courier, max_noise: 1e9 })
  expect found.routes.size == 1 and found.gaps.is_empty()
}
