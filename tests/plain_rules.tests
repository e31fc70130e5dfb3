// The rules that an answer has to keep, as a user would measure them on a drawing. Nothing here
// uses the package's own checks.

import tracematch { Matching, Network, Options, Point, Reading, Route }

pub fn distance(a: Point, b: Point) -> F64 { (a.x - b.x).hypot(a.y - b.y) }

pub fn noise_of(reading: Reading, options: Options) -> F64 { reading.noise else options.noise }

fn is_between(point: Point, a: Point, b: Point, slack: F64) -> Bool {
  distance(a, point) + distance(point, b) <= distance(a, b) + slack
}

pub fn expect_drivable(
  route: Route,
  network: Network,
  readings: [Reading],
  options: Options,
  slack: F64,
) {
  line = route.points(network)
  var before: List<F64> = [0.0]
  for i, id in route.links() {
    link = network.links[id]
    (from, to) = (network.nodes[link.from], network.nodes[link.to])
    expect is_between(line[i], from, to, slack) and is_between(line[i + 1], from, to, slack)
    if link.is_one_way {
      expect distance(from, line[i]) <= distance(from, line[i + 1]) + slack
    }

    if i > 0 {
      last = network.links[route.steps[i - 1].link]
      expect [last.from, last.to].any(node => node == link.from or node == link.to)
    }

    before.push(before[i] + distance(line[i], line[i + 1]))
  }

  gone = route.snaps.map(snap => before[snap.step] + distance(line[snap.step], snap.point))
  for i, snap in route.snaps {
    noise = noise_of(readings[snap.reading], options)
    expect is_between(snap.point, line[snap.step], line[snap.step + 1], slack)
    expect distance(snap.point, readings[snap.reading].position) <= 4.0 * noise + 0.001
    if i > 0 {
      straight =
        distance(readings[route.snaps[i - 1].reading].position, readings[snap.reading].position)
      larger = max(noise, noise_of(readings[route.snaps[i - 1].reading], options))
      expect gone[i] - gone[i - 1] <= options.max_detour * straight + 24.0 * larger + slack
    }

    for j in 0..i {
      // Only a limit that isn't a whole number of millimeters may be passed, up to the next one.
      micros = (readings[snap.reading].time - readings[route.snaps[j].reading].time).micros()
      allowed_mm = (options.speed_limit * 1000.0 * F64(micros) / 1e6).ceil()
      expect -slack <= gone[i] - gone[j] <= allowed_mm / 1000.0 + slack
    }
  }
}

pub fn expect_accounted_for(found: Matching, count: Int, options: Options) {
  var claims = List.filled(count, 0), run = 0
  for route in found.routes {
    for snap in route.snaps { claims[snap.reading] += 1 }
  }

  for gap in found.gaps {
    for reading in gap.first..gap.end { claims[reading] += 1 }
  }

  expect found.fates.size == count
  for reading, fate in found.fates {
    expect claims[reading] == Int(fate is not :outlier)
    run = if fate is :outlier { run + 1 } else { 0 }
    expect run <= options.max_outliers
  }
}

fn find_run(links: [Int], run: [Int]) -> Int? {
  for at in 0..links.size {
    if links[at..].first_items(run.size) == run { return at }
  }

  none
}

// Each way of a fork is a legal walk between the nodes that it names.
pub fn expect_real_forks(found: Matching, network: Network, options: Options) {
  for fork in found.forks {
    links = found.routes[fork.route].links()
    (first, last) = (found.snap(fork.first_reading), found.snap(fork.last_reading))
    expect first is some(from)
      and last is some(to)
      and find_run(links[from.step..to.step + 1], fork.taken) is not none

    expect not fork.taken.is_empty() and not fork.alternative.is_empty()
    expect fork.taken != fork.alternative
    expect 1.0 <= fork.odds < options.doubt_odds and fork.first_reading <= fork.last_reading
    for reading in [fork.first_reading, fork.last_reading] {
      expect found.fates[reading] is :matched(r, _) and r == fork.route
    }

    var node = fork.parts_at else continue
    for id in fork.alternative {
      link = network.links[id]
      expect link.from == node or (link.to == node and not link.is_one_way)
      node = if link.from == node { link.to } else { link.from }
    }

    expect fork.rejoins_at is none or fork.rejoins_at == node
  }
}

// Each route has room for all of its forks' ways, one after another.
pub fn expect_forks_apart(found: Matching) {
  expect found.forks.map(fork => (fork.route, fork.first_reading)).is_sorted()
  for r, route in found.routes {
    links = route.links()
    var used = 0
    for fork in found.forks.filter(fork => fork.route == r) {
      from = max(used, found.snap(fork.first_reading)?.step else panic("it's matched"))
      to = found.snap(fork.last_reading)?.step else panic("it's matched")
      at = find_run(links[from..to + 1], fork.taken) else panic("two forks overlap")
      used = from + at + fork.taken.size
    }
  }
}
