// Matches a courier's ride to a small map, and says what it found. Given a file's name, it also
// draws the result there as an SVG.

import io
import random
import tracematch { Link, Matching, Network, Options, Point, Reading, match_trace }
import ./drawing { draw }

const courier = Options { speed_limit: 9.0, noise: 3.0 }

fn point(x: Int, y: Int) -> Point { Point { x: F64(x), y: F64(y) } }

// The road along the bottom divides around an island. The park at the top right has no paths.
fn neighborhood() -> Network {
  south = [(0, 0), (60, 0), (75, 3), (115, 3), (75, -3), (115, -3), (130, 0), (220, 0), (340, 0)]
  north = [(340, 80), (340, 180), (220, 180), (100, 180), (0, 180), (0, 80), (100, 80), (220, 80)]
  streets: List<List<Int>> = [
    [0, 1, 2, 3, 6],
    [1, 4, 5, 6, 7, 8, 9, 10, 11, 12, 13, 14, 0],
    [14, 15, 16, 9],
    [7, 16],
  ]

  var links = List<Link>()
  for street in streets {
    for i in 1..street.size { links.push(Link { from: street[i - 1], to: street[i] }) }
  }

  links.push(Link { from: 15, to: 12, is_one_way: true })
  Network.new((south[..] + north).map(((x, y)) => point(x, y)), links)
}

// A reading every two seconds. The courier cuts across the park, and goes down a one-way street the
// wrong way. One reading is far out.
fn couriers_ride() -> List<Reading> {
  corners = [(10, 0), (340, 0), (340, 80), (220, 180), (100, 180), (100, 80), (0, 80), (0, 30)]
  var rng = random.new(1), readings = List<Reading>()
  for i in 1..corners.size {
    (from, to) = (point(corners[i - 1].0, corners[i - 1].1), point(corners[i].0, corners[i].1))
    count = (from.distance_to(to) / 10.0).to_int() else panic("the corners are finite")
    for step in 0..count {
      part = F64(step) / F64(count)
      x = from.x + (to.x - from.x) * part + rng.normal() * 3.0
      y = from.y + (to.y - from.y) * part + rng.normal() * 3.0
      readings.push(Reading { time: Moment.epoch() + 2s * readings.size, position: Point { x, y } })
    }
  }

  readings[26].position.y += 45.0
  readings
}

fn describe(found: Matching) {
  for r, route in found.routes {
    Console.print("route {r}: {route.length().to_fixed(0)} m along links {route.links()}")
  }

  for reading, fate in found.fates {
    if fate is :outlier { Console.print("reading {reading} is an outlier") }
  }

  for fork in found.forks {
    odds = fork.odds.to_fixed(1)
    Console.print("links {fork.taken} are only {odds} times as likely as {fork.alternative}")
  }

  for gap in found.gaps {
    Console.print("readings {gap.first}..{gap.end} are a gap: {gap.cause}")
  }

  for path in found.missing_paths {
    if path.leaves_link is some(from) and path.rejoins_link is some(to) {
      Console.print("a path may be missing from link {from} to link {to}")
    }
  }
}

fn main() {
  network = neighborhood()
  readings = couriers_ride()
  found = match_trace(network, readings, courier)
  describe(found)
  if Env.args() is [file] { io.save("{file}", draw(network, readings, found).xml()) }
}
