// Times matching on a town of a million junctions.

import random
import tracematch { Link, Network, Options, Point, Reading, match_trace }
import ./town { Habits, town, wander }

const phone = Options { speed_limit: 10.0, noise: 5.0 }

fn report(name: Str, network: Network, readings: [Reading], options: Options) {
  start = Clock.monotonic()
  found = match_trace(network, readings, options)
  took = (Clock.monotonic() - start).ms()
  counts = "{found.routes.size} routes, {found.gaps.size} gaps, {found.forks.size} forks"
  Console.print("{name}: {readings.size} readings in {took} ms ({counts})")
}

// The same streets, with each link cut into pieces, as a map draws a curve.
fn in_pieces(network: Network, pieces: Int) -> Network {
  var nodes = copy network.nodes, links = List<Link>()
  for link in network.links {
    (a, b) = (network.nodes[link.from], network.nodes[link.to])
    var from = link.from
    for piece in 1..pieces {
      part = F64(piece) / F64(pieces)
      nodes.push(Point { x: a.x + (b.x - a.x) * part, y: a.y + (b.y - a.y) * part })
      links.push(Link { ..link, from, to: nodes.size - 1 })
      from = nodes.size - 1
    }

    links.push(Link { ..link, from })
  }

  Network.new(nodes, links)
}

// Every other run of `count` readings is given this noise.
fn with_poor(take readings: List<Reading>, count: Int, noise: F64) -> List<Reading> {
  var rng = random.new(2)
  added = (noise * noise - phone.noise * phone.noise).sqrt()
  for i in 0..readings.size {
    if i / count % 2 == 0 { continue }
    readings[i].position.x += rng.normal() * added
    readings[i].position.y += rng.normal() * added
    readings[i].noise = noise
  }

  readings
}

fn main() {
  var rng = random.new(1)
  start = Clock.monotonic()
  city = town(edit rng, 1000)
  Console.print("a map of {city.links.size} links in {(Clock.monotonic() - start).ms()} ms")

  habits = Habits { speed: 5.0, interval: 1s, noise: 5.0, stop_chance: 0.002, wild_chance: 0.001 }
  var day = wander(edit rng, city, habits, 86_400).readings
  report("a day, every second", city, day, phone)
  report("a day, with stubs trimmed", city, day, Options { ..phone, max_stub: 15.0 })
  report("a short ride", city, day[..600], phone)
  report("noise set to 30 m", city, day[..10_000], Options { ..phone, noise: 30.0 })
  report("a day, half in poor spells", city, with_poor(day, 120, 40.0), phone)
  report("a day, every other reading poor", city, with_poor(day, 1, 40.0), phone)
  report("a day, every other reading ignored", city, with_poor(day, 1, 1000.0), phone)
  for i in 500..510 { day[i].position.x = -1000.0 }
  report("a day with a gap", city, day, phone)

  sparse = wander(edit rng, city, Habits { ..habits, interval: 30s }, 2880).readings
  report("a day, every 30 seconds", city, sparse, phone)

  across = [city.nodes[0], city.nodes[1], city.nodes[500_500], city.nodes[500_501]]
  silent = List.filled_by(4, i => Reading { time: Moment.epoch() + 4h * i, position: across[i] })
  report("a silence of 56 km", city, silent, phone)

  village = town(edit rng, 30)
  readings = wander(edit rng, village, habits, 10_000).readings
  report("links of 2 m", in_pieces(village, 40), readings, phone)
}
