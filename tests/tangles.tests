// Draws tangled maps, and trails on them.

import random { Rng }
import tracematch { Link, Network, Options, Point, Reading }
import ./helpers { with_noise }

// The grid is coarse, so nodes coincide, and links overlap, repeat or loop back to one node.
pub fn tangle(edit rng: Rng, scale: F64) -> Network {
  nodes = List.filled_by(1 + rng.below(9), _ => Point {
    x: F64(rng.below(4)) * 20.0 * scale,
    y: F64(rng.below(4)) * 20.0 * scale,
  })

  links = List.filled_by(rng.below(14), _ => Link {
    from: rng.below(nodes.size),
    to: rng.below(nodes.size),
    is_one_way: rng.chance(0.4),
  })

  Network.new(nodes, links)
}

// It heads for one node after another, whether or not a link goes there.
pub fn erratic_trail(edit rng: Rng, network: Network, scale: F64) -> List<Reading> {
  waits = [0s, 1us, 200ms, 1s, 1s, 1s, 1s, 3s, 20s, 24h * 365_000]
  var readings = List<Reading>(), time = Moment.from_seconds(-30_000_000_000)
  var place = network.nodes[0], goal = place
  for _ in 0..rng.below(30) {
    if rng.chance(0.25) { goal = network.nodes[rng.below(network.nodes.size)] }
    place = Point { x: place.x + (goal.x - place.x) * 0.4, y: place.y + (goal.y - place.y) * 0.4 }
    noise = if rng.chance(0.1) { 30.0 * scale } else { 2.0 * scale }
    position = Point { x: place.x + rng.normal() * noise, y: place.y + rng.normal() * noise }
    time += waits[rng.below(waits.size)]
    readings.push(Reading { time, position })
  }

  readings
}

// A map, a trail and options. If `is_mixed`, most readings have their own noise. None is ignored.
pub fn any_input(edit rng: Rng, is_mixed: Bool) -> (Network, List<Reading>, Options, F64) {
  scale = [0.001, 1.0, 1.0, 1.0, 1e6][rng.below(5)]
  network = tangle(edit rng, scale)
  var readings = erratic_trail(edit rng, network, scale)
  options = Options {
    speed_limit: [1.0, 12.0, 12.0, 1000.0][rng.below(4)] * scale,
    noise: [1.0, 2.0, 9.0][rng.below(3)] * scale,
    max_detour: [1.0, 3.0, 1000.0][rng.below(3)],
    max_outliers: rng.below(4),
    doubt_odds: [1.0, 10.0, 1e6][rng.below(3)],
    max_noise: 50.0 * scale,
  }

  if is_mixed {
    readings = with_noise(readings, _ => {
      if rng.chance(0.8) { [1.0, 1.0, 1.3, 3.0, 12.0, 50.0][rng.below(6)] * scale } else { none }
    })
  }

  (network, readings, options, scale)
}

// Exact readings of a lawful walk that never turns back, at 5 m/s. It's read at each node, and up
// to three times along each link.
pub fn lawful_walk(edit rng: Rng, network: Network) -> List<Reading> {
  var readings = List<Reading>(), time = Moment.epoch()
  var node = rng.below(network.nodes.size), last = -1
  for _ in 0..10 {
    var exits = List<(Int, Int)>()
    for id, link in network.links {
      if link.from == node { exits.push((id, link.to)) }
      if link.to == node and not link.is_one_way { exits.push((id, link.from)) }
    }

    exits.retain(exit => exit.0 != last)
    if exits.is_empty() { break }

    (id, next) = exits[rng.below(exits.size)]
    (from, to, count) = (network.nodes[node], network.nodes[next], 1 + rng.below(4))
    for i in 1..=count {
      part = F64(i) / F64(count)
      position = Point { x: from.x + (to.x - from.x) * part, y: from.y + (to.y - from.y) * part }
      time += 200us * (network.lengths_mm[id] / count + 1)
      readings.push(Reading { time, position })
    }

    (node, last) = (next, id)
  }

  readings
}
