// Made-up towns and rides through them, for which the true route is known.

import random { Rng }
import tracematch { Link, Network, Point, Reading }

// One street of a grid. Its links point toward the higher nodes, unless it's reversed.
pub data Street { is_one_way: Bool, is_reversed: Bool = false }

// Joins nodes that are in rows of `side`. Each row and each column is a street, and `street_at`
// says what those with each number are like.
pub fn grid(nodes: [Point], side: Int, street_at: fn(Int) -> Street) -> Network {
  var links = List<Link>()
  for street in 0..side {
    Street { is_one_way, is_reversed } = street_at(street)
    for block in 1..side {
      (a, b) = if is_reversed { (block, block - 1) } else { (block - 1, block) }
      links.push(Link { from: street * side + a, to: street * side + b, is_one_way })
      links.push(Link { from: a * side + street, to: b * side + street, is_one_way })
    }
  }

  Network.new(nodes, links) catch _ { panic("a grid's links join its own nodes") }
}

// A grid of square blocks, with a corner at (0, 0).
pub fn even_grid(side: Int, block: Int, street_at: fn(Int) -> Street) -> Network {
  nodes =
    List.filled_by(side * side, i => Point { x: F64(i % side * block), y: F64(i / side * block) })
  grid(nodes, side, street_at)
}

// A grid of uneven blocks, about `block` meters across. The streets at its edge are two-way, and
// every third of the others is one-way, so every junction can be reached and left.
pub fn town(edit rng: Rng, side: Int, block: F64 = 80.0) -> Network {
  scale = block / 80.0
  nodes = List.filled_by(side * side, i => Point {
    x: (F64(i % side) * 80.0 + rng.float() * 20.0) * scale,
    y: (F64(i / side) * 80.0 + rng.float() * 20.0) * scale,
  })

  grid(nodes, side, street => Street {
    is_one_way: street % 3 == 1 and street < side - 1,
    is_reversed: street % 2 == 1,
  })
}

pub fn all_two_way(network: Network) -> Network {
  Network.new(network.nodes, network.links.map(link => Link { ..link, is_one_way: false }))
}

// The same map with one link left off. Those after it move down by one.
pub fn without_link(network: Network, link: Int) -> Network {
  Network.new(network.nodes, network.links[..link] + network.links[link + 1..])
}

pub data Habits {
  speed: F64,
  interval: Duration,
  noise: F64,
  // The chance of waiting for a minute at a reading, and of a reading being hundreds of meters out.
  stop_chance: F64 = 0.0,
  wild_chance: F64 = 0.0,
  // How much of one reading's error carries over to the next, from 0 to 1, as it does with real
  // GPS.
  drift: F64 = 0.0,
}

// `places` has where the vehicle really was at each reading.
pub data Ride { links: List<Int> = [], places: List<Point> = [], readings: List<Reading> = [] }

pub fn Ride.middle_link(self) -> Int { @links[@links.size / 2] }

// Wanders legally, and mostly straight on, for `count` readings.
pub fn wander(edit rng: Rng, network: Network, habits: Habits, count: Int) -> Ride {
  exits = exits_of(network)
  var trip = Ride {}, from = rng.below(network.nodes.size), along = 0.0, wait = 0s
  var (link, to) = exits[from][0]
  trip.links.push(link)

  var error_x = rng.normal(), error_y = rng.normal()
  fresh = (1.0 - habits.drift * habits.drift).sqrt()
  for i in 0..count {
    while along > network.nodes[from].distance_to(network.nodes[to]) {
      along -= network.nodes[from].distance_to(network.nodes[to])
      ahead = 2 * to - from
      from = to
      choices = exits[from].filter(exit => exit.0 != link)
      straight_on = if rng.chance(0.6) {
        choices.first_where(exit => exit.1 == ahead)
      } else {
        none
      }

      (link, to) = straight_on else choices[rng.below(choices.size)]
      trip.links.push(link)
    }

    (a, b) = (network.nodes[from], network.nodes[to])
    part = along / a.distance_to(b)
    place = Point { x: a.x + (b.x - a.x) * part, y: a.y + (b.y - a.y) * part }
    noise = if rng.chance(habits.wild_chance) { 300.0 } else { habits.noise }
    error_x = error_x * habits.drift + rng.normal() * fresh
    error_y = error_y * habits.drift + rng.normal() * fresh
    position = Point { x: place.x + error_x * noise, y: place.y + error_y * noise }
    trip.places.push(place)
    trip.readings.push(Reading { time: Moment.epoch() + habits.interval * i, position })

    if wait <= 0s and rng.chance(habits.stop_chance) { wait = 1m }
    if wait <= 0s { along += habits.speed * habits.interval.float_seconds() }
    wait -= habits.interval
  }

  trip
}

// For each node, the links that may be taken from it, and the nodes that they lead to.
fn exits_of(network: Network) -> List<List<(Int, Int)>> {
  var exits = List.filled(network.nodes.size, List<(Int, Int)>())
  for id, link in network.links {
    exits[link.from].push((id, link.to))
    if not link.is_one_way { exits[link.to].push((id, link.from)) }
  }

  exits
}
