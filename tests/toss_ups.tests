// Rides that two streets explain equally well. Whatever else the ride does, there has to be a fork
// that names both.

import random { Rng }
import tracematch { Link, Matching, Network, Options, Point, match_trace }
import ./helpers { Call, at, courier, making_calls, shaken }

// A map that's being drawn. Each street is known by its links.
data Drawing { nodes: List<Point> = [], links: List<Link> = [] }

fn Drawing.node_at(edit self, place: Point) -> Int {
  @nodes.push_unique(place)
  @nodes.find(place) else panic("it was just added")
}

// Draws a two-way street through these corners, with each side in this many pieces.
fn Drawing.street(edit self, corners: [(Int, Int)], pieces: Int = 1) -> Set<Int> {
  first = @links.size
  for i in 1..corners.size {
    (a, b) = (corners[i - 1], corners[i])
    var from = @node_at(at(a.0, a.1))
    for piece in 1..=pieces {
      to = @node_at(Point {
        x: F64(a.0) + F64((b.0 - a.0) * piece) / F64(pieces),
        y: F64(a.1) + F64((b.1 - a.1) * piece) / F64(pieces),
      })

      @links.push(Link { from, to })
      from = to
    }
  }

  Set.of(List.filled_by(@links.size - first, i => first + i))
}

fn Drawing.network(self) -> Network { Network.new(@nodes, @links) }

fn has_fork_between(a: Set<Int>, b: Set<Int>, found: Matching) -> Bool {
  found.forks.any(fork => {
    (taken, other) = (Set.of(fork.taken), Set.of(fork.alternative))
    (taken.has_any(a) and other.has_any(b)) or (taken.has_any(b) and other.has_any(a))
  })
}

// Matches exact readings of a ride from corner to corner. It may wait at any that's off the road
// along y = 0. A wait at the mouths of two streets would favor the one that it passes.
fn match_any_ride(corners: [(Int, Int)], drawing: Drawing, edit rng: Rng) -> Matching {
  calls = corners.map(((x, y)) => Call {
    place: at(x, y),
    wait: if y != 0 and rng.chance(0.3) { 30.0 } else { 0.0 },
  })

  readings = making_calls(calls, 5.0, [500ms, 1s, 2s, 4s, 10s][rng.below(5)])
  match_trace(drawing.network(), readings, courier)
}

test "a trip midway between two side streets is a fork, wherever the ride goes next" (seed: u32) {
  var rng = random.new(seed), drawing = Drawing {}
  (aside, pieces) = (1 + rng.below(5), 1 + rng.below(3))
  _ = drawing.street([(-300, 0), (-aside, 0), (aside, 0), (300, 0)], 1 + rng.below(3))
  left = drawing.street([(-aside, 0), (-aside, 300)], pieces)
  right = drawing.street([(aside, 0), (aside, 300)], pieces)

  // It may go part of the way back, and up again, before it comes out.
  depth = 80 + rng.below(200)
  trip: List<(Int, Int)> = if rng.chance(0.3) {
    [(0, depth), (0, 30), (0, depth)]
  } else {
    [(0, depth)]
  }

  (start, end) = ([-200, 200][rng.below(2)], [-200, 200][rng.below(2)])
  corners = [(start, 0), (0, 0)][..] + trip + [(0, 0), (end, 0)]
  expect has_fork_between(left, right, match_any_ride(corners, drawing, edit rng))
}

test "a cart that's put in the wrong aisle nearly always has a fork that names the right one" {
  var drawing = Drawing {}
  _ = drawing.street(List.filled_by(21, i => (3 * i, 0)))
  aisles = List.filled_by(21, i => drawing.street([(3 * i, 0), (3 * i, 40)]))
  calls = [at(0, 0), at(30, 0), at(30, 20), at(30, 0), at(60, 0)].map(place => Call { place })

  // Noise may honestly make the wrong aisle ten times as likely, but seldom a hundred.
  cart = Options { speed_limit: 3.0, noise: 2.0, doubt_odds: 100.0 }

  var wrong = 0, unwarned = 0
  for seed in 0..500 {
    found = match_trace(drawing.network(), shaken(making_calls(calls, 1.5, 5s), seed, cart), cart)
    if found.routes.any(route => aisles[10].has_any(Set.of(route.links()))) { continue }
    wrong += 1
    if not found.forks.any(fork => aisles[10].has_any(Set.of(fork.alternative))) { unwarned += 1 }
  }

  expect wrong >= 20 and unwarned * 20 <= wrong
}

test "a trip midway between two side streets is a fork, if it begins or ends at them" (seed: u32) {
  var rng = random.new(seed), drawing = Drawing {}
  (aside, pieces) = (1 + rng.below(4), 1 + rng.below(3))
  _ = drawing.street([(-300, 0), (-aside, 0), (aside, 0), (300, 0)])
  left = drawing.street([(-aside, 0), (-aside, 300)], pieces)
  right = drawing.street([(aside, 0), (aside, 300)], pieces)

  // The depot is at the streets' mouths, or a little way up.
  depot = (0, rng.below(2) * rng.below(25))
  far = (0, 80 + rng.below(200))
  rides: List<List<(Int, Int)>> = [
    [depot, far, depot],
    [(-200, 0), (0, 0), far, depot],
    [depot, far, (0, 0), (200, 0)],
  ]
  expect has_fork_between(left, right, match_any_ride(rides[rng.below(3)], drawing, edit rng))
}

test "laps midway between two ring roads are a fork, wherever they end" (seed: u32) {
  var rng = random.new(seed), drawing = Drawing {}
  (side, aside, pieces) = (100 + rng.below(400), 1 + rng.below(3), 1 + rng.below(3))
  outer = drawing.street(square(-aside, side + aside), pieces)
  inner = drawing.street(square(aside, side - aside), pieces)

  lap = [(side / 2, 0)][..] + square(0, side)[1..]
  corners =
    List.filled(1 + rng.below(2), lap).flat_map(one => one) + [(side / 2 + rng.below(60) - 30, 0)]
  readings =
    making_calls(corners.map(((x, y)) => Call { place: at(x, y) }), 5.0, 1s * (1 + rng.below(5)))
  found = match_trace(drawing.network(), readings, Options { ..courier, doubt_odds: 1e6 })
  expect has_fork_between(outer, inner, found)
}

fn square(low: Int, high: Int) -> List<(Int, Int)> {
  [(low, low), (high, low), (high, high), (low, high), (low, low)]
}

test "a ride that only begins, ends or waits at a junction has no fork" (seed: u32) {
  var rng = random.new(seed), drawing = Drawing {}
  for end in [(-300, 0), (300, 0), (0, -300), (0, 300)] { _ = drawing.street([(0, 0), end]) }
  near = Call { place: at(rng.below(15) - 7, rng.below(15) - 7), wait: 60.0 * F64(rng.below(3)) }
  (far, junction) = (Call { place: at(-200, 0) }, Call { place: at(0, 0) })
  rides: List<List<Call>> = [[far, junction, near], [near, junction, far], [near]]
  readings = making_calls(rides[rng.below(3)], 5.0, 1s * (1 + rng.below(10)))
  expect match_trace(drawing.network(), readings, courier).forks.is_empty()
}
