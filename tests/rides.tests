// Simulated rides, whose true routes are known.

import random
import tracematch { Options, match_trace }
import ../bench/town { Habits, town, wander, without_link }
import ./helpers { at, map_of, timed }

const phone = Options { speed_limit: 10.0, noise: 5.0 }

// Expects one route that has nearly the same links as the ride, and places better than the
// readings.
fn expect_found(habits: Habits, count: Int, seed: Int) {
  var rng = random.new(seed)
  network = town(edit rng, 12)
  trip = wander(edit rng, network, habits, count)
  found = match_trace(network, trip.readings, phone)
  expect found.routes.size == 1 and found.gaps.is_empty()

  route = found.routes[0]
  (taken, truth) = (Set.of(route.links()), Set.of(trip.links))
  mistakes = taken.difference(truth).size + truth.difference(taken).size
  expect mistakes <= 2 + truth.size / 50  // A ride's first and last links may be barely touched.
  expect route.snaps.size >= count * 95 / 100

  var error = 0.0
  for snap in route.snaps { error += snap.point.distance_to(trip.places[snap.reading]) }
  expect error / F64(route.snaps.size) < habits.noise
}

test "a ride is found, however often it's sampled" {
  expect_found(
    Habits { speed: 5.0, interval: each(100ms, 1s, 5s, 15s), noise: 5.0 },
    500,
    each(1, 2),
  )
}

test "a ride is found through stops and wild readings" {
  habits = Habits { speed: 5.0, interval: 1s, noise: 5.0, stop_chance: 0.01, wild_chance: 0.02 }
  expect_found(habits, 800, each(1, 2, 3))
}

test "a slow ride with many stops is found, though its errors drift" {
  habits = Habits {
    speed: each(1.0, 5.0),
    interval: 1s,
    noise: 5.0,
    stop_chance: 0.02,
    drift: 0.95,
  }

  expect_found(habits, 3000, each(1, 2))
}

test "a ride that's always close to the speed limit isn't split" {
  expect_found(Habits { speed: 9.5, interval: each(100ms, 1s, 5s), noise: 5.0 }, 800, each(1, 2))
}

test "a vehicle that's parked for an hour goes nowhere" {
  var rng = random.new(1)
  network = map_of([(0, 0), (200, 0)], each("0-1", "0>1"))
  points = List.filled_by(3600, _ => {
    var point = at(102, 0)
    point.x += rng.normal() * 5.0
    point.y += rng.normal() * 5.0
    point
  })

  found = match_trace(network, timed(points, 1s), phone)
  expect found.routes.size == 1 and found.routes[0].length() < 20.0
}

test "a street that's left off the map is reported each time that it's used" {
  var rng = random.new(each(1..=6))
  network = town(edit rng, 12)
  trip =
    wander(edit rng, network, Habits { speed: 5.0, interval: each(200ms, 1s, 3s), noise: 5.0 }, 900)
  lost = trip.middle_link()
  street = network.links[lost]
  middle = network.point_at(lost, network.lengths_mm[lost] / 2)

  found = match_trace(without_link(network, lost), trip.readings, phone)
  expect found.missing_paths.size == trip.links.count(link => link == lost)
  expect found.gaps.size == found.missing_paths.size
  for path in found.missing_paths {
    for end in [network.nodes[street.from], middle, network.nodes[street.to]] {
      expect path.points.any(point => point.distance_to(end) < 30.0)
    }
  }
}
