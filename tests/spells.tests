// Simulated rounds in a town, with spells of poor readings.

import random { Rng }
import tracematch { Network, match_trace }
import ../bench/town { Habits, Ride, Street, even_grid, wander, without_link }
import ./helpers { courier, shaken, with_noise }

// Blocks of 70 m. A quarter of the streets are one-way, and none of those is at the edge.
fn town_of_small_blocks() -> Network {
  even_grid(12, 70, street => Street { is_one_way: street % 4 == 1, is_reversed: street % 8 != 1 })
}

// A quarter of an hour, read every 3 s. Good spells last 1 to 3 minutes, and poor ones 1 to 4.
fn round_with_spells(seed: Int, network: Network) -> Ride {
  var rng = random.new(seed), noises = List<F64>()
  var trip = wander(edit rng, network, Habits { speed: 5.0, interval: 3s, noise: 0.0 }, 300)
  while noises.size < trip.readings.size {
    noises.grow_by(20 + rng.below(41), 4.0)
    noises.grow_by(20 + rng.below(61), [12.0, 20.0, 40.0][rng.below(3)])
  }

  trip.readings = shaken(with_noise(trip.readings, i => noises[i]), seed)
  trip
}

test "poor spells seldom split a lawful round" {
  set_time_limit(120s)
  network = town_of_small_blocks()
  var split = 0
  for seed in 0..20 {
    found = match_trace(network, round_with_spells(seed, network).readings, courier)
    if not found.gaps.is_empty() { split += 1 }
  }

  expect split <= 2
}

// A street that's ridden once, half a minute inside a good spell that follows a poor one. It comes
// with the reading that's nearest its middle.
fn street_in_a_good_spell(trip: Ride, network: Network) -> (Int, Int)? {
  for link in trip.links {
    middle = network.point_at(link, network.lengths_mm[link] / 2)
    at = try trip.places.find_min_by(place => place.distance_to(middle))
    is_well_inside =
      70 <= at < 290 and trip.readings[at - 10..at + 11].all(reading => reading.noise == 4.0)
    if is_well_inside and trip.links.count(other => other == link) == 1 { return (link, at) }
  }

  none
}

test "an unmapped street in a good spell is found, between poor spells" {
  set_time_limit(120s)
  network = town_of_small_blocks()
  var tried = 0, reported = 0
  for seed in 0..12 {
    trip = round_with_spells(seed, network)
    (lost, at) = street_in_a_good_spell(trip, network) else continue
    paths = match_trace(without_link(network, lost), trip.readings, courier).missing_paths
    tried += 1
    if paths.any(path => path.first_reading <= at <= path.last_reading) { reported += 1 }
  }

  expect tried >= 10 and reported * 10 >= tried * 9
}
