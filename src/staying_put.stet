// How a parked vehicle is kept still while its readings scatter around it.
//
// - A cluster is a run of readings in one place (clusters.stet), and each reading is in just one.
//   They tend to share one error, so they share a fixed weight. If each counted in full, a minute
//   at a red light could outweigh the rest of a ride, and pull the route up the wrong street. A
//   vehicle that goes to and fro stays near one place too, so each of its passes gets that weight.
// - A stop is a cluster that's long and tight enough to be a parked vehicle's, with no turn in it.
// - A lull is a run of poor readings between two good ones, where the vehicle may have been parked.
//   It covers what stops miss. A short wait has too few readings to be a stop, and a long one's
//   stop may leave out the good readings on each side. Lulls take no account of where clusters end.
// - Stirring is travel during a stop or a lull, and it has a cost. Weights alone aren't enough,
//   since a loop that's no bigger than the noise lets a route follow every reading, with no U-turn
//   to pay for. Given time, it would go round a block to follow poor ones.
//
// This file finds the weights and the price of stirring. `Leg.cost` in model.stet charges for it
// between two readings, and `Cells` in lattice.stet where a route begins, ends or turns.

import ./clusters { Cluster, first_cluster }
import ./trace { Options, Reading, is_poor_beside, radius_in_noise }
import ./turns { turns_of }

// The cost of stirring as far as the noise, among readings that count in full.
const cost_of_one_noise = 1.0

// How far two places that are really the same may seem apart, as a multiple of their joint noise.
const same_place_allowance = 3.0

// A reading's part in its cluster.
internal data Share {
  // It's above 0, and at most 1.
  weight: F64,
  stop: Stop?,
  // That of the cluster's best reading.
  least_noise: F64,
  // The trail turns back at this reading, and it's not just a parked vehicle's noise that does so.
  // That makes a U-turn cheaper here, and keeps the reading out of any stop, or the middle of a
  // lull.
  turns_back: Bool,
}

// Its first reading tells it from any other stop.
internal data Stop { first: Int, stirring_per_mm: F64 }

// `first` and `last` are the good readings on each side.
internal data Lull { first: Int, last: Int, stirring_per_mm: F64 }

// There's a share for each reading.
internal fn shares_of(readings: [Reading], options: Options) -> List<Share> {
  var turns = turns_of(readings, options), shares = List<Share>()
  while shares.size < readings.size {
    first = shares.size
    (cluster, size) = first_cluster(readings[first..], options)
    turn_count = keep_real_turns(edit turns[first..first + size], cluster)
    stop = stop_in(cluster, first, turn_count)
    for at in first..first + size {
      weight = weight_in(cluster, options.noise_of(readings[at]), turn_count)
      shares.push(Share { weight, stop, least_noise: cluster.least_noise, turns_back: turns[at] })
    }

    // A reading that's far from a stop counts in full, and may be a real trip.
    for at in cluster.absences {
      shares[first + at] = Share { ..shares[first + at], weight: 1.0, stop: none }
    }
  }

  shares
}

// A parked vehicle's noise turns back too, now and then. This clears a cluster's turns if that's
// all that they are, and returns how many are left.
fn keep_real_turns(edit turns: [Bool], cluster: Cluster) -> Int {
  if cluster.may_be_moving() { return turns.count(turn => turn) }
  for edit turn in turns { turn = false }
  0
}

// Each pass through a cluster gets its weight, and there's one more pass than there are turns.
fn weight_in(cluster: Cluster, noise: F64, turn_count: Int) -> F64 {
  min(cluster.weight_at(noise) * F64(turn_count + 1), 1.0)
}

// The price has to be the same all through a stop, or the noise wouldn't cancel out. It's set by
// the best readings, but kept low enough that the poorest one's error can't pay for a split.
fn stop_in(cluster: Cluster, first: Int, turn_count: Int) -> Stop? {
  if turn_count > 0 or not cluster.is_stop() { return none }
  by_the_best = price_per_mm(cluster.least_noise, cluster.weight_at(cluster.least_noise))
  Stop { first, stirring_per_mm: min(by_the_best, price_per_mm(cluster.most_noise, 1.0)) }
}

// What a route can gain from the noise falls with the square root of the readings' weight, and so
// does the price of stirring.
fn price_per_mm(noise: F64, weight: F64) -> F64 {
  cost_of_one_noise * weight.sqrt() / (noise * 1000.0)
}

// The price of stirring between two readings. It's 0 unless both are in one lull or one stop.
internal fn stirring_between(from: Int, to: Int, shares: [Share], lulls: [Lull]) -> F64 {
  if lulls.get(lulls.partition_point(lull => lull.last < to)) is some(lull) and lull.first <= from {
    return lull.stirring_per_mm
  }

  stop = shares[from].stop else return 0.0
  if shares[to].stop == stop { stop.stirring_per_mm } else { 0.0 }
}

// The lulls are in order, and one may begin at the reading where another ends.
internal fn lulls_of(readings: [Reading], shares: [Share], options: Options) -> List<Lull> {
  var lulls = List<Lull>(), first = 0
  while first < readings.size {
    if lull_from(first, readings, shares, options) is some(lull) {
      lulls.push(lull)
      first = lull.last
    } else {
      first += 1
    }
  }

  lulls
}

fn lull_from(first: Int, readings: [Reading], shares: [Share], options: Options) -> Lull? {
  good = options.noise_of(readings[first])
  count =
    try readings[first + 1..].find_where(next => not is_poor_beside(options.noise_of(next), good))
  last = first + 1 + count
  if count == 0 or shares[first + 1..last].any(share => share.turns_back) { return none }

  // A stop has its own cost. And if both ends were cheap to reject, a route could profit from the
  // noise by going in and out of lulls that way.
  if shares[first].stop is not none and shares[first].stop == shares[last].stop { return none }
  if max(shares[first].weight, shares[last].weight) < 1.0 { return none }

  cluster = try Cluster.in_one_place(readings[first + 1..last], options)
  if not could_have_parked(cluster, readings[first..last + 1], options) { return none }

  // It begins and ends with a good reading, so it has the highest price that a stop could.
  Lull { first, last, stirring_per_mm: price_per_mm(cluster.most_noise, 1.0) }
}

// Whether the vehicle could have been at the cluster's mean for all but the first and last of these
// readings. Those two also have to be within a poor reading's search radius of there, and of each
// other, or the cost of getting from one to the other might split the route.
fn could_have_parked(cluster: Cluster, readings: [Reading], options: Options) -> Bool {
  (before, after) = (readings[0], readings[readings.size - 1])
  way_in = options.speed_limit * (readings[1].time - before.time).float_seconds()
  way_out = options.speed_limit * (after.time - readings[readings.size - 2].time).float_seconds()
  (noise_before, noise_after) = (options.noise_of(before), options.noise_of(after))
  spans = [
    (before.position, cluster.mean, way_in, noise_before.hypot(cluster.mean_noise())),
    (cluster.mean, after.position, way_out, noise_after.hypot(cluster.mean_noise())),
    (before.position, after.position, way_in + way_out, noise_before.hypot(noise_after)),
  ]

  spans.all(((from, to, reach, noise)) => {
    from.distance_to(to)
      <= min(reach + same_place_allowance * noise, radius_in_noise * cluster.most_noise)
  })
}
