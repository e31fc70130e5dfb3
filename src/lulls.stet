// Runs of poor readings that may have been taken in one place, between two good readings.
//
// A short wait has too few readings to be a stop, and a long one's stop may leave out the good
// readings on each side. Given time, a route would then go round a block to follow the poor ones.

import ./clusters { Cluster, Share }
import ./trace { Options, Reading, is_poor_beside, radius_in_noise }

// How far two places that are really the same may seem apart, as a multiple of their joint noise.
const allowance = 3.0

// `first` and `last` are the good readings, and `most_noise` is that of the poorest between them.
internal data Lull { first: Int, last: Int, most_noise: F64 }

// They're in order, and one may begin at the reading where another ends.
internal fn lulls_of(readings: [Reading], shares: [Share], options: Options) -> List<Lull> {
  var lulls = List<Lull>(), first = 0
  while first < readings.size {
    if lull_from(first, readings, shares, options) is some(lull) {
      lulls.push(lull)
      first = lull.last
    } else {
      first += 1
    }
  }

  lulls
}

fn lull_from(first: Int, readings: [Reading], shares: [Share], options: Options) -> Lull? {
  good = options.noise_of(readings[first])
  count =
    try readings[first + 1..].find_where(next => not is_poor_beside(options.noise_of(next), good))
  last = first + 1 + count
  if count == 0 or shares[first + 1..last].any(share => share.turns_back) { return none }

  // A stop has its own cost. And if both ends were cheap to reject, a route could profit from the
  // noise by going in and out of lulls that way.
  if shares[first].stop is not none and shares[first].stop == shares[last].stop { return none }
  if max(shares[first].weight, shares[last].weight) < 1.0 { return none }

  cluster = try Cluster.in_one_place(readings[first + 1..last], options)
  if not could_have_parked(cluster, readings[first..last + 1], options) { return none }
  Lull { first, last, most_noise: cluster.most_noise }
}

// Whether the vehicle could have been at the cluster's mean for all but the first and last of these
// readings. Those two also have to be within a poor reading's search radius of there, and of each
// other, or the cost of getting from one to the other might split the route.
fn could_have_parked(cluster: Cluster, readings: [Reading], options: Options) -> Bool {
  (before, after) = (readings[0], readings[readings.size - 1])
  way_in = options.speed_limit * (readings[1].time - before.time).float_seconds()
  way_out = options.speed_limit * (after.time - readings[readings.size - 2].time).float_seconds()
  (noise_before, noise_after) = (options.noise_of(before), options.noise_of(after))
  spans = [
    (before.position, cluster.mean, way_in, noise_before.hypot(cluster.mean_noise())),
    (cluster.mean, after.position, way_out, noise_after.hypot(cluster.mean_noise())),
    (before.position, after.position, way_in + way_out, noise_before.hypot(noise_after)),
  ]

  spans.all(((from, to, reach, noise)) => {
    from.distance_to(to) <= min(reach + allowance * noise, radius_in_noise * cluster.most_noise)
  })
}
