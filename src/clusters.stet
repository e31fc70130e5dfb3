// Runs of readings that are taken in one place.
//
// They tend to share one error. If each counted in full, a minute at a red light could outweigh the
// rest of a ride, and pull the route up the wrong street. So a cluster of readings shares a fixed
// weight, however many it has.

import ./geometry { Point }
import ./trace { Options, Reading }

// A cluster counts for as much as this many readings.
const full_size = 6

// How far a stop's readings may be from their mean, as a root mean square and a multiple of the
// noise. Noise alone makes it about 1.4.
const stop_spread = 1.75

// A reading's part in its cluster. Its weight is above 0, and at most 1. If the cluster is a stop,
// `stop` is the position of its first reading.
internal data Share { weight: F64, stop: Int? }

internal fn shares_of(readings: [Reading], options: Options) -> List<Share> {
  var shares = List<Share>()
  while shares.size < readings.size {
    first = shares.size
    (cluster, end) = first_cluster(readings[first..], options)
    weight = min(F64(full_size) / F64(cluster.size), 1.0)
    stop = if cluster.is_stop(options) { some(first) } else { none }
    shares.grow_by(end, Share { weight, stop })
    for at in cluster.absences { shares[first + at] = Share { weight: 1.0, stop: none } }
  }

  shares
}

// `scatter` is the sum of the squares of its readings' distances from `mean`. `absences` are the
// readings during a stop that are too far off to be part of it.
data Cluster { size: Int, mean: Point, scatter: F64 = 0.0, absences: List<Int> = [] }

fn Cluster.add(edit self, position: Point) {
  @size += 1
  before = position.distance_to(@mean)
  @mean = @mean.toward(position, 1.0 / F64(@size))
  @scatter += before * position.distance_to(@mean)
}

// It has too many readings to count in full, and noise is nearly enough to explain their scatter.
fn Cluster.is_stop(self, options: Options) -> Bool {
  @size > full_size and (@scatter / F64(@size)).sqrt() <= stop_spread * options.noise
}

// The first readings that stay within the search radius of their mean, and where they end. A stop
// carries on past one that doesn't, if most of the next few do.
fn first_cluster(readings: [Reading], options: Options) -> (Cluster, Size) {
  radius = options.search_radius()
  var cluster = Cluster { size: 1, mean: readings[0].position }
  for at in 1..readings.size {
    distance = readings[at].position.distance_to(cluster.mean)
    if distance > radius {
      ahead = readings[at + 1..].first_items(full_size)
      returns = ahead.count(next => next.position.distance_to(cluster.mean) <= radius)
      if not (cluster.is_stop(options) and returns > full_size / 2) { return (cluster, at) }
    }

    if distance > 2.0 * radius {
      cluster.absences.push(at)
    } else {
      cluster.add(readings[at].position)
    }
  }

  (cluster, readings.size)
}
