// How much each reading counts for.
//
// Readings that are taken in one place tend to share one error. If each counted in full, a minute
// at a red light could outweigh the rest of a ride, and pull the route up the wrong street. So a
// cluster of readings shares a fixed weight, however many it has.

import ./trace { Options, Reading }

const cluster_weight = 6.0

// Each weight is above 0, and at most 1.
internal fn weights_of(readings: [Reading], options: Options) -> List<F64> {
  var weights = List<F64>()
  while weights.size < readings.size {
    size = cluster_size(readings[weights.size..], options)
    weights.grow_by(size, min(cluster_weight / F64(size), 1.0))
  }

  weights
}

// How many of the first readings stay within the search radius of their mean.
fn cluster_size(readings: [Reading], options: Options) -> Size {
  var mean = readings[0].position
  for at in 1..readings.size {
    if readings[at].position.distance_to(mean) > options.search_radius() { return at }
    mean = mean.toward(readings[at].position, 1.0 / F64(at + 1))
  }

  readings.size
}
