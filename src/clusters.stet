// Runs of readings that are taken in one place, and how they're spread. staying_put.stet says what
// they're for.

import ./geometry { Point }
import ./trace { Options, Reading, is_poor_beside }

// A cluster counts for as much as this many readings. Its poor readings take little of that from
// its good ones.
const full_size = 6

// How far a stop's readings may be from their mean, as a root mean square, with each measured in
// its own noise. Noise alone makes it about 1.4.
const stop_spread = 1.75

// How far a parked vehicle's readings may be from their mean along any one line, measured in the
// same way. Noise alone makes it about 1.
const parked_spread = 1.44

internal data Cluster {
  size: Int,
  least_noise: F64,
  most_noise: F64,
  // The first reading's noise. A reading with half of that is worth four, and `worth` is their sum.
  noise: F64,
  worth: F64,
  // Each reading counts by its worth toward the mean, and toward `scatter`, which is the sum of the
  // squares of their distances from the mean.
  mean: Point,
  scatter: F64 = 0.0,
  // How much more of the scatter is along x than along y, and along one diagonal than the other.
  stretch: F64 = 0.0,
  slant: F64 = 0.0,
  // The readings during a stop that are too far off to be part of it.
  absences: List<Int> = [],
}

fn Cluster.new(position: Point, noise: F64) -> Cluster {
  Cluster { size: 1, least_noise: noise, most_noise: noise, noise, worth: 1.0, mean: position }
}

// All of these readings, if noise could explain their scatter. A few readings often spread further
// than a stop may, so they're allowed the scatter of three more.
internal fn Cluster.in_one_place(readings: [Reading], options: Options) -> Cluster? {
  var cluster = Cluster.new(readings[0].position, options.noise_of(readings[0]))
  for reading in readings[1..] { cluster.add(reading.position, options.noise_of(reading)) }
  for reading in readings {
    if reading.position.distance_to(cluster.mean) > options.radius_of(reading) { return none }
  }

  spread = (cluster.scatter / F64(cluster.size + 3)).sqrt()
  if spread <= stop_spread * cluster.noise { cluster } else { none }
}

// The standard deviation of the mean's error along each axis.
internal fn Cluster.mean_noise(self) -> F64 { @noise / @worth.sqrt() }

fn Cluster.worth_at(self, noise: F64) -> F64 { (@noise / noise) * (@noise / noise) }

fn Cluster.add(edit self, position: Point, noise: F64) {
  worth = @worth_at(noise)
  @size += 1
  @least_noise = min(@least_noise, noise)
  @most_noise = max(@most_noise, noise)
  @worth += worth
  (dx, dy, part) = (position.x - @mean.x, position.y - @mean.y, worth * (1.0 - worth / @worth))
  @stretch += part * (dx * dx - dy * dy)
  @slant += part * 2.0 * dx * dy
  before = position.distance_to(@mean)
  @mean = @mean.toward(position, worth / @worth)
  @scatter += worth * before * position.distance_to(@mean)
}

// The weight of a reading that has this noise. The cluster counts as the number of such readings
// that it's worth, if that's less than its size.
internal fn Cluster.weight_at(self, noise: F64) -> F64 {
  min(F64(full_size) / min(F64(@size), @worth / @worth_at(noise)), 1.0)
}

// It has too many readings to count in full, and noise is nearly enough to explain their scatter.
// So it's a stop, unless the trail turns back in it.
internal fn Cluster.is_stop(self) -> Bool {
  @size > full_size and (@scatter / F64(@size)).sqrt() <= stop_spread * @noise
}

// It has too few readings to tell, or they're more drawn out than a parked vehicle's.
internal fn Cluster.may_be_moving(self) -> Bool {
  widest_scatter = (@scatter + @stretch.hypot(@slant)) / 2.0
  @size <= full_size or (widest_scatter / F64(@size)).sqrt() > parked_spread * @noise
}

// The first cluster, and where it ends. The last good reading on the way to an indoor stop would
// hold the mean away from there, so a cluster that's no stop ends where a stop of poorer readings
// begins.
internal fn first_cluster(readings: [Reading], options: Options) -> (Cluster, Size) {
  (cluster, end) = gather(readings, options)
  if cluster.is_stop() { return (cluster, end) }

  var most_noise = cluster.noise
  for at in 1..end {
    noise = options.noise_of(readings[at])
    if is_poor_beside(noise, most_noise) and gather(readings[at..], options).0.is_stop() {
      return gather(readings[..at], options)
    }

    most_noise = max(most_noise, noise)
  }

  (cluster, end)
}

// The first readings that stay within their search radius of their mean, and where they end. A stop
// carries on past one that doesn't, if the next ones come back.
fn gather(readings: [Reading], options: Options) -> (Cluster, Size) {
  var cluster = Cluster.new(readings[0].position, options.noise_of(readings[0]))
  for at in 1..readings.size {
    radius = options.radius_of(readings[at])
    distance = readings[at].position.distance_to(cluster.mean)
    if distance > radius
        and not (cluster.is_stop() and come_back(readings[at + 1..], cluster.mean, options)) {
      return (cluster, at)
    }

    if distance > 2.0 * radius {
      cluster.absences.push(at)
    } else {
      cluster.add(readings[at].position, options.noise_of(readings[at]))
    }
  }

  (cluster, readings.size)
}

// Whether most of the next few readings are near a place, and one is before too many have strayed
// to be outliers. A longer trip needs U-turns, and a few of those cost more than a gap that has the
// whole of one stop in it.
fn come_back(next: [Reading], place: Point, options: Options) -> Bool {
  are_near = next.first_items(full_size)
    .map(reading => reading.position.distance_to(place) <= options.radius_of(reading))
  are_near.count(is_near => is_near) > full_size / 2
    and are_near.first_items(options.max_outliers).has(true)
}
