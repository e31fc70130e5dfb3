// Short ways to write a map and a trace, and to read what became of it.

import random
import tracematch { Cause, Link, Matching, Network, Options, Point, Reading }

pub const bike = Options { speed_limit: 10.0, noise: 2.0 }
pub const courier = Options { speed_limit: 9.0, noise: 5.0 }

pub fn at(x: Int, y: Int) -> Point { Point { x: F64(x), y: F64(y) } }

// Each link is written as "0-1", or as "0>1" if it's one-way.
pub fn map_of(places: [(Int, Int)], links: Str) -> Network {
  Network.new(places.map(((x, y)) => at(x, y)), links.words().map(word => link_of(word)))
}

fn link_of(word: Str) -> Link {
  is_one_way = word.has('>')
  ends = word.split(if is_one_way { '>' } else { '-' }).filter_map(end => end.to_int())
  Link { from: ends[0], to: ends[1], is_one_way }
}

pub fn timed(points: [Point], interval: Duration) -> List<Reading> {
  List.filled_by(points.size, i => Reading {
    time: Moment.epoch() + interval * i,
    position: points[i],
  })
}

pub fn trace_of(places: [(Int, Int)], interval: Duration) -> List<Reading> {
  timed(places.map(((x, y)) => at(x, y)), interval)
}

// Exact readings, one a second, of a vehicle that goes from corner to corner at a steady speed.
pub fn ride(corners: [(Int, Int)], speed: F64) -> List<Reading> {
  timed(points_along(corners.map(((x, y)) => at(x, y)), speed), 1s)
}

// Points that are `spacing` meters apart, along the way from corner to corner.
pub fn points_along(corners: [Point], spacing: F64) -> List<Point> {
  walk(corners.map(place => Call { place }), 1.0, spacing).map(seen => seen.place)
}

// Gives each reading the noise that `noise_at` returns for its number.
pub fn with_noise(take readings: List<Reading>, noise_at: fn(Int) -> F64?) -> List<Reading> {
  for i in 0..readings.size { readings[i].noise = noise_at(i) }
  readings
}

// Adds as much noise as each reading claims, or else as `options` expects.
pub fn shaken(take readings: List<Reading>, seed: Int, options: Options = bike) -> List<Reading> {
  var rng = random.new(seed)
  for edit reading in readings {
    noise = reading.noise else options.noise
    reading.position.x += rng.normal() * noise
    reading.position.y += rng.normal() * noise
  }

  readings
}

// One character for each reading: its route's number, x for an outlier, or a dot in a gap.
pub fn picture(matching: Matching) -> Text {
  marks = matching.fates.map(fate => match fate {
    :matched(route, _) => "{route}"
    :outlier => "x"
    :in_gap(_) => "."
  })

  marks.join("")
}

pub fn links_of(matching: Matching) -> List<List<Int>> {
  matching.routes.map(route => route.links())
}

// Each route's length, to the nearest meter.
pub fn lengths_of(found: Matching) -> List<F64> {
  found.routes.map(route => route.length().round())
}

pub fn causes(found: Matching) -> List<Cause> { found.gaps.map(gap => gap.cause) }

pub fn gap_ranges(found: Matching) -> List<(Int, Int)> {
  found.gaps.map(gap => (gap.first, gap.end))
}

// The links that each missing path leaves and rejoins.
pub fn joins(found: Matching) -> List<(Int?, Int?)> {
  found.missing_paths.map(path => (path.leaves_link, path.rejoins_link))
}

// One two-way link, that goes east from (0, 0).
pub fn road(length: Int = 600) -> Network { map_of([(0, 0), (length, 0)], "0-1") }

// It goes far enough each way that no ride to and fro reaches an end.
pub fn long_road() -> Network { map_of([(-2000, 0), (2000, 0)], "0-1") }

// Readings 4 to 6 have this noise, and are this far to the side of the road.
pub fn swerve(aside: Int, noise: F64?) -> List<Reading> {
  places = List.filled_by(11, i => (50 + 50 * i, if 4 <= i <= 6 { aside } else { 0 }))
  with_noise(trace_of(places, 10s), i => if 4 <= i <= 6 { noise } else { none })
}

// A place that a vehicle goes straight to, and how many seconds it waits there.
pub data Call { place: Point, wait: F64 = 0.0 }

// Exact readings of a vehicle that makes these calls at a steady speed.
pub fn making_calls(calls: [Call], speed: F64, interval: Duration) -> List<Reading> {
  going_indoors(calls, speed, interval, () => none)
}

// The same, where those after it gets to a call and before it leaves have `noise_indoors`.
pub fn going_indoors(
  calls: [Call],
  speed: F64,
  interval: Duration,
  noise_indoors: fn() -> F64?,
) -> List<Reading> {
  sightings = walk(calls, speed, interval.float_seconds())
  readings = timed(sightings.map(seen => seen.place), interval)
  with_noise(readings, i => if sightings[i].is_waiting { noise_indoors() } else { none })
}

data Sighting { place: Point, is_waiting: Bool }

// Where a vehicle that makes these calls is at first, and then every `interval` seconds.
fn walk(calls: [Call], speed: F64, interval: F64) -> List<Sighting> {
  var sightings = List<Sighting>(), from = calls[0].place, left_at = 0.0
  for Call { place, wait } in calls {
    took = from.distance_to(place) / speed
    (arrives_at, leaves_at) = (left_at + took, left_at + took + wait)
    loop {
      now = interval * F64(sightings.size)
      if now > leaves_at + 1e-9 { break }

      here = if now < arrives_at { partway(from, place, now - left_at, took) } else { place }
      sightings.push(Sighting { place: here, is_waiting: arrives_at < now < leaves_at })
    }

    (from, left_at) = (place, leaves_at)
  }

  sightings
}

// It divides last, so that a place that's a whole number of meters along comes out exact.
fn partway(from: Point, to: Point, part: F64, total: F64) -> Point {
  Point { x: from.x + (to.x - from.x) * part / total, y: from.y + (to.y - from.y) * part / total }
}

// The length of the line through the readings.
pub fn distance_seen(readings: [Reading]) -> F64 {
  var seen = 0.0
  for i in 1..readings.size {
    seen += readings[i - 1].position.distance_to(readings[i].position)
  }

  seen
}
