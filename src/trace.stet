// What a caller supplies with each trace, and the checks on it.

import ./geometry { Point, max_coordinate, whole }

// A link is a candidate for a reading if it's within this many times the noise. Only about one
// ordinary reading in 16,000 is further than that to the side of its path.
pub const radius_in_noise = 4.0

// Whether one noise is so much larger than another that its reading is poor beside the other's.
internal fn is_poor_beside(noise: F64, other: F64) -> Bool { noise > 1.5 * other }

pub data Reading {
  time: Moment,
  position: Point,
  // It means what the option does, and has the same range. If it's none, the option applies.
  noise: F64? = none,
}

pub data Options {
  // The fastest that the vehicle can go, in meters a second. From 0.001 to 1e9.
  speed_limit: F64,
  // The standard deviation of a reading's error along each axis, in meters, such as 5 for a phone's
  // GPS. It's for the readings that have none of their own. From 0.001 to 1e9.
  noise: F64,
  // Travel between two readings is implausible if it's longer than this many times the straight
  // distance, plus an allowance for noise. From 1 to 1000.
  max_detour: F64 = 3.0,
  // How many readings in a row may be rejected without splitting the route. Matching takes longer
  // as this grows.
  max_outliers: Size = 2,
  // A fork is doubtful if the way that was taken is less than this many times as likely as another.
  // From 1 to 1e6.
  doubt_odds: F64 = 10.0,
  // A reading whose own noise is over this is ignored. One that has none never is. From 0.001 to
  // 1e9.
  max_noise: F64 = 50.0,
  // A route's visit to a link is trimmed if it touches just one end, and never gets further from it
  // than this many meters. From 0, which trims nothing, to 1e9.
  max_stub: F64 = 0.0,
}

// A case that holds an Int gives the position of the reading that's at fault.
pub type TraceProblem =
  | reading_out_of_range(Int)
  | reading_out_of_order(Int)
  | bad_speed_limit
  | bad_noise
  | bad_max_detour
  | bad_doubt_odds
  | bad_reading_noise(Int)
  | bad_max_noise
  | bad_max_stub

pub TraceProblem is Shown {
  fn text(self) -> Text {
    match self {
      :reading_out_of_range(at) => "reading {at} needs coordinates within ±{max_coordinate} m"
      :reading_out_of_order(at) => "reading {at} is earlier than the one before it"
      :bad_speed_limit => "speed_limit has to be from 0.001 to 1e9 meters a second"
      :bad_noise => "noise has to be from 0.001 to 1e9 meters"
      :bad_max_detour => "max_detour has to be from 1 to 1000"
      :bad_doubt_odds => "doubt_odds has to be from 1 to 1e6"
      :bad_reading_noise(at) => "reading {at} needs a noise from 0.001 to 1e9 meters"
      :bad_max_noise => "max_noise has to be from 0.001 to 1e9 meters"
      :bad_max_stub => "max_stub has to be from 0 to 1e9 meters"
    }
  }
}

// The ranges keep every distance at a millimeter or more, and within an Int. An explanation that's
// much more than a million times less likely than the best is forgotten, so it can't be a fork.
pub spec fn is_valid_input(readings: [Reading], options: Options) -> Bool {
  0.001 <= options.speed_limit <= 1e9
    and 0.001 <= options.noise <= 1e9
    and 1.0 <= options.max_detour <= 1000.0
    and 1.0 <= options.doubt_odds <= 1e6
    and 0.001 <= options.max_noise <= 1e9
    and 0.0 <= options.max_stub <= 1e9
    and (every reading in readings {
      reading.position.x.abs() <= 1e9 and reading.position.y.abs() <= 1e9
    })
    and (every reading in readings { 0.001 <= own_noise(reading, options) <= 1e9 })
    and every i in 1..readings.size { readings[i - 1].time <= readings[i].time }
}

// The noise in a rule about one reading.
pub spec fn own_noise(reading: Reading, options: Options) -> F64 {
  if reading.noise is some(noise) { noise } else { options.noise }
}

// The noise in a rule about two readings.
pub spec fn larger_noise(a: Reading, b: Reading, options: Options) -> F64 {
  max(own_noise(a, options), own_noise(b, options))
}

internal fn check_input(readings: [Reading], options: Options) fails TraceProblem {
  claim succeeds == is_valid_input(readings, options)

  if not 0.001 <= options.speed_limit <= 1e9 { fail :bad_speed_limit }
  if not 0.001 <= options.noise <= 1e9 { fail :bad_noise }
  if not 1.0 <= options.max_detour <= 1000.0 { fail :bad_max_detour }
  if not 1.0 <= options.doubt_odds <= 1e6 { fail :bad_doubt_odds }
  if not 0.001 <= options.max_noise <= 1e9 { fail :bad_max_noise }
  if not 0.0 <= options.max_stub <= 1e9 { fail :bad_max_stub }

  for at, reading in readings {
    if not reading.position.is_in_range() { fail :reading_out_of_range(at) }
    if at > 0 and reading.time < readings[at - 1].time { fail :reading_out_of_order(at) }
    if reading.noise is some(noise) and not 0.001 <= noise <= 1e9 { fail :bad_reading_noise(at) }
  }
}

internal fn Options.noise_of(self, reading: Reading) -> F64 { reading.noise else @noise }

// Two readings are compared by the poorer one's noise.
internal fn Options.noise_between(self, a: Reading, b: Reading) -> F64 {
  max(@noise_of(a), @noise_of(b))
}

// How far a reading may be from the place that it's snapped to, in meters.
internal fn Options.radius_of(self, reading: Reading) -> F64 {
  radius_in_noise * @noise_of(reading)
}

// How far a reading with no noise of its own may be from the place that it's snapped to, in meters.
pub fn Options.search_radius(self) -> F64 { radius_in_noise * @noise }

// The speed limit, rounded down to whole millimeters a second.
internal fn Options.speed_limit_mm(self) -> Int {
  claim if 0.001 <= @speed_limit <= 1e9 { F64(result) <= @speed_limit * 1000.0 < F64(result + 1) }

  whole(@speed_limit * 1000.0)
}
