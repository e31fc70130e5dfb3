// Keeps poor readings from hiding what the good ones around them show.
//
// A poor reading fits almost any street nearby. A route could step from one to the next, and reject
// the good readings between them a few at a time, where those alone would have made a gap. So the
// poor readings among such good ones are overruled, and may not be matched.

import ./model { Model }
import ./outrunning { is_in_reach }
import ./trace { Options, Reading, is_poor_beside }

// More poor readings in a row than this are a poor spell, of which good ones say nothing.
internal const most_scattered = 6

internal fn has_poor_readings(readings: [Reading], options: Options) -> Bool {
  noises = readings.map(reading => options.noise_of(reading))
  noises.min() is some(least) and noises.any(noise => is_poor_beside(noise, least))
}

// The readings that are overruled, given the ones that a search matched.
internal fn overruled_readings(matched: [Bool], model: Model) -> Set<Int> {
  (readings, options) = (model.readings, model.options)
  fits = List.filled_by(readings.size, at => matched[at] or is_parked_on_the_map(at, model))
  var overruled = Set<Int>()
  for first, good in readings {
    if fits[first] { continue }

    last = end_of_run(first, fits, readings, options) else continue
    for at in first + 1..last {
      if is_poor_beside(options.noise_of(readings[at]), options.noise_of(good)) {
        _ = overruled.add(at)
      }
    }
  }

  overruled
}

// It costs little to reject a reading in a stop, so that shows nothing if it's near a link.
fn is_parked_on_the_map(reading: Int, model: Model) -> Bool {
  model.shares[reading].stop is not none and model.is_near_a_link(reading)
}

// Counts on from a reading that doesn't fit the map, passing over those that are poor beside it,
// and returns the one that makes too many to be outliers. It's none if a good one fits first, or if
// a poor one fits, and is so far from the last good one that that must be wild.
fn end_of_run(first: Int, fits: [Bool], readings: [Reading], options: Options) -> Int? {
  noise = options.noise_of(readings[first])
  var last = first, count = 1
  for at in first + 1..readings.size {
    if is_poor_beside(options.noise_of(readings[at]), noise) {
      if at - last > most_scattered { return none }
      if fits[at] and not is_in_reach(readings[last], readings[at], options) { return none }
    } else {
      if fits[at] { return none }
      (last, count) = (at, count + 1)
      if count > options.max_outliers { return last }
    }
  }

  none
}
