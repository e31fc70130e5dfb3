// Finds the readings at which a trail turns back, going by the readings alone.
//
// One reading that's a little to the side can't be told from a U-turn up a side street, so the
// search is slow to believe in those. It needs less persuading where the trail goes a good way, and
// then comes a good way back.

import ./geometry { Point }
import ./trace { Options, Reading, is_poor_beside }

// How far a trail has to go each way, as a multiple of the noise. With much less, the noise of a
// short wait would often count.
const least_move_back = 5.8

// The ways there and back have to be within about 45 degrees, so that a corner isn't a turn.
const least_cosine = 0.7

// For each reading, whether the trail turns back there.
internal fn turns_of(readings: [Reading], options: Options) -> List<Bool> {
  var turns = List.filled(readings.size, false)

  // `tip` is as far as the trail has got from `start`, which follows it at a distance.
  var start = 0, tip = 0
  for at, reading in readings {
    has_left_tip = are_apart(readings[tip], reading, options)
    if has_left_tip
        and are_apart(readings[start], readings[tip], options)
        and is_sharp(readings[start].position, readings[tip].position, reading.position) {
      turns[tip] = true
      start = tip
    }

    if has_left_tip or goes_past(readings[start], readings[tip], reading, options) { tip = at }
    while start + 1 < tip and are_apart(readings[start + 1], readings[tip], options) { start += 1 }
  }

  turns
}

fn are_apart(a: Reading, b: Reading, options: Options) -> Bool {
  a.position.distance_to(b.position) > least_move_back * options.noise_between(a, b)
}

fn is_sharp(from: Point, tip: Point, to: Point) -> Bool {
  product = (from.x - tip.x) * (to.x - tip.x) + (from.y - tip.y) * (to.y - tip.y)
  product > least_cosine * from.distance_to(tip) * to.distance_to(tip)
}

// A poor reading's error would often take it past a good one, and hide the turn there.
fn goes_past(start: Reading, tip: Reading, next: Reading, options: Options) -> Bool {
  start.position.distance_to(next.position) > start.position.distance_to(tip.position)
    and not is_poor_beside(options.noise_of(next), options.noise_of(tip))
}
