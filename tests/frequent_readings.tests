// A cart that's read so often that it goes only a few millimeters, or less, between readings.

import random
import tracematch { Matching, Options, Point, Reading, match_trace }
import ./helpers { causes, map_of, timed }

// Matches exact readings of a cart that goes steadily along one aisle.
fn match_cart(speed: F64, speed_limit: F64, per_second: Int, seconds: Int) -> Matching {
  points = List.filled_by(per_second * seconds + 1, i => {
    Point { x: 1.0 + speed * F64(i) / F64(per_second), y: 0.0 }
  })

  aisle = map_of([(0, 0), (100, 0)], "0-1")
  match_trace(aisle, timed(points, 1s / per_second), Options { speed_limit, noise: 0.05 })
}

test "a lawful cart that's read often has one route" {
  (speed, limit, per_second, seconds, length) =
    each((0.25, 0.29, 100, 120, 30.0), (1.35, 1.39, 100, 60, 81.0), (0.5, 0.9, 1000, 20, 10.0))

  found = match_cart(speed, limit, per_second, seconds)
  expect found.gaps.size == 0 and found.missing_paths.is_empty()
  expect found.routes.size == 1 and found.routes[0].length().is_near(length, 0.01)
  expect found.routes[0].snaps.size == per_second * seconds + 1
}

test "a speeding cart that's read often is still too fast" {
  found = match_cart(0.35, 0.29, 100, 120)
  expect found.routes.size > 1 and causes(found).all(cause => cause is :too_fast)
  expect found.missing_paths.is_empty()
  for route in found.routes {
    for i, snap in route.snaps {
      second = route.snaps[i..].first_items(101).filter(next => next.reading <= snap.reading + 100)
      expect second.all(next => next.traveled_mm - snap.traveled_mm <= 290)
    }
  }
}

test "a route keeps up with a lawful cart, however often and unevenly it's read" (seed: u32) {
  var rng = random.new(seed)
  limit_mm = 20 + rng.below(2000)
  options = Options { speed_limit: F64(limit_mm) / 1000.0, noise: [0.005, 0.05][rng.below(2)] }
  speed = options.speed_limit * [0.3, 0.9, 0.97][rng.below(3)]
  micros = [100, 333, 1000, 4000, 10_000, 33_333][rng.below(6)]
  is_uneven = rng.chance(0.5)

  // It turns a corner after a meter.
  start = Moment.epoch() + 1us * (rng.below(2_000_000) - 1_000_000)
  var readings = List<Reading>(), time = start
  for _ in 0..1000 {
    past_corner = speed * (time - start).float_seconds() - 1.0
    position = Point { x: min(past_corner, 0.0), y: max(past_corner, 0.0) }
    readings.push(Reading { time, position })
    time += 1us * if is_uneven { rng.below(3) * rng.below(2 * micros) } else { micros }
  }

  aisles = map_of([(-100, 0), (0, 0), (0, 100)], ["1-0 1-2", "0>1 1>2"][rng.below(2)])
  found = match_trace(aisles, readings, options)
  expect found.gaps.size == 0 and found.fates.all(fate => fate is :matched(0, _))

  // How far each snap is ahead of a cart at the limit. None gains a millimeter on an earlier one.
  var least_nm = 0
  for snap in found.routes[0].snaps {
    micros_gone = (readings[snap.reading].time - start).micros()
    ahead_nm = snap.traveled_mm * 1_000_000 - limit_mm * micros_gone
    expect ahead_nm - least_nm < 1_000_000
    least_nm = min(least_nm, ahead_nm)
  }
}
