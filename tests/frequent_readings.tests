// A cart that's read so often that it goes only a few millimeters, or less, between readings.

import tracematch { Matching, Options, Point, match_trace }
import ./helpers { causes, map_of, timed }

// Matches exact readings of a cart that goes steadily along one aisle.
fn match_cart(speed: F64, speed_limit: F64, per_second: Int, seconds: Int) -> Matching {
  points = List.filled_by(per_second * seconds + 1, i => {
    Point { x: 1.0 + speed * F64(i) / F64(per_second), y: 0.0 }
  })

  aisle = map_of([(0, 0), (100, 0)], "0-1")
  match_trace(aisle, timed(points, 1s / per_second), Options { speed_limit, noise: 0.05 })
}

test "a lawful cart that's read often has one route" {
  (speed, limit, per_second, seconds, length) =
    each((0.25, 0.29, 100, 120, 30.0), (1.35, 1.39, 100, 60, 81.0), (0.5, 0.9, 1000, 20, 10.0))

  found = match_cart(speed, limit, per_second, seconds)
  expect found.gaps.size == 0 and found.missing_paths.is_empty()
  expect found.routes.size == 1 and found.routes[0].length().is_near(length, 0.01)
  expect found.routes[0].snaps.size == per_second * seconds + 1
}

test "a speeding cart that's read often is still too fast" {
  found = match_cart(0.35, 0.29, 100, 120)
  expect found.routes.size > 1 and causes(found).all(cause => cause is :too_fast)
  expect found.missing_paths.is_empty()
  for route in found.routes {
    for i, snap in route.snaps {
      second = route.snaps[i..].first_items(101).filter(next => next.reading <= snap.reading + 100)
      expect second.all(next => next.traveled_mm - snap.traveled_mm <= 290)
    }
  }
}
