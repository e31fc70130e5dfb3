import ./matcher { match_trace }
import ./network { Link, Network }

const options = Options { speed_limit: 10.0, noise: 1.0 }

fn road() -> Network {
  Network.new([Point { x: 0.0, y: 0.0 }, Point { x: 100.0, y: 0.0 }], [Link { from: 0, to: 1 }])
}

// Readings 4 to 6 are off the road.
fn trail() -> List<Reading> {
  List.filled_by(11, i => Reading {
    time: Moment.from_seconds(i),
    position: Point { x: F64(i * 5), y: if 4 <= i <= 6 { 8.0 } else { 0.0 } },
  })
}

test "a path has to follow its gap's readings, from one route to the next" {
  found = match_trace(road(), trail(), options)
  var path = copy found.missing_paths[0]
  expect path.points.size == 5 and check_path(path, found, trail(), options)
  match each(0..8) {
    0 => path.points[0].x += 1.0
    1 => path.points[2].x += 1.0
    2 => path.points[4].x += 1.0
    3 => path.points.swap(1, 2)
    4 => path.points.clear()
    5 => path.leaves_link = none
    6 => path.rejoins_link = 1
    else => (path.first_reading, path.points[0]) = (2, trail()[2].position)
  }

  expect not check_path(path, found, trail(), options)
}

test "a path can't be a jump" {
  // Its ends are 20 m and 4 seconds apart.
  found = match_trace(road(), trail(), options)
  (speed_limit, is_in_reach) = each((3.5, true), (3.49, false))
  slow = Options { ..options, speed_limit }
  expect check_path(found.missing_paths[0], found, trail(), slow) == is_in_reach
}

test "a path that joins no routes has to go somewhere" {
  // It's 10 m long.
  readings = trail()[4..7]
  found = match_trace(road(), readings, options)
  expect check_path(found.missing_paths[0], found, readings, Options { ..options, noise: 1.24 })
  expect not check_path(found.missing_paths[0], found, readings, Options { ..options, noise: 1.25 })
}

test "how far a path has to go depends on its first reading's noise, and the far one's" {
  var readings = copy trail()[4..7]
  found = match_trace(road(), readings, options)
  (at, noise, is_far) = each((0, 1.25, false), (1, 9.0, true), (2, 1.24, true), (2, 1.25, false))
  readings[at].noise = noise
  expect check_path(found.missing_paths[0], found, readings, options) == is_far
}

test "an unmapped gap that could be crossed has to have a path" {
  var found = match_trace(road(), trail(), options)
  expect check_coverage(found, trail(), options)
  found.missing_paths.clear()
  expect not check_coverage(found, trail(), options)

  slow = Options { ..options, speed_limit: 0.1, noise: 0.1 }
  expect check_coverage(found, trail(), slow)
  found.gaps[0].end = found.gaps[0].first
  expect not check_coverage(found, trail(), slow)
}
