// Readings that are too poor to use.

import tracematch { Options, match_trace }
import ./helpers { at, causes, courier, gap_ranges, map_of, picture, road, swerve, with_noise }

test "ignored readings on a route are outliers, and don't count against max_outliers" {
  options = Options { ..courier, max_outliers: each(0, 2) }
  found = match_trace(road(), swerve(3000, 1500.0), options)
  expect picture(found) == "0000xxx0000" and found.gaps.is_empty()
  expect found.routes[0].length().is_near(500.0, 5.0)
}

test "ignored readings between two routes are in the gap, and not in its missing path" {
  network = map_of([(0, 0), (260, 0), (340, 0), (600, 0)], "0-1 2-3")
  found = match_trace(network, swerve(3000, 1500.0), courier)
  expect picture(found) == "0000...1111" and causes(found) == [:unmapped]
  expect found.routes.all(route => route.length().is_near(150.0, 5.0))
  expect found.missing_paths.map(path => (path.first_reading, path.last_reading)) == [(3, 7)]
  expect found.missing_paths[0].points == [at(200, 0), at(400, 0)]
}

test "a trace of only ignored readings is one unmapped gap" {
  count = each(1, 11)
  found = match_trace(road(), with_noise(swerve(3000, none)[..count], _ => 1500.0), courier)
  expect gap_ranges(found) == [(0, count)] and causes(found) == [:unmapped]
  expect picture(found) == ".".repeat(count)
  expect found.routes.is_empty() and found.missing_paths.is_empty()
}

test "ignored readings at the ends of a trace are outliers, unless there's a gap there" {
  (length, expected) = each((600, "xxx00000xxx"), (260, "xxx00......"))
  readings = with_noise(swerve(0, none), i => if 3 <= i < 8 { none } else { 51.0 })
  expect picture(match_trace(map_of([(0, 0), (length, 0)], "0-1"), readings, courier)) == expected
}

test "the caller chooses which readings are ignored" {
  (max_noise, expected) = each((29.0, "0000xxx0000"), (30.0, "00000000000"))
  found = match_trace(road(), swerve(60, 30.0), Options { ..courier, max_noise })
  expect picture(found) == expected and found.routes[0].length().is_near(500.0, 5.0)
  expect match_trace(road(), swerve(60, 30.0), Options {
    ..courier,
    max_noise: 0.0,
  }) fails :bad_max_noise
}

test "a reading with no noise of its own is never ignored" {
  found = match_trace(road(), swerve(60, none), Options { ..courier, noise: 60.0 })
  expect picture(found) == "00000000000"
}

test "an ignored reading that's out of order or out of range refuses the trace" {
  var late = swerve(3000, 1500.0), far = swerve(3000, 1500.0)
  late[5].time = late[3].time
  far[5].position.x = 2e9
  expect match_trace(road(), late, courier) fails :reading_out_of_order(5)
  expect match_trace(road(), far, courier) fails :reading_out_of_range(5)
}
