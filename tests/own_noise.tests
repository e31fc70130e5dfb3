// Readings that say how far off they may be.

import tracematch { Network, Options, Reading, match_trace }
import ./helpers { causes, courier, gap_ranges, links_of, map_of, picture, trace_of, with_noise }

fn road() -> Network { map_of([(0, 0), (600, 0)], "0-1") }

// Readings 4 to 6 have this noise, and are this far to the side of the road.
fn swerve(aside: Int, noise: F64?) -> List<Reading> {
  places = List.filled_by(11, i => (50 + 50 * i, if 4 <= i <= 6 { aside } else { 0 }))
  with_noise(trace_of(places, 10s), i => if 4 <= i <= 6 { noise } else { none })
}

test "poor readings that are well to the side of a road are matched to it" {
  found = match_trace(road(), swerve(60, each(30.0, 50.0)), courier)
  expect picture(found) == "00000000000" and found.gaps.is_empty()
  expect found.routes[0].length().is_near(500.0, 5.0)
}

test "better readings that are as far to the side are a missing path" {
  found = match_trace(road(), swerve(60, each(some(14.0), none)), courier)
  expect picture(found) == "0000...1111" and causes(found) == [:unmapped]
  expect found.missing_paths.size == 1
}

test "a reading's noise that's out of range refuses the trace" {
  var readings = swerve(60, none)
  readings[5].noise = each(0.0, -1.0, 2e9, F64.nan())
  expect match_trace(road(), readings, courier) fails :bad_reading_noise(5)
}

test "a reading that's better than the option is only snapped as far as its own noise allows" {
  var readings = swerve(0, none)
  readings[5].position.y = 5.0
  readings[5].noise = 1.0
  expect picture(match_trace(road(), readings, courier)) == "00000x00000"
}

test "a few good readings choose the road, against twice as many poor ones" {
  network = map_of([(0, 0), (600, 0), (0, 30), (600, 30)], "0-1 2-3")
  (lower, upper, link) = each((8.0, 40.0, 0), (40.0, 8.0, 1))
  places = List.filled_by(19, i => (50 + 25 * i, if i % 3 == 0 { 0 } else { 30 }))
  readings = with_noise(trace_of(places, 5s), i => if i % 3 == 0 { lower } else { upper })
  found = match_trace(network, readings, courier)
  expect links_of(found) == [[link]] and picture(found) == "0".repeat(19)
}
