// A vehicle that turns back on a two-way link, once or again and again.

import tracematch { Reading, match_trace }
import ./helpers { Call, at, courier, making_calls, road, shaken }

// A ride along the road that waits at its middle, and then goes back this far before it carries on.
fn overshoot(back: Int, wait: F64) -> List<Reading> {
  calls = [
    Call { place: at(0, 0) },
    Call { place: at(300, 0), wait },
    Call { place: at(300 - back, 0) },
    Call { place: at(600, 0) },
  ]

  making_calls(calls, 5.0, 1s)
}

test "a courier who overshoots a door and doubles back has one route" {
  found = match_trace(road(), overshoot(5 * each(4..=14), each(0.0, 30.0)), courier)
  expect found.routes.size == 1 and found.gaps.is_empty() and found.missing_paths.is_empty()
}

test "noise seldom splits a ride that doubles back" {
  var split = 0
  for seed in 0..200 {
    found = match_trace(road(), shaken(overshoot(35, 30.0), seed, courier), courier)
    if found.routes.size != 1 { split += 1 }
  }

  expect split <= 2
}
