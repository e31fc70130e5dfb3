// Input at the ends of its ranges.

import tracematch { Link, Network, Options, Point, Reading, match_trace }
import ./helpers { courier, map_of, trace_of, with_noise }
import ./plain_rules { expect_accounted_for }

test "the extremes of every range can be matched" {
  nodes = [Point { x: -1e9, y: -1e9 }, Point { x: 1e9, y: 1e9 }, Point { x: 1e9, y: 1e9 - 0.002 }]
  network = Network.new(nodes, [Link { from: 0, to: 1 }, Link { from: 1, to: 2 }])
  readings = [
    Reading { time: Moment.from_seconds(-576_460_752_303), position: nodes[0] },
    Reading { time: Moment.from_seconds(576_460_752_303), position: nodes[2] },
  ]

  options = Options {
    speed_limit: each(0.001, 1e9),
    noise: each(0.001, 1e9),
    max_detour: each(1.0, 1000.0),
    max_outliers: each(0, 1 << 56),
  }

  found = match_trace(network, readings, options)
  expect_accounted_for(found, 2, options)
  if options.speed_limit == 1e9 { expect found.routes.map(route => route.snaps.size) == [2] }
}

test "the extremes of a reading's noise can be matched side by side" {
  network = map_of([(0, 0), (100, 0), (100, 100)], "0-1 1>2")
  (run, waits) = (each(1, 2, 9), each(false, true))
  places = List.filled_by(20, i => (if waits { 50 } else { 5 * i }, 0))
  noises = each([0.001, 1e9], [1e9, 0.001])
  readings = with_noise(trace_of(places, 1s), i => noises[i / run % 2])
  found = match_trace(network, readings, Options { ..courier, max_noise: 1e9 })
  expect found.routes.size == 1 and found.gaps.is_empty()
}
