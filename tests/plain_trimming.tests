// A slow, plain version of trimming stubs, which the package's has to agree with.

import random
import tracematch { Fork, Matching, Network, Options, Point, Reading, Route, Step, match_trace }
import ./plain_rules { distance, expect_drivable, expect_forks_apart, expect_real_forks, noise_of }
import ./tangles { any_input }

// The first and last of the steps in the visit that has step `at`.
fn visit_around(at: Int, steps: [Step]) -> (Int, Int) {
  var first = at, last = at
  while steps.get(first - 1)?.link == steps[at].link { first -= 1 }
  while steps.get(last + 1)?.link == steps[at].link { last += 1 }
  (first, last)
}

// The end of its link that step `at` hangs from, if that step is part of a stub.
fn stub_end(at: Int, steps: [Step], network: Network, max_stub: F64) -> Point? {
  (first, last) = visit_around(at, steps)
  offsets = steps[first..last + 1].flat_map(step => [step.from_mm, step.to_mm])
  (link, length_mm) = (network.links[steps[at].link], network.lengths_mm[steps[at].link])
  if offsets.has(0) == offsets.has(length_mm) { return none }

  (node, end_mm) = if offsets.has(0) { (link.from, 0) } else { (link.to, length_mm) }
  if offsets.any(offset => F64((offset - end_mm).abs()) / 1000.0 > max_stub) { return none }
  network.nodes[node]
}

// For each step of untrimmed route `r`, the place that trimming moves its snaps to, if it goes.
fn moves_of(
  r: Int,
  before: Matching,
  network: Network,
  readings: [Reading],
  options: Options,
) -> List<Point?> {
  Route { steps, snaps } = before.routes[r]
  ends = List.filled_by(steps.size, at => stub_end(at, steps, network, options.max_stub))
  List.filled_by(steps.size, at => {
    end = try ends[at]
    (first, last) = visit_around(at, steps)
    stays = ends.all(other => other is not none)
      or (first == 0 and before.gaps.any(gap => gap.route_after == r))
      or (last == steps.size - 1 and before.gaps.any(gap => gap.route_before == r))
      or snaps.any(snap => {
        reading = readings[snap.reading]
        first <= snap.step <= last
          and distance(reading.position, end) > 4.0 * noise_of(reading, options) + 0.00098
      })

    if stays { none } else { some(end) }
  })
}

fn expect_trimmed(after: Route, before: Route, moves: [Point?], slack: F64) {
  var steps = List<Step>()
  for at, step in before.steps {
    if moves[at] is none { steps.push(step) }
  }

  expect after.steps == steps and after.length() <= before.length()
  expect after.snaps.map(snap => snap.reading) == before.snaps.map(snap => snap.reading)
  for s, snap in before.snaps {
    if moves[snap.step] is some(end) {
      expect distance(after.snaps[s].point, end) <= slack
    } else {
      expect after.snaps[s].point == snap.point
        and after.steps[after.snaps[s].step] == before.steps[snap.step]
    }
  }
}

// A fork can only lose links from the way taken, and only those of steps that go.
fn expect_forks_trimmed(after: Matching, before: Matching, moves: [List<Point?>]) {
  for fork in after.forks {
    expect before.forks.any(other => Fork { ..other, taken: fork.taken } == fork)
  }

  for fork in before.forks {
    var lost = Set<Int>()
    for at, step in before.routes[fork.route].steps {
      if moves[fork.route][at] is not none { _ = lost.add(step.link) }
    }

    if not lost.has_any(Set.of(fork.taken)) { expect after.forks.has(fork) }
  }
}

test "trimming takes out just the stubs that it may, and keeps the rules, on any map" (seed: u32) {
  var rng = random.new(seed)
  (network, readings, plain, scale) = any_input(edit rng, each(false, true))
  before = match_trace(network, readings, plain)
  options = Options { ..plain, max_stub: each(3.0, 15.0, 1000.0) * scale }
  after = match_trace(network, readings, options)
  expect after == Matching { ..before, routes: after.routes, forks: after.forks }
  expect after.routes.size == before.routes.size

  moves = List.filled_by(before.routes.size, r => moves_of(r, before, network, readings, options))
  for r, route in after.routes {
    expect_trimmed(route, before.routes[r], moves[r], 1e-9 * scale)
    expect_drivable(route, network, readings, options, 1e-9 * scale)
  }

  expect_forks_trimmed(after, before, moves)
  expect_real_forks(after, network, options)
  expect_forks_apart(after)
}
