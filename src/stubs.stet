// Trims the stubs by which noise pokes a route a few meters into a side street. It works on a
// finished matching, so that it has no say in any fate, gap, cause or missing path.

import ./forks { Fork, PlacedFork }
import ./matching { Matching, Untrimmed }
import ./network { Network }
import ./route { Milestone, Route, Step }
import ./route_rules { distance_mm }
import ./stub_rules { is_trimmed_from, only_trims }
import ./trace { Options, Reading }

// In meters. A snap may be a millimeter further from its reading than the search radius. This is
// what's left of that when the end of a link is as far from its node as rounding can put it.
const spare_radius = 0.00098

internal fn without_stubs(
  take found: Untrimmed,
  network: Network,
  readings: [Reading],
  options: Options,
) -> Matching {
  claim only_trims(result, (old found).into_matching(), options.max_stub)

  if options.max_stub == 0.0 { return found.into_matching() }

  follows_gap = Set.of(found.gaps.filter_map(gap => gap.route_after))
  precedes_gap = Set.of(found.gaps.filter_map(gap => gap.route_before))
  kept = List.filled_by(found.routes.size, r => {
    gaps = GapsBeside { is_before: follows_gap.has(r), is_after: precedes_gap.has(r) }
    steps_to_keep(found.routes[r], gaps, network, readings, options)
  })

  routes = List.filled_by(kept.size, r => trimmed_route(found.routes[r], kept[r], network))
  forks = found.forks.filter_map(placed => trimmed_fork(placed, kept[placed.fork.route]))
  Matching { ..found.into_matching(), routes, forks }
}

// Whether there's a gap just before a route, and just after it.
data GapsBeside { is_before: Bool, is_after: Bool }

// For each of a route's steps, whether it stays.
fn steps_to_keep(
  route: Route,
  gaps: GapsBeside,
  network: Network,
  readings: [Reading],
  options: Options,
) -> List<Bool> {
  visits = route.steps.chunks_by(step => step.link)
  roots = visits.map(visit => root_of_stub(visit, network, options.max_stub))
  var stays = roots.map(root => root is none)
  if not stays.has(true) { return List.filled(route.steps.size, true) }
  if gaps.is_before { stays[0] = true }
  if gaps.is_after { stays[stays.size - 1] = true }

  // No reading may be snapped far from where it was read, even to be rid of a stub.
  var visit_of_step = List<Int>()
  for v, visit in visits { visit_of_step.grow_by(visit.size, v) }
  for snap in route.snaps {
    (v, reading) = (visit_of_step[snap.step], readings[snap.reading])
    root = roots[v] else continue
    distance = reading.position.distance_to(network.nodes[root])
    if distance > options.radius_of(reading) + spare_radius { stays[v] = true }
  }

  visit_of_step.map(v => stays[v])
}

// The one node that a visit to a link touches, or none if the visit isn't a stub.
fn root_of_stub(visit: [Step], network: Network, max_stub: F64) -> Int? {
  var low_mm = visit[0].from_mm, high_mm = low_mm
  for step in visit {
    (low_mm, high_mm) = (min(low_mm, step.to_mm), max(high_mm, step.to_mm))
  }

  link = visit[0].link
  if F64(high_mm - low_mm) / 1000.0 > max_stub { return none }
  match (network.node_at(link, low_mm), network.node_at(link, high_mm)) {
    (some(node), none) | (none, some(node)) => node
    else => none
  }
}

// A snap on a step that goes has traveled as far as the steps before it that stay.
fn trimmed_route(route: Route, kept: [Bool], network: Network) -> Route {
  claim is_trimmed_from(result, route)

  var steps = List<Step>(), starts_mm = List<Int>(), total_mm = 0
  for i, step in route.steps {
    invariant distance_mm(steps) <= distance_mm(route.steps[..i])

    starts_mm.push(total_mm)
    if kept[i] {
      steps.push(step)
      total_mm += step.length_mm()
    }
  }

  milestones = route.snaps.map(snap => {
    along_mm = if kept[snap.step] {
      (snap.offset_mm - route.steps[snap.step].from_mm).abs()
    } else {
      0
    }

    Milestone { reading: snap.reading, traveled_mm: starts_mm[snap.step] + along_mm }
  })

  Route.along(network, steps, milestones)
}

// `kept` is for all of the route's steps. It's none if no choice is left.
fn trimmed_fork(placed: PlacedFork, kept: [Bool]) -> Fork? {
  PlacedFork { fork, first_step } = placed
  var taken = List<Int>()
  for i, link in fork.taken {
    if kept[first_step + i] { taken.push(link) }
  }

  if taken.is_empty() or taken == fork.alternative { none } else { Fork { ..fork, taken } }
}
