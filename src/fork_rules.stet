// The rules that every fork keeps, and the check that each one passes before a caller sees it.

import ./forks { Fork }
import ./matching { Matching }
import ./network { Network }
import ./route { Step }
import ./trace { Options, Reading, own_noise }

// A fork is a choice between two different, lawful ways. Its route took one of them between the
// fork's readings, and that one is given as the likelier, by less than `doubt_odds`.
pub spec fn is_a_choice(fork: Fork, found: Matching, network: Network, doubt_odds: F64) -> Bool {
  fork.taken != fork.alternative
    and 1.0 <= fork.odds < doubt_odds
    and is_a_way(fork.taken, fork, network)
    and is_a_way(fork.alternative, fork, network)
    and was_taken(fork, found)
}

// The links lead from where the fork's ways part to where they meet.
spec fn is_a_way(links: [Int], fork: Fork, network: Network) -> Bool {
  id = links.first() else return false
  first = network.links.get(id) else return false
  leads_across(first.from, links, fork, network) or leads_across(first.to, links, fork, network)
}

spec fn leads_across(start: Int, links: [Int], fork: Fork, network: Network) -> Bool {
  end = end_of_walk(start, links, network) else return false
  (fork.parts_at is none or fork.parts_at == start)
    and (fork.rejoins_at is none or fork.rejoins_at == end)
}

// The node that links lead to, or none if they don't join up, or one is taken the wrong way.
spec fn end_of_walk(start: Int, links: [Int], network: Network) -> Int? {
  last = links.last() else return start
  node = try end_of_walk(start, links[..links.size - 1], network)
  link = try network.links.get(last)
  if link.from == node { return link.to }
  if link.to == node and not link.is_one_way { link.from } else { none }
}

spec fn was_taken(fork: Fork, found: Matching) -> Bool {
  route = found.routes.get(fork.route) else return false
  some(:matched(first_route, first)) = found.fates.get(fork.first_reading) else return false
  some(:matched(last_route, last)) = found.fates.get(fork.last_reading) else return false
  from = route.snaps.get(first) else return false
  to = route.snaps.get(last) else return false
  first_route == fork.route == last_route
    and fork.first_reading < fork.last_reading
    and any at in from.step..=to.step + 1 - fork.taken.size { follows(route.steps, at, fork.taken) }
}

// The steps from number `at` go along these links, in order.
spec fn follows(steps: [Step], at: Int, links: [Int]) -> Bool {
  0 <= at <= steps.size - links.size and every i, link in links { steps[at + i].link == link }
}

// Where a fork's other way doesn't begin or end on the route, it does so by the readings. It may
// reject the first few, or match a few more.
pub spec fn covers_its_readings(
  fork: Fork,
  network: Network,
  readings: [Reading],
  options: Options,
) -> Bool {
  first = fork.alternative.first() else return false
  last = fork.alternative.last() else return false
  end = readings.get(fork.last_reading) else return false
  (fork.rejoins_at is not none or is_beside(end, last, network, options))
    and (fork.parts_at is not none or any at, reading in readings {
      (at - fork.first_reading).abs() <= options.max_outliers
        and is_beside(reading, first, network, options)
    })
}

// The extra millimeter is for rounding.
spec fn is_beside(reading: Reading, link: Int, network: Network, options: Options) -> Bool {
  0 <= link < network.links.size and any offset_mm in 0..=network.lengths_mm[link] {
    reading.position.distance_to(network.point_at(link, offset_mm))
      <= 4.0 * own_noise(reading, options) + 0.001
  }
}

internal fn check_fork(fork: Fork, found: Matching, network: Network, doubt_odds: F64) -> Bool {
  claim if result { is_a_choice(fork, found, network, doubt_odds) }

  fork.taken != fork.alternative
    and 1.0 <= fork.odds < doubt_odds
    and check_way(fork.taken, fork, network)
    and check_way(fork.alternative, fork, network)
    and check_taken(fork, found)
}

fn check_way(links: [Int], fork: Fork, network: Network) -> Bool {
  claim if result { is_a_way(links, fork, network) }

  if links.is_empty() { return false }
  first = network.links[links[0]]
  check_walk(first.from, links, fork, network) or check_walk(first.to, links, fork, network)
}

fn check_walk(start: Int, links: [Int], fork: Fork, network: Network) -> Bool {
  claim if result { leads_across(start, links, fork, network) }

  var node = start
  for i, id in links {
    invariant end_of_walk(start, links[..i], network) == node

    link = network.links[id]
    if link.from != node and (link.to != node or link.is_one_way) { return false }
    node = if link.from == node { link.to } else { link.from }
  }

  (fork.parts_at else start) == start and (fork.rejoins_at else node) == node
}

fn check_taken(fork: Fork, found: Matching) -> Bool {
  claim if result { was_taken(fork, found) }

  :matched(first_route, first) = found.fates[fork.first_reading] else return false
  :matched(last_route, last) = found.fates[fork.last_reading] else return false
  if first_route != fork.route or last_route != fork.route { return false }
  if fork.last_reading <= fork.first_reading { return false }

  route = found.routes[fork.route]
  for at in route.snaps[first].step..=route.snaps[last].step + 1 - fork.taken.size {
    if check_run(route.steps, at, fork.taken) { return true }
  }

  false
}

fn check_run(steps: [Step], at: Int, links: [Int]) -> Bool {
  claim if result { follows(steps, at, links) }

  for i, step in steps[at..at + links.size] {
    if step.link != links[i] { return false }
  }

  true
}

internal fn check_cover(
  fork: Fork,
  network: Network,
  readings: [Reading],
  options: Options,
) -> Bool {
  claim if result { covers_its_readings(fork, network, readings, options) }

  (first, last) = (fork.alternative[0], fork.alternative[fork.alternative.size - 1])
  end = readings[fork.last_reading]
  if fork.rejoins_at is none and not check_beside(end, last, network, options) { return false }

  if fork.parts_at is not none { return true }

  earliest = max(fork.first_reading - options.max_outliers, 0)
  for at in earliest..min(fork.first_reading + options.max_outliers + 1, readings.size) {
    if check_beside(readings[at], first, network, options) { return true }
  }

  false
}

fn check_beside(reading: Reading, link: Int, network: Network, options: Options) -> Bool {
  claim if result { is_beside(reading, link, network, options) }

  (point, noise) = (reading.position, options.noise_of(reading))
  near = network.nearby(link, point, 4.0 * noise) else return false
  nearest = network.point_at(link, near.foot_mm.clamp(near.low_mm, near.high_mm))
  point.distance_to(nearest) <= 4.0 * noise + 0.001
}
