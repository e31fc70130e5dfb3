// The rules that every route keeps, and the check that each one passes before a caller sees it.

import ./network { Network }
import ./route { Route, Snap, Step }
import ./trace { Options, Reading, larger_noise }

// Each step lies on a link of the network, and begins where the one before it ended.
pub spec fn is_connected(steps: [Step], network: Network) -> Bool {
  steps.size > 0
    and (every step in steps { lies_on_a_link(step, network) })
    and every i in 1..steps.size { leads_to(steps[i - 1], steps[i], network) }
}

spec fn lies_on_a_link(step: Step, network: Network) -> Bool {
  0 <= step.link < network.links.size
    and 0 <= step.from_mm <= network.lengths_mm[step.link]
    and 0 <= step.to_mm <= network.lengths_mm[step.link]
}

// The only way from one link to another is through a node that both have.
spec fn leads_to(step: Step, next: Step, network: Network) -> Bool {
  if step.link == next.link and step.to_mm == next.from_mm { return true }
  link = network.links.get(step.link) else return false
  (step.to_mm == 0 and starts_at(next, link.from, network))
    or (step.to_mm == network.lengths_mm[step.link] and starts_at(next, link.to, network))
}

spec fn starts_at(step: Step, node: Int, network: Network) -> Bool {
  link = network.links.get(step.link) else return false
  (step.from_mm == 0 and link.from == node)
    or (step.from_mm == network.lengths_mm[step.link] and link.to == node)
}

pub spec fn obeys_one_way_links(steps: [Step], network: Network) -> Bool {
  every step in steps {
    if network.links.get(step.link) is some(link) and link.is_one_way { step.from_mm <= step.to_mm }
  }
}

pub spec fn distance_mm(steps: [Step]) -> Int {
  steps.sum(step => (step.to_mm - step.from_mm).abs())
}

// Each snap is on the route, `traveled_mm` from its start, and no part of the route lies before the
// first snap or after the last, where no reading would limit its speed.
pub spec fn holds_its_snaps(route: Route) -> Bool {
  route.snaps.size > 0
    and route.snaps[0].traveled_mm == 0
    and route.snaps[route.snaps.size - 1].traveled_mm == distance_mm(route.steps)
    and every snap in route.snaps { is_on_route(snap, route.steps) }
}

spec fn is_on_route(snap: Snap, steps: [Step]) -> Bool {
  step = steps.get(snap.step) else return false
  min(step.from_mm, step.to_mm) <= snap.offset_mm <= max(step.from_mm, step.to_mm)
    and snap.traveled_mm == distance_mm(steps[..snap.step]) + (snap.offset_mm - step.from_mm).abs()
}

// Between any two snaps, and not only neighbors, the vehicle goes forward and keeps to the limit,
// apart from less than a millimeter for rounding.
pub spec fn obeys_speed_limit(snaps: [Snap], readings: [Reading], mm_per_second: Int) -> Bool {
  every later in 0..snaps.size {
    every earlier in 0..later {
      can_follow(snaps[earlier], snaps[later], readings, mm_per_second)
    }
  }
}

spec fn can_follow(earlier: Snap, later: Snap, readings: [Reading], mm_per_second: Int) -> Bool {
  0 <= earlier.reading < later.reading < readings.size
    and earlier.traveled_mm <= later.traveled_mm
    and (later.traveled_mm - earlier.traveled_mm - 1) * 1_000_000
      < mm_per_second * (readings[later.reading].time - readings[earlier.reading].time).micros()
}

// From each snap to the next, a route passes over at most `max_outliers` readings, and goes at most
// `max_detour` times the straight distance between the two, plus 24 times their larger noise.
pub spec fn connects_plausibly(snaps: [Snap], readings: [Reading], options: Options) -> Bool {
  every i in 1..snaps.size { is_plausible(snaps[i - 1], snaps[i], readings, options) }
}

// The extra billionth is for rounding.
spec fn is_plausible(earlier: Snap, later: Snap, readings: [Reading], options: Options) -> Bool {
  from = readings.get(earlier.reading) else return false
  to = readings.get(later.reading) else return false
  allowed = options.max_detour * from.position.distance_to(to.position)
    + 24.0 * larger_noise(from, to, options)
  later.reading - earlier.reading - 1 <= options.max_outliers
    and 0 <= earlier.traveled_mm <= later.traveled_mm
    and F64(later.traveled_mm - earlier.traveled_mm) / 1000.0 <= allowed * 1.000000001
}

internal fn check_steps(steps: [Step], network: Network) -> Bool {
  claim result == (is_connected(steps, network) and obeys_one_way_links(steps, network))

  if steps.is_empty() or not steps.all(step => check_step(step, network)) { return false }
  for i in 1..steps.size {
    if not check_join(steps[i - 1], steps[i], network) { return false }
  }

  true
}

fn check_step(step: Step, network: Network) -> Bool {
  link = network.links.get(step.link) else return false
  min(step.from_mm, step.to_mm) >= 0
    and max(step.from_mm, step.to_mm) <= network.lengths_mm[step.link]
    and not (link.is_one_way and step.to_mm < step.from_mm)
}

fn check_join(step: Step, next: Step, network: Network) -> Bool {
  if step.link == next.link and step.to_mm == next.from_mm { return true }
  node = network.node_at(step.link, step.to_mm) else return false
  network.node_at(next.link, next.from_mm) == node
}

internal fn check_snaps(route: Route) -> Bool {
  claim result == holds_its_snaps(route)

  var starts_mm = List<Int>(), total_mm = 0
  for i, step in route.steps {
    invariant total_mm == distance_mm(route.steps[..i]) and starts_mm.size == i
    invariant every done in 0..i { starts_mm[done] == distance_mm(route.steps[..done]) }

    starts_mm.push(total_mm)
    total_mm += step.length_mm()
  }

  for snap in route.snaps {
    step = route.steps.get(snap.step) else return false
    is_inside =
      step.from_mm <= snap.offset_mm <= step.to_mm or step.to_mm <= snap.offset_mm <= step.from_mm

    if not is_inside { return false }
    if snap.traveled_mm != starts_mm[snap.step] + (snap.offset_mm - step.from_mm).abs() {
      return false
    }
  }

  route.snaps.first()?.traveled_mm == 0 and route.snaps.last()?.traveled_mm == total_mm
}

internal fn check_speed(snaps: [Snap], readings: [Reading], mm_per_second: Int) -> Bool {
  claim result == obeys_speed_limit(snaps, readings, mm_per_second)

  // The snap that's furthest behind a vehicle at the limit. A later one gains the most on it.
  var hindmost = 0
  for i in 1..snaps.size {
    invariant obeys_speed_limit(snaps.first_items(i), readings, mm_per_second)
    invariant 0 <= hindmost < i
    invariant every j in 0..i {
      j == hindmost or is_no_further_ahead(snaps[hindmost], snaps[j], readings, mm_per_second)
    }

    (earlier, later) = (snaps[i - 1], snaps[i])
    if not 0 <= earlier.reading < later.reading < readings.size { return false }
    if later.traveled_mm < earlier.traveled_mm { return false }

    from = snaps[hindmost]
    micros = (readings[later.reading].time - readings[from.reading].time).micros()
    gone_mm = i128(later.traveled_mm) - i128(from.traveled_mm)
    excess_nm = gone_mm * 1_000_000 - i128(mm_per_second) * i128(micros)
    if excess_nm >= 1_000_000 { return false }

    prove every j in 0..i { can_follow(snaps[j], later, readings, mm_per_second) } by {
      if j != hindmost {
        gains_no_more(from, snaps[j], later, readings, mm_per_second)
      }
    }

    if excess_nm < 0 { hindmost = i }
  }

  true
}

spec fn is_no_further_ahead(
  snap: Snap,
  other: Snap,
  readings: [Reading],
  mm_per_second: Int,
) -> Bool {
  0 <= snap.reading < readings.size
    and 0 <= other.reading < readings.size
    and (snap.traveled_mm - other.traveled_mm) * 1_000_000
      <= mm_per_second * (readings[snap.reading].time - readings[other.reading].time).micros()
}

proof fn gains_no_more(
  hindmost: Snap,
  other: Snap,
  later: Snap,
  readings: [Reading],
  mm_per_second: Int,
) {
  require is_no_further_ahead(hindmost, other, readings, mm_per_second)
  require can_follow(hindmost, later, readings, mm_per_second)
  require other.reading < later.reading, other.traveled_mm <= later.traveled_mm
  claim can_follow(other, later, readings, mm_per_second)
}

// This works the limit out afresh, so that a slip in the model's can't get past it.
internal fn check_connections(snaps: [Snap], readings: [Reading], options: Options) -> Bool {
  claim if result { connects_plausibly(snaps, readings, options) }

  for i in 1..snaps.size {
    (earlier, later) = (snaps[i - 1], snaps[i])
    if later.reading > earlier.reading + 1 + options.max_outliers { return false }
    if not 0 <= earlier.traveled_mm <= later.traveled_mm { return false }

    (from, to) = (readings[earlier.reading], readings[later.reading])
    straight = from.position.distance_to(to.position)
    allowed = options.max_detour * straight + 24.0 * options.noise_between(from, to)
    gone = F64(later.traveled_mm - earlier.traveled_mm) / 1000.0
    if not gone <= allowed * 1.000000001 { return false }
  }

  true
}
