// Leaves out the readings that are too poor to use, and gives the answer the caller's numbers back.
// No other stage sees an ignored reading.

import ./forks { Fork }
import ./gaps { Gap }
import ./matching { Matching, fates_of }
import ./missing_paths { MissingPath }
import ./route { Route, Snap }
import ./trace { Options, Reading }

// The readings that aren't ignored, and each one's position in the caller's list.
pub data Usable { readings: List<Reading> = [], numbers: List<Int> = [] }

pub fn Usable.new(readings: [Reading], options: Options) -> Usable {
  claim lacks_only_the_ignored(result, readings, options)

  var usable = Usable {}
  for at, reading in readings {
    if reading.noise is some(noise) and noise > options.max_noise { continue }
    usable.readings.push(reading)
    usable.numbers.push(at)
  }

  usable
}

// It has each reading that isn't ignored once, in order and unchanged, and has no other.
pub spec fn lacks_only_the_ignored(usable: Usable, readings: [Reading], options: Options) -> Bool {
  usable.readings.size == usable.numbers.size
    and (every i in 1..usable.numbers.size { usable.numbers[i - 1] < usable.numbers[i] })
    and (every i, at in usable.numbers {
      0 <= at < readings.size
        and identical(usable.readings[i], readings[at])
        and not is_ignored(readings[at], options)
    })
    and every at, reading in readings { is_ignored(reading, options) or usable.numbers.has(at) }
}

spec fn is_ignored(reading: Reading, options: Options) -> Bool {
  reading.noise is some(noise) and noise > options.max_noise
}

// Turns a matching of the usable readings into one of all `count` readings.
internal fn renumbered(found: Matching, numbers: [Int], count: Size) -> Matching {
  claim differs_only_in_numbering(result, found, numbers, count)

  routes = found.routes.map(route => Route {
    steps: route.steps,
    snaps: route.snaps.map(snap => Snap { ..snap, reading: numbers[snap.reading] }),
  })

  // A gap takes in the ignored readings at its edges, so that it still runs from route to route.
  var gaps = found.gaps.map(gap => Gap {
    ..gap,
    first: if gap.first > 0 { numbers[gap.first - 1] + 1 } else { 0 },
    end: if gap.end < numbers.size { numbers[gap.end] } else { count },
  })

  if numbers.is_empty() and count > 0 {
    gaps = [Gap { first: 0, end: count, route_before: none, route_after: none }]
  }

  forks = found.forks.map(fork => Fork {
    ..fork,
    first_reading: numbers[fork.first_reading],
    last_reading: numbers[fork.last_reading],
  })

  missing_paths = found.missing_paths.map(path => MissingPath {
    ..path,
    first_reading: numbers[path.first_reading],
    last_reading: numbers[path.last_reading],
  })

  Matching { fates: fates_of(count, routes, gaps), routes, gaps, forks, missing_paths }
}

// `full` has the same routes, forks, causes and missing paths as `part`, with each reading's number
// looked up in `numbers`. If all `count` readings are ignored, they're one unmapped gap. The fates,
// and where each gap begins and ends, follow from the routes by the rules in matching_rules.stet.
pub spec fn differs_only_in_numbering(
  full: Matching,
  part: Matching,
  numbers: [Int],
  count: Int,
) -> Bool {
  full.routes.size == part.routes.size
    and (every r, route in part.routes { is_same_route(full.routes[r], route, numbers) })
    and full.forks.size == part.forks.size
    and (every f, fork in part.forks { is_same_fork(full.forks[f], fork, numbers) })
    and full.missing_paths.size == part.missing_paths.size
    and (every p, path in part.missing_paths { is_same_path(full.missing_paths[p], path, numbers) })
    and if numbers.is_empty() and count > 0 {
      full.gaps.size == 1 and full.gaps[0].cause is :unmapped
    } else {
      full.gaps.size == part.gaps.size and every g, gap in part.gaps {
        full.gaps[g] == Gap { ..gap, first: full.gaps[g].first, end: full.gaps[g].end }
      }
    }
}

spec fn is_same_route(full: Route, part: Route, numbers: [Int]) -> Bool {
  full.steps == part.steps and full.snaps.size == part.snaps.size and every s, snap in part.snaps {
    numbers.get(snap.reading) == full.snaps[s].reading
      and identical(full.snaps[s], Snap { ..snap, reading: full.snaps[s].reading })
  }
}

spec fn is_same_fork(full: Fork, part: Fork, numbers: [Int]) -> Bool {
  numbers.get(part.first_reading) == full.first_reading
    and numbers.get(part.last_reading) == full.last_reading
    and identical(full, Fork {
      ..part,
      first_reading: full.first_reading,
      last_reading: full.last_reading,
    })
}

spec fn is_same_path(full: MissingPath, part: MissingPath, numbers: [Int]) -> Bool {
  numbers.get(part.first_reading) == full.first_reading
    and numbers.get(part.last_reading) == full.last_reading
    and identical(full, MissingPath {
      ..part,
      first_reading: full.first_reading,
      last_reading: full.last_reading,
    })
}
