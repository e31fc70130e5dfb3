// Puts the stages of matching together.

import ./assembly { draft_through }
import ./cause_rules { has_paths_only_where_unmapped }
import ./diagnosis { diagnose, reports_broken_rules }
import ./fork_rules
import ./forks { PlacedFork, forks_of }
import ./gaps { blames_nobody_off_the_map, blames_only_speeders, gaps_around, scraps_among }
import ./ignoring { Usable, differs_only_in_numbering, renumbered }
import ./lattice { Lattice }
import ./matching { Matching, Untrimmed, fates_of }
import ./matching_rules
import ./model { Model }
import ./network { Network }
import ./path_rules
import ./route { Route }
import ./route_rules
import ./stub_rules { only_trims }
import ./stubs { without_stubs }
import ./trace { Options, Reading, TraceProblem, check_input, is_valid_input }

pub fn match_trace(network: Network, readings: [Reading], options: Options) -> Matching
    fails TraceProblem {
  claim succeeds == is_valid_input(readings, options)
  claim if succeeds { fits_the_whole_trace(result, network, readings, options) }
  claim if succeeds {
    usable = Usable.new(readings, options)
    found = match_usable(network, usable.readings, options)
    differs_only_in_numbering(result, found, usable.numbers, readings.size)
  }

  check_input(readings, options)
  usable = Usable.new(readings, options)
  found = renumbered(match_usable(network, usable.readings, options), usable.numbers, readings.size)
  if not check_whole_trace(found, network, readings, options) {
    panic("the matching broke one of its own rules when it was renumbered")
  }

  found
}

// Matches readings that have been checked, and of which none is ignored.
pub fn match_usable(network: Network, readings: [Reading], options: Options) -> Matching {
  claim keeps_the_rules(result, network, readings, options)
  claim blames_only_speeders(result.gaps, readings, options.speed_limit)
  claim blames_nobody_off_the_map(result.gaps, network, readings, options)
  claim gives_due_causes(result, network, readings, options)
  claim only_trims(result, explain(network, readings, options).into_matching(), options.max_stub)

  found = without_stubs(explain(network, readings, options), network, readings, options)

  // The search isn't proved. If it had a bug, stopping would be better than a false route.
  if not check_matching(found, network, readings, options) {
    panic("the matching broke one of its own rules")
  }

  found
}

// The rules that hold of the caller's own list, with its ignored readings still in it.
pub spec fn fits_the_whole_trace(
  found: Matching,
  network: Network,
  readings: [Reading],
  options: Options,
) -> Bool {
  opaque

  matching_rules.accounts_for_every_reading(found, readings.size)
    and matching_rules.reports_every_split(found)
    and (every gap in found.gaps {
      matching_rules.lies_between_routes(gap, found, options.max_outliers)
    })
    and every route in found.routes {
      route_rules.obeys_speed_limit(route.snaps, readings, options.speed_limit_mm())
        and matching_rules.snaps_nearby(route, network, readings, options)
    }
}

fn check_whole_trace(
  found: Matching,
  network: Network,
  readings: [Reading],
  options: Options,
) -> Bool {
  claim if result { fits_the_whole_trace(found, network, readings, options) }

  matching_rules.check_fates(found, readings.size)
    and matching_rules.check_splits(found)
    and found.gaps.all(gap => matching_rules.check_gap(gap, found, options.max_outliers))
    and found.routes.all(route => {
      route_rules.check_speed(route.snaps, readings, options.speed_limit_mm())
        and matching_rules.check_points(route, network, readings, options)
    })
}

pub spec fn keeps_the_rules(
  found: Matching,
  network: Network,
  readings: [Reading],
  options: Options,
) -> Bool {
  opaque

  matching_rules.accounts_for_every_reading(found, readings.size)
    and matching_rules.reports_every_split(found)
    and (every gap in found.gaps {
      matching_rules.lies_between_routes(gap, found, options.max_outliers)
    })
    and matching_rules.rejects_few_readings(found, options.max_outliers)
    and matching_rules.has_no_needless_end_gap(found, network, readings, options)
    and (every fork in found.forks {
      fork_rules.is_a_choice(fork, found, network, options.doubt_odds)
        and fork_rules.covers_its_readings(fork, network, readings, options)
    })
    and (every path in found.missing_paths {
      path_rules.follows_the_trail(path, found, readings, options)
    })
    and path_rules.suggests_every_path(found, readings, options)
    and every route in found.routes {
      route_rules.is_connected(route.steps, network)
        and route_rules.obeys_one_way_links(route.steps, network)
        and route_rules.holds_its_snaps(route)
        and route_rules.obeys_speed_limit(route.snaps, readings, options.speed_limit_mm())
        and route_rules.connects_plausibly(route.snaps, readings, options)
        and matching_rules.snaps_nearby(route, network, readings, options)
    }
}

// A gap that has to be the wrong way or too fast is, and has no missing path.
pub spec fn gives_due_causes(
  found: Matching,
  network: Network,
  readings: [Reading],
  options: Options,
) -> Bool {
  model = Model.new(network, readings, options)
  has_paths_only_where_unmapped(found.gaps, found.missing_paths)
    and every gap in found.gaps { reports_broken_rules(gap, found.routes, model) }
}

fn check_matching(
  found: Matching,
  network: Network,
  readings: [Reading],
  options: Options,
) -> Bool {
  claim if result { keeps_the_rules(found, network, readings, options) }

  found.routes.all(route => matching_rules.check_route(route, network, readings, options))
    and matching_rules.check_fates(found, readings.size)
    and matching_rules.check_splits(found)
    and found.gaps.all(gap => matching_rules.check_gap(gap, found, options.max_outliers))
    and matching_rules.check_outliers(found, options.max_outliers)
    and matching_rules.check_ends(found, network, readings, options)
    and found.forks.all(fork => fork_rules.check_fork(fork, found, network, options.doubt_odds))
    and found.forks.all(fork => fork_rules.check_cover(fork, network, readings, options))
    and found.missing_paths.all(path => path_rules.check_path(path, found, readings, options))
    and path_rules.check_coverage(found, readings, options)
}

fn explain(network: Network, readings: [Reading], options: Options) -> Untrimmed {
  model = Model.new(network, readings, options)
  (routes, forks) = routes_and_forks(model)
  var gaps = gaps_around(routes.map(route => route.span()), readings.size, options.max_outliers)
  missing_paths = diagnose(edit gaps, routes, model)
  fates = fates_of(readings.size, routes, gaps)
  Untrimmed { fates, routes, gaps, forks, missing_paths }
}

fn routes_and_forks(model: Model) -> (List<Route>, List<PlacedFork>) {
  lattice = Lattice.new(model)
  chains = lattice.best_chains()
  drafts = chains.map(chain => draft_through(chain.map(at => lattice.states[at]), model))
  scraps = scraps_among(drafts.map(draft => draft.route), model.readings, model.options)

  var routes = List<Route>(), forks = List<PlacedFork>()
  for i, draft in take drafts {
    if scraps.has(i) { continue }
    forks.append(forks_of(draft, routes.size, chains[i], lattice, model))
    routes.push(take draft.route)
  }

  (routes, forks)
}
