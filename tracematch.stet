// Finds the connected route through a network that best resembles a noisy trail of positions, and
// breaks it where the trail leaves the known paths.

pub module

import ./src/forks
import ./src/gaps
import ./src/geometry
import ./src/ignoring
import ./src/matcher
import ./src/matching
import ./src/missing_paths
import ./src/network as networks
import ./src/route
import ./src/trace as traces

// What you supply.
pub type Point = geometry.Point
pub type Link = networks.Link
pub type Network = networks.Network
pub type Reading = traces.Reading
pub type Options = traces.Options

// What can be wrong with it.
pub type NetworkProblem = networks.NetworkProblem
pub type TraceProblem = traces.TraceProblem

// What you get back.
pub type Matching = matching.Matching
pub type Fate = matching.Fate
pub type Route = route.Route
pub type Step = route.Step
pub type Snap = route.Snap
pub type Fork = forks.Fork
pub type Gap = gaps.Gap
pub type Cause = gaps.Cause
pub type MissingPath = missing_paths.MissingPath

// Matches one vehicle's readings, which have to be in order of time. It fails only for input that's
// out of range or out of order. A trail that fits nowhere comes back as a gap.
pub fn match_trace(network: Network, readings: [Reading], options: Options) -> Matching
    fails TraceProblem {
  claim succeeds == traces.is_valid_input(readings, options)
  claim if succeeds {
    matcher.fits_the_whole_trace(result, network, readings, options)
  }

  // It's the answer for the readings that aren't ignored, renumbered, and that keeps every rule.
  claim if succeeds {
    usable = ignoring.Usable.new(readings, options)
    found = matcher.match_usable(network, usable.readings, options)
    ignoring.lacks_only_the_ignored(usable, readings, options)
      and ignoring.differs_only_in_numbering(result, found, usable.numbers, readings.size)
      and matcher.keeps_the_rules(found, network, usable.readings, options)
      and gaps.blames_only_speeders(result.gaps, usable.readings, options.speed_limit)
      and gaps.blames_nobody_off_the_map(found.gaps, network, usable.readings, options)
      and matcher.gives_due_causes(found, network, usable.readings, options)
  }

  matcher.match_trace(network, readings, options)
}
