// Puts the stages of matching together.

import ./assembly { route_through }
import ./gaps { gaps_around }
import ./lattice { Lattice }
import ./matching { Matching, fates_of }
import ./model { Model }
import ./network { Network }
import ./trace { Options, Reading, TraceProblem, check_input }

pub fn match_trace(network: Network, readings: [Reading], options: Options) -> Matching
    fails TraceProblem {
  check_input(readings, options)

  model = Model.new(options)
  lattice = Lattice.new(network, readings, model)
  routes = lattice.best_chains().map(chain => {
    route_through(chain.map(at => lattice.states[at]), network, readings, model)
  })

  gaps = gaps_around(routes, readings.size, options.max_outliers)
  Matching { fates: fates_of(readings.size, routes, gaps), routes, gaps }
}
