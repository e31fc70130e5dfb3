// Turns chains of states into the steps that lie between them.

import ./lattice { State, query_after }
import ./model { Model }
import ./network { Arc, Network }
import ./route { Milestone, Route, Step, add_step }
import ./search { shortest_paths }
import ./trace { Reading }

internal fn route_through(
  chain: [State],
  network: Network,
  readings: [Reading],
  model: Model,
) -> Route {
  require chain.size > 0

  var steps = List<Step>(), traveled_mm = 0
  var milestones: List<Milestone> = [Milestone { reading: chain[0].reading, traveled_mm }]
  for i in 1..chain.size {
    for step in steps_between(chain[i - 1], chain[i], network, readings, model) {
      add_step(edit steps, step)
      traveled_mm += step.length_mm()
    }

    milestones.push(Milestone { reading: chain[i].reading, traveled_mm })
  }

  if steps.is_empty() {
    steps.push(step_on(network, chain[0].arc, chain[0].progress_mm, chain[0].progress_mm))
  }

  Route.along(network, steps, milestones)
}

// The lattice doesn't store paths, since few of them are ever needed. So this searches again.
fn steps_between(
  from: State,
  next: State,
  network: Network,
  readings: [Reading],
  model: Model,
) -> List<Step> {
  to = next.on_arrival(network)
  if to.origin is :along_arc(_) {
    return [step_on(network, to.arc, from.progress_mm, to.progress_mm)]
  }

  entry = network.start_of(to.arc)
  limit_mm = model.leg(readings, from.reading, to.reading).limit_mm
  query = query_after(from.arc, readings[to.reading], limit_mm, model)
  arcs = shortest_paths(network, query, Set.of([entry])).arcs_to(network, entry)
  steps_onward(network, from, arcs) + [step_on(network, to.arc, 0, to.progress_mm)]
}

// The steps from a state to the end of its arc, and then along the whole of each of `arcs`.
internal fn steps_onward(network: Network, from: State, arcs: [Arc]) -> List<Step> {
  rest = step_on(network, from.arc, from.progress_mm, network.lengths_mm[from.arc.link])
  [rest] + arcs.map(arc => step_on(network, arc, 0, network.lengths_mm[arc.link]))
}

// Travel between two places that are measured along an arc, and not along its link.
fn step_on(network: Network, arc: Arc, from_mm: Int, to_mm: Int) -> Step {
  if arc.is_forward { return Step { link: arc.link, from_mm, to_mm } }
  length_mm = network.lengths_mm[arc.link]
  Step { link: arc.link, from_mm: length_mm - from_mm, to_mm: length_mm - to_mm }
}
