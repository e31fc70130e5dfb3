// Turns chains of states into the steps that lie between them.

import ./lattice { State }
import ./model { Model }
import ./network { Arc, Network }
import ./route { Milestone, Route, Step, add_step }
import ./search { shortest_paths }

// A route, and how it lines up with the arcs that its chain follows, where a U-turn begins a new
// arc. `steps_before` has the number of steps before each arc, and then after the last. An arc
// that's only touched at its tip has no step.
internal data Draft { route: Route, steps_before: List<Int> }

internal fn draft_through(chain: [State], model: Model) -> Draft {
  require chain.size > 0

  network = model.network
  between = List.filled_by(chain.size - 1, i => {
    arcs_between(chain[i], chain[i + 1].on_arrival(network), model)
  })

  places = exact_places(chain, between, model)
  var steps = List<Step>(), traveled_mm = 0, steps_before: List<Int> = [0]
  var milestones: List<Milestone> = [Milestone { reading: chain[0].reading, traveled_mm }]
  for i, arcs in between {
    to_mm = arrival_mm(chain[i + 1], places[i + 1], network)
    for at, step in steps_along(network, arcs, places[i], to_mm) {
      if at > 0 { steps_before.push(steps.size) }
      add_step(edit steps, step)
      traveled_mm += step.length_mm()
    }

    if chain[i + 1].has_turned { steps_before.push(steps.size) }
    milestones.push(Milestone { reading: chain[i + 1].reading, traveled_mm })
  }

  steps_before.push(steps.size)
  if steps.is_empty() {
    steps.push(step_on(network, chain[0].arc, places[0], places[0]))
  }

  Draft { route: Route.along(network, steps, milestones), steps_before }
}

// The arcs from one state's to the next one's, with both of those. The lattice doesn't store paths,
// since few of them are ever needed, so this searches again.
internal fn arcs_between(from: State, to: State, model: Model) -> List<Arc> {
  if to.origin is :along_arc(_) { return [to.arc] }

  network = model.network
  entry = network.start_of(to.arc)
  limit_mm = model.leg(from.reading, to.reading).limit_mm
  query = model.query_after(from.arc, to.reading, limit_mm)
  [from.arc] + shortest_paths(network, query, Set.of([entry])).arcs_to(network, entry) + [to.arc]
}

// The travel along the network between the places that are level with two states' readings. Noise
// can make it negative.
internal fn level_travel_mm(from: State, to: State, model: Model) -> Int {
  arrival = to.on_arrival(model.network)
  arcs = arcs_between(from, arrival, model)
  shift_mm = arcs[..arcs.size - 1].sum(arc => model.network.lengths_mm[arc.link])
  shift_mm + arrival.foot_mm - from.foot_mm
}

// How far along each state's arc the vehicle was. Every place in a state can be reached from the
// state before, so this works backward, and picks the nearest place from which the next is in
// reach.
fn exact_places(chain: [State], between: [List<Arc>], model: Model) -> List<Int> {
  network = model.network
  var places = chain.map(state => state.nearest_mm())
  for i, arcs in reverse between {
    (state, next) = (chain[i], chain[i + 1])
    shift_mm = arcs[..arcs.size - 1].sum(arc => network.lengths_mm[arc.link])
    next_mm = shift_mm + arrival_mm(next, places[i + 1], network)
    limit_mm = model.leg(state.reading, next.reading).limit_mm
    places[i] =
      state.foot_mm.clamp(max(state.low_mm, next_mm - limit_mm), min(state.high_mm, next_mm))
  }

  places
}

// A place on a state's arc, measured along the arc that the vehicle arrived on.
fn arrival_mm(state: State, place_mm: Int, network: Network) -> Int {
  if state.has_turned { network.lengths_mm[state.arc.link] - place_mm } else { place_mm }
}

// The steps from `from_mm` along the first of the arcs to `to_mm` along the last.
fn steps_along(network: Network, arcs: [Arc], from_mm: Int, to_mm: Int) -> List<Step> {
  List.filled_by(arcs.size, i => {
    end_mm = if i == arcs.size - 1 { to_mm } else { network.lengths_mm[arcs[i].link] }
    step_on(network, arcs[i], if i == 0 { from_mm } else { 0 }, end_mm)
  })
}

// Travel between two places that are measured along an arc, and not along its link.
fn step_on(network: Network, arc: Arc, from_mm: Int, to_mm: Int) -> Step {
  if arc.is_forward { return Step { link: arc.link, from_mm, to_mm } }
  length_mm = network.lengths_mm[arc.link]
  Step { link: arc.link, from_mm: length_mm - from_mm, to_mm: length_mm - to_mm }
}
