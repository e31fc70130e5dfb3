// Tells a shortcut that the map lacks from speeding along the links.

import ./assembly { level_travel_mm }
import ./lattice { State }
import ./model { Model }
import ./outrunning { has_fast_step }
import ./rematch { Rematch }

// How much a trail has to save between two readings to be a shortcut, as a multiple of the noise.
// With less, a noisy or sparse trail that rounds a mapped corner would often count as one.
const least_saving = 5.0

// More speed closes a gap if the vehicle sped, but also if it took a shortcut and the links go the
// long way round. That's the likelier if the trail saves more distance than noise could explain,
// and breaks the limit by no more than noise could. The readings' speed can't settle it alone,
// since a vehicle that's a little over the limit gains less at each reading than noise does.
internal fn may_be_shortcut(span: (Int, Int), at_speed: Rematch, model: Model) -> Bool {
  claim if has_fast_step(span, :past_noise, model) { not result }

  if has_fast_step(span, :past_noise, model) { return false }

  states = at_speed.states_across(span)
  for i in 1..states.size {
    if states[i].previous() is none { continue }
    if saves_distance(states[i - 1..i + 1], at_speed.model) { return true }
    for rejected in states[i - 1].reading + 1..states[i].reading {
      if at_speed.states_around(rejected) is some(way) and saves_distance(way, at_speed.model) {
        return true
      }
    }
  }

  false
}

// Whether going straight from the first state's reading to the last one's saves more than noise
// could explain, on the way through all of the states.
fn saves_distance(way: [State], model: Model) -> Bool {
  var travel_mm = 0
  for i in 1..way.size { travel_mm += level_travel_mm(way[i - 1], way[i], model) }

  (from, to) = (model.readings[way[0].reading], model.readings[way[way.size - 1].reading])
  saving = F64(travel_mm.abs()) / 1000.0 - from.position.distance_to(to.position)
  saving > least_saving * model.options.noise_between(from, to)
}
