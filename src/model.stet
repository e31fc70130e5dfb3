// How unlikely each way of explaining a reading is.
//
// A cost is a negative log of likelihood, so costs add up, and the cheapest explanation of a trace
// is the likeliest.

import ./geometry { whole }
import ./network { Arc, Network }
import ./search { Query }
import ./trace { Options, Reading }
import ./weights { weights_of }

// Ending a route. No connection that costs more than this is worth making.
internal const split_cost = 16.0

// Leaving a reading unmatched, which is as costly as a match at a little over 3 times the noise.
const unmatched_cost = 5.0

// Starting a run of outliers. With this, a lone outlier costs as much as a match at the edge of the
// search radius, whatever its weight.
const rejection_cost = 3.0

// The detour that's plausible however close two readings are, as a multiple of the noise.
const detour_allowance = 24.0

// One trace on one network, and the rules that it's matched by.
internal data Model {
  network: read Network,
  readings: [Reading],
  options: Options,
  // Each reading's weight, and the total weight before each reading and after the last.
  weights: List<F64>,
  weight_before: List<F64>,
  speed_limit_mm: Int,
  // This is only set to find out why a route had to be split.
  ignores_one_way: Bool = false,
}

internal fn Model.new(network: Network, readings: [Reading], options: Options) -> Model {
  weights = weights_of(readings, options)
  var weight_before: List<F64> = [0.0]
  for at, weight in weights { weight_before.push(weight_before[at] + weight) }
  Model {
    network,
    readings,
    options,
    weights,
    weight_before,
    speed_limit_mm: options.speed_limit_mm(),
  }
}

// The same trace, with one-way links open in both directions, and `times` the speed limit.
internal fn Model.relaxed(self, times: Int) -> Model {
  claim result.ignores_one_way and result.speed_limit_mm == @speed_limit_mm * times

  Model { ..self, ignores_one_way: true, speed_limit_mm: @speed_limit_mm * times }
}

internal fn Model.noise_mm(self) -> F64 { @options.noise * 1000.0 }

// The cost of a reading that's this far from the vehicle, along its link and to the side of it.
internal fn Model.error_cost(self, reading: Int, along_mm: Int, aside_mm: F64) -> F64 {
  squared = F64(along_mm) * F64(along_mm) + aside_mm * aside_mm
  @weights[reading] * squared / (2.0 * @noise_mm() * @noise_mm())
}

// The cost of leaving the readings `first..end` in a gap.
internal fn Model.gap_cost(self, first: Int, end: Int) -> F64 {
  unmatched_cost * (@weight_before[end] - @weight_before[first])
}

// The cost of rejecting the readings `first..end`.
internal fn Model.outliers_cost(self, first: Int, end: Int) -> F64 {
  if first == end { 0.0 } else { rejection_cost * @weights[first] + @gap_cost(first, end) }
}

// Turning back at a reading. Where readings are close together, a high cost keeps the route from
// shuffling back and forth to follow the noise. Where they're far apart, that cost would have a
// delivery up a side street rejected as an outlier.
internal fn Model.u_turn_cost(self, at: Int) -> F64 {
  if at > 0 and @are_far_apart(at - 1, at) { 2.0 } else { 8.0 }
}

// Whether two readings are too far apart to have been taken in one place.
fn Model.are_far_apart(self, a: Int, b: Int) -> Bool {
  @readings[a].position.distance_to(@readings[b].position) > 2.0 * @options.search_radius()
}

// What's known of the travel between two matched readings, before a path is chosen for it.
internal data Leg {
  straight_mm: F64,
  // The furthest that both the speed limit and the limit on detours allow.
  limit_mm: Int,
  cost_per_mm: F64,
  // The cost of rejecting the readings between the two.
  base_cost: F64,
}

internal fn Model.leg(self, from: Int, to: Int) -> Leg {
  straight_mm = @readings[from].position.distance_to(@readings[to].position) * 1000.0
  detour_mm = (@options.max_detour - 1.0) * straight_mm + detour_allowance * @noise_mm()
  micros = (@readings[to].time - @readings[from].time).micros()
  in_time_mm = i128(@speed_limit_mm) * i128(micros) / 1_000_000
  weight = if @are_far_apart(from, to) { 1.0 } else { max(@weights[from], @weights[to]) }
  Leg {
    straight_mm,
    limit_mm: Int(min(in_time_mm, i128(whole(straight_mm + detour_mm)))),
    cost_per_mm: weight * split_cost / detour_mm,
    base_cost: @outliers_cost(from + 1, to),
  }
}

// The search for the paths that lead on from an arc toward a reading.
internal fn Model.query_after(self, arc: Arc, reading: Int, limit_mm: Int) -> Query {
  Query {
    after: arc,
    goal: @readings[reading].position,
    radius: @options.search_radius(),
    limit_mm,
    ignores_one_way: @ignores_one_way,
  }
}

// Compares travel along the network with the straight distance between the readings. `travel_mm` is
// between the places level with each reading, so noise can make it negative.
internal fn Leg.cost(self, travel_mm: Int) -> F64 {
  @base_cost + (F64(travel_mm.abs()) - @straight_mm).abs() * @cost_per_mm
}
