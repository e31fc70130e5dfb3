// How unlikely each way of explaining a reading is.
//
// A cost is a negative log of likelihood, so costs add up, and the cheapest explanation of a trace
// is the likeliest.

import ./geometry { whole }
import ./network { Arc, Network }
import ./search { Query }
import ./staying_put { Lull, Share, lulls_of, shares_of, stirring_between }
import ./trace { Options, Reading, is_poor_beside, radius_in_noise }

// Ending a route. No connection that costs more than this is worth making.
internal const split_cost = 16.0

// Leaving a reading unmatched, which is as costly as a match at a little over 3 times the noise.
const unmatched_cost = 5.0

// Starting a run of outliers. With this, a lone outlier costs as much as a match at the edge of the
// search radius, whatever its weight.
const rejection_cost = 3.0

// Turning back at a reading. Two of these have to cost well under a split, even with the stirring
// between them, or a vehicle that doubles back would be taken to have jumped.
const turning_cost = 5.0

// Turning back where the trail shows it: at a reading that's far from the one before, or at one
// where the trail itself turns back. At the full cost, a delivery up a side street would be
// rejected as an outlier, and a shuttle left standing in mid-run.
const far_turning_cost = 2.0
const shown_turning_cost = 3.0

// Turning back at a reading that may have strayed, if it counts in full. At the usual cost, its
// error might pay for the turn, and the route would poke into side streets to follow the noise.
const stray_turning_cost = 7.0

// A reading may have strayed if it's between these distances from the one before it, as multiples
// of the noise. Nearer, the two agree, and further, noise is unlikely to be why they don't.
const least_stray = 2.0
const most_stray = 5.0

// The detour that's plausible however close two readings are, as a multiple of the noise.
const detour_allowance = 24.0

// One trace on one network, and the rules that it's matched by.
internal data Model {
  network: read Network,
  readings: [Reading],
  options: Options,
  // Each reading's share of its cluster, and the total weight before each reading and after the
  // last.
  shares: List<Share>,
  weight_before: List<F64>,
  lulls: List<Lull>,
  speed_limit_mm: Int,
  // This is only set to find out why a route had to be split.
  ignores_one_way: Bool = false,
}

internal fn Model.new(network: Network, readings: [Reading], options: Options) -> Model {
  shares = shares_of(readings, options)
  lulls = lulls_of(readings, shares, options)
  var weight_before: List<F64> = [0.0]
  for at, share in shares { weight_before.push(weight_before[at] + share.weight) }
  Model {
    network,
    readings,
    options,
    shares,
    weight_before,
    lulls,
    speed_limit_mm: options.speed_limit_mm(),
  }
}

// The same trace, with `times` the speed limit.
internal fn Model.faster(self, times: Int) -> Model {
  Model { ..self, speed_limit_mm: @speed_limit_mm * times }
}

// The same trace, with one-way links open in both directions, and `times` the speed limit.
internal fn Model.relaxed(self, times: Int) -> Model {
  claim result.ignores_one_way and result.speed_limit_mm == @speed_limit_mm * times

  Model { ..@faster(times), ignores_one_way: true }
}

fn Model.noise_mm(self, reading: Int) -> F64 { @options.noise_of(@readings[reading]) * 1000.0 }

// How far a reading may be from the place that it's snapped to, in meters.
internal fn Model.radius(self, reading: Int) -> F64 { @options.radius_of(@readings[reading]) }

internal fn Model.is_near_a_link(self, reading: Int) -> Bool {
  @network.passes_near(@readings[reading].position, @radius(reading))
}

internal fn Model.is_poor_beside(self, reading: Int, other: Int) -> Bool {
  is_poor_beside(@options.noise_of(@readings[reading]), @options.noise_of(@readings[other]))
}

fn Model.weight(self, reading: Int) -> F64 { @shares[reading].weight }

// What a reading's error is judged by. The search's inner loop needs it, so it's looked up once.
internal data Accuracy { weight: F64, noise_mm: F64 }

internal fn Model.accuracy(self, reading: Int) -> Accuracy {
  Accuracy { weight: @weight(reading), noise_mm: @noise_mm(reading) }
}

// The cost of a reading that's this far from the vehicle, along its link and to the side of it.
internal fn Accuracy.error_cost(self, along_mm: Int, aside_mm: F64) -> F64 {
  squared = F64(along_mm) * F64(along_mm) + aside_mm * aside_mm
  @weight * squared / (2.0 * @noise_mm * @noise_mm)
}

// The cost of leaving the readings `first..end` in a gap.
internal fn Model.gap_cost(self, first: Int, end: Int) -> F64 {
  unmatched_cost * (@weight_before[end] - @weight_before[first])
}

// The cost of rejecting the readings `first..end`.
internal fn Model.outliers_cost(self, first: Int, end: Int) -> F64 {
  if first == end { 0.0 } else { rejection_cost * @weight(first) + @gap_cost(first, end) }
}

internal fn Model.u_turn_cost(self, at: Int) -> F64 {
  if at > 0 and @are_far_apart(at - 1, at) { return far_turning_cost }
  if @shares[at].turns_back { return shown_turning_cost }
  if at > 0 and @may_have_strayed(at) { return max(stray_turning_cost * @weight(at), turning_cost) }
  turning_cost
}

// Whether a reading disagrees with the one before it, but by no more than noise may.
fn Model.may_have_strayed(self, at: Int) -> Bool {
  (from, to) = (@readings[at - 1], @readings[at])
  apart = from.position.distance_to(to.position) / @options.noise_between(from, to)
  least_stray < apart <= most_stray
}

// Whether two readings are too far apart to have been taken in one place.
fn Model.are_far_apart(self, a: Int, b: Int) -> Bool {
  @readings[a].position.distance_to(@readings[b].position) > 2.0 * max(@radius(a), @radius(b))
}

// What's known of the travel between two matched readings, before a path is chosen for it.
internal data Leg {
  straight_mm: F64,
  // The larger of the two readings' search radii, in meters.
  radius: F64,
  // The furthest that both the speed limit and the limit on detours allow.
  limit_mm: Int,
  cost_per_mm: F64,
  // What each millimeter forward costs as well, if both readings are in one stop or lull.
  stirring_per_mm: F64,
  // The cost of rejecting the readings between the two.
  base_cost: F64,
  // No path costs less than this.
  least_cost: F64,
}

internal fn Model.leg(self, from: Int, to: Int) -> Leg {
  straight_mm = @readings[from].position.distance_to(@readings[to].position) * 1000.0
  noise_mm = max(@noise_mm(from), @noise_mm(to))
  detour_mm = (@options.max_detour - 1.0) * straight_mm + detour_allowance * noise_mm
  in_time_mm = @pace_mm(to) - @pace_mm(from)
  weight = if @are_far_apart(from, to) { 1.0 } else { max(@weight(from), @weight(to)) }
  stirring_per_mm = stirring_between(from, to, @shares, @lulls)
  base_cost = @outliers_cost(from + 1, to)
  Leg {
    straight_mm,
    radius: max(@radius(from), @radius(to)),
    limit_mm: Int(min(in_time_mm, i128(whole(straight_mm + detour_mm)))),
    cost_per_mm: weight * split_cost / detour_mm,
    stirring_per_mm,
    base_cost,
    least_cost: base_cost - stirring_per_mm * 2.0 * radius_in_noise * noise_mm,
  }
}

// How far a vehicle at the speed limit has gone by a reading, since the trace began. A leg may go
// as far as that vehicle does, so what rounding takes from one leg is given back in a later one,
// and any run of legs is off by less than a millimeter in all.
fn Model.pace_mm(self, reading: Int) -> i128 {
  micros = (@readings[reading].time - @readings[0].time).micros()
  i128(@speed_limit_mm) * i128(micros) / 1_000_000
}

// The price of stirring for a route that begins, ends or turns at a reading. There's none at either
// end of the trace, where a reading that's near a link always has to be worth matching.
internal fn Model.stirring_at(self, at: Int) -> F64 {
  if 0 < at < @readings.size - 1 { stirring_between(at, at, @shares, @lulls) } else { 0.0 }
}

// The search for the paths that lead on from an arc toward a reading.
internal fn Model.query_after(self, arc: Arc, reading: Int, limit_mm: Int) -> Query {
  Query {
    after: arc,
    goal: @readings[reading].position,
    radius: @radius(reading),
    limit_mm,
    ignores_one_way: @ignores_one_way,
  }
}

// Compares travel along the network with the straight distance between the readings. `travel_mm` is
// between the places level with each reading, so noise can make it negative. Over a stop or a
// lull, that cancels out, and leaves the distance that the route really goes.
internal fn Leg.cost(self, travel_mm: Int) -> F64 {
  @base_cost
    + (F64(travel_mm.abs()) - @straight_mm).abs() * @cost_per_mm
    + F64(travel_mm) * @stirring_per_mm
}

// No path that costs less than `budget` is longer than this. The place that's level with each
// reading may be as far as the search radius from where the path ends.
internal fn Leg.furthest_mm(self, budget: F64) -> Int {
  detour_mm = max(budget - @least_cost, 0.0) / @cost_per_mm
  furthest_mm = @straight_mm + detour_mm + 2000.0 * @radius
  furthest_mm.ceil().to_int_clamped(0, @limit_mm)
}
