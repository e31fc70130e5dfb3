// Works out why each gap is there, so that a rider who broke a rule isn't taken for a hole in the
// map. It matches the trace again with a rule relaxed, and sees which gaps close.

import ./assembly { level_travel_mm }
import ./cause_rules {
  blames_speeding_nearby, has_paths_only_where_unmapped, outruns, outruns_past_noise,
  reports_speeding, reports_wrong_way,
}
import ./gaps { Cause, Gap, blames_nobody_off_the_map, blames_only_speeders }
import ./lattice { State }
import ./missing_paths { MissingPath, missing_path }
import ./model { Model }
import ./outrunning { has_fast_step, has_fast_step_on_the_map, is_in_reach, rounding }
import ./rematch { Rematch }
import ./route { Route }
import ./stretches { Stretch, first_stretch, stretches_of }
import ./trace { Options, Reading, own_noise }

// How many times the speed limit is tried, for any gap and for one where the trail plainly races.
const speeding = 4
const racing = 1_000_000

// How much a trail has to save between two readings to be a shortcut, as a multiple of the noise.
// With less, a noisy or sparse trail that rounds a mapped corner would often count as one.
const least_saving = 5.0

// Sets the cause of each gap, and returns the paths that seem to be missing from the map.
internal fn diagnose(edit gaps: [Gap], routes: [Route], model: Model) -> List<MissingPath> {
  require model.readings.all(reading => model.options.noise_of(reading) >= 0.001)
  claim blames_only_speeders(gaps, model.readings, model.options.speed_limit)
  claim blames_nobody_off_the_map(gaps, model.network, model.readings, model.options)
  claim has_paths_only_where_unmapped(gaps, result)
  claim every gap in gaps { reports_broken_rules(gap, routes, model) }

  if gaps.is_empty() { return [] }

  two_way = Rematch.new(model.relaxed(1))
  at_speed = Rematch.new(model.relaxed(speeding))
  excused = which_sped_round(gaps, two_way, model)
  var paths = List<MissingPath>()
  for g in 0..gaps.size {
    (cause, found) = diagnose_gap(gaps[g], g, routes, model, two_way, at_speed, excused[g])
    gaps[g].cause = cause
    paths.append(found)
  }

  paths
}

// The gap has the cause that it must, going by what the relaxed matchings find.
pub spec fn reports_broken_rules(gap: Gap, routes: [Route], model: Model) -> Bool {
  two_way = Rematch.new(model.relaxed(1))
  goes_against = two_way.goes_against_a_link(surroundings(gap, routes))
  is_excused = has_sped_round(gap.span(), two_way, model)
  at_speed = Rematch.new(model.relaxed(4)).gaps
  reports_wrong_way(
    gap, routes, two_way.gaps, goes_against, is_excused, model.network, model.readings,
    model.options,
  )
    and reports_speeding(gap, routes, at_speed, model.readings, model.options)
    and blames_speeding_nearby(gap, routes, model.readings, model.options.speed_limit)
}

// The cause of gap number `index`, and its missing paths. It isn't the wrong way if it
// `is_excused`.
fn diagnose_gap(
  gap: Gap,
  index: Int,
  routes: [Route],
  model: Model,
  two_way: Rematch,
  at_speed: Rematch,
  is_excused: Bool,
) -> (Cause, List<MissingPath>) {
  proved require every reading in model.readings { own_noise(reading, model.options) >= 0.001 }
  spec judged = Gap { ..gap, cause: result.0 }

  claim blames_only_speeders([judged], model.readings, model.options.speed_limit)
  claim blames_nobody_off_the_map([judged], model.network, model.readings, model.options)
  claim every path in result.1 { path.gap == index and result.0 is :unmapped }
  claim reports_wrong_way(
    judged,
    routes,
    two_way.gaps,
    two_way.goes_against_a_link(surroundings(gap, routes)),
    is_excused,
    model.network,
    model.readings,
    model.options,
  )
  claim reports_speeding(judged, routes, at_speed.gaps, model.readings, model.options)
  claim blames_speeding_nearby(judged, routes, model.readings, model.options.speed_limit)

  readings = model.readings
  options = model.options
  around = surroundings(gap, routes)
  if not is_excused
      and two_way.closes(around)
      and not is_off_the_map(gap, model)
      and two_way.goes_against_a_link(around) {
    return (:wrong_way, [])
  }

  may_have_sped = has_fast_step(around, :at_all, model)

  // A reading that's past the limit by more than the noise allows is past it by more than rounding.
  prove every at in 1..readings.size {
    if outruns_past_noise(readings[at - 1], readings[at], options) {
      outruns(readings[at - 1], readings[at], options.speed_limit, rounding)
    }
  } by {
    noise_exceeds_rounding(readings[at - 1], readings[at], options)
  }

  if may_have_sped
      and at_speed.closes(around)
      and not may_be_shortcut(gap.span(), at_speed, model) {
    return (:too_fast, [])
  }

  if may_have_sped and may_have_raced(gap, model) and is_explained_by_racing(gap, around, model) {
    return (:too_fast, [])
  }

  stretches = stretches_of(gap, readings, options)
  var suspects = stretches.filter(stretch => {
    missing_path(gap, index, stretch, routes, readings, options) is not none
  })

  // Wild readings break the trail, and can keep a gap from closing under any rules. So then each
  // stretch is judged alone.
  (first, last) = gap.span()
  is_broken = not stretches[0].is_all_of(gap)
  if is_broken
      and not is_excused
      and not is_off_the_map(gap, model)
      and two_way.goes_against_a_link(around)
      and are_wrong_way(suspects, two_way) {
    return (:wrong_way, [])
  }

  if is_broken and may_have_sped and has_fast_step_on_the_map(around, :at_all, model) {
    has_plainly_sped = has_fast_step_on_the_map((first, last), :past_noise, model)
    suspects.retain(stretch => shows_a_street(stretch, gap, has_plainly_sped, at_speed, model))
  }

  found =
    suspects.filter_map(stretch => missing_path(gap, index, stretch, routes, readings, options))
  jumps = is_broken or not is_in_reach(readings[first], readings[last], options)
  (if may_have_sped and jumps and found.is_empty() { :too_fast } else { :unmapped }, found)
}

proof fn noise_exceeds_rounding(from: Reading, to: Reading, options: Options) {
  require own_noise(from, options) >= 0.001, own_noise(to, options) >= 0.001
  claim if outruns_past_noise(from, to, options) {
    outruns(from, to, options.speed_limit, rounding)
  }
}

// Whether a speeder could have got to a span from the last reading that's matched before it, and on
// from there to the next.
fn could_visit(span: (Int, Int), at_speed: Rematch, model: Model) -> Bool {
  readings = model.readings
  options = Options { ..model.options, speed_limit: model.options.speed_limit * F64(speeding) }
  before = at_speed.matched_before(span.0) else span.0
  after = at_speed.matched_after(span.1) else span.1
  is_in_reach(readings[before], readings[span.0], options)
    and is_in_reach(readings[span.1], readings[after], options)
}

// A gap may lie a few readings before or after whatever caused it, so this goes as far as the
// middle of the route on each side. It returns the first and last readings.
fn surroundings(gap: Gap, routes: [Route]) -> (Int, Int) {
  from = if gap.route_before is some(r) { middle_reading(routes[r]) } else { gap.first }
  to = if gap.route_after is some(r) { middle_reading(routes[r]) } else { gap.end - 1 }
  (from, to)
}

fn middle_reading(route: Route) -> Int { route.snaps[route.snaps.size / 2].reading }

// Whether a gap has readings, and none is near a link. Another matching can close such a gap, by
// rejecting them all and going round by links that the vehicle was never seen on. One reading near
// a link is enough to say no, since the others may be wild.
fn is_off_the_map(gap: Gap, model: Model) -> Bool {
  for at in gap.first..gap.end {
    if model.is_near_a_link(at) { return false }
  }

  gap.first < gap.end
}

// For each gap, whether its readings show a lawful way round that only needs more speed. Few traces
// have to be matched again for this. One-way links stay closed, or the matching might go against
// one that merely lies beside a lawful link.
fn which_sped_round(gaps: [Gap], two_way: Rematch, model: Model) -> List<Bool> {
  claim result.size == gaps.size
  claim every g, gap in gaps { result[g] == has_sped_round(gap.span(), two_way, model) }

  doubtful = gaps.map(gap => may_hide_speeding(gap.span(), two_way, model))
  if not doubtful.has(true) { return doubtful }

  lawful = Rematch.new(model.faster(speeding))
  List.filled_by(gaps.size, g => doubtful[g] and lawful.follows(gaps[g].span()))
}

// Only claims call this. As a `spec fn`, the prover can't work out what it returns in `diagnose`.
fn has_sped_round(span: (Int, Int), two_way: Rematch, model: Model) -> Bool {
  may_hide_speeding(span, two_way, model) and Rematch.new(model.faster(4)).follows(span)
}

// Whether the trail outruns the limit in a span, and opening one-way links closes that span by
// rejecting a reading. That reading may show a speeder's lawful way round.
fn may_hide_speeding(span: (Int, Int), two_way: Rematch, model: Model) -> Bool {
  claim if result { has_fast_step(span, :at_all, model) }

  has_fast_step(span, :at_all, model) and two_way.closes(span) and not two_way.follows(span)
}

// Whether opening one-way links closes all of the stretches, and goes against one in some of them.
fn are_wrong_way(stretches: [Stretch], two_way: Rematch) -> Bool {
  spans = stretches.map(stretch => stretch.span())
  spans.all(span => two_way.closes(span)) and spans.any(span => two_way.goes_against_a_link(span))
}

// Whether a stretch of a speeder's broken trail is more than wild readings, or travel along links.
// A few readings off the map prove nothing if the rider plainly sped, or if they're cut off from
// both ends of the gap.
fn shows_a_street(
  stretch: Stretch,
  gap: Gap,
  has_plainly_sped: Bool,
  at_speed: Rematch,
  model: Model,
) -> Bool {
  span = stretch.span()
  is_cut_off = gap.span().0 < span.0 and span.1 < gap.span().1
  if is_cut_off and not could_visit(span, at_speed, model) { return false }

  excusable = if has_plainly_sped or is_cut_off { model.options.max_outliers } else { 0 }
  if stretch.numbers.count(at => not model.is_near_a_link(at)) > excusable { return true }
  not has_plainly_sped
    and (at_speed.is_split_within(span) or may_be_shortcut(span, at_speed, model))
}

// Whether the trail across a gap jumps, or gets far ahead of the limit.
fn may_have_raced(gap: Gap, model: Model) -> Bool {
  stretch = first_stretch(gap.span(), model.readings, model.options)
  stretch.span() != gap.span() or stretch.pulls_far_ahead(model.readings, model.options)
}

// Whether a gap closes at any speed, with no sign of a shortcut. Few gaps get this far, so only the
// readings around it are matched again.
fn is_explained_by_racing(gap: Gap, around: (Int, Int), model: Model) -> Bool {
  (from, to) = around
  (first, last) = gap.span()
  part = Model.new(model.network, model.readings[from..to + 1], model.options)
  at_speed = Rematch.new(part.relaxed(racing))
  at_speed.gaps.is_empty() and not may_be_shortcut((first - from, last - from), at_speed, part)
}

// More speed closes a gap if the vehicle sped, but also if it took a shortcut and the links go the
// long way round. That's the likelier if the trail saves more distance than noise could explain,
// and breaks the limit by no more than noise could. The readings' speed can't settle it alone,
// since a vehicle that's a little over the limit gains less at each reading than noise does.
fn may_be_shortcut(span: (Int, Int), at_speed: Rematch, model: Model) -> Bool {
  claim if has_fast_step(span, :past_noise, model) { not result }

  if has_fast_step(span, :past_noise, model) { return false }

  states = at_speed.states_across(span)
  for i in 1..states.size {
    if states[i].previous() is none { continue }
    if saves_distance(states[i - 1..i + 1], at_speed.model) { return true }
    for rejected in states[i - 1].reading + 1..states[i].reading {
      if at_speed.states_around(rejected) is some(way) and saves_distance(way, at_speed.model) {
        return true
      }
    }
  }

  false
}

// Whether going straight from the first state's reading to the last one's saves more than noise
// could explain, on the way through all of the states.
fn saves_distance(way: [State], model: Model) -> Bool {
  var travel_mm = 0
  for i in 1..way.size { travel_mm += level_travel_mm(way[i - 1], way[i], model) }

  (from, to) = (model.readings[way[0].reading], model.readings[way[way.size - 1].reading])
  saving = F64(travel_mm.abs()) / 1000.0 - from.position.distance_to(to.position)
  saving > least_saving * model.options.noise_between(from, to)
}
