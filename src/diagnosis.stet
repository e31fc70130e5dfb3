// Works out why each gap is there, so that a rider who broke a rule isn't taken for a hole in the
// map. It matches the trace again with a rule relaxed, and sees which gaps close. `diagnose_gap`
// has the order of the causes, and the rest of this file answers its questions.

import ./cause_rules {
  blames_speeding_nearby, has_paths_only_where_unmapped, outruns, outruns_past_noise,
  reports_speeding, reports_wrong_way,
}
import ./gaps { Cause, Gap, blames_nobody_off_the_map, blames_only_speeders }
import ./missing_paths { MissingPath, missing_path }
import ./model { Model }
import ./outrunning { has_fast_step, has_fast_step_on_the_map, is_in_reach, rounding }
import ./rematch { Rematch }
import ./route { Route }
import ./shortcuts { may_be_shortcut }
import ./stretches { Stretch, first_stretch, stretches_of }
import ./trace { Options, Reading, own_noise }

// How many times the speed limit is tried, for any gap and for one where the trail plainly races.
const speeding = 4
const racing = 1_000_000

// Sets the cause of each gap, and returns the paths that seem to be missing from the map.
internal fn diagnose(edit gaps: [Gap], routes: [Route], model: Model) -> List<MissingPath> {
  require model.readings.all(reading => model.options.noise_of(reading) >= 0.001)
  claim blames_only_speeders(gaps, model.readings, model.options.speed_limit)
  claim blames_nobody_off_the_map(gaps, model.network, model.readings, model.options)
  claim has_paths_only_where_unmapped(gaps, result)
  claim every gap in gaps { reports_broken_rules(gap, routes, model) }

  if gaps.is_empty() { return [] }

  two_way = Rematch.new(model.relaxed(1))
  at_speed = Rematch.new(model.relaxed(speeding))
  excused = which_sped_round(gaps, two_way, model)
  var paths = List<MissingPath>()
  for g in 0..gaps.size {
    inquiry = Inquiry {
      gap: gaps[g],
      index: g,
      is_excused: excused[g],
      routes,
      model,
      two_way,
      at_speed,
    }

    (cause, found) = diagnose_gap(inquiry)
    gaps[g].cause = cause
    paths.append(found)
  }

  paths
}

// The gap has the cause that it must, going by what the relaxed matchings find.
pub spec fn reports_broken_rules(gap: Gap, routes: [Route], model: Model) -> Bool {
  two_way = Rematch.new(model.relaxed(1))
  goes_against = two_way.goes_against_a_link(surroundings(gap, routes))
  is_excused = has_sped_round(gap.span(), two_way, model)
  at_speed = Rematch.new(model.relaxed(4)).gaps
  reports_wrong_way(
    gap, routes, two_way.gaps, goes_against, is_excused, model.network, model.readings,
    model.options,
  )
    and reports_speeding(gap, routes, at_speed, model.readings, model.options)
    and blames_speeding_nearby(gap, routes, model.readings, model.options.speed_limit)
}

// Gap number `index`, and what it's judged by.
data Inquiry {
  gap: Gap,
  index: Int,
  // Its readings show a speeder's lawful way round, so it isn't the wrong way.
  is_excused: Bool,
  routes: [Route],
  model: read Model,
  // The trace matched with one-way links open, at the limit and with more speed.
  two_way: read Rematch,
  at_speed: read Rematch,
}

// A gap's cause, and its missing paths.
fn diagnose_gap(inquiry: Inquiry) -> (Cause, List<MissingPath>) {
  proved require every reading in inquiry.model.readings {
    own_noise(reading, inquiry.model.options) >= 0.001
  }

  spec judged = Gap { ..inquiry.gap, cause: result.0 }
  spec routes = inquiry.routes
  spec readings = inquiry.model.readings
  spec options = inquiry.model.options

  claim blames_only_speeders([judged], readings, options.speed_limit)
  claim blames_nobody_off_the_map([judged], inquiry.model.network, readings, options)
  claim every path in result.1 { path.gap == inquiry.index and result.0 is :unmapped }
  claim reports_wrong_way(
    judged,
    routes,
    inquiry.two_way.gaps,
    inquiry.two_way.goes_against_a_link(surroundings(inquiry.gap, routes)),
    inquiry.is_excused,
    inquiry.model.network,
    readings,
    options,
  )
  claim reports_speeding(judged, routes, inquiry.at_speed.gaps, readings, options)
  claim blames_speeding_nearby(judged, routes, readings, options.speed_limit)

  // A reading that's past the limit by more than the noise allows is past it by more than rounding.
  prove every at in 1..readings.size {
    if outruns_past_noise(readings[at - 1], readings[at], options) {
      outruns(readings[at - 1], readings[at], options.speed_limit, rounding)
    }
  } by {
    noise_exceeds_rounding(readings[at - 1], readings[at], options)
  }

  // The first rule that closes the whole gap, when it's relaxed, is the one that was broken.
  if inquiry.closes_the_wrong_way() { return (:wrong_way, []) }

  may_have_sped = has_fast_step(inquiry.around(), :at_all, inquiry.model)
  if may_have_sped and inquiry.closes_with_speed() { return (:too_fast, []) }

  // Otherwise the map is at fault, for each stretch of the trail that suggests a path. But wild
  // readings can keep a gap from closing under any rules, so the same two questions are asked of
  // the stretches of a broken trail.
  trail = inquiry.trail()
  if inquiry.is_wrong_way_in_stretches(trail) { return (:wrong_way, []) }

  paths = inquiry.paths_not_due_to_speed(trail)
  if may_have_sped and paths.is_empty() and inquiry.jumps(trail) { return (:too_fast, []) }
  (:unmapped, paths)
}

proof fn noise_exceeds_rounding(from: Reading, to: Reading, options: Options) {
  require own_noise(from, options) >= 0.001, own_noise(to, options) >= 0.001
  claim if outruns_past_noise(from, to, options) {
    outruns(from, to, options.speed_limit, rounding)
  }
}

fn Inquiry.around(self) -> (Int, Int) { surroundings(@gap, @routes) }

// A gap may lie a few readings before or after whatever caused it, so this goes as far as the
// middle of the route on each side. It returns the first and last readings.
fn surroundings(gap: Gap, routes: [Route]) -> (Int, Int) {
  from = if gap.route_before is some(r) { middle_reading(routes[r]) } else { gap.first }
  to = if gap.route_after is some(r) { middle_reading(routes[r]) } else { gap.end - 1 }
  (from, to)
}

fn middle_reading(route: Route) -> Int { route.snaps[route.snaps.size / 2].reading }

fn Inquiry.closes_the_wrong_way(self) -> Bool { @two_way.closes(@around()) and @may_be_wrong_way() }

// No gap is the wrong way without this, whether it's judged whole or in stretches.
fn Inquiry.may_be_wrong_way(self) -> Bool {
  not @is_excused and not @is_off_the_map() and @two_way.goes_against_a_link(@around())
}

// Whether the gap has readings, and none is near a link. Another matching can close such a gap, by
// rejecting them all and going round by links that the vehicle was never seen on. One reading near
// a link is enough to say no, since the others may be wild.
fn Inquiry.is_off_the_map(self) -> Bool {
  claim result
    == (@gap.first < @gap.end and every at, reading in @model.readings {
      if @gap.first <= at < @gap.end {
        not @model.network.passes_near(reading.position, 4.0 * own_noise(reading, @model.options))
      }
    })

  for at in @gap.first..@gap.end {
    if @model.is_near_a_link(at) { return false }
  }

  @gap.first < @gap.end
}

// Whether more speed closes the gap, with no sign of a shortcut.
fn Inquiry.closes_with_speed(self) -> Bool {
  (@at_speed.closes(@around()) and not may_be_shortcut(@gap.span(), @at_speed, @model))
    or (@may_have_raced() and @closes_at_any_speed())
}

// Whether the trail across the gap jumps, or gets far ahead of the limit.
fn Inquiry.may_have_raced(self) -> Bool {
  stretch = first_stretch(@gap.span(), @model.readings, @model.options)
  stretch.span() != @gap.span() or stretch.pulls_far_ahead(@model.readings, @model.options)
}

// Few gaps get this far, so only the readings around this one are matched again.
fn Inquiry.closes_at_any_speed(self) -> Bool {
  (from, to) = @around()
  (first, last) = @gap.span()
  part = Model.new(@model.network, @model.readings[from..to + 1], @model.options)
  raced = Rematch.new(part.relaxed(racing))
  raced.gaps.is_empty() and not may_be_shortcut((first - from, last - from), raced, part)
}

// The trail across a gap. It's broken if it jumps anywhere, as it does to a wild reading.
data Trail { is_broken: Bool, suspects: List<Suspect> }

// A stretch that suggests a missing path, unless a broken rule explains it.
data Suspect { stretch: Stretch, path: MissingPath }

fn Inquiry.trail(self) -> Trail {
  claim every suspect in result.suspects { suspect.path.gap == @index }

  stretches = stretches_of(@gap, @model.readings, @model.options)
  is_broken = not stretches[0].is_all_of(@gap)
  var suspects = List<Suspect>()
  for stretch in take stretches {
    path =
      missing_path(@gap, @index, stretch, @routes, @model.readings, @model.options) else continue
    suspects.push(Suspect { stretch, path })
  }

  Trail { is_broken, suspects }
}

// Whether opening one-way links closes each suspect of a broken trail, and goes against one in
// some.
fn Inquiry.is_wrong_way_in_stretches(self, trail: Trail) -> Bool {
  trail.is_broken
    and @may_be_wrong_way()
    and trail.suspects.all(suspect => @two_way.closes(suspect.stretch.span()))
    and trail.suspects.any(suspect => @two_way.goes_against_a_link(suspect.stretch.span()))
}

// Each suspect's path. But if it's a speeder's broken trail, a suspect has to show a street.
fn Inquiry.paths_not_due_to_speed(self, trail: Trail) -> List<MissingPath> {
  claim if every suspect in trail.suspects { suspect.path.gap == @index } {
    every path in result { path.gap == @index }
  }

  if not (trail.is_broken and has_fast_step_on_the_map(@around(), :at_all, @model)) {
    return trail.suspects.map(suspect => suspect.path)
  }

  has_plainly_sped = has_fast_step_on_the_map(@gap.span(), :past_noise, @model)
  trail.suspects.filter_map(suspect => {
    if @shows_a_street(suspect.stretch, has_plainly_sped) { suspect.path } else { none }
  })
}

// Whether a stretch of a speeder's broken trail is more than wild readings, or travel along links.
// A few readings off the map prove nothing if the rider plainly sped, or if they're cut off from
// both ends of the gap.
fn Inquiry.shows_a_street(self, stretch: Stretch, has_plainly_sped: Bool) -> Bool {
  span = stretch.span()
  is_cut_off = @gap.span().0 < span.0 and span.1 < @gap.span().1
  if is_cut_off and not @could_visit(span) { return false }

  excusable = if has_plainly_sped or is_cut_off { @model.options.max_outliers } else { 0 }
  if stretch.numbers.count(at => not @model.is_near_a_link(at)) > excusable { return true }
  not has_plainly_sped
    and (@at_speed.is_split_within(span) or may_be_shortcut(span, @at_speed, @model))
}

// Whether a speeder could have got to a span from any reading that's matched just before it, and on
// from there to any that's matched just after.
fn Inquiry.could_visit(self, span: (Int, Int)) -> Bool {
  readings = @model.readings
  options = Options { ..@model.options, speed_limit: @model.options.speed_limit * F64(speeding) }
  before = @at_speed.matched_before(span.0) else span.0
  after = @at_speed.matched_after(span.1) else span.1
  is_in_reach(readings[before], readings[span.0], options)
    and is_in_reach(readings[span.1], readings[after], options)
}

// Whether the trail is broken, or its ends are out of reach of each other.
fn Inquiry.jumps(self, trail: Trail) -> Bool {
  (first, last) = @gap.span()
  trail.is_broken or not is_in_reach(@model.readings[first], @model.readings[last], @model.options)
}

// For each gap, whether its readings show a lawful way round that only needs more speed. Few traces
// have to be matched again for this. One-way links stay closed, or the matching might go against
// one that merely lies beside a lawful link.
fn which_sped_round(gaps: [Gap], two_way: Rematch, model: Model) -> List<Bool> {
  claim result.size == gaps.size
  claim every g, gap in gaps { result[g] == has_sped_round(gap.span(), two_way, model) }

  doubtful = gaps.map(gap => may_hide_speeding(gap.span(), two_way, model))
  if not doubtful.has(true) { return doubtful }

  lawful = Rematch.new(model.faster(speeding))
  List.filled_by(gaps.size, g => doubtful[g] and lawful.follows(gaps[g].span()))
}

// Only claims call this. As a `spec fn`, the prover can't work out what it returns in `diagnose`.
fn has_sped_round(span: (Int, Int), two_way: Rematch, model: Model) -> Bool {
  may_hide_speeding(span, two_way, model) and Rematch.new(model.faster(4)).follows(span)
}

// Whether the trail outruns the limit in a span, and opening one-way links closes that span by
// rejecting a reading. That reading may show a speeder's lawful way round.
fn may_hide_speeding(span: (Int, Int), two_way: Rematch, model: Model) -> Bool {
  claim if result { has_fast_step(span, :at_all, model) }

  has_fast_step(span, :at_all, model) and two_way.closes(span) and not two_way.follows(span)
}
