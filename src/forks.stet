// Finds the stretches of a route where another way would explain the readings nearly as well.
//
// Any other way either rejoins the route at a junction, or is still apart from it at the end. So
// this goes back along the route, prices arriving at each junction by another link, and follows a
// cheap rival back to where it left. That also finds a choice that falls between two readings.

import ./assembly { Draft, arcs_between }
import ./geometry { Point }
import ./lattice { Lattice, State }
import ./model { Leg, Model }
import ./network { Arc, Network }
import ./route { Step, line_along }
import ./search { Paths, Way }

// Route number `route` used the links in `taken`, and might have used `alternative` instead.
pub data Fork {
  route: Int,
  // The matched readings on each side of the choice.
  first_reading: Int,
  last_reading: Int,
  // The nodes where the two ways part and meet. One is none if the route begins or ends first.
  parts_at: Int?,
  rejoins_at: Int?,
  taken: List<Int>,
  alternative: List<Int>,
  // How many times likelier `taken` is. It's 1 for a toss-up, and always under `doubt_odds`.
  odds: F64,
}

// A fork, and the step of its untrimmed route at which `taken` begins.
internal data PlacedFork { fork: Fork, first_step: Int }

// The arcs that a chain of states follows. `entered` has the position in the chain of the first
// state that's on or past each arc, and `reached` has the position of each state's own arc.
data Course { arcs: List<Arc>, entered: List<Int>, reached: List<Int> }

fn Course.new(chain: [Int], lattice: Lattice, model: Model) -> Course {
  var course = Course { arcs: [lattice.states[chain[0]].arc], entered: [0], reached: [0] }
  for i in 1..chain.size {
    state = lattice.states[chain[i]]
    between = arcs_between(lattice.states[chain[i - 1]], state.on_arrival(model.network), model)
    course.arcs.extend(between[1..])
    if state.has_turned { course.arcs.push(state.arc) }
    course.entered.grow_to(course.arcs.size, i)
    course.reached.push(course.arcs.size - 1)
  }

  course
}

// A pass along an arc, at some time between two readings. One is none if the chain begins or ends
// first.
data Pass { arc: Arc, after: Int?, before: Int? }

// The pass along arc number `at` of the course that `chain` follows.
fn Course.pass(self, at: Int, chain: [Int], lattice: Lattice) -> Pass {
  Pass {
    arc: @arcs[at],
    after: chain.get(@entered[at] - 1).map(state => lattice.states[state].reading),
    before: @entered.get(at + 1).map(i => lattice.states[chain[i]].reading),
  }
}

fn Pass.is_over_before(self, other: Pass) -> Bool {
  @before is some(end) and other.after is some(start) and end <= start
}

fn Pass.overlaps(self, other: Pass) -> Bool {
  not @is_over_before(other) and not other.is_over_before(self)
}

fn turns_back(way: [Pass]) -> Bool {
  for i in 1..way.size {
    if way[i].arc == way[i - 1].arc.reversed() { return true }
  }

  false
}

// How many of its passes each of two ways makes before they part, which is after the last arc that
// they share. If both turn back, one may use an arc before its trip and the other after its own, so
// then it's only shared if they're on it at the same time.
fn passes_before_parting(own: [Pass], other: [Pass]) -> (Int, Int) {
  both_turn_back = turns_back(own) and turns_back(other)
  own_arcs = Set.of(own.map(pass => pass.arc))
  var own_count = 0, other_count = 0
  for at, pass in reverse other {
    if not own_arcs.has(pass.arc) { continue }
    same = own.find_last_where(mine => {
      mine.arc == pass.arc and (not both_turn_back or mine.overlaps(pass))
    })

    (own_count, other_count) = ((same else continue) + 1, at + 1)
    break
  }

  // One may then lag behind the other along the same arcs.
  while own.get(own_count) is some(next) and other.get(other_count)?.arc == next.arc {
    (own_count, other_count) = (own_count + 1, other_count + 1)
  }

  (own_count, other_count)
}

// Another way to explain the readings. It passes through state `source`, goes on along `onward`,
// and then takes the course's arc number `rejoins`. That's past the last arc if it never rejoins.
data Rival { source: Int, onward: List<Arc>, rejoins: Int, extra_cost: F64 }

// A rival's price leaves out two things that the search counts: that it may be too far behind to
// keep up with later readings, and that the vehicle goes a shortest way between two readings. So
// one that seems cheaper than the route is no likelier.
fn Rival.odds(self) -> F64 { max(@extra_cost, 0.0).exp() }

// Its passes, from the first state of its history until it rejoins the route.
fn Rival.passes(self, history: [Int], lattice: Lattice, model: Model) -> List<Pass> {
  course = Course.new(history, lattice, model)
  List.filled_by(course.arcs.size, at => course.pass(at, history, lattice))
    + @onward.map(arc => Pass { arc, after: lattice.states[@source].reading, before: none })
}

// One route, while it's searched for forks.
data Survey { index: Int, chain: [Int], course: Course, draft: read Draft, max_extra_cost: F64 }

// The forks of a route, in order. They don't overlap: one that's within another is left out.
internal fn forks_of(
  draft: Draft,
  index: Int,
  chain: [Int],
  lattice: Lattice,
  model: Model,
) -> List<PlacedFork> {
  course = Course.new(chain, lattice, model)
  survey = Survey { index, chain, course, draft, max_extra_cost: model.options.doubt_odds.ln() }

  // The course's arcs from `unsettled` on are in, or after, a fork that has been found.
  var forks = List<PlacedFork>(), unsettled = survey.course.arcs.size
  for i in reverse 1..chain.size + 1 {
    var rivals = if i == chain.size {
      survey.rivals_at_end(lattice)
    } else {
      survey.rivals_before(i, lattice, model)
    }

    rivals.sort_by(rival => (-rival.rejoins, rival.extra_cost))
    for rival in rivals {
      if rival.rejoins > unsettled { continue }
      (fork, first_arc) = survey.fork_with(rival, lattice, model) else continue
      forks.push(PlacedFork { fork, first_step: draft.steps_before[first_arc] })
      unsettled = first_arc
    }
  }

  forks.reverse()
  forks
}

fn Survey.rivals_at_end(self, lattice: Lattice) -> List<Rival> {
  last = lattice.states[@chain[@chain.size - 1]]
  column = lattice.column_of(last.reading)
  var rivals = List<Rival>()
  for source in column.first..column.end {
    extra_cost = lattice.states[source].cost - last.cost
    if extra_cost < @max_extra_cost and lattice.states[source].arc.link != last.arc.link {
      rivals.push(Rival { source, onward: [], rejoins: @course.arcs.size, extra_cost })
    }
  }

  rivals
}

// A link by which a rival could reach a junction on the course. `rest_mm` is how far the course
// goes from there to the start of the arc that the next reading is on.
data Approach { arc: Arc, rejoins: Int, rest_mm: Int }

// The way from the end of an arc to the junction, by this approach. `paths` lead on from that arc.
fn Approach.way_after(self, arc: Arc, edit paths: Paths, network: Network) -> Way? {
  if arc == @arc {
    return Way { via: network.end_of(arc), rest: [], length_mm: 0 }
  }

  paths.way_by(network, @arc)
}

// The other ways into the junctions that the route passes on its way to the chain's state `i`, and
// how far it goes from the start of the previous state's arc to the start of that one's.
fn Survey.approaches_before(self, i: Int, has_turned: Bool, model: Model) -> (List<Approach>, Int) {
  network = model.network
  arcs = @course.arcs
  var approaches = List<Approach>(), rest_mm = 0
  for rejoins in reverse @course.reached[i - 1] + 1..@course.reached[i] + 1 - Int(has_turned) {
    for exit in network.arcs_from(network.start_of(arcs[rejoins])) {
      is_other = exit.link != arcs[rejoins].link and exit.link != arcs[rejoins - 1].link
      if is_other and network.allows(exit.reversed()) {
        approaches.push(Approach { arc: exit.reversed(), rejoins, rest_mm })
      }
    }

    rest_mm += network.lengths_mm[arcs[rejoins - 1].link]
  }

  (approaches, rest_mm)
}

// The rivals that rejoin the route just before the chain's state `i`.
fn Survey.rivals_before(self, i: Int, lattice: Lattice, model: Model) -> List<Rival> {
  network = model.network
  goal = lattice.states[@chain[i]].on_arrival(network)
  (approaches, own_shift_mm) = @approaches_before(i, lattice.states[@chain[i]].has_turned, model)
  if approaches.is_empty() { return [] }

  previous = lattice.states[@chain[i - 1]]
  own_cost = cost_to(goal, previous, model.leg(previous.reading, goal.reading), own_shift_mm)
    else panic("the route itself is within reach")

  ceiling = own_cost + @max_extra_cost
  var rivals = List<Rival>()
  for column in lattice.sources_of(goal.reading) {
    leg = model.leg(column.reading, goal.reading)
    var sources = List.filled_by(column.end - column.first, at => column.first + at)
    sources.retain(source => lattice.states[source].cost + leg.least_cost < ceiling)
    limit_mm = leg.furthest_mm(ceiling - lattice.states[column.best].cost)
    for group in sources.chunks_by(source => lattice.states[source].arc) {
      arc = lattice.states[group[0]].arc
      var paths = Paths.new(network, model.query_after(arc, goal.reading, limit_mm))
      for approach in approaches {
        way = approach.way_after(arc, edit paths, network) else continue
        shift_mm = network.lengths_mm[arc.link] + way.length_mm + approach.rest_mm
        for source in group {
          cost = cost_to(goal, lattice.states[source], leg, shift_mm) else continue
          if cost >= ceiling { continue }

          onward = paths.arcs_to(network, way.via) + way.rest
          rivals.push(Rival {
            source,
            onward,
            rejoins: approach.rejoins,
            extra_cost: cost - own_cost,
          })
        }
      }
    }
  }

  rivals
}

// The cost of getting to `goal` from `source`, whose arc starts `shift_mm` before its own, or none
// if that's too far. It leaves out the cost of the goal's reading, which every rival shares.
fn cost_to(goal: State, source: State, leg: Leg, shift_mm: Int) -> F64? {
  if source.high_mm + leg.limit_mm < shift_mm + goal.low_mm { return none }
  source.cost + leg.cost(shift_mm + goal.foot_mm - source.foot_mm)
}

// Follows a rival back until it meets the route, or the route begins. Returns its states from
// there, and the position of the course's arc at that point. It's none if the rival only starts
// partway along the route, since that's a different split and not another way.
fn Survey.history_of(
  self,
  rival: Rival,
  lattice: Lattice,
  max_outliers: Size,
) -> (List<Int>, Int)? {
  start = lattice.states[@chain[0]].reading
  var history = List<Int>(), at = rival.source
  loop {
    history.push(at)

    // A later reading's states are later in the lattice, so the chain is sorted.
    i = @chain.partition_point(own => own < at)
    if @chain.get(i) == at { return (history.reversed(), @course.reached[i]) }
    if lattice.states[at].reading <= start { break }
    at = lattice.states[at].previous() else break
  }

  first = lattice.states[at]
  if first.reading > start + max_outliers { return none }
  if first.origin is :after_split(last) and lattice.states[last].reading >= start { return none }
  (history.reversed(), 0)
}

// The choice between the route and a rival, and the position of its first arc on the course. It's
// none if there's too little doubt, or the two differ only by a U-turn or by less than the noise.
fn Survey.fork_with(self, rival: Rival, lattice: Lattice, model: Model) -> (Fork, Int)? {
  network = model.network
  (history, common) = try @history_of(rival, lattice, model.options.max_outliers)
  if common >= rival.rejoins or rival.odds() >= model.options.doubt_odds { return none }

  own = List.filled_by(rival.rejoins - common, at => @course.pass(common + at, @chain, lattice))
  other = rival.passes(history, lattice, model)
  (own_from, other_from) = passes_before_parting(own, other)
  if own_from == own.size or other_from == other.size { return none }
  if other_from > 0 and own[own_from - 1].arc.link == own[own_from].arc.link { return none }
  if other_from > 0 and other[other_from - 1].arc.link == other[other_from].arc.link { return none }

  first_arc = common + own_from
  first_state = max(@course.entered[first_arc] - 1, 0)
  last_state = @course.entered.get(rival.rejoins) else @chain.size - 1

  // The course may only touch the tip of a link, so it's the route that says what was taken.
  steps = @draft.route.steps[@draft.steps_before[first_arc]..@draft.steps_before[rival.rejoins]]
  fork = Fork {
    route: @index,
    first_reading: lattice.states[@chain[first_state]].reading,
    last_reading: lattice.states[@chain[last_state]].reading,
    parts_at: if own_from > 0 { network.start_of(own[own_from].arc) } else { none },
    rejoins_at: @course.arcs.get(rival.rejoins).map(arc => network.start_of(arc)),
    taken: steps.map(step => step.link),
    alternative: other[other_from..].map(pass => pass.arc.link),
    odds: rival.odds(),
  }

  // The same links can come up on both ways, with the rival going the other direction.
  if fork.taken.is_empty() or fork.taken == fork.alternative { return none }
  if fork.is_within_noise(steps, model) { return none }
  (fork, first_arc)
}

// A trace that begins or ends at a junction might be a few meters up any of its links. The ends
// of a round trip are close too, so the route's `steps` between them have to stay near both.
fn Fork.is_within_noise(self, steps: [Step], model: Model) -> Bool {
  if @parts_at is not none and @rejoins_at is not none { return false }

  (start, start_radius) = place_of(@parts_at, @first_reading, model)
  (end, end_radius) = place_of(@rejoins_at, @last_reading, model)
  radius = max(start_radius, end_radius)
  line = line_along(steps, model.network)
  start.distance_to(end) <= radius and line[1..steps.size].all(corner => {
    corner.distance_to(line[0]) <= radius and corner.distance_to(line[steps.size]) <= radius
  })
}

// Where one end of a fork is, and how many meters that may be off by.
fn place_of(node: Int?, reading: Int, model: Model) -> (Point, F64) {
  if node is some(at) { return (model.network.nodes[at], 0.0) }
  (model.readings[reading].position, model.radius(reading))
}
