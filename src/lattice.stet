// Chooses where the vehicle was at each reading, by the Viterbi algorithm.
//
// Snapping each reading to the nearest point of a link isn't enough. Noise would then move the
// vehicle backward on one-way links, and faster than its limit. So the part of each arc that's near
// a reading is cut into cells as long as its noise, and each cell keeps the cheapest way to be in
// it, with the part of the cell that the vehicle could legally have reached that way.
//
// A vehicle near its speed limit can't make up lost ground. So an exact place is only picked once
// the whole route is known, and each cell also keeps a dearer way if that one reaches further.
//
// Nor can a vehicle go back. If a poor reading's long cell kept no way that's further behind, noise
// would push a parked vehicle on until its good readings were out of reach. So it keeps those too.

import ./geometry { whole }
import ./model { Accuracy, Leg, Model, split_cost }
import ./network { Arc, Network }
import ./overruling { has_poor_readings, overruled_readings }
import ./search { Paths, shortest_paths }

// The extra cost that a cell's front runner may have, for each cell's length that it's ahead.
const worth_of_a_lead = 12.0

// The most fine cells that a cell is cut into. Without it, one very good reading would slow the
// whole of a long wait.
const most_fine_cells = 32

// How a state was reached. Each Int is the position of an earlier state.
internal type Origin = first_route | after_split(Int) | along_arc(Int) | through_nodes(Int)

// Where the vehicle may have been at a reading.
internal data State {
  reading: Int,
  arc: Arc,
  // The vehicle is in `low_mm..=high_mm` and the reading is level with `foot_mm`, along the arc.
  low_mm: Int,
  high_mm: Int,
  foot_mm: Int,
  // The cost of explaining the trace up to here.
  cost: F64,
  origin: Origin,
  // The vehicle arrived on the opposite arc, and made a U-turn here.
  has_turned: Bool = false,
}

// The state before this one on the same route.
internal fn State.previous(self) -> Int? {
  match @origin {
    :along_arc(previous) | :through_nodes(previous) => previous
    :first_route | :after_split(_) => none
  }
}

fn State.turned(self, network: Network) -> State {
  length_mm = network.lengths_mm[@arc.link]
  State {
    ..self,
    arc: @arc.reversed(),
    low_mm: length_mm - @high_mm,
    high_mm: length_mm - @low_mm,
    foot_mm: length_mm - @foot_mm,
    has_turned: not @has_turned,
  }
}

internal fn State.on_arrival(self, network: Network) -> State {
  if @has_turned { @turned(network) } else { self }
}

internal fn State.nearest_mm(self) -> Int { @foot_mm.clamp(@low_mm, @high_mm) }

// A reading's states are `first..end`. Those on the same arc are next to each other. None of
// them carries on from a reading before `earliest_source`.
internal data Column { reading: Int, first: Int, end: Int, best: Int, earliest_source: Int }

// There's a column for each reading that has any states. `last` is the final state of the cheapest
// explanation, or none if that has no route.
internal data Lattice { states: List<State> = [], columns: List<Column> = [], last: Int? = none }

// The cheapest explanation so far in which no route is under way, and where its last route ended.
data Pause { cost: F64, last: Int? }

// It searches a second time if the first search matched a reading that good ones overrule.
internal fn Lattice.new(model: Model) -> Lattice {
  lattice = Lattice.without(Set(), model)
  if not has_poor_readings(model.readings, model.options) { return lattice }

  var matched = List.filled(model.readings.size, false)
  for chain in lattice.best_chains() {
    for at in chain { matched[lattice.states[at].reading] = true }
  }

  overruled = overruled_readings(matched, model)
  if overruled.any(reading => matched[reading]) {
    Lattice.without(overruled, model)
  } else {
    lattice
  }
}

// The readings in `overruled` get no states, as if they were far from every link.
fn Lattice.without(overruled: Set<Int>, model: Model) -> Lattice {
  var lattice = Lattice {}, pause = Pause { cost: split_cost, last: none }

  // The columns that a route could still carry on from, by rejecting the readings since.
  var open = List<Column>()
  for reading in 0..model.readings.size {
    late_start = Pause { cost: model.outliers_cost(0, reading), last: none }
    may_start_late = reading <= model.options.max_outliers and late_start.cost < pause.cost
    start = if may_start_late { late_start } else { pause }

    var cells = Cells.new(model, reading)
    if not overruled.has(reading) { cells.add_lanes(model, start) }
    for column in reverse open { cells.arrive_from(model, lattice.states, column) }

    cells.allow_u_turns(model.network, model.u_turn_cost(reading))

    pause.cost += model.gap_cost(reading, reading + 1)
    earliest_source = open.first()?.reading else reading
    if lattice.add_column(reading, earliest_source, cells.survivors(), pause.cost) is some(column) {
      open.push(column)
      for last in column.first..column.end {
        state = lattice.states[last]
        cost = state.cost + cells.stirring_to_end(state) + split_cost
        if cost < pause.cost { pause = Pause { cost, last } }
      }
    }

    open.retain(column => {
      reading - column.reading <= model.options.max_outliers
        and lattice.cost_through(column, reading, model) < pause.cost
    })
  }

  final = open.min_by(column => lattice.cost_through(column, model.readings.size - 1, model))
  lattice.last = if final is some(column) { column.best } else { pause.last }
  lattice
}

// The least cost of being in a column, and rejecting each later reading up to this one.
fn Lattice.cost_through(self, column: Column, reading: Int, model: Model) -> F64 {
  @states[column.best].cost + model.outliers_cost(column.reading + 1, reading + 1)
}

// Keeps the states that could be part of the cheapest explanation. One that costs as much as a
// pause can't be, since a route can start anywhere after a pause.
fn Lattice.add_column(
  edit self,
  reading: Int,
  earliest_source: Int,
  states: [State],
  pause_cost: F64,
) -> Column? {
  cheapest = try states.min_by(state => state.cost)
  ceiling = min(pause_cost, cheapest.cost + split_cost)
  first = @states.size
  for state in states {
    if state.cost < ceiling { @states.push(state) }
  }

  best = first + (try @states[first..].find_min_by(state => state.cost))
  column = Column { reading, first, end: @states.size, best, earliest_source }
  @columns.push(column)
  column
}

// The column of a reading that has states.
internal fn Lattice.column_of(self, reading: Int) -> Column { @columns[@columns_before(reading)] }

// The columns that a reading's states may have carried on from.
internal fn Lattice.sources_of(self, reading: Int) -> [Column] {
  @columns[@columns_before(@column_of(reading).earliest_source)..@columns_before(reading)]
}

fn Lattice.columns_before(self, reading: Int) -> Int {
  @columns.partition_point(column => column.reading < reading)
}

// The states of each route in the cheapest explanation, in order.
internal fn Lattice.best_chains(self) -> List<List<Int>> {
  var chains = List<List<Int>>(), chain = List<Int>(), next = @last
  while next is some(at) {
    chain.push(at)
    state = @states[at]
    next = if state.origin is :after_split(last) { last } else { state.previous() }
    if state.previous() is none { chains.push(replace(edit chain, []).reversed()) }
  }

  chains.reverse()
  chains
}

// The part of an arc that's near a reading, measured along the arc. Its cells begin at `first`.
data Lane { arc: Arc, foot_mm: Int, aside_mm: F64, low_mm: Int, high_mm: Int, first: Int }

// The best ways that have been found so far to be in one cell. They're often the same.
data Cell { cheapest: State, front_runner: State }

// All of the cells near one reading.
data Cells {
  reading: Int,
  accuracy: Accuracy,
  cell_mm: Int,
  // The length of a fine cell, which is that of the best reading in its cluster.
  fine_mm: Int,
  // The price of stirring, which is 0 unless the reading is in a stop or a lull.
  stirring_per_mm: F64,
  lanes: List<Lane> = [],
  slots: List<Cell> = [],
  // For each slot, the cheapest way whose range begins in each fine cell behind the slot's own
  // cheapest. It's empty unless the fine cells are shorter.
  stragglers: List<List<State>> = [],
}

fn Cells.new(model: Model, reading: Int) -> Cells {
  best_mm = whole((model.shares[reading].least_noise * 1000.0).ceil())
  accuracy = model.accuracy(reading)
  cell_mm = whole(accuracy.noise_mm.ceil())
  fine_mm = max(best_mm, cell_mm / most_fine_cells)
  Cells { reading, accuracy, cell_mm, fine_mm, stirring_per_mm: model.stirring_at(reading) }
}

// In a stop or a lull, legs charge for travel between the places that are level with the readings.
// That only comes to the vehicle's own travel if it carries on. So a route that begins, ends or
// turns here pays for what the legs leave out, or it would profit from the reading's error.
fn Cells.cost_of_unpaid(self, unpaid_mm: Int) -> F64 { @stirring_per_mm * F64(max(unpaid_mm, 0)) }

fn Cells.stirring_to_begin(self, state: State) -> F64 {
  @cost_of_unpaid(state.foot_mm - state.high_mm)
}

fn Cells.stirring_to_end(self, state: State) -> F64 {
  @cost_of_unpaid(state.low_mm - state.foot_mm)
}

// The vehicle may turn past the reading, and that counts there and back. Up to a fine cell of it is
// only rounding.
fn Cells.stirring_to_turn(self, turned: State) -> F64 {
  2.0 * @cost_of_unpaid(turned.foot_mm - turned.low_mm - @fine_mm)
}

// Each cell begins as the start of a new route.
fn Cells.add_lanes(edit self, model: Model, start: Pause) {
  reading = @reading
  origin: Origin = if start.last is some(last) { :after_split(last) } else { :first_route }
  network = model.network
  for near in network.links_near(model.readings[reading].position, model.radius(reading)) {
    length_mm = network.lengths_mm[near.link]
    for is_forward in [true, false] {
      arc = Arc { link: near.link, is_forward }
      if not (model.ignores_one_way or network.allows(arc)) { continue }

      lane = Lane {
        arc,
        foot_mm: if is_forward { near.foot_mm } else { length_mm - near.foot_mm },
        aside_mm: near.aside_mm,
        low_mm: if is_forward { near.low_mm } else { length_mm - near.high_mm },
        high_mm: if is_forward { near.high_mm } else { length_mm - near.low_mm },
        first: @slots.size,
      }

      @lanes.push(lane)
      whole_lane = State {
        reading,
        arc,
        low_mm: lane.low_mm,
        high_mm: lane.high_mm,
        foot_mm: lane.foot_mm,
        cost: start.cost,
        origin,
      }

      for cell in lane.low_mm / @cell_mm..=lane.high_mm / @cell_mm {
        var state = @part_in(whole_lane, cell).with_error(lane, @accuracy)
        state.cost += @stirring_to_begin(state)
        @slots.push(Cell { cheapest: state, front_runner: state })
      }
    }
  }

  if @fine_mm < @cell_mm { @stragglers.grow_to(@slots.size, []) }
}

fn Cells.part_in(self, state: State, cell: Int) -> State {
  low_mm = max(state.low_mm, cell * @cell_mm)
  State { ..state, low_mm, high_mm: min(state.high_mm, (cell + 1) * @cell_mm - 1) }
}

// Adds the cost of the reading's distance from the vehicle.
fn State.with_error(self, lane: Lane, accuracy: Accuracy) -> State {
  State { ..self, cost: @cost + accuracy.error_cost(@foot_mm - @nearest_mm(), lane.aside_mm) }
}

fn Cells.slot(self, lane: Lane, cell: Int) -> Int { lane.first + cell - lane.low_mm / @cell_mm }

// Tries each way to get here from the states of an earlier reading.
fn Cells.arrive_from(edit self, model: Model, earlier: [State], column: Column) {
  if @lanes.is_empty() { return }

  network = model.network
  leg = model.leg(column.reading, @reading)
  entries = Set.of(@lanes.map(lane => network.start_of(lane.arc)))
  var first = column.first
  for sources in earlier[column.first..column.end].chunks_by(state => state.arc) {
    // The states on one arc share a search, from that arc's end.
    arc = sources[0].arc
    length_mm = network.lengths_mm[arc.link]
    spare_mm = leg.limit_mm - (length_mm - sources[sources.size - 1].high_mm)
    paths: Paths? = if spare_mm >= 0 {
      shortest_paths(network, model.query_after(arc, @reading, spare_mm), entries)
    } else {
      none
    }

    for lane in copy @lanes {
      between_mm = if paths is some(found) { found.distance_onto(network, lane.arc) } else { none }
      for i, source in sources {
        if lane.arc == arc { @arrive(leg, source, lane, 0, :along_arc(first + i)) }
        if between_mm is some(between) {
          @arrive(leg, source, lane, length_mm + between, :through_nodes(first + i))
        }
      }
    }

    first += sources.size
  }
}

// Tries going from one state to each cell of a lane. `shift_mm` is the distance from the start of
// the state's arc to the start of the lane's.
fn Cells.arrive(edit self, leg: Leg, source: State, lane: Lane, shift_mm: Int, origin: Origin) {
  low_mm = max(lane.low_mm, source.low_mm - shift_mm)
  high_mm = min(lane.high_mm, source.high_mm + leg.limit_mm - shift_mm)
  if low_mm > high_mm { return }

  cost = source.cost + leg.cost(shift_mm + lane.foot_mm - source.foot_mm)
  reach = State {
    reading: @reading,
    arc: lane.arc,
    low_mm,
    high_mm,
    foot_mm: lane.foot_mm,
    cost,
    origin,
  }

  // This has a loop of its own, since a test inside the next one slows every trace by a tenth.
  if @fine_mm < @cell_mm {
    for cell in low_mm / @cell_mm..=high_mm / @cell_mm {
      @keep_straggler(@slot(lane, cell), @part_in(reach, cell).with_error(lane, @accuracy))
    }
  }

  for cell in low_mm / @cell_mm..=high_mm / @cell_mm {
    @offer(@slot(lane, cell), @part_in(reach, cell).with_error(lane, @accuracy))
  }
}

fn Cells.offer(edit self, slot: Int, state: State) {
  edit cell = @slots[slot]
  if state.cost < cell.cheapest.cost { cell.cheapest = state }

  lead = F64(state.high_mm - cell.front_runner.high_mm) / F64(@cell_mm)
  if state.cost - lead * worth_of_a_lead < cell.front_runner.cost { cell.front_runner = state }
}

// Keeps the dearer of a new way and its cell's cheapest so far, if that one is further behind.
fn Cells.keep_straggler(edit self, slot: Int, state: State) {
  known = @slots[slot].cheapest
  (cheaper, dearer) = if state.cost < known.cost { (state, known) } else { (known, state) }
  fine_mm = @fine_mm
  place = dearer.low_mm / fine_mm
  if place >= cheaper.low_mm / fine_mm { return }

  edit kept = @stragglers[slot]
  if kept.any(other => other.low_mm / fine_mm <= place and other.cost <= dearer.cost) { return }
  kept.retain(other => other.low_mm / fine_mm < place or other.cost < dearer.cost)
  kept.push(dearer)
}

// Along each arc, these are in order of how far they reach.
fn Cells.survivors(self) -> List<State> {
  var states = List<State>()
  for slot, cell in @slots {
    first = states.size
    states.push(cell.cheapest)
    if cell.front_runner.high_mm > cell.cheapest.high_mm { states.push(cell.front_runner) }
    if @stragglers.get(slot) is some(stragglers) {
      states.extend(stragglers)
      states[first..].sort_by(state => state.high_mm)
    }
  }

  states
}

// A link that has two lanes has them next to each other, and the vehicle may cross between them.
fn Cells.allow_u_turns(edit self, network: Network, cost: F64) {
  for i in 1..@lanes.size {
    if @lanes[i - 1].arc.link != @lanes[i].arc.link { continue }
    @turn(network, @lanes[i - 1], @lanes[i], cost)
    @turn(network, @lanes[i], @lanes[i - 1], cost)
  }
}

fn Cells.turn(edit self, network: Network, from: Lane, onto: Lane, cost: F64) {
  for slot in from.first..=@slot(from, from.high_mm / @cell_mm) {
    state = @slots[slot].cheapest
    if state.has_turned { continue }

    turned = state.turned(network)
    cell = turned.nearest_mm() / @cell_mm
    var part = @part_in(turned, cell)
    part.cost += cost + @stirring_to_turn(part)
    @offer(@slot(onto, cell), part)
  }
}
