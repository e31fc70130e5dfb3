// A trace that's matched again with a rule relaxed, to find out why a gap is there. Nothing that's
// found this way becomes part of a route.
//
// A span is a first and a last reading, and includes both.

import ./assembly { arcs_between }
import ./gaps { Gap, gaps_around }
import ./lattice { Lattice, State }
import ./model { Model }
import ./overruling { most_scattered }

// It has a state for each reading that it matched, in order.
internal data Rematch { model: Model, states: List<State>, gaps: List<Gap> }

internal fn Rematch.new(take model: Model) -> Rematch {
  lattice = Lattice.new(model)
  chains = lattice.best_chains()
  spans = chains.map(chain => {
    (lattice.states[chain[0]].reading, lattice.states[chain[chain.size - 1]].reading)
  })

  Rematch {
    states: chains.flat_map(chain => chain.map(at => lattice.states[at])),
    gaps: gaps_around(spans, model.readings.size, model.options.max_outliers),
    model,
  }
}

// Whether it has no gap in a span.
internal fn Rematch.closes(self, span: (Int, Int)) -> Bool {
  claim if every gap in @gaps { gap.end <= span.0 or gap.first > span.1 } { result }

  (first, last) = span
  next = @gaps.get(@gaps.partition_point(gap => gap.end <= first)) else return true
  next.first > last
}

// Whether it has every reading of a span on one route.
internal fn Rematch.follows(self, span: (Int, Int)) -> Bool {
  (first, last) = span
  @closes(span) and @count_before(last + 1) - @count_before(first) == last - first + 1
}

// Whether one of its routes ends in a span, and the next begins there.
internal fn Rematch.is_split_within(self, span: (Int, Int)) -> Bool {
  next = @gaps.get(@gaps.partition_point(gap => gap.first <= span.0)) else return false
  next.end <= span.1
}

// Whether it uses a one-way link in the wrong direction in a span. A gap may also close because it
// has only moved, since steady speeding can be split almost anywhere.
internal fn Rematch.goes_against_a_link(self, span: (Int, Int)) -> Bool {
  network = @model.network
  states = @states_across(span)
  for i, state in states {
    if not network.allows(state.arc) { return true }
    if i > 0
        and state.previous() is not none
        and arcs_between(states[i - 1], state.on_arrival(network), @model)
          .any(arc => not network.allows(arc)) {
      return true
    }
  }

  false
}

// The last reading that it matched before this one.
internal fn Rematch.matched_before(self, reading: Int) -> Int? {
  @states.get(@count_before(reading) - 1)?.reading
}

// The first reading that it matched after this one.
internal fn Rematch.matched_after(self, reading: Int) -> Int? {
  @states.get(@count_before(reading + 1))?.reading
}

// The states that cover a span, from the last that's not after its first reading.
internal fn Rematch.states_across(self, span: (Int, Int)) -> [State] {
  first = max(@count_before(span.0 + 1) - 1, 0)
  end = min(@count_before(span.1) + 1, @states.size)
  @states[first..max(first, end)]
}

// The states of one route around a reading that it rejects, out to the nearest on each side that
// isn't poor beside it. Poor readings fit the way round a block, and would hide what's saved.
internal fn Rematch.states_around(self, rejected: Int) -> [State]? {
  next = @count_before(rejected)
  before = @states[..next].last_items(most_scattered + 1)
  after = @states[next..].first_items(most_scattered + 1)
  first = try before.find_last_where(state => not @model.is_poor_beside(state.reading, rejected))
  last = try after.find_where(state => not @model.is_poor_beside(state.reading, rejected))
  way = @states[next - before.size + first..next + last + 1]
  if way[1..].all(state => state.previous() is not none) { way } else { none }
}

// How many of its states are for readings before this one.
fn Rematch.count_before(self, reading: Int) -> Int {
  @states.partition_point(state => state.reading < reading)
}
