// Shortest paths from the end of one link to the links around a reading, by A*.
//
// A trace needs several small searches for each reading, so a search keeps its labels in a Map, and
// costs nothing for the parts of the network that it doesn't visit.

import ./geometry { Point, whole }
import ./network { Arc, Network }

internal data Query {
  // Paths begin at the end of this arc, and never use its link. Turning back on it is a U-turn,
  // which the caller accounts for.
  after: Arc,
  // A path is of use only if it could go on to within `radius` meters of `goal` in `limit_mm`.
  goal: Point,
  radius: F64,
  limit_mm: Int,
  // This is only set to find out why a route had to be split.
  ignores_one_way: Bool,
}

// `arrival` is the last arc of the path, or none at the node where the paths begin.
internal data Label { distance_mm: Int, arrival: Arc? }

// A search that can be carried on. `queue` has the nodes that it has yet to lead on from.
internal type Paths { query: Query, labels: Map<Int, Label>, queue: Heap<Pending> }

data Pending { estimate_mm: Int, node: Int, distance_mm: Int }

fn is_sooner(a: Pending, b: Pending) -> Bool { (a.estimate_mm, a.node) < (b.estimate_mm, b.node) }

internal fn Paths.new(network: Network, query: Query) -> Paths {
  root = network.end_of(query.after)
  var paths = Paths { query, labels: Map(), queue: Heap() }
  paths.labels[root] = Label { distance_mm: 0, arrival: none }
  paths.queue.push(Pending { estimate_mm: 0, node: root, distance_mm: 0 }, is_sooner)
  paths
}

// Finds the shortest path to each of `targets` that has one of use. It stops once it has them all,
// so its paths to other nodes may not be the shortest.
internal fn shortest_paths(network: Network, query: Query, targets: Set<Int>) -> Paths {
  var paths = Paths.new(network, query), targets_left = targets.size
  while targets_left > 0 and paths.next_settled() is some(reached) {
    if targets.has(reached.node) { targets_left -= 1 }
    paths.lead_on(network, reached)
  }

  paths
}

// Searches until the shortest path to a node is known. It's none if there's no path of use.
fn Paths.settle(edit self, network: Network, node: Int) -> Int? {
  to_go_mm = @query.least_to_go_mm(network.nodes[node])
  loop {
    known_mm = @labels.get(node)?.distance_mm
    next_mm = @queue.peek()?.estimate_mm else return known_mm
    if known_mm is some(distance_mm) and distance_mm + to_go_mm <= next_mm { return known_mm }
    if @next_settled() is some(reached) { @lead_on(network, reached) }
  }
}

// Takes the next node from the queue, passing over any that a shorter path has since been found to.
fn Paths.next_settled(edit self) -> Pending? {
  loop {
    reached = try @queue.pop(is_sooner)
    if @labels.get(reached.node)?.distance_mm == reached.distance_mm { return reached }
  }
}

fn Paths.lead_on(edit self, network: Network, reached: Pending) {
  for arc in network.arcs_from(reached.node) {
    if not @query.permits(arc, network) { continue }

    node = network.end_of(arc)
    distance_mm = reached.distance_mm + network.lengths_mm[arc.link]
    estimate_mm = distance_mm + @query.least_to_go_mm(network.nodes[node])
    if estimate_mm > @query.limit_mm { continue }
    if @labels.get(node) is some(known) and known.distance_mm <= distance_mm { continue }

    @labels[node] = Label { distance_mm, arrival: arc }
    @queue.push(Pending { estimate_mm, node, distance_mm }, is_sooner)
  }
}

fn Query.permits(self, arc: Arc, network: Network) -> Bool {
  arc.link != @after.link and (@ignores_one_way or network.allows(arc))
}

// It's kept a little under the straight distance, so that rounding can't make it an overestimate.
fn Query.least_to_go_mm(self, from: Point) -> Int {
  max(whole((from.distance_to(@goal) - @radius) * 999.0), 0)
}

internal fn Paths.label(self, node: Int) -> Label? { @labels.get(node) }

// How far it is to the start of an arc. It's none if the path gets there along the arc's own link,
// since that's a U-turn.
internal fn Paths.distance_onto(self, network: Network, arc: Arc) -> Int? {
  label = try @labels.get(network.start_of(arc))
  if (label.arrival else @query.after).link == arc.link { none } else { label.distance_mm }
}

// The arcs of the path to a node that was reached, in order.
internal fn Paths.arcs_to(self, network: Network, node: Int) -> List<Arc> {
  var arcs = List<Arc>(), at = node
  loop {
    label = @labels.get(at) else panic("a path only has nodes that were reached")
    arc = label.arrival else break
    arcs.push(arc)
    at = network.start_of(arc)
  }

  arcs.reverse()
  arcs
}

// The shortest path to the node `via`, and then the arcs in `rest`.
internal data Way { via: Int, rest: List<Arc>, length_mm: Int }

// The shortest way that ends with an arc, and doesn't get to that arc's end any sooner.
//
// The shortest path to the arc's start won't always do, since it may come round through that end.
// So this searches backward from the arc, for the best node whose own shortest path doesn't.
internal fn Paths.way_by(edit self, network: Network, last: Arc) -> Way? {
  (start, end) = (network.start_of(last), network.end_of(last))
  if start == end or network.end_of(@query.after) == end { return none }
  if not @query.permits(last, network) { return none }

  // Here a label has the distance to the end, and the first arc of the way there.
  var onward = Map<Int, Label>(), queue = Heap<Pending>(), behind = Set<Int>()
  longest_mm = @query.limit_mm - @query.least_to_go_mm(network.nodes[end])
  var arcs: List<Arc> = [last], beyond_mm = 0
  loop {
    for arc in arcs {
      node = network.start_of(arc)
      distance_mm = network.lengths_mm[arc.link] + beyond_mm
      if onward.get(node) is some(known) and known.distance_mm <= distance_mm { continue }

      estimate_mm = (@settle(network, node) else continue) + distance_mm
      if estimate_mm > longest_mm { continue }
      onward[node] = Label { distance_mm, arrival: arc }
      queue.push(Pending { estimate_mm, node, distance_mm }, is_sooner)
    }

    reached = try queue.pop(is_sooner)
    if not @passes_through(network, end, reached.node, edit behind) {
      return Way {
        via: reached.node,
        rest: arcs_onward(network, onward, reached.node),
        length_mm: reached.estimate_mm,
      }
    }

    beyond_mm = reached.distance_mm
    arcs = network.arcs_from(reached.node).map(exit => exit.reversed())
    arcs.retain(arc => @query.permits(arc, network) and network.start_of(arc) != end)
  }
}

fn arcs_onward(network: Network, onward: Map<Int, Label>, from: Int) -> List<Arc> {
  var arcs = List<Arc>(), at = from
  while onward.get(at)?.arrival is some(arc) {
    arcs.push(arc)
    at = network.end_of(arc)
  }

  arcs
}

// Whether a node is on the shortest path to one that's settled. `behind` has the nodes that this is
// known of, and is only of further use if the answer is yes.
fn Paths.passes_through(
  self,
  network: Network,
  node: Int,
  settled: Int,
  edit behind: Set<Int>,
) -> Bool {
  distance_mm = @labels.get(node)?.distance_mm else return false
  var at = settled
  while @labels.get(at) is some(label) and label.distance_mm > distance_mm {
    if behind.has(at) { return true }
    _ = behind.add(at)
    at = network.start_of(label.arrival else panic("only the root has no arrival"))
  }

  at == node
}
