// Shortest paths from the end of one link to the links around a reading, by A*.
//
// A trace needs several small searches for each reading, so a search keeps its labels in a Map, and
// costs nothing for the parts of the network that it doesn't visit.

import ./geometry { Point, whole }
import ./network { Arc, Network }

internal data Query {
  // Paths begin at the end of this arc, and never use its link. Turning back on it is a U-turn,
  // which the caller accounts for.
  after: Arc,
  // A path is of use only if it could go on to within `radius` meters of `goal` in `limit_mm`.
  goal: Point,
  radius: F64,
  limit_mm: Int,
  // This is only set to find out why a route had to be split.
  ignores_one_way: Bool,
}

// `arrival` is the last arc of the path, or none at the node where the paths begin.
internal data Label { distance_mm: Int, arrival: Arc? }

internal type Paths { after: Arc, labels: Map<Int, Label> }

data Pending { estimate_mm: Int, node: Int, distance_mm: Int }

fn is_sooner(a: Pending, b: Pending) -> Bool { (a.estimate_mm, a.node) < (b.estimate_mm, b.node) }

// Finds the shortest path to each of `targets` that has one of use. It stops once it has them all,
// so its paths to other nodes may not be the shortest.
internal fn shortest_paths(network: Network, query: Query, targets: Set<Int>) -> Paths {
  root = network.end_of(query.after)
  var labels = Map<Int, Label>(), queue = Heap<Pending>(), targets_left = targets.size
  labels[root] = Label { distance_mm: 0, arrival: none }
  queue.push(Pending { estimate_mm: 0, node: root, distance_mm: 0 }, is_sooner)

  while queue.pop(is_sooner) is some(reached) {
    if labels.get(reached.node)?.distance_mm != reached.distance_mm { continue }
    if targets.has(reached.node) { targets_left -= 1 }
    if targets_left == 0 { break }

    for arc in network.arcs_from(reached.node) {
      if arc.link == query.after.link { continue }
      if not (query.ignores_one_way or network.allows(arc)) { continue }

      node = network.end_of(arc)
      distance_mm = reached.distance_mm + network.lengths_mm[arc.link]
      estimate_mm = distance_mm + query.least_to_go_mm(network.nodes[node])
      if estimate_mm > query.limit_mm { continue }
      if labels.get(node) is some(known) and known.distance_mm <= distance_mm { continue }

      labels[node] = Label { distance_mm, arrival: arc }
      queue.push(Pending { estimate_mm, node, distance_mm }, is_sooner)
    }
  }

  Paths { after: query.after, labels }
}

// It's kept a little under the straight distance, so that rounding can't make it an overestimate.
fn Query.least_to_go_mm(self, from: Point) -> Int {
  max(whole((from.distance_to(@goal) - @radius) * 999.0), 0)
}

internal fn Paths.label(self, node: Int) -> Label? { @labels.get(node) }

// How far it is to the start of an arc. It's none if the path gets there along the arc's own link,
// since that's a U-turn.
internal fn Paths.distance_onto(self, network: Network, arc: Arc) -> Int? {
  label = try @labels.get(network.start_of(arc))
  if (label.arrival else @after).link == arc.link { none } else { label.distance_mm }
}

// The arcs of the path to a node that was reached, in order.
internal fn Paths.arcs_to(self, network: Network, node: Int) -> List<Arc> {
  var arcs = List<Arc>(), at = node
  loop {
    label = @labels.get(at) else panic("a path only has nodes that were reached")
    arc = label.arrival else break
    arcs.push(arc)
    at = network.start_of(arc)
  }

  arcs.reverse()
  arcs
}
