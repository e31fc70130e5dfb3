// The map: nodes, and the straight links between them.
//
// Distances along a link are whole millimeters, so that they add up and compare exactly.

import ./geometry { Point, max_coordinate }

// A straight path between two nodes, which are given by their positions in the list of nodes. A
// one-way link can be traveled only from `from` to `to`.
pub data Link { from: Int, to: Int, is_one_way: Bool = false }

// Each case holds the position of the node or the link that's at fault.
pub type NetworkProblem = node_out_of_range(Int) | link_to_unknown_node(Int)

pub NetworkProblem is Shown {
  fn text(self) -> Text {
    match self {
      :node_out_of_range(node) => "node {node} needs coordinates within ±{max_coordinate} m"
      :link_to_unknown_node(link) => "link {link} names a node that doesn't exist"
    }
  }
}

// A link, and a direction along it. Forward is from its `from` node to its `to` node.
internal data Arc { link: Int, is_forward: Bool }

internal fn Arc.reversed(self) -> Arc { Arc { link: @link, is_forward: not @is_forward } }

pub type Network {
  pub readonly nodes: List<Point>,
  pub readonly links: List<Link>,
  // Each link's length, rounded up so that rounding never hides speeding, and at least 1.
  pub readonly lengths_mm: List<Int>,
  // The arcs that leave each node, including those that go against a one-way link.
  exits: List<List<Arc>>,
}
  claim @lengths_mm.size == @links.size

// Copies and indexes a map. Build it once, and match any number of traces to it.
pub fn Network.new(nodes: [Point], links: [Link]) -> Network fails NetworkProblem {
  claim if succeeds { identical(result.nodes, nodes) and result.links == links }

  if nodes.find_where(node => not node.is_in_range()) is some(node) {
    fail :node_out_of_range(node)
  }

  var exits = List.filled(nodes.size, List<Arc>())
  for index, link in links {
    if not (0 <= link.from < nodes.size and 0 <= link.to < nodes.size) {
      fail :link_to_unknown_node(index)
    }

    exits[link.from].push(Arc { link: index, is_forward: true })
    exits[link.to].push(Arc { link: index, is_forward: false })
  }

  lengths_mm = links.map(link => length_mm(nodes[link.from], nodes[link.to]))
  Network { nodes, links, lengths_mm, exits }
}

// A link between two nodes in the same place counts as 1 mm, so that it still has two ends.
fn length_mm(from: Point, to: Point) -> Int {
  rounded = (from.distance_to(to) * 1000.0).ceil().to_int() else panic("nodes are in range")
  max(rounded, 1)
}

// The point on a link that's `offset_mm` from its `from` node.
pub fn Network.point_at(self, link: Int, offset_mm: Int) -> Point {
  require 0 <= link < @links.size

  fraction = F64(offset_mm) / F64(@lengths_mm[link])
  @nodes[@links[link].from].toward(@nodes[@links[link].to], fraction)
}

internal fn Network.arcs_from(self, node: Int) -> [Arc] { @exits[node] }

internal fn Network.start_of(self, arc: Arc) -> Int {
  if arc.is_forward { @links[arc.link].from } else { @links[arc.link].to }
}

internal fn Network.end_of(self, arc: Arc) -> Int { @start_of(arc.reversed()) }

internal fn Network.allows(self, arc: Arc) -> Bool {
  arc.is_forward or not @links[arc.link].is_one_way
}
