// The map: nodes, and the straight links between them.
//
// Distances along a link are whole millimeters, so that they add up and compare exactly.

import ./box_tree { Bounds, BoxTree }
import ./geometry { Point, max_coordinate, whole }

// A straight path between two nodes, which are given by their positions in the list of nodes. A
// one-way link can be traveled only from `from` to `to`.
pub data Link { from: Int, to: Int, is_one_way: Bool = false }

// Each case holds the position of the node or the link that's at fault.
pub type NetworkProblem = node_out_of_range(Int) | link_to_unknown_node(Int)

pub NetworkProblem is Shown {
  fn text(self) -> Text {
    match self {
      :node_out_of_range(node) => "node {node} needs coordinates within ±{max_coordinate} m"
      :link_to_unknown_node(link) => "link {link} names a node that doesn't exist"
    }
  }
}

// A link, and a direction along it. Forward is from its `from` node to its `to` node.
internal data Arc { link: Int, is_forward: Bool }

internal fn Arc.reversed(self) -> Arc { Arc { link: @link, is_forward: not @is_forward } }

pub type Network {
  pub readonly nodes: List<Point>,
  pub readonly links: List<Link>,
  // Each link's length, rounded up so that rounding never hides speeding, and at least 1.
  pub readonly lengths_mm: List<Int>,
  // The arcs that leave each node, including those that go against a one-way link.
  exits: List<List<Arc>>,
  index: BoxTree,
}
  claim @lengths_mm.size == @links.size
  claim every length in @lengths_mm { length >= 1 }
  claim is_valid_map(@nodes, @links)
  claim every id, link in @links {
    is_rounded_up(@lengths_mm[id], @nodes[link.from], @nodes[link.to])
  }

spec fn is_valid_map(nodes: [Point], links: [Link]) -> Bool {
  (every node in nodes { node.x.abs() <= 1e9 and node.y.abs() <= 1e9 })
    and every link in links { 0 <= link.from < nodes.size and 0 <= link.to < nodes.size }
}

// The length is never short of the straight distance, and at most a millimeter over. The extra
// hundredth is for rounding.
spec fn is_rounded_up(length_mm: Int, from: Point, to: Point) -> Bool {
  opaque

  exact_mm = from.distance_to(to) * 1000.0
  1 <= length_mm <= 4_000_000_000_000 and exact_mm <= F64(length_mm) <= exact_mm + 1.01
}

// Copies and indexes a map. Build it once, and match any number of traces to it.
pub fn Network.new(nodes: [Point], links: [Link]) -> Network fails NetworkProblem {
  claim succeeds == is_valid_map(nodes, links)
  claim if succeeds { identical(result.nodes, nodes) and result.links == links }

  if nodes.find_where(node => not node.is_in_range()) is some(node) {
    fail :node_out_of_range(node)
  }

  var exits = List.filled(nodes.size, List<Arc>())
  for id, link in links {
    if not (0 <= link.from < nodes.size and 0 <= link.to < nodes.size) {
      fail :link_to_unknown_node(id)
    }

    exits[link.from].push(Arc { link: id, is_forward: true })
    exits[link.to].push(Arc { link: id, is_forward: false })
  }

  lengths_mm = links.map(link => length_mm(nodes[link.from], nodes[link.to]))
  index = BoxTree.new(links.map(link => Bounds.around(nodes[link.from], nodes[link.to])))
  Network { nodes, links, lengths_mm, exits, index }
}

// A link between two nodes in the same place counts as 1 mm, so that it still has two ends.
fn length_mm(from: Point, to: Point) -> Int {
  require from.is_in_range(), to.is_in_range()
  claim is_rounded_up(result, from, to)

  max(whole((from.distance_to(to) * 1000.0).ceil()), 1)
}

// The point on a link that's `offset_mm` from its `from` node.
pub fn Network.point_at(self, link: Int, offset_mm: Int) -> Point {
  require 0 <= link < @links.size, 0 <= offset_mm <= @lengths_mm[link]
  claim divides(
    result,
    @nodes[@links[link].from],
    @nodes[@links[link].to],
    offset_mm,
    @lengths_mm[link],
  )

  fraction = F64(offset_mm) / F64(@lengths_mm[link])
  prove 0.0 <= fraction <= 1.0
  prove @nodes[@links[link].from].is_in_range() and @nodes[@links[link].to].is_in_range()
  @nodes[@links[link].from].toward(@nodes[@links[link].to], fraction)
}

// The point is `part` out of `total` of the way from one end to the other, to within a hundredth of
// a millimeter along each axis.
spec fn divides(point: Point, from: Point, to: Point, part: Size, total: Size) -> Bool {
  opaque

  share = F64(part) / F64(total)
  (point.x - (from.x * (1.0 - share) + to.x * share)).abs() <= 1e-5
    and (point.y - (from.y * (1.0 - share) + to.y * share)).abs() <= 1e-5
}

// The node that's `offset_mm` along a link, or none if that's between its ends.
internal fn Network.node_at(self, link: Int, offset_mm: Int) -> Int? {
  if offset_mm == 0 { return @links[link].from }
  if offset_mm == @lengths_mm[link] { @links[link].to } else { none }
}

internal fn Network.arcs_from(self, node: Int) -> [Arc] { @exits[node] }

internal fn Network.start_of(self, arc: Arc) -> Int {
  if arc.is_forward { @links[arc.link].from } else { @links[arc.link].to }
}

internal fn Network.end_of(self, arc: Arc) -> Int { @start_of(arc.reversed()) }

internal fn Network.allows(self, arc: Arc) -> Bool {
  arc.is_forward or not @links[arc.link].is_one_way
}

// Where a point is in relation to a link. `foot_mm` is the offset of the nearest place on the line
// through the link, so it may be past either end, and `aside_mm` is the distance from that line.
// The offsets in `low_mm..=high_mm` are on the link, and within the radius that was searched.
internal data Nearby { link: Int, foot_mm: Int, aside_mm: F64, low_mm: Int, high_mm: Int }

// The links that pass within `radius` meters of a point, in order.
internal fn Network.links_near(self, point: Point, radius: F64) -> List<Nearby> {
  @index.near(point, radius).filter_map(link => @nearby(link, point, radius))
}

// Whether some place on a link is within `radius` meters of a point.
internal fn Network.passes_near(self, point: Point, radius: F64) -> Bool {
  @links_near(point, radius).any(near => {
    nearest = @point_at(near.link, near.foot_mm.clamp(near.low_mm, near.high_mm))
    point.distance_to(nearest) <= radius
  })
}

// Where a point is in relation to one link, or none if that's further than `radius` meters.
internal fn Network.nearby(self, link: Int, point: Point, radius: F64) -> Nearby? {
  from = @nodes[@links[link].from]
  to = @nodes[@links[link].to]
  length = from.distance_to(to)
  last_mm = @lengths_mm[link]

  // A link that's too short to have a direction is treated as a point.
  if length < 0.001 {
    aside = max(from.distance_to(point), to.distance_to(point))
    if aside > radius { return none }
    return Nearby { link, foot_mm: 0, aside_mm: aside * 1000.0, low_mm: 0, high_mm: last_mm }
  }

  along = ((point.x - from.x) * (to.x - from.x) + (point.y - from.y) * (to.y - from.y)) / length
  aside = ((point.y - from.y) * (to.x - from.x) - (point.x - from.x) * (to.y - from.y)) / length
  if aside.abs() > radius { return none }

  half_chord = (radius * radius - aside * aside).sqrt()
  mm_per_meter = F64(last_mm) / length
  low_mm = max(whole(((along - half_chord) * mm_per_meter).ceil()), 0)
  high_mm = min(whole(((along + half_chord) * mm_per_meter).floor()), last_mm)
  if low_mm > high_mm { return none }

  foot_mm = whole((along * mm_per_meter).round())
  Nearby { link, foot_mm, aside_mm: aside.abs() * 1000.0, low_mm, high_mm }
}
