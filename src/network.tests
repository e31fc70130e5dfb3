import random

const corner: List<Point> = [
  Point { x: 0.0, y: 0.0 },
  Point { x: 30.0, y: 40.0 },
  Point { x: 30.0, y: 40.0004 },
]

test "a length is rounded up to a millimeter, and is never zero" {
  links = [Link { from: 0, to: 1 }, Link { from: 0, to: 2 }, Link { from: 1, to: 1 }]
  expect Network.new(corner, links).lengths_mm == [50_000, 50_001, 1]
}

test "a place on a link is measured from its first node" {
  network = Network.new(corner, [Link { from: 1, to: 0 }])
  expect network.point_at(0, 12_500) == Point { x: 22.5, y: 30.0 }
}

test "a one-way link is known at both ends, and allowed from one" {
  network = Network.new(corner, [Link { from: 0, to: 1, is_one_way: true }])
  forward = Arc { link: 0, is_forward: true }
  expect network.arcs_from(0) == [forward] and network.arcs_from(1) == [forward.reversed()]
  expect network.start_of(forward) == 0 and network.end_of(forward) == 1
  expect network.allows(forward) and not network.allows(forward.reversed())
}

test "a node that's out of range is refused" {
  bad = each(F64.nan(), F64.infinity(), -1.1e9)
  node = each(Point { x: bad, y: 0.0 }, Point { x: 0.0, y: bad })
  expect Network.new([corner[0], node], []) fails :node_out_of_range(1)
}

test "a link to a node that doesn't exist is refused" {
  bad = each(-1, 3)
  link = each(Link { from: bad, to: 0 }, Link { from: 0, to: bad })
  expect Network.new(corner, [Link { from: 0, to: 1 }, link]) fails :link_to_unknown_node(1)
}

test "a nearby link comes with the part of it that's within the radius" {
  nodes = [Point { x: 0.0, y: 0.0 }, Point { x: 100.0, y: 0.0 }]
  network = Network.new(nodes, [Link { from: 0, to: 1 }])
  expect network.links_near(Point { x: 50.0, y: -3.0 }, 5.0)
    == [Nearby { link: 0, foot_mm: 50_000, aside_mm: 3000.0, low_mm: 46_000, high_mm: 54_000 }]

  expect network.links_near(Point { x: -1.0, y: 3.0 }, 5.0)
    == [Nearby { link: 0, foot_mm: -1000, aside_mm: 3000.0, low_mm: 0, high_mm: 3000 }]

  expect network.links_near(Point { x: 104.0, y: 4.0 }, 5.0).is_empty()
  expect network.links_near(Point { x: 50.0, y: 5.1 }, 5.0).is_empty()
}

test "a link of no length can be found" {
  network = Network.new(corner, [Link { from: 1, to: 1 }])
  expect network.links_near(Point { x: 33.0, y: 44.0 }, 5.0).size == 1
  expect network.links_near(Point { x: 34.0, y: 44.0 }, 5.0).is_empty()
}

fn plain_distance(point: Point, from: Point, to: Point) -> F64 {
  (dx, dy) = (to.x - from.x, to.y - from.y)
  along = (point.x - from.x) * dx + (point.y - from.y) * dy
  part = if from == to { 0.0 } else { (along / (dx * dx + dy * dy)).clamp(0.0, 1.0) }
  (from.x + dx * part - point.x).hypot(from.y + dy * part - point.y)
}

test "the links near a point are those that a look at each one finds" (seed: u32) {
  var rng = random.new(seed)
  origin = [0.0, -1e9, 1e9 - 100.0][rng.below(3)]
  places = List.filled_by(13, _ => Point {
    x: origin + rng.float() * 100.0,
    y: origin + rng.float() * 100.0,
  })

  links = List.filled_by(rng.below(20), _ => Link { from: rng.below(12), to: rng.below(12) })
  network = Network.new(places, links)
  (point, radius) = (places[12], 1.0 + rng.float() * 30.0)
  distances = links.map(link => plain_distance(point, places[link.from], places[link.to]))

  // Places on a link are whole millimeters, so one that's nearer than that to the edge may go
  // either way.
  if distances.any(distance => (distance - radius).abs() < 0.001) { return }
  expected = List.filled_by(links.size, id => id).filter(id => distances[id] < radius)
  expect network.links_near(point, radius).map(near => near.link) == expected
  expect network.passes_near(point, radius) == (expected.size > 0)
}
