// A packed R-tree: finds the boxes near a point without looking at them all.

import ./geometry { Point }

const fanout = 8

// The number of bits of each coordinate that go into the order of the boxes.
const grid_bits = 30

internal data Bounds { low: Point, high: Point }

internal fn Bounds.around(a: Point, b: Point) -> Bounds {
  Bounds { low: a, high: a }.union(Bounds { low: b, high: b })
}

fn Bounds.union(self, other: Bounds) -> Bounds {
  Bounds {
    low: Point { x: min(@low.x, other.low.x), y: min(@low.y, other.low.y) },
    high: Point { x: max(@high.x, other.high.x), y: max(@high.y, other.high.y) },
  }
}

fn Bounds.is_near(self, point: Point, reach: F64) -> Bool {
  @low.x - reach <= point.x <= @high.x + reach and @low.y - reach <= point.y <= @high.y + reach
}

// Level 0 holds the boxes that were given, with neighbors close together, and `ids` has their
// original positions. Box i of each higher level covers the i-th group of `fanout` below it.
internal type BoxTree { levels: List<List<Bounds>>, ids: List<Int> }

internal fn BoxTree.new(boxes: [Bounds]) -> BoxTree {
  if boxes.is_empty() { return BoxTree { levels: [], ids: [] } }

  whole = cover(boxes)
  keys = boxes.map(box => z_order(box.low.toward(box.high, 0.5), whole))
  var ids = List.filled_by(boxes.size, id => id)
  ids.sort_by_int(id => keys[id])

  var levels = List<List<Bounds>>(), level = ids.map(id => boxes[id])
  while level.size > 1 {
    above = level.chunks(fanout).map(group => cover(group))
    levels.push(level)
    level = above
  }

  levels.push(level)
  BoxTree { levels, ids }
}

fn cover(boxes: [Bounds]) -> Bounds {
  require boxes.size > 0

  var whole = boxes[0]
  for box in boxes { whole = whole.union(box) }
  whole
}

// A point's position on a Z-shaped curve that fills `whole`.
fn z_order(point: Point, whole: Bounds) -> Int {
  last_cell = (1 << grid_bits) - 1
  side = max(max(whole.high.x - whole.low.x, whole.high.y - whole.low.y), 1.0)
  column = ((point.x - whole.low.x) / side * F64(last_cell)).to_int_clamped(0, last_cell)
  row = ((point.y - whole.low.y) / side * F64(last_cell)).to_int_clamped(0, last_cell)

  var key = 0
  for bit in reverse 0..grid_bits {
    key = key * 4 + ((column >> bit) & 1) * 2 + ((row >> bit) & 1)
  }

  key
}

// The original positions of the boxes that are within `reach` of a point along both axes, in order.
internal fn BoxTree.near(self, point: Point, reach: F64) -> List<Int> {
  var found = List<Int>(), pending = List<(Int, Int)>()
  if not @levels.is_empty() { pending.push((@levels.size - 1, 0)) }
  while pending.pop() is some((level, at)) {
    if not @levels[level][at].is_near(point, reach) { continue }
    if level == 0 {
      found.push(@ids[at])
      continue
    }

    for child in at * fanout..min((at + 1) * fanout, @levels[level - 1].size) {
      pending.push((level - 1, child))
    }
  }

  found.sort()
  found
}
