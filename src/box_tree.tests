import random

test "the tree finds the same boxes as a look at each one" (seed: u32) {
  var rng = random.new(seed)
  corners = List.filled_by(rng.below(300), _ => (rng.between(-99, 99), rng.between(-99, 99)))
  boxes = corners.map(((x, y)) => Bounds.around(at(x + 9, y), at(x, y + 4)))
  x = rng.between(-99, 99)
  y = rng.between(-99, 99)

  var expected = List<Int>()
  for id, (left, bottom) in corners {
    if left - 20 <= x <= left + 29 and bottom - 20 <= y <= bottom + 24 { expected.push(id) }
  }

  expect BoxTree.new(boxes).near(at(x, y), 20.0) == expected
}

test "there may be no boxes, or many in one place" {
  count = each(0, 1, 8, 9, 65)
  tree = BoxTree.new(List.filled(count, Bounds.around(at(3, 3), at(3, 3))))
  expect tree.near(at(3, 4), 1.0).size == count
  expect tree.near(at(3, 5), 1.0).is_empty()
}

fn at(x: Int, y: Int) -> Point { Point { x: F64(x), y: F64(y) } }
