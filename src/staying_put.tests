import ./geometry { Point }

const options = Options { speed_limit: 9.0, noise: 5.0 }

test "poor readings in one place share a weight, and take little of a good one's" {
  readings = List.filled_by(60, i => Reading {
    time: Moment.epoch(),
    position: Point { x: 0.0, y: 0.0 },
    noise: if i == 0 { 5.0 } else { 50.0 },
  })

  shares = shares_of(readings, options)
  expect shares[0].weight == 1.0 and shares[1..].all(share => share.weight == 0.1)
}

// The readings are at these x, and all but the first and last have a noise of 40.
fn has_lull(xs: [Int], interval: Duration) -> Bool {
  readings = List.filled_by(xs.size, i => Reading {
    time: Moment.epoch() + interval * i,
    position: Point { x: F64(xs[i]), y: 0.0 },
    noise: if 0 < i < xs.size - 1 { 40.0 } else { 5.0 },
  })

  lulls = lulls_of(readings, shares_of(readings, options), options)
  lulls.map(lull => (lull.first, lull.last)) == [(0, xs.size - 1)]
}

test "poor readings are a lull if the vehicle had time to get to them and park" {
  expect has_lull([0, 20, 40, 60, 80], 10s)
  expect not has_lull([0, 20, 40, 60, 80], 3s)
}

test "they aren't if noise can't explain their scatter" {
  expect has_lull([0, 80, -80, 80, -80, 0], 10s)
  expect not has_lull([0, 100, -100, 100, -100, 0], 10s)
}

test "nor if the good readings are over 4 times that noise apart" {
  expect has_lull([0, 80, 160], 1m)
  expect not has_lull([0, 80, 161], 1m)
}
