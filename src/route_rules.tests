import ./geometry { Point }
import ./network { Link }

// Links 0 and 1 meet at node 1, and link 1 is one-way. Link 2 crosses link 0 without joining it.
fn map() -> Network {
  places = [(0.0, 0.0), (8.0, 0.0), (8.0, 8.0), (4.0, -4.0), (4.0, 4.0)]
  Network.new(places.map(((x, y)) => Point { x, y }), [
    Link { from: 0, to: 1 },
    Link { from: 1, to: 2, is_one_way: true },
    Link { from: 3, to: 4 },
  ])
}

fn step(link: Int, from_mm: Int, to_mm: Int) -> Step { Step { link, from_mm, to_mm } }

fn snap(reading: Int, on: Int, offset_mm: Int, traveled_mm: Int) -> Snap {
  Snap { reading, point: Point { x: 0.0, y: 0.0 }, step: on, offset_mm, traveled_mm }
}

test "steps may turn at a node, or turn back on a two-way link" {
  expect check_steps([step(0, 5000, 1000), step(0, 1000, 8000), step(1, 0, 10)], map())
}

test "steps may not jump, leave a link or go against a one-way link" {
  expect not check_steps([], map())
  expect not check_steps([step(0, 0, 7999), step(1, 0, 10)], map())
  expect not check_steps([step(0, 8000, 0), step(1, 0, 10)], map())
  expect not check_steps([step(0, 0, 4000), step(2, 4000, 8000)], map())
  expect not check_steps([step(0, 0, 8001)], map())
  expect not check_steps([step(3, 0, 1)], map())
  expect not check_steps([step(1, 10, 9)], map())
}

test "snaps have to lie on the route, and reach both of its ends" {
  steps = [step(0, 7000, 8000), step(1, 0, 500)]
  first = snap(0, 0, 7000, 0)
  expect check_snaps(Route { steps, snaps: [first, snap(1, 1, 500, 1500)] })
  expect not check_snaps(Route { steps, snaps: [first, snap(1, 1, 400, 1500)] })
  expect not check_snaps(Route { steps, snaps: [first, snap(1, 1, 400, 1400)] })
  expect not check_snaps(Route { steps, snaps: [] })
}

test "the limit may be reached, and not passed" {
  readings = [0, 2].map(second => Reading {
    time: Moment.from_seconds(second),
    position: Point { x: 0.0, y: 0.0 },
  })

  first = snap(0, 0, 0, 0)
  expect check_speed([first, snap(1, 0, 0, 3000)], readings, 1500)
  expect not check_speed([first, snap(1, 0, 0, 3001)], readings, 1500)
  expect not check_speed([first, snap(1, 0, 0, -1)], readings, 1500)
  expect not check_speed([first, first], readings, 1500)
}

test "rounding may pass the limit by under a millimeter, and may not add up" {
  // The limit allows half a millimeter from each time to the next.
  readings = [0, 1, 2, 3, 3].map(ms => Reading {
    time: Moment.from_ms(ms),
    position: Point { x: 0.0, y: 0.0 },
  })

  (traveled_mm, is_lawful) = each(
    ([0, 1, 1, 2, 2], true),
    ([0, 0, 1, 1, 1], true),
    ([0, 1, 2, 2, 2], false),
    ([0, 0, 1, 2, 2], false),
    ([0, 0, 0, 0, 1], false),
  )

  snaps = List.filled_by(5, i => snap(i, 0, 0, traveled_mm[i]))
  expect check_speed(snaps, readings, 500) == is_lawful
}

test "a connection may not be a long detour, or pass over too many readings" {
  readings = List.filled_by(5, i => Reading {
    time: Moment.from_seconds(i),
    position: Point { x: 6.0 * F64(i), y: 8.0 * F64(i) },
  })

  options = Options { speed_limit: 1000.0, noise: 0.5, max_detour: 2.0, max_outliers: 2 }
  first = snap(0, 0, 0, 0)
  expect check_connections([first, snap(1, 0, 0, 32_000)], readings, options)
  expect not check_connections([first, snap(1, 0, 0, 32_001)], readings, options)
  expect not check_connections([first, snap(1, 0, 0, -1)], readings, options)
  expect check_connections([first, snap(3, 0, 0, 72_000)], readings, options)
  expect not check_connections([first, snap(4, 0, 0, 1)], readings, options)
}

test "the larger noise of two readings says how long a detour may be" {
  var readings =
    List.filled(2, Reading { time: Moment.epoch(), position: Point { x: 0.0, y: 0.0 } })
  readings[each(0, 1)].noise = 2.0
  options = Options { speed_limit: 1000.0, noise: 0.5 }
  expect check_connections([snap(0, 0, 0, 0), snap(1, 0, 0, 48_000)], readings, options)
  expect not check_connections([snap(0, 0, 0, 0), snap(1, 0, 0, 48_001)], readings, options)
}
