import ./assembly { draft_through }
import ./geometry { Point }
import ./network { Link }
import ./trace { Options, Reading }

// Matches one reading a second to a straight road, and returns each route's readings, with how many
// meters along the road each was put.
fn places(is_one_way: Bool, xs: [F64]) -> List<List<(Int, F64)>> {
  nodes = [Point { x: 0.0, y: 0.0 }, Point { x: 1000.0, y: 0.0 }]
  network = Network.new(nodes, [Link { from: 0, to: 1, is_one_way }])
  readings = List.filled_by(xs.size, i => Reading {
    time: Moment.from_seconds(i),
    position: Point { x: xs[i], y: 0.0 },
  })

  model = Model.new(network, readings, Options { speed_limit: 10.0, noise: 2.0 })
  lattice = Lattice.new(model)
  lattice.best_chains().map(chain => {
    draft = draft_through(chain.map(at => lattice.states[at]), model)
    draft.route.snaps.map(snap => (snap.reading, F64(snap.offset_mm) / 1000.0))
  })
}

test "readings on a road stay where they are, through a U-turn" {
  expect places(false, [11.0, 20.5, 29.0, 20.0, 11.0])
    == [[(0, 11.0), (1, 20.5), (2, 29.0), (3, 20.0), (4, 11.0)]]
}

test "noise doesn't move the vehicle backward" {
  expect places(true, [5.0, 11.0, 10.5, 15.0]) == [[(0, 5.0), (1, 10.5), (2, 10.5), (3, 15.0)]]
}

test "noise doesn't move the vehicle faster than its limit" {
  expect places(true, [5.0, 11.0, 21.5, 25.0]) == [[(0, 5.0), (1, 11.5), (2, 21.5), (3, 25.0)]]
}

test "a reading that can't be reached is left out" {
  expect places(false, [5.0, 11.0, 500.0, 21.0]) == [[(0, 5.0), (1, 11.0), (3, 21.0)]]
}

test "a lasting jump starts a new route" {
  found = places(false, [1.0, 6.0, 11.0, 16.0, 501.0, 506.0, 511.0, 516.0])
  expect found.map(route => route.map(place => place.0)) == [[0, 1, 2, 3], [4, 5, 6, 7]]
}

test "there's no route if no reading is near a link" {
  expect places(false, []).is_empty() and places(false, [-50.0, -45.0]).is_empty()
}
