import ./network { Link }

fn step(link: Int, from_mm: Int, to_mm: Int) -> Step { Step { link, from_mm, to_mm } }

test "travel in one direction along a link is one step" {
  var steps = List<Step>()
  for next in [step(0, 5, 5), step(0, 5, 7), step(0, 7, 9), step(0, 9, 2), step(0, 2, 0)] {
    add_step(edit steps, next)
  }

  add_step(edit steps, step(1, 0, 0))
  add_step(edit steps, step(2, 0, 4))
  expect steps == [step(0, 5, 9), step(0, 9, 0), step(2, 0, 4)]
}

test "milestones are placed along the steps, whichever way each link points" {
  nodes = [Point { x: 0.0, y: 0.0 }, Point { x: 8.0, y: 0.0 }, Point { x: 8.0, y: 8.0 }]
  network = Network.new(nodes, [Link { from: 0, to: 1 }, Link { from: 2, to: 1 }])
  milestones = [0, 6000, 10_000].map(traveled_mm => Milestone { reading: 0, traveled_mm })
  route = Route.along(network, [step(0, 2000, 8000), step(1, 8000, 4000)], milestones)

  corners = [Point { x: 2.0, y: 0.0 }, nodes[1], Point { x: 8.0, y: 4.0 }]
  expect route.snaps.map(snap => (snap.step, snap.offset_mm)) == [(0, 2000), (0, 8000), (1, 4000)]
  expect route.snaps.map(snap => snap.point) == corners
  expect route.points(network) == corners
  expect route.length() == 10.0 and route.links() == [0, 1]
}
