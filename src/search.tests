import random
import ./network { Link }

const node_count = 9

fn random_network(edit rng: random.Rng) -> Network {
  nodes = List.filled_by(node_count, _ => Point { x: F64(rng.below(40)), y: F64(rng.below(40)) })
  links = List.filled_by(1 + rng.below(24), _ => Link {
    from: rng.below(node_count),
    to: rng.below(node_count),
    is_one_way: rng.chance(0.5),
  })

  Network.new(nodes, links)
}

// The plain version tries every link but the first, again and again.
fn plain_distances(network: Network, ignores_one_way: Bool) -> List<Int?> {
  var best = List<Int?>.filled(node_count, none)
  best[network.links[0].to] = 0
  for _ in 0..node_count {
    for id in 1..network.links.size {
      link = network.links[id]
      var ways: List<(Int, Int)> = [(link.from, link.to)]
      if ignores_one_way or not link.is_one_way { ways.push((link.to, link.from)) }
      for (from, to) in ways {
        distance = (best[from] else continue) + network.lengths_mm[id]
        best[to] = min(best[to] else distance, distance)
      }
    }
  }

  best
}

test "it finds the same distances as a plain version" (seed: u32, ignores_one_way: Bool) {
  var rng = random.new(seed)
  network = random_network(edit rng)
  goal = Point { x: 20.0, y: 20.0 }
  after = Arc { link: 0, is_forward: true }
  query = Query { after, goal, radius: 5.0, limit_mm: rng.below(150_000), ignores_one_way }
  targets = Set.of(List.filled_by(3, _ => rng.below(node_count)))
  paths = shortest_paths(network, query, targets)
  expected = plain_distances(network, ignores_one_way)

  for target in targets {
    if paths.label(target) is some(label) {
      expect label.distance_mm == expected[target]
      arcs = paths.arcs_to(network, target)
      expect arcs.sum(arc => network.lengths_mm[arc.link]) == label.distance_mm
    } else if expected[target] is some(distance_mm) {
      to_go = max(network.nodes[target].distance_to(goal) - 5.0, 0.0)
      expect F64(distance_mm) + to_go * 1000.0 > F64(query.limit_mm)
    }
  }
}

test "turning back at the end of a link isn't a path" {
  nodes = List.filled_by(3, i => Point { x: F64(i), y: 0.0 })
  network = Network.new(nodes, [Link { from: 0, to: 1 }, Link { from: 1, to: 2 }])
  (first, second) = (Arc { link: 0, is_forward: true }, Arc { link: 1, is_forward: true })
  query = Query {
    after: first,
    goal: nodes[1],
    radius: 5.0,
    limit_mm: 9000,
    ignores_one_way: false,
  }

  paths = shortest_paths(network, query, Set.of([1, 2]))
  expect paths.distance_onto(network, second) == 0
  expect paths.distance_onto(network, first.reversed()) is none
  expect paths.distance_onto(network, second.reversed()) is none
}

test "a way by an arc is the shortest that hasn't passed its end" (
  seed: u32,
  ignores_one_way: Bool,
) {
  var rng = random.new(seed)
  network = random_network(edit rng)
  after = Arc { link: 0, is_forward: true }
  goal = Point { x: 20.0, y: 20.0 }
  var paths =
    Paths.new(network, Query { after, goal, radius: 5.0, limit_mm: 1_000_000, ignores_one_way })
  for id in 1..network.links.size {
    // The plain version has a map in which each link that touches the end is a loop there.
    Link { from, to, .. } = network.links[id]
    var links = copy network.links
    for edit link in links[1..] {
      if link.from == to or link.to == to { link = Link { from: to, to } }
    }

    before_mm = plain_distances(Network.new(network.nodes, links), ignores_one_way)[from]
    expected = if from == to { none } else { before_mm.map(mm => mm + network.lengths_mm[id]) }
    found = paths.way_by(network, Arc { link: id, is_forward: true })
    expect found?.length_mm == expected

    way = found else continue
    arcs = [after] + paths.arcs_to(network, way.via) + way.rest
    expect arcs[1..].sum(arc => network.lengths_mm[arc.link]) == way.length_mm
    for i in 1..arcs.size {
      expect network.start_of(arcs[i]) == network.end_of(arcs[i - 1])
      expect (arcs[i].link == id) == (i == arcs.size - 1)
    }
  }
}
