// Draws the demo's map, readings and matching.

import markup
import tracematch { Matching, Network, Point, Reading }

pub fn draw(network: Network, readings: [Reading], found: Matching) -> Html {
  var shapes = List<Html>()
  for link in network.links {
    shapes.push(line(ends_of(network, link.from, link.to), "#ddd", 5))
  }

  for id in found.forks.flat_map(fork => fork.alternative) {
    link = network.links[id]
    shapes.push(line(ends_of(network, link.from, link.to), "#c9a0f0", 2))
  }

  for route in found.routes { shapes.push(line(route.points(network), "#1769d2", 2)) }
  for path in found.missing_paths { shapes.push(line(path.points, "#f09a1a", 2)) }
  for at, reading in readings {
    color = match found.fates[at] {
      :matched(_, _) => "#123"
      :outlier => "#e02020"
      :in_gap(_) => "#b06a00"
    }

    (x, y) = (reading.position.x, -reading.position.y)
    shapes.push("<circle cx='{x}' cy='{y}' r='1.4' fill='{color}'/>")
  }

  """
    <svg xmlns="http://www.w3.org/2000/svg" viewBox="-20 -200 380 240" font-family="sans-serif">
    <rect x="-20" y="-200" width="380" height="240" fill="white"/>
    {shapes}
    <text x="0" y="30" font-size="8" fill="#1769d2">route</text>
    <text x="40" y="30" font-size="8" fill="#a070d8">other way at a fork</text>
    <text x="135" y="30" font-size="8" fill="#f09a1a">missing path</text>
    <text x="205" y="30" font-size="8" fill="#b06a00">reading in a gap</text>
    <text x="290" y="30" font-size="8" fill="#e02020">outlier</text>
    </svg>
    """
}

fn ends_of(network: Network, from: Int, to: Int) -> List<Point> {
  [network.nodes[from], network.nodes[to]]
}

// North is up, so y is flipped.
fn line(points: [Point], color: Str, width: Int) -> Html {
  corners = points.map(point => "{point.x.to_fixed(1)},{(-point.y).to_fixed(1)}").join(" ")
  "<polyline points='{corners}' fill='none' stroke='{color}' stroke-width='{width}' stroke-linecap='round' stroke-linejoin='round'/>"
}
