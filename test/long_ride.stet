// Matches a day of readings to a large town, with every kind of trouble in it. Each answer has to
// get past the package's own checks at that size.

import random
import tracematch { Matching, Network, Options, Point, Reading, match_trace }
import ../bench/town { Habits, all_two_way, town, wander }

fn main() -> u8 {
  var rng = random.new(1)
  city = town(edit rng, 300)

  // The rider ignores one-way streets, and some streets are left off the map.
  two_way = all_two_way(city)
  network = Network.new(city.nodes, city.links.filter(link => (link.from + link.to) % 97 != 0))

  habits = Habits { speed: 5.0, interval: 1s, noise: 5.0, stop_chance: 0.002, wild_chance: 0.001 }
  day = wander(edit rng, two_way, habits, 86_400).readings
  sparse = wander(edit rng, city, Habits { ..habits, interval: 30s }, 2880).readings
  phone = Options { speed_limit: 10.0, noise: 5.0 }

  found = match_trace(network, day, phone)
  matched = found.fates.count(fate => fate is :matched(_, _))
  forks = match_trace(network, sparse, phone).forks.size
  (wrong_way, paths) = (found.gaps.count(gap => gap.cause is :wrong_way), found.missing_paths.size)
  Console.print("{matched} matched, {wrong_way} wrong way, {paths} missing paths, {forks} forks")

  // Trimming stubs leaves fewer steps, and the same fates, gaps and missing paths.
  trimmed = match_trace(network, day, Options { ..phone, max_stub: 15.0 })
  lost = found.routes.sum(route => route.steps.size) - trimmed.routes.sum(route => route.steps.size)
  Console.print("{lost} steps trimmed")
  if lost <= 0 or trimmed != (Matching { ..found, routes: trimmed.routes, forks: trimmed.forks }) {
    return 1
  }

  // The same day, with one reading in ten poor, and another too poor to use.
  var uneven = copy day
  for i in 0..day.size by 5 {
    noise = if i % 10 == 0 { 25.0 } else { 1000.0 }
    uneven[i].position.x += rng.normal() * noise
    uneven[i].position.y += rng.normal() * noise
    uneven[i].noise = noise
  }

  uneven_paths = match_trace(network, uneven, phone).missing_paths.size
  Console.print("{uneven_paths} missing paths with poor readings")
  if not paths * 9 / 10 <= uneven_paths <= paths * 11 / 10 { return 1 }

  // A day of speeding, with a burst of wild readings in every forty.
  var sped =
    wander(edit rng, city, Habits { speed: 20.0, interval: 1s, noise: 5.0 }, 86_400).readings
  for i in 0..sped.size {
    if 20 <= i % 40 < 25 { sped[i].position.x = -9000.0 }
  }

  sped_paths = match_trace(city, sped, phone).missing_paths.size
  Console.print("{sped_paths} missing paths for a speeder with wild readings")
  if sped_paths > 0 { return 1 }

  // A day of shuttling 35 m along the town's first street.
  shuttle = List.filled_by(86_400, i => Reading {
    time: Moment.from_seconds(i),
    position: city.point_at(0, 10_000 + 5000 * (i % 14 - 7).abs()),
  })

  shuttled = match_trace(city, shuttle, phone).routes.map(route => route.length())
  Console.print("{shuttled} m shuttled")
  if shuttled.size != 1 or not shuttled[0].is_near(5.0 * 86_399.0, 100.0) { return 1 }

  // Six hours indoors at a junction, where one reading in ten is good.
  door = city.nodes[301]
  indoors = List.filled_by(21_600, i => {
    noise = if i % 10 == 0 { 4.0 } else { 25.0 }
    position = Point { x: door.x + rng.normal() * noise, y: door.y + rng.normal() * noise }
    Reading { time: Moment.from_seconds(i), position, noise }
  })

  strayed = match_trace(city, indoors, phone).routes.map(route => route.length())
  Console.print("{strayed} m while parked")
  if strayed.size != 1 or strayed[0] > 30.0 { return 1 }

  // About one street in six is ridden the wrong way, and one in a hundred is unmapped.
  if matched > day.size * 3 / 4 and wrong_way > 100 and paths > 10 and forks > 10 { 0 } else { 1 }
}
