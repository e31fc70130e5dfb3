import ./geometry { Point }
import ./matcher { match_trace }
import ./matching { Fate }
import ./network { Link }

const options = Options { speed_limit: 10.0, noise: 1.0 }

fn road() -> Network {
  Network.new([Point { x: 0.0, y: 0.0 }, Point { x: 100.0, y: 0.0 }], [Link { from: 0, to: 1 }])
}

// Readings 4 to 6 are off the road.
fn trail() -> List<Reading> {
  List.filled_by(11, i => Reading {
    time: Moment.from_seconds(i),
    position: Point { x: F64(i * 5), y: if 4 <= i <= 6 { 8.0 } else { 0.0 } },
  })
}

test "a reading can't be lost, or be in two places" {
  var found = match_trace(road(), trail(), options)
  expect check_fates(found, 11) and not check_fates(found, 12)
  match each(0..5) {
    0 => found.fates[1] = :outlier
    1 => found.fates[5] = :outlier
    2 => found.fates[1] = :matched(0, 2)
    3 => found.gaps[0].first = 3
    else => found.gaps[0].first = 5
  }

  expect not check_fates(found, 11)
}

test "a split has to be reported" {
  found = match_trace(road(), trail(), options)
  expect check_splits(found)
  expect not check_splits(Matching { ..found, gaps: [] })
  expect not check_splits(Matching { ..found, gaps: [Gap { ..found.gaps[0], end: 6 }] })
}

test "a snap has to be on its link, and near its reading" {
  var route = copy match_trace(road(), trail(), options).routes[0], moved = trail()
  expect check_route(route, road(), trail(), options)
  moved[1].position.y = 4.1
  expect not check_route(route, road(), moved, options)
  moved[1].noise = 1.1
  expect check_route(route, road(), moved, options)
  route.snaps[1].point.y = 0.1
  expect not check_route(route, road(), trail(), options)
}

test "a gap has to reach from one route to the next" {
  found = match_trace(road(), trail(), options)
  gap = found.gaps[0]
  expect check_gap(gap, found, 2)

  wrong = each(
    Gap { ..gap, first: 5 },
    Gap { ..gap, end: 6 },
    Gap { ..gap, first: 2, end: 2 },
    Gap { ..gap, route_after: 0 },
    Gap { ..gap, route_after: none, end: 11 },
    Gap { ..gap, route_before: none, first: 0 },
  )

  expect not check_gap(wrong, found, 2)
}

test "a gap at one end has more readings than can be outliers" {
  found = match_trace(road(), each(trail().first_items(7), trail().last_items(7)), options)
  expect check_gap(found.gaps[0], found, 2) and not check_gap(found.gaps[0], found, 3)
}

test "only a few readings in a row may be outliers, and none without a route" {
  var found = match_trace(road(), trail(), options)
  first = each(0, 4, 8)
  for at in first..first + 3 { found.fates[at] = :outlier }
  expect check_outliers(found, 3) and not check_outliers(found, 2)
  expect not check_outliers(Matching { ..found, routes: [] }, 3)
}

test "a trace that begins or ends on the map can't be one gap" {
  (first, end, is_off_the_map) = each((0, 7, false), (4, 11, false), (4, 7, true))
  found = Matching {
    fates: List.filled(end - first, Fate.in_gap(0)),
    routes: [],
    gaps: [Gap { first: 0, end: end - first, route_before: none, route_after: none }],
    forks: [],
    missing_paths: [],
  }

  expect check_ends(found, road(), trail()[first..end], options) == is_off_the_map
}
