import ./gaps { Gap }
import ./geometry { Point }
import ./matcher { match_trace }
import ./network { Link }

const options = Options { speed_limit: 10.0, noise: 1.0 }

fn road() -> Network {
  Network.new([Point { x: 0.0, y: 0.0 }, Point { x: 100.0, y: 0.0 }], [Link { from: 0, to: 1 }])
}

// Readings 4 to 6 are off the road.
fn trail() -> List<Reading> {
  List.filled_by(11, i => Reading {
    time: Moment.from_seconds(i),
    position: Point { x: F64(i * 5), y: if 4 <= i <= 6 { 8.0 } else { 0.0 } },
  })
}

test "a reading can't be lost, or be in two places" {
  var found = match_trace(road(), trail(), options)
  expect check_fates(found, 11) and not check_fates(found, 12)
  match each(0..5) {
    0 => found.fates[1] = :outlier
    1 => found.fates[5] = :outlier
    2 => found.fates[1] = :matched(0, 2)
    3 => found.gaps[0].first = 3
    else => found.gaps[0].first = 5
  }

  expect not check_fates(found, 11)
}

test "a split has to be reported" {
  found = match_trace(road(), trail(), options)
  expect check_splits(found)
  expect not check_splits(Matching { ..found, gaps: [] })
  expect not check_splits(Matching { ..found, gaps: [Gap { ..found.gaps[0], end: 6 }] })
}

test "a snap has to be on its link, and near its reading" {
  var route = copy match_trace(road(), trail(), options).routes[0], moved = trail()
  expect check_route(route, road(), trail(), options)
  moved[1].position.y = 4.1
  expect not check_route(route, road(), moved, options)
  route.snaps[1].point.y = 0.1
  expect not check_route(route, road(), trail(), options)
}
