import ./geometry { Point }
import ./matcher { match_trace }
import ./network { Link }
import ./trace { Options, Reading }

// A road divides at node 1, and meets again at node 4. Links 1 and 2 are one way round, and links 3
// and 4 are the other. Link 6 is one-way, from node 4 back to node 1.
fn block() -> Network {
  places = [(-50.0, 0.0), (0.0, 0.0), (50.0, 0.0), (0.0, 51.0), (50.0, 50.0), (100.0, 50.0)]
  ends = [(0, 1), (1, 2), (2, 4), (1, 3), (3, 4), (4, 5), (4, 1)]
  links = ends.map(((from, to)) => Link { from, to, is_one_way: to == 1 })
  Network.new(places.map(((x, y)) => Point { x, y }), links)
}

const bike = Options { speed_limit: 10.0, noise: 2.0 }

fn trail() -> List<Reading> {
  places = [(-30.0, 0.0), (80.0, 50.0), (90.0, 50.0)]
  List.filled_by(3, i => Reading {
    time: Moment.from_seconds(30 * i),
    position: Point { x: places[i].0, y: places[i].1 },
  })
}

fn round_the_block() -> Matching { match_trace(block(), trail(), bike) }

test "a fork's ways have to differ, be lawful and join its nodes" {
  found = round_the_block()
  fork = found.forks[0]
  expect fork.taken == [1, 2] and check_fork(fork, found, block(), 10.0)

  wrong = each(
    Fork { ..fork, alternative: [1, 2] },
    Fork { ..fork, alternative: [] },
    Fork { ..fork, alternative: [3] },
    Fork { ..fork, alternative: [3, 2] },
    Fork { ..fork, alternative: [6] },
    Fork { ..fork, parts_at: 0 },
    Fork { ..fork, rejoins_at: 5 },
  )

  expect not check_fork(wrong, found, block(), 10.0)
}

test "a fork's route has to take its way, between its readings" {
  found = round_the_block()
  fork = found.forks[0]
  wrong = each(
    Fork { ..fork, taken: fork.alternative, alternative: fork.taken },
    Fork { ..fork, first_reading: 1, last_reading: 2 },
    Fork { ..fork, last_reading: 0 },
    Fork { ..fork, route: 1 },
  )

  expect not check_fork(wrong, found, block(), 10.0)
}

test "a fork's odds have to favor the way taken, and leave doubt" {
  found = round_the_block()
  (odds, is_right) =
    each((1.0, true), (9.9, true), (0.99, false), (10.0, false), (F64.nan(), false))
  expect check_fork(Fork { ..found.forks[0], odds }, found, block(), 10.0) == is_right
}

test "a way that doesn't begin or end on the route has to do so by the readings" {
  fork = round_the_block().forks[0]
  (changed, is_right) = each(
    (Fork { ..fork, parts_at: none, alternative: [0, 3, 4] }, true),
    (Fork { ..fork, parts_at: none }, false),
    (Fork { ..fork, rejoins_at: none, alternative: [3, 4, 5] }, true),
    (Fork { ..fork, rejoins_at: none }, false),
  )

  expect check_cover(changed, block(), trail(), bike) == is_right
}
