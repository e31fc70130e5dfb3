const usual = Options { speed_limit: 8.0, noise: 5.0 }

fn reading(second: Int, x: F64) -> Reading {
  Reading { time: Moment.from_seconds(second), position: Point { x, y: 0.0 } }
}

test "readings may share a time, but not go back in it" {
  check_input([], usual)
  check_input([reading(1, 0.0), reading(1, 2.0)], usual)
  expect check_input([reading(1, 0.0), reading(0, 2.0)], usual) fails :reading_out_of_order(1)
}

test "a reading that's out of range is refused" {
  bad = reading(1, each(F64.nan(), F64.infinity(), 2e9))
  expect check_input([reading(0, 0.0), bad], usual) fails :reading_out_of_range(1)
}

test "a reading's own noise has the option's range" {
  check_input([Reading { ..reading(0, 0.0), noise: each(0.001, 1e9) }], usual)
  bad = Reading { ..reading(1, 0.0), noise: each(F64.nan(), F64.infinity(), 2e9, 0.0, -1.0) }
  expect check_input([reading(0, 0.0), bad], usual) fails :bad_reading_noise(1)
  expect "{TraceProblem.bad_reading_noise(5)}".starts_with("reading 5 ")
}

test "an option that's out of range is refused" {
  bad = each(F64.nan(), F64.infinity(), 2e9, 0.0, -1.0)
  expect check_input([], Options { ..usual, speed_limit: bad }) fails :bad_speed_limit
  expect check_input([], Options { ..usual, noise: bad }) fails :bad_noise
  expect check_input([], Options { ..usual, max_detour: bad }) fails :bad_max_detour
  expect check_input([], Options { ..usual, doubt_odds: bad }) fails :bad_doubt_odds
  expect check_input([], Options { ..usual, max_noise: bad }) fails :bad_max_noise
}

test "the speed limit is rounded down" {
  expect Options { ..usual, speed_limit: 1.2349 }.speed_limit_mm() == 1234
}
