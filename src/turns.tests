const options = Options { speed_limit: 9.0, noise: 5.0 }

fn readings_at(places: [(Int, Int)]) -> List<Reading> {
  places.map(((x, y)) => Reading { time: Moment.epoch(), position: Point { x: F64(x), y: F64(y) } })
}

fn turning_readings(readings: [Reading]) -> List<Int> {
  turns = turns_of(readings, options)
  List.filled_by(readings.size, at => at).filter(at => turns[at])
}

test "a trail turns back if it goes more than 5.8 times the noise each way" {
  (back, turns) = each((28, List<Int>()), (30, [3, 5]))
  xs = [0, 20, 40, 60, 50, 60 - back, 50, 70, 90]
  expect turning_readings(readings_at(xs.map(x => (x, 0)))) == turns
}

test "a trail doesn't turn back by going round a block" {
  places = [(0, 0), (30, 0), (60, 0), (60, 30), (60, 60), (30, 60), (0, 60), (0, 30), (0, 0)]
  expect turning_readings(readings_at(places)).is_empty()
}

test "a poor reading doesn't hide a turn that good ones show" {
  var readings = readings_at([(0, 0), (20, 0), (40, 0), (90, 0), (20, 0), (0, 0)])
  readings[3].noise = 40.0
  expect turning_readings(readings) == [2]
}
