const options = Options { speed_limit: 9.0, noise: 5.0 }

// Each reading is given as its x and its noise.
fn readings_of(places: [(F64, F64)]) -> List<Reading> {
  places.map(((x, noise)) => Reading { time: Moment.epoch(), position: Point { x, y: 0.0 }, noise })
}

test "a cluster's mean is nearest its good readings" {
  (cluster, end) = gather(readings_of([(0.0, 5.0), (50.0, 15.0)]), options)
  expect end == 2 and cluster.mean.x.is_near(5.0, 1e-9)
}

test "a stop's spread is measured in each reading's own noise" {
  // Half of the readings are at the mean, so the rest may be 1.75 × √2 times their noise from it.
  (far, is_stop) = each((98.0, true), (100.0, false))
  places = List.filled(4, (0.0, 2.0)) + List.filled_by(4, i => ([far, -far][i % 2], 40.0))
  (cluster, end) = gather(readings_of(places), options)
  expect end == 8 and cluster.is_stop() == is_stop
}

test "a cluster may be moving if it's longer than 5 times the noise, in any direction" {
  // Evenly spaced readings spread by their length over √12.
  (length, is_moving) = each((24.9, false), (25.1, true))
  angle = each(0.0, 30.0, 45.0, 90.0, 135.0).to_radians()
  readings = List.filled_by(100, i => {
    along = length * F64(i) / 100.0
    Reading {
      time: Moment.epoch(),
      position: Point { x: along * angle.cos(), y: along * angle.sin() },
    }
  })

  (cluster, end) = gather(readings, options)
  expect end == 100 and cluster.may_be_moving() == is_moving
}
