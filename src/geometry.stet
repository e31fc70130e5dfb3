// Points on a flat plane.

// Within this range a float tells points apart to well under a millimeter, and no sum or square of
// distances can overflow.
pub const max_coordinate = 1e9

// A position, in meters.
pub data Point { x: F64, y: F64 }

// The straight distance, in meters.
pub fn Point.distance_to(self, other: Point) -> F64 {
  // Other claims measure with this, so it's held to Pythagoras's theorem, apart from rounding.
  claim if @is_in_range() and other.is_in_range() {
    0.0 <= result <= 3e9
      and (result * result - squared_distance(self, other)).abs()
        <= 1e-14 * squared_distance(self, other) + 1e-30
  }

  dx = other.x - @x
  dy = other.y - @y
  (dx * dx + dy * dy).sqrt()
}

spec fn squared_distance(a: Point, b: Point) -> F64 {
  (b.x - a.x) * (b.x - a.x) + (b.y - a.y) * (b.y - a.y)
}

// This is false if a coordinate is NaN.
internal fn Point.is_in_range(self) -> Bool {
  @x.abs() <= max_coordinate and @y.abs() <= max_coordinate
}

// The point that's `fraction` of the way from this one to `other`.
internal fn Point.toward(self, other: Point, fraction: F64) -> Point {
  Point { x: @x + (other.x - @x) * fraction, y: @y + (other.y - @y) * fraction }
}

// Drops the fraction from a distance that was worked out from checked input.
internal fn whole(millimeters: F64) -> Int {
  millimeters.to_int() else panic("coordinates and options are checked, so distances fit in an Int")
}
