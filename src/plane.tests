// A coordinate of either sign, from the smallest float to about 6e14, or zero.
data Coordinate { digits: i8, exponent: Exponent }
type Exponent = Int where -1074 <= it <= 42

fn Coordinate.value(self) -> F64 { F64(@digits).ldexp(@exponent) }

test "a map is scaled as a whole, by its largest coordinate on either axis and side" (
  coordinates: List<(Coordinate, Coordinate)>,
) {
  points = coordinates.map(((x, y)) => Point { x: x.value(), y: y.value() })
  before = points.flat_map(point => [point.x, point.y])
  after = rescaled(points).flat_map(point => [point.x, point.y])
  if before.all(value => value == 0.0) {
    expect after == before
    return
  }

  largest = before.find_max_by(value => value.abs()) else panic("there are coordinates")
  doublings = after[largest].frexp().1 - before[largest].frexp().1
  expect F64(2).powi(499) <= after[largest].abs() < F64(2).powi(500)
  expect after == before.map(value => value.ldexp(doublings))
  expect after.map(value => value.ldexp(-doublings)) == before  // Nothing was rounded.
}
