// A coordinate of either sign, from about 1e-90 to 1e92, or zero.
data Coordinate { digits: i8, exponent: Exponent }
type Exponent = Int where -300 <= it <= 300

fn Coordinate.value(self) -> F64 { F64(@digits) * F64(2).powi(@exponent) }

test "a map is scaled as a whole, by its largest coordinate on either axis and side" (
  coordinates: List<(Coordinate, Coordinate)>,
) {
  points = coordinates.map(((x, y)) => Point { x: x.value(), y: y.value() })
  before = points.flat_map(point => [point.x, point.y])
  after = rescaled(points).flat_map(point => [point.x, point.y])
  if before.all(value => value == 0.0) {
    expect after == before
    return
  }

  largest = before.find_max_by(value => value.abs()) else panic("there are coordinates")
  factor = after[largest] / before[largest]
  expect F64(2).powi(499) <= after[largest].abs() < F64(2).powi(500)
  expect factor.frexp().0 == 0.5  // It's a power of two.
  expect after == before.map(value => value * factor)
}
