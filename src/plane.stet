// Points and boxes on a flat map.

pub data Point { x: F64, y: F64 }

// The smallest upright rectangle that holds some points.
pub data Bounds { low: Point, high: Point }

pub fn Bounds.around<T>(items: [T], point_of: fn(T) -> Point) -> Bounds {
  require items.size > 0
  claim if every item in items { point_of(item).is_finite() } {
    every item in items { result.holds(point_of(item)) }
  }

  var low = point_of(items[0]), high = point_of(items[0])
  for at, item in items {
    invariant if every each in items { point_of(each).is_finite() } {
      low.is_finite()
        and high.is_finite()
        and every each in items[..at] { Bounds { low, high }.holds(point_of(each)) }
    }

    point = point_of(item)
    low = Point { x: min(low.x, point.x), y: min(low.y, point.y) }
    high = Point { x: max(high.x, point.x), y: max(high.y, point.y) }
  }

  Bounds { low, high }
}

spec fn Point.is_finite(self) -> Bool { @x.is_finite() and @y.is_finite() }

spec fn Bounds.holds(self, point: Point) -> Bool {
  @low.x <= point.x <= @high.x and @low.y <= point.y <= @high.y
}

pub fn Bounds.width(self) -> F64 { @high.x - @low.x }
pub fn Bounds.height(self) -> F64 { @high.y - @low.y }

// The closest part of the rectangle, which is the point itself if that's inside.
pub fn Bounds.closest_to(self, point: Point) -> Point {
  Point { x: point.x.clamp(@low.x, @high.x), y: point.y.clamp(@low.y, @high.y) }
}

// Enlarges a map until its largest coordinate is near 2^500. There even the smallest distance can
// be halved exactly, and a squared distance is as far as it can be from underflowing without a risk
// of overflow. The factor is a power of two, so nothing is rounded.
pub fn rescaled(points: [Point]) -> List<Point> {
  claim result.size == points.size

  var largest = 0.0
  for point in points { largest = max(largest, max(point.x.abs(), point.y.abs())) }
  (_, exponent) = largest.frexp()
  points.map(point => Point { x: point.x.ldexp(500 - exponent), y: point.y.ldexp(500 - exponent) })
}
