import random

// Works in whole numbers, so that nothing is rounded.
fn plain_nearest(points: [(Int, Int)], x: Int, y: Int) -> List<Size> {
  squares = points.map(((across, up)) => i128((across - x).pow(2) + (up - y).pow(2)))
  least = squares.min() else return []
  var indexes = List<Size>()
  for index, square in squares {
    if square * 1_000_000.pow(2) <= least * 1_000_001.pow(2) { indexes.push(index) }
  }

  indexes
}

test "the tree finds every nearest point, as measuring them all does" (count: u8, seed: Int) {
  side = each(3, 12, 1000)  // A small map has many ties.
  unit = F64(1).ldexp(each(0, -453, -540, -1074))  // The last two would underflow when squared.
  away = each(0, 3_456_789)  // From there, points that are 3 units further tie.
  var rng = random.new(seed)
  points = List.filled_by(count, _ => (rng.below(side), rng.below(side)))
  tree = Tree(points.map(((x, y)) => Point { x: F64(x) * unit, y: F64(y) * unit }))
  for _ in 0..10 {
    (x, y) = (away + rng.between(-2, side + 1), rng.between(-2, side + 1))
    expect tree.nearest(Point { x: F64(x) * unit, y: F64(y) * unit }).sorted()
      == plain_nearest(points, x, y)
  }
}

test "distant points don't hide the nearest, though they overflow up close" (count: u8, seed: Int) {
  unit = F64(1).ldexp(each(-450, -453, -540, -1074))
  far = F64(1).ldexp(each(-400, -88, 0, 500))
  var rng = random.new(seed)
  points = List.filled_by(1 + Int(count), _ => (rng.below(12), rng.below(12)))
  distant = List.filled_by(rng.below(300), _ => {
    Point { x: far * (2.0 * rng.float() - 1.0), y: if rng.below(2) == 0 { far } else { -far } }
  })

  tree = Tree(points.map(((x, y)) => Point { x: F64(x) * unit, y: F64(y) * unit }) + distant)
  for _ in 0..10 {
    (x, y) = (rng.between(-2, 13), rng.between(-2, 13))
    expect tree.nearest(Point { x: F64(x) * unit, y: F64(y) * unit }).sorted()
      == plain_nearest(points, x, y)
  }
}
