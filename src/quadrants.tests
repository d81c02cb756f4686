import random

// The points are on the rescaled map, where a coordinate at the limit is about 3e150.
fn lined_up(points: [Point], seed: Int) -> List<Entry> {
  var entries =
    List.filled_by(points.size, index => Entry { index, point: points[index], length: 1 })
  var rng = random.new(seed)
  line_up(edit entries, () => rng.float())
  entries
}

fn grid(width: Int, height: Int) -> List<Point> {
  List.filled_by(width * height, at => Point { x: F64(at % width), y: F64(at / width) })
}

// Counts the runs of entries that are in the same cell of a grid.
fn run_count(line: [Entry], side: F64) -> Int {
  line.chunks_by(entry => ((entry.point.x / side).floor(), (entry.point.y / side).floor())).size
}

test "each quadrant is one stretch of the line, at every level" (seed: Int) {
  line = lined_up(grid(16, 16), seed)
  expect [8.0, 4.0, 2.0, 1.0].map(side => run_count(line, side)) == [4, 16, 64, 256]
}

test "a long, thin region is cut into squares" (seed: Int) {
  expect run_count(lined_up(grid(64, 4), seed), 4.0) == 16
  expect run_count(lined_up(grid(4, 64), seed), 4.0) == 16
}

test "a distant outlier doesn't blur the other quadrants" (seed: Int) {
  far = each(-1e150, 1e150)
  line = lined_up(grid(8, 8) + [Point { x: far, y: far }], seed)
  expect run_count(line, 2.0) == 17
}

test "points that are as close as floats can be are separated" {
  x = each(0.0, 1.0, -1e150)
  line = lined_up([Point { x, y: 0.0 }, Point { x: x.nextafter(F64.infinity()), y: 0.0 }], 1)
  expect line.map(entry => entry.index).sorted() == [0, 1]
}

test "all orders of four quadrants, or of four coinciding points, are equally likely" {
  points = each(grid(2, 2), List.filled(4, Point { x: 5.0, y: 5.0 }))
  var counts = Map<List<Size>, Int>()
  for seed in 0..4800 {
    counts.increment(lined_up(points, seed).map(entry => entry.index))
  }

  // Each count should be 200, with a standard deviation of 14.
  expect counts.size == 24 and counts.all((_, count) => 145 <= count <= 255)
}

test "each quadrant is shuffled on its own" {
  corners = lined_up(grid(16, 16), 1).chunks(4).map(cell => {
    (cell[0].point.x.floor_mod(2.0), cell[0].point.y.floor_mod(2.0))
  })

  expect corners.sorted().chunks_by(corner => corner).size == 4
}
