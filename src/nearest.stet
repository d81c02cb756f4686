// Finds the nearest of many points, with a k-d tree.

import ./plane { Bounds, Point }

// The middle node of a range is the root of that range, and has a subtree on each side of it.
pub type Tree { nodes: List<Node>, points: List<Point> }

// `index` is the point's position in the list that was given, and `bounds` covers the subtree.
type Node { index: Size, point: Point, bounds: Bounds }

// A search for the points that are nearest to a target. It enlarges each distance by `zoom`, and
// passes over any whose square then overflows.
type Search {
  target: Point,
  zoom: F64,
  least_square: F64 = F64.max_value(),
  indexes: List<Size> = [],  // The points that tied when they were met, though some may not now.
}

// A point ties with the nearest if it's further by no more than this share of the nearest's
// distance. So rounding doesn't break the ties on a grid with a spacing such as 0.1.
const tolerance = 1e-6
const tie_discount = 1.0 / (1.0 + tolerance).powi(2)

// A smaller square than this may have underflowed. A search that meets one is begun again with
// `close_zoom`, where no distance underflows and none that small overflows.
const least_clear_square = F64(1).ldexp(-900)
const close_zoom = F64(1).ldexp(600)

pub fn Tree.new(points: [Point]) -> Tree {
  var nodes = List.filled_by(points.size, index => {
    point = points[index]
    Node { index, point, bounds: Bounds { low: point, high: point } }
  })

  arrange(edit nodes)
  Tree { nodes, points }
}

fn arrange(edit nodes: [Node]) {
  decreases nodes.size

  if nodes.size < 2 { return }

  bounds = Bounds.around(nodes, node => node.point)
  is_wide = bounds.width() > bounds.height()
  nodes.sort_by(node => if is_wide { node.point.x } else { node.point.y })

  middle = nodes.size / 2
  nodes[middle].bounds = bounds
  arrange(edit nodes[..middle])
  arrange(edit nodes[middle + 1..])
}

// Returns the indexes of all the points that tie for nearest to the target.
pub fn Tree.nearest(self, target: Point) -> List<Size> {
  var search = Search { target, zoom: 1.0 }
  search.visit(@nodes)
  if search.needs_zoom() {
    search = Search { target, zoom: close_zoom }
    search.visit(@nodes)
  }

  // The nearest is known only now, so measure against that.
  var tied = replace(edit search.indexes, [])
  tied.retain(index => search.ties(search.squared_distance(@points[index])))
  tied
}

// Whether a point at this squared distance ties with the nearest so far, or beats it. Enlarging
// `least_square` instead could overflow, and then nothing would be ruled out.
fn Search.ties(self, square: F64) -> Bool { square * tie_discount <= @least_square }

fn Search.needs_zoom(self) -> Bool { @zoom == 1.0 and @least_square < least_clear_square }

fn Search.visit(edit self, nodes: [Node]) {
  decreases nodes.size

  // Squares that underflow all tie, so going on would rule nothing out.
  if nodes.is_empty() or @needs_zoom() { return }

  middle = nodes.size / 2
  @consider(nodes[middle])

  // Searching the nearer side first usually rules out the other.
  var near = nodes[..middle], far = nodes[middle + 1..]
  if @reach(far) < @reach(near) { (near, far) = (far, near) }
  if @ties(@reach(near)) { @visit(near) }
  if @ties(@reach(far)) { @visit(far) }
}

fn Search.consider(edit self, node: Node) {
  square = @squared_distance(node.point)
  if not @ties(square) { return }

  // If this point leaves the nearest so far out of the tie, it leaves all the others out too.
  previous = @least_square
  if square < previous { @least_square = square }
  if not @ties(previous) { @indexes.clear() }
  @indexes.push(node.index)
}

// No point in the subtree has a smaller squared distance from the target than this.
fn Search.reach(self, nodes: [Node]) -> F64 {
  if nodes.is_empty() { return F64.infinity() }
  @squared_distance(nodes[nodes.size / 2].bounds.closest_to(@target))
}

fn Search.squared_distance(self, point: Point) -> F64 {
  (across, up) = ((point.x - @target.x) * @zoom, (point.y - @target.y) * @zoom)
  across * across + up * up
}
