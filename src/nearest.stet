// Finds the nearest of many points, with a k-d tree.

import ./plane { Bounds, Point }

// The middle node of a range is the root of that range, and has a subtree on each side of it.
pub type Tree { nodes: List<Node>, points: List<Point> }

// `index` is the point's position in the list that was given, and `bounds` covers the subtree.
type Node { index: Size, point: Point, bounds: Bounds }

// The points that tie for nearest so far.
type Closest { squared_distance: F64, indexes: List<Size> }

// A smaller square than this may have underflowed, so the search lets all such points tie. Their
// distances are then enlarged by `zoom`, where none underflows or overflows, and compared again.
const least_clear_square = F64(1).ldexp(-900)
const zoom = F64(1).ldexp(600)

pub fn Tree.new(points: [Point]) -> Tree {
  var nodes = List.filled_by(points.size, index => {
    point = points[index]
    Node { index, point, bounds: Bounds { low: point, high: point } }
  })

  arrange(edit nodes)
  Tree { nodes, points }
}

fn arrange(edit nodes: [Node]) {
  decreases nodes.size

  if nodes.size < 2 { return }

  bounds = Bounds.around(nodes, node => node.point)
  is_wide = bounds.width() > bounds.height()
  nodes.sort_by(node => if is_wide { node.point.x } else { node.point.y })

  middle = nodes.size / 2
  nodes[middle].bounds = bounds
  arrange(edit nodes[..middle])
  arrange(edit nodes[middle + 1..])
}

// Returns the indexes of all the points that tie for nearest to the target.
pub fn Tree.nearest(self, target: Point) -> List<Size> {
  var closest = Closest { squared_distance: F64.infinity(), indexes: [] }
  search(@nodes, target, edit closest)
  if closest.indexes.size > 1 and closest.squared_distance == least_clear_square {
    return @nearest_up_close(closest.indexes, target)
  }

  closest.indexes
}

fn Tree.nearest_up_close(self, indexes: [Size], target: Point) -> List<Size> {
  var closest = Closest { squared_distance: F64.infinity(), indexes: [] }
  for index in indexes {
    (across, up) = ((@points[index].x - target.x) * zoom, (@points[index].y - target.y) * zoom)
    closest.consider(index, across * across + up * up)
  }

  closest.indexes
}

fn search(nodes: [Node], target: Point, edit closest: Closest) {
  decreases nodes.size

  if nodes.is_empty() { return }

  middle = nodes.size / 2
  square = nodes[middle].point.squared_distance(target)
  if square <= closest.squared_distance {
    closest.consider(nodes[middle].index, max(square, least_clear_square))
  }

  // Searching the nearer side first usually rules out the other.
  var near = nodes[..middle], far = nodes[middle + 1..]
  if reach(far, target) < reach(near, target) { (near, far) = (far, near) }
  if reach(near, target) <= closest.squared_distance { search(near, target, edit closest) }
  if reach(far, target) <= closest.squared_distance { search(far, target, edit closest) }
}

// No point in the subtree has a smaller squared distance from the target than this.
fn reach(nodes: [Node], target: Point) -> F64 {
  if nodes.is_empty() { return F64.infinity() }
  nodes[nodes.size / 2].bounds.squared_distance(target)
}

fn Closest.consider(edit self, index: Size, squared_distance: F64) {
  if squared_distance < @squared_distance {
    @squared_distance = squared_distance
    @indexes.clear()
  }

  if squared_distance == @squared_distance { @indexes.push(index) }
}
