// Lays the map out along a line, so that sites that are close on the line are close on the map.

import ./frame { Entry }
import ./luck { Fraction }
import ./plane { Bounds, Point }

// Reorders the entries so that each quadrant's are together, at every level, with the four
// quadrants of each square in a random order.
//
// Each quadrant is trimmed to the square around its own entries before it's divided. So every
// division separates some, and a distant outlier costs neither depth nor precision.
pub fn line_up(edit entries: [Entry], next_random: fn() -> Fraction) {
  claim is_permutation(entries, old entries)

  var undivided: List<(Int, Int)> = [(0, entries.size)]
  while undivided.pop() is some((from, to)) {
    if to - from < 2 { continue }

    bounds = Bounds.around(entries[from..to], entry => entry.point)
    if bounds.low == bounds.high {
      luck.shuffle(edit entries[from..to], next_random)  // No division can separate these.
      continue
    }

    cuts = divide(edit entries[from..to], bounds, next_random)
    for place in 0..4 { undivided.push((from + cuts[place], from + cuts[place + 1])) }
  }
}

// Groups the entries by quadrant, in a random order, and returns where the groups begin and end.
fn divide(edit entries: [Entry], bounds: Bounds, next_random: fn() -> Fraction) -> [Int; 5] {
  claim is_permutation(entries, old entries)

  var places = [0, 1, 2, 3]
  luck.shuffle(edit places, next_random)

  var cuts = [0, 0, 0, 0, entries.size]
  for place in 0..3 {
    var end = cuts[place]
    for at in cuts[place]..entries.size {
      if places[quadrant(entries[at].point, bounds)] == place {
        entries.swap(end, at)
        end += 1
      }
    }

    cuts[place + 1] = end
  }

  cuts
}

// The square shares the bounds' low corner. So a long, thin region is cut across, and not into
// strips that are thinner still.
fn quadrant(point: Point, bounds: Bounds) -> Int {
  half = max(bounds.width(), bounds.height()) / 2.0
  Int(point.x - bounds.low.x > half) + 2 * Int(point.y - bounds.low.y > half)
}
