// Lays the map out along a line, so that sites that are close on the line are close on the map.

import ./frame { Entry }
import ./luck { Fraction }
import ./plane { Bounds, Point }

// Reorders the entries so that each quadrant's are together, at every level, with the four
// quadrants of each square in a random order.
//
// Each quadrant is trimmed to the square around its own entries before it's divided. So every
// division separates some, and a distant outlier costs neither depth nor precision.
pub fn line_up(edit entries: [Entry], next_random: fn() -> Fraction) {
  claim is_permutation(entries, old entries)

  var undivided: List<(Int, Int)> = [(0, entries.size)]
  while undivided.pop() is some((from, to)) {
    if to - from < 2 { continue }

    bounds = Bounds.around(entries[from..to], entry => entry.point)
    if bounds.low == bounds.high {
      luck.shuffle(edit entries[from..to], next_random)  // No division can separate these.
      continue
    }

    cuts = divide(edit entries[from..to], bounds, next_random)
    for place in 0..4 { undivided.push((from + cuts[place], from + cuts[place + 1])) }
  }
}

// Groups the entries by quadrant, in a random order, and returns where the groups begin and end.
fn divide(edit entries: [Entry], bounds: Bounds, next_random: fn() -> Fraction) -> [Int; 5] {
  claim is_permutation(entries, old entries)
  claim 0 == result[0] <= result[1] <= result[2] <= result[3] <= result[4] == entries.size

  // Two entries are in the same group just if they're in the same quadrant.
  claim every a, first in entries {
    every b, second in entries {
      (group_at(result, a) == group_at(result, b))
        == (quadrant(first.point, bounds) == quadrant(second.point, bounds))
    }
  }

  var places = [0, 1, 2, 3]
  luck.shuffle(edit places, next_random)
  prove places.all_distinct(place => place) and every place in places { 0 <= place <= 3 }

  var cuts = [0, 0, 0, 0, entries.size]
  for place in 0..3 {
    invariant cuts[0] == 0 and cuts[4] == entries.size and 0 <= cuts[place] <= entries.size
    invariant every earlier in 0..place { 0 <= cuts[earlier] <= cuts[earlier + 1] <= cuts[place] }
    invariant every at, entry in entries {
      every earlier in 0..=place {
        (at < cuts[earlier]) == (places[quadrant(entry.point, bounds)] < earlier)
      }
    }

    var end = cuts[place]
    for at in cuts[place]..entries.size {
      // This group's entries so far are those before `end`.
      invariant every seen in cuts[place]..at {
        (seen < end) == (places[quadrant(entries[seen].point, bounds)] == place)
      }

      if places[quadrant(entries[at].point, bounds)] == place {
        entries.swap(end, at)
        end += 1
      }
    }

    cuts[place + 1] = end
  }

  cuts
}

spec fn group_at(cuts: [Int; 5], at: Int) -> Int {
  Int(at >= cuts[1]) + Int(at >= cuts[2]) + Int(at >= cuts[3])
}

// The square shares the bounds' low corner. So a long, thin region is cut across, and not into
// strips that are thinner still.
fn quadrant(point: Point, bounds: Bounds) -> Int {
  half = max(bounds.width(), bounds.height()) / 2.0
  Int(point.x - bounds.low.x > half) + 2 * Int(point.y - bounds.low.y > half)
}
