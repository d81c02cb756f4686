// Samples the line at even steps.
//
// The entries lie end to end, each covering a stretch of its own length. There's a mark at `start`
// and at every whole step after it, and the main sites are the entries that the marks land on.

import ./chances { step }
import ./frame { Entry }

pub type Offset = Int where 0 <= it < step

// Whether a mark lands on the entry at this place in the line. Of the `step` possible starts,
// that's so for as many as the entry is long.
pub spec fn is_marked(line: [Entry], start: Int, at: Int) -> Bool {
  0 <= at < line.size
    and (start - line[..at].sum(entry => entry.length)).floor_mod(step) < line[at].length
}

// Returns the places of the main sites, on a line that's `size` steps long.
pub fn choose(line: [Entry], start: Offset, size: Int) -> List<Size> {
  proved require line.sum(entry => entry.length) == size * step
  claim result.size == size and result.all_distinct(at => at)
  claim every at in result { is_marked(line, start, at) }

  var places = List<Size>(), to_mark: Offset = start
  for at, entry in line {
    invariant line[..at].sum(each => each.length) + to_mark == start + places.size * step

    if to_mark < entry.length { places.push(at) }
    to_mark = (to_mark - entry.length).floor_mod(step)
  }

  places
}
