// Chooses field sites that are spread across a map, each with a prescribed chance of being chosen.

pub module

import ./src/chances
import ./src/frame

// A place that could be sampled: `Candidate { x, y, weight }`. The weight is 1 if it's left out.
pub type Candidate = frame.Candidate

// Why a sample can't be drawn.
pub type DrawError = frame.DrawError

// Returns each candidate's chance of being a main site in a sample of `size` sites. The chances are
// in proportion to the weights and add up to `size`, except that none is more than 1.
pub fn inclusion_chances(candidates: [Candidate], size: Int) -> List<F64> fails DrawError {
  var by_index = List.filled(candidates.size, 0.0)
  for entry in frame.entries(candidates, size) {
    by_index[entry.index] = chances.chance(entry.length)
  }

  by_index
}
