// Maps of candidates, and plots to keep, that several test files use.
import random
import sitesample { Candidate }

// Candidates in a row, one for each weight.
pub fn row(weights: [F64]) -> List<Candidate> {
  List.filled_by(weights.size, at => Candidate { x: F64(at), y: 0.0, weight: weights[at] })
}

pub fn grid(side: Int) -> List<Candidate> {
  List.filled_by(side * side, at => Candidate { x: F64(at % side), y: F64(at / side) })
}

// A grid of 5 by 4.
pub fn field() -> List<Candidate> { grid(5)[..20] }

// A candidate whose coordinates are the usual marker for a missing position.
pub fn missing_plot(weight: F64) -> Candidate { Candidate { x: -3.4e38, y: -3.4e38, weight } }

// A candidate with few possible values, so that generated ones often coincide or have no weight.
pub data Crowded { x: Small, y: Small, weight: Small }
pub type Small = Int where 0 <= it <= 4

pub fn crowded(spots: [Crowded]) -> List<Candidate> {
  spots.map(spot => Candidate { x: F64(spot.x), y: F64(spot.y), weight: F64(spot.weight.pow(3)) })
}

// Some plots that a sample of this size can keep, in any order, and some of them listed twice.
pub fn random_keep(candidates: [Candidate], size: Int, seed: Int) -> List<Int> {
  var rng = random.new(seed), keep = List<Int>()
  for index, candidate in candidates {
    if candidate.weight > 0.0 { keep.push(index) }
  }

  rng.shuffle(edit keep)
  keep.truncate(rng.between(0, if size == keep.size { size } else { size - 1 }))
  keep + keep.first_items(rng.below(3))
}
