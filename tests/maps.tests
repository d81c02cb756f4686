// Candidates and helpers that several test files use.
import random
import sitesample { Candidate, Sample, Site }

// Candidates in a row, one for each weight.
pub fn row(weights: [F64]) -> List<Candidate> {
  List.filled_by(weights.size, at => Candidate { x: F64(at), y: 0.0, weight: weights[at] })
}

pub fn grid(side: Int) -> List<Candidate> {
  List.filled_by(side * side, at => Candidate { x: F64(at % side), y: F64(at / side) })
}

// A grid of 5 by 4.
pub fn field() -> List<Candidate> { grid(5)[..20] }

// A candidate with few possible values, so that generated ones often coincide or have no weight.
pub data Crowded { x: Small, y: Small, weight: Small }
pub type Small = Int where 0 <= it <= 4

pub fn crowded(spots: [Crowded]) -> List<Candidate> {
  spots.map(spot => Candidate { x: F64(spot.x), y: F64(spot.y), weight: F64(spot.weight.pow(3)) })
}

// Some plots that a sample of this size can keep, in any order, and some of them listed twice.
pub fn random_keep(candidates: [Candidate], size: Int, seed: Int) -> List<Int> {
  var rng = random.new(seed), keep = List<Int>()
  for index, candidate in candidates {
    if candidate.weight > 0.0 { keep.push(index) }
  }

  rng.shuffle(edit keep)
  keep.truncate(rng.between(0, if size == keep.size { size } else { size - 1 }))
  keep + keep.first_items(rng.below(3))
}

pub fn seeded(candidates: [Candidate], size: Int, seed: Int, reserves: Int = 0) -> Sample {
  var rng = random.new(seed)
  sitesample.draw(candidates, size, reserves, () => rng.float())
}

pub fn indexes(sites: [Site]) -> List<Size> { sites.map(site => site.index) }

// Counts the sites in each square of this side that has any.
pub fn counts_by_square(sites: [Site], side: F64) -> List<Int> {
  var counts = Map<(u64, u64), Int>()
  for site in sites {
    counts.increment(((site.x / side).floor().bits(), (site.y / side).floor().bits()))
  }

  counts.values()
}

pub fn are_near(actual: [F64], expected: [F64]) -> Bool {
  actual.size == expected.size and every at, value in actual { value.is_near(expected[at], 1e-9) }
}

// The score by its definition, measuring every candidate against every site.
pub fn defined_score(candidates: [Candidate], chances: [F64], chosen: [Size]) -> F64 {
  zoom = F64(2).powi(600)  // This gives even the smallest distances their full precision.
  var collected = List.filled(chosen.size, 0.0)
  for index, chance in chances {
    Candidate { x, y, .. } = candidates[index]
    distances = chosen.map(site => {
      ((candidates[site].x - x) * zoom).hypot((candidates[site].y - y) * zoom)
    })

    least = distances.min() else panic("a sample has a site")
    are_tied = distances.map(distance => distance - least <= least / 1_000_000.0)
    for at, is_tied in are_tied {
      if is_tied { collected[at] += chance / F64(are_tied.count(each => each)) }
    }
  }

  collected.sum(total => (total - 1.0).powi(2)) / F64(chosen.size)
}

// One stratum's analysis weights by their definition, from all its candidates' reported chances.
pub fn defined_weights(chances: [F64], chosen: [Size], replacements: Int) -> List<F64> {
  (size, wanted) = (F64(chosen.size), F64(chosen.size + replacements))
  var tried = copy chances
  while replacements > 0 {
    doubled = tried.map(chance => min(2.0 * chance, 1.0))
    if doubled.sum() < wanted {
      tried = doubled
      continue
    }

    part = (wanted - tried.sum()) / (doubled.sum() - tried.sum())
    for index, chance in doubled { tried[index] += part * (chance - tried[index]) }
    break
  }

  others = F64(chances.count(chance => chance > 0.0)) - size
  shares = chosen.map(index => 1.0 / (tried[index] * size / wanted) - 1.0)
  shares.map(share => if others == 0.0 { 1.0 } else { 1.0 + others * share / shares.sum() })
}
