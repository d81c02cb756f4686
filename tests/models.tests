// Slow, plain versions of the score and the analysis weights, which several test files check the
// package against. They follow README.md's words, and must share no code with the package.
import sitesample { Candidate }

// The score by its definition, measuring every candidate against every site.
pub fn defined_score(candidates: [Candidate], chances: [F64], chosen: [Size]) -> F64 {
  zoom = F64(2).powi(600)  // This gives even the smallest distances their full precision.
  var collected = List.filled(chosen.size, 0.0)
  for index, chance in chances {
    Candidate { x, y, .. } = candidates[index]
    distances = chosen.map(site => {
      ((candidates[site].x - x) * zoom).hypot((candidates[site].y - y) * zoom)
    })

    least = distances.min() else panic("a sample has a site")
    are_tied = distances.map(distance => distance - least <= least / 1_000_000.0)
    for at, is_tied in are_tied {
      if is_tied { collected[at] += chance / F64(are_tied.count(each => each)) }
    }
  }

  collected.sum(total => (total - 1.0).powi(2)) / F64(chosen.size)
}

// One stratum's analysis weights by their definition, from all its candidates' reported chances.
pub fn defined_weights(chances: [F64], chosen: [Size], replacements: Int) -> List<F64> {
  (size, wanted) = (F64(chosen.size), F64(chosen.size + replacements))
  var tried = copy chances
  while replacements > 0 {
    doubled = tried.map(chance => min(2.0 * chance, 1.0))
    if doubled.sum() < wanted {
      tried = doubled
      continue
    }

    part = (wanted - tried.sum()) / (doubled.sum() - tried.sum())
    for index, chance in doubled { tried[index] += part * (chance - tried[index]) }
    break
  }

  others = F64(chances.count(chance => chance > 0.0)) - size
  shares = chosen.map(index => 1.0 / (tried[index] * size / wanted) - 1.0)
  shares.map(share => if others == 0.0 { 1.0 } else { 1.0 + others * share / shares.sum() })
}
