// Works out how many candidates each site stands for.

// No chance is below 2^-52, so 1 / chance can't overflow.
pub spec fn is_chance(chance: F64) -> Bool { 1e-16 <= chance <= 1.0 }

// Takes the chances of one stratum's current sites, and its number of candidates with weight. Each
// site stands for itself, and they share the other candidates in proportion to 1 / chance - 1.
pub fn weights(chances: [F64], candidate_count: Size) -> List<F64> {
  require chances.size <= candidate_count
  claim result.size == chances.size
  claim if every chance in chances { is_chance(chance) } {
    every weight in result { weight >= 1.0 }
  }

  var total = 0.0
  for chance in chances {
    invariant if every each in chances { is_chance(each) } { total >= 0.0 }

    total += odds_against(chance)
  }

  // Every site is certain just if there are no other candidates, since each has some chance.
  if total == 0.0 { return List.filled(chances.size, 1.0) }

  others = F64(candidate_count - chances.size)
  chances.map(chance => 1.0 + others * odds_against(chance) / total)
}

// This is 1 / chance - 1, in a form that keeps its precision for a chance near 1.
fn odds_against(chance: F64) -> F64 {
  claim if is_chance(chance) { 0.0 <= result <= 1e17 }

  (1.0 - chance) / chance
}
