// Works out how many candidates each site stands for.

// Takes the chances of one stratum's current sites, and its number of candidates with weight. Each
// site stands for itself, and they share the other candidates in proportion to 1 / chance - 1.
pub fn weights(chances: [F64], candidate_count: Size) -> List<F64> {
  others = candidate_count - chances.size
  if others == 0 { return List.filled(chances.size, 1.0) }

  // The others have some chance, so not every site's is 1, and the total is above 0.
  total = chances.sum(odds_against)
  chances.map(chance => 1.0 + F64(others) * (odds_against(chance) / total))
}

// This is 1 / chance - 1, in a form that keeps its precision for a chance near 1.
fn odds_against(chance: F64) -> F64 { (1.0 - chance) / chance }
