// A survey's scores and analysis weights.

part of sitesample

// Scores the whole survey as `Sample.score` does a sample. Each candidate's chance goes to its
// nearest current sites in any stratum.
pub fn Survey.score(self) -> F64 { balance.score(@entries, @sites, site => site.index) }

// Scores how evenly this stratum's current sites represent its own candidates.
pub fn Stratum.score(self) -> F64 { balance.score(@entries, @sites, site => site.index) }

// Returns how many candidates each current site stands for, in visiting order. None is below 1, and
// a stratum's add up to its number of candidates with weight, including inaccessible ones. Each
// stratum's allow for its own replacements so far, so ask for them after the last one.
pub fn Survey.analysis_weights(self) -> List<F64> {
  claim result.size == @sites.size and every weight in result { weight >= 1.0 }

  by_stratum = @strata.map(stratum => stratum.analysis_weights())
  @order.map(turn => by_stratum[turn.stratum][turn.at])
}

fn Stratum.analysis_weights(self) -> List<F64> {
  analysis.weights(@sites.map(site => site.chance), @entries, @replacements)
}
