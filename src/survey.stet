// Surveys in strata, each of which has its own size and reserves.

part of sitesample

import ./strata

// A place that could be sampled, and the name of its stratum:
// `SurveyCandidate { stratum, x, y, weight }`. The rest is as for a `Candidate`.
pub type SurveyCandidate = strata.SurveyCandidate

// One entry of a survey's plan: `StratumPlan { name, size, reserves }`.
pub type StratumPlan = strata.StratumPlan

// Why a survey can't be drawn.
pub type SurveyError = strata.SurveyError

// Returns each candidate's chance of being a main site of its stratum. The plan's reserves are
// ignored, even if a draw would refuse them.
pub fn survey_chances(candidates: [SurveyCandidate], plan: [StratumPlan]) -> List<F64>
    fails SurveyError {
  groups = strata.members(candidates, plan.map(stratum => StratumPlan { ..stratum, reserves: 0 }))
  var by_index = List.filled(candidates.size, 0.0)
  for at, members in groups {
    own = members.map(index => candidates[index].plain())
    own_chances = inclusion_chances(own, plan[at].size) catch _ { panic("the stratum was checked") }
    for member, index in members { by_index[index] = own_chances[member] }
  }

  by_index
}
