// Works out a survey's chances without drawing it.

part of sitesample

// Returns each candidate's chance of being a main site of its stratum. The plan's reserves are
// ignored, even if a draw would refuse them.
pub fn survey_chances(candidates: [SurveyCandidate], plan: [StratumPlan]) -> List<F64>
    fails SurveyError {
  survey_chances_keeping(candidates, plan, []) catch KeepError(_) { panic("no plot is kept") }
}

// Returns the chances as `survey_chances` does, if the candidates at the indexes in `keep` are
// kept.
pub fn survey_chances_keeping(
  candidates: [SurveyCandidate],
  plan: [StratumPlan],
  keep: [Int],
) -> List<F64> fails SurveyError | KeepError {
  groups = strata.groups(candidates, plan.map(each => StratumPlan { ..each, reserves: 0 }), keep)
  var by_index = List.filled(candidates.size, 0.0)
  for at, group in groups {
    own = inclusion_chances_keeping(group.own(candidates), plan[at].size, group.kept) catch _ {
      panic("the stratum was checked")
    }

    for member, index in group.members { by_index[index] = own[member] }
  }

  by_index
}
