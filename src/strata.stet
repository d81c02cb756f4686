// Checks a survey's plan and candidates, and sorts the candidates into their strata.

import ./frame { Candidate, DrawError }

// A candidate, and the name of its stratum. With a weight of 0, that needn't be in the plan.
pub data SurveyCandidate { stratum: Text, x: F64, y: F64, weight: F64 = 1.0 }

// How many main sites and reserves a stratum is to have.
pub data StratumPlan { name: Text, size: Int, reserves: Int }

// Why a survey can't be drawn. An index is a position in the whole list of candidates.
pub type SurveyError =
  | empty_plan
  | repeated_stratum(Text)
  | bad_candidate(DrawError)
  | unknown_stratum(Size)  // This holds the index of a candidate that has a positive weight.
  | bad_stratum(Text, DrawError)

SurveyError is Shown {
  fn text(self) -> Text {
    match self {
      :empty_plan => "the plan has no strata"
      :repeated_stratum(name) => "the stratum \"{name}\" is in the plan twice"
      :bad_candidate(reason) => "{reason}"
      :unknown_stratum(index) =>
        "the candidate at index {index} has a stratum that isn't in the plan"
      :bad_stratum(name, reason) => "in the stratum \"{name}\", {reason}"
    }
  }
}

pub fn SurveyCandidate.plain(self) -> Candidate { Candidate { x: @x, y: @y, weight: @weight } }

// For each stratum in the plan, returns the indexes of its candidates that have a positive weight.
// This makes all of a survey's refusals, so that none comes after a random number has been used.
pub fn members(candidates: [SurveyCandidate], plan: [StratumPlan]) -> List<List<Size>>
    fails SurveyError {
  groups = grouped(candidates, positions_by_name(plan))
  for at, stratum in plan {
    frame.check_counts(stratum.size, stratum.reserves, eligible: groups[at].size) catch reason {
      fail :bad_stratum(stratum.name, reason)
    }
  }

  groups
}

fn positions_by_name(plan: [StratumPlan]) -> Map<Text, Size> fails SurveyError {
  if plan.is_empty() { fail :empty_plan }

  var positions = Map<Text, Size>()
  for at, stratum in plan {
    if positions.has(stratum.name) { fail :repeated_stratum(stratum.name) }
    positions[stratum.name] = at
  }

  positions
}

fn grouped(candidates: [SurveyCandidate], positions: Map<Text, Size>) -> List<List<Size>>
    fails SurveyError {
  var groups = List.filled(positions.size, List<Size>())
  for index, candidate in candidates {
    frame.check_candidate(candidate.plain(), index) catch reason { fail :bad_candidate(reason) }
    if candidate.weight > 0.0 {
      at = positions.get(candidate.stratum) else fail :unknown_stratum(index)
      groups[at].push(index)
    }
  }

  groups
}
