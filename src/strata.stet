// Checks a survey's plan and candidates, and sorts the candidates into their strata.

import ./frame { Candidate, DrawError }
import ./keeping { KeepError }

// A candidate, and the name of its stratum. With a weight of 0, that needn't be in the plan.
pub data SurveyCandidate { stratum: Text, x: F64, y: F64, weight: F64 = 1.0 }

// How many main sites and reserves a stratum is to have.
pub data StratumPlan { name: Text, size: Int, reserves: Int }

// Why a survey can't be drawn. An index is a position in the whole list of candidates.
pub type SurveyError =
  | empty_plan
  | repeated_stratum(Text)
  | bad_candidate(DrawError)
  | unknown_stratum(Size)  // This holds the index of a candidate that has a positive weight.
  | bad_stratum(Text, DrawError)

SurveyError is Shown {
  fn text(self) -> Text {
    match self {
      :empty_plan => "the plan has no strata"
      :repeated_stratum(name) => "the stratum \"{name}\" is in the plan twice"
      :bad_candidate(reason) => "{reason}"
      :unknown_stratum(index) =>
        "the candidate at index {index} has a stratum that isn't in the plan"
      :bad_stratum(name, reason) => "in the stratum \"{name}\", {reason}"
    }
  }
}

pub fn SurveyCandidate.plain(self) -> Candidate { Candidate { x: @x, y: @y, weight: @weight } }

pub spec fn SurveyCandidate.is_member(self, stratum: Str) -> Bool {
  @weight > 0.0 and @stratum == stratum
}

pub spec fn member_count(candidates: [SurveyCandidate], stratum: Str) -> Int {
  candidates.count(candidate => candidate.is_member(stratum))
}

// The indexes of the stratum's candidates that have a positive weight, in order.
pub spec fn members_of(candidates: [SurveyCandidate], stratum: Str) -> [Int] {
  claim result.size == member_count(candidates, stratum) and result.all_distinct(index => index)
  claim every index in result {
    0 <= index < candidates.size and candidates[index].is_member(stratum)
  }

  claim every index, each in candidates {
    if each.is_member(stratum) { result.has(index) }
  }

  last = candidates.last() else return []
  earlier = candidates[..candidates.size - 1]
  members_of(earlier, stratum) + if last.is_member(stratum) { [earlier.size] } else { [] }
}

// There's no reason to refuse the survey.
pub spec fn can_be_drawn(candidates: [SurveyCandidate], plan: [StratumPlan]) -> Bool {
  plan.size > 0
    and plan.all_distinct(stratum => stratum.name)
    and (every each in candidates {
      frame.is_usable(Candidate { x: each.x, y: each.y, weight: each.weight })
        and if each.weight > 0.0 { plan.any(stratum => stratum.name == each.stratum) }
    })
    and every stratum in plan {
      stratum.size >= 1
        and stratum.reserves >= 0
        and stratum.size + stratum.reserves <= member_count(candidates, stratum.name)
    }
}

// There's no reason to refuse the kept plots.
pub spec fn can_be_kept(candidates: [SurveyCandidate], plan: [StratumPlan], keep: [Int]) -> Bool {
  (every index in keep {
    0 <= index < candidates.size and candidates[index].weight > 0.0
  }) and every stratum in plan { leaves_room(candidates, stratum, keep) }
}

spec fn leaves_room(candidates: [SurveyCandidate], stratum: StratumPlan, keep: [Int]) -> Bool {
  kept = members_of(candidates, stratum.name).count(index => keep.has(index))
  kept <= stratum.size and if kept < member_count(candidates, stratum.name) { kept < stratum.size }
}

// For each stratum in the plan, returns the indexes of its candidates that have a positive weight.
// This and `kept_members` make all of a survey's refusals, so that none comes after a random number
// has been used.
pub fn members(candidates: [SurveyCandidate], plan: [StratumPlan]) -> List<List<Size>>
    fails SurveyError {
  claim succeeds == can_be_drawn(candidates, plan)
  claim if succeeds {
    result.size == plan.size
      and every at, group in result { group == members_of(candidates, plan[at].name) }
  }

  claim if succeeds {
    every index, each in candidates {
      if each.weight > 0.0 {
        any group in result { group.has(index) }
      }
    }
  }

  groups = grouped(candidates, plan)
  for at, stratum in plan {
    frame.check_counts(stratum.size, stratum.reserves, eligible: groups[at].size) catch reason {
      fail :bad_stratum(stratum.name, reason)
    }
  }

  groups
}

// For each of the groups that `members` returns, lists the positions in it of its kept plots.
pub fn kept_members(
  groups: [List<Size>],
  candidates: [SurveyCandidate],
  plan: [StratumPlan],
  keep: [Int],
) -> List<List<Int>> fails KeepError {
  proved require groups.size == plan.size, every each in candidates { each.weight >= 0.0 }
  proved require every at, group in groups { group == members_of(candidates, plan[at].name) }

  claim succeeds == can_be_kept(candidates, plan, keep)
  claim if succeeds {
    result.size == groups.size and every at, kept in result { has_all_kept(kept, groups[at], keep) }
  }

  keeping.check_plots(keep, candidates.map(candidate => candidate.weight))

  is_kept = keeping.flags(keep, candidates.size)
  var by_stratum = List<List<Int>>()
  for at, group in groups {
    invariant every done in 0..at { leaves_room(candidates, plan[done], keep) }

    var kept = List<Int>()
    for member, index in group {
      invariant kept.size == group[..member].count(each => keep.has(each))
      invariant has_all_kept(kept, group[..member], keep)

      if is_kept[index] { kept.push(member) }
    }

    if not keeping.has_room(kept.size, plan[at].size, eligible: group.size) {
      fail :too_many_kept_in(plan[at].name, kept.size)
    }

    by_stratum.push(kept)
  }

  by_stratum
}

spec fn has_all_kept(positions: [Int], group: [Size], keep: [Int]) -> Bool {
  every member, index in group {
    if keep.has(index) { positions.has(member) }
  }
}

fn positions_by_name(plan: [StratumPlan]) -> Map<Text, Size> fails SurveyError {
  claim succeeds == (plan.size > 0 and plan.all_distinct(stratum => stratum.name))
  claim if succeeds {
    every at, stratum in plan { result.get(stratum.name) == at }
  }

  claim if succeeds {
    every name, at in result { at < plan.size and plan[at].name == name }
  }

  if plan.is_empty() { fail :empty_plan }

  var positions = Map<Text, Size>()
  for at, stratum in plan {
    invariant every name, earlier in positions { earlier < at and plan[earlier].name == name }

    if positions.has(stratum.name) { fail :repeated_stratum(stratum.name) }
    positions[stratum.name] = at
  }

  positions
}

fn grouped(candidates: [SurveyCandidate], plan: [StratumPlan]) -> List<List<Size>>
    fails SurveyError {
  positions = positions_by_name(plan)
  var groups = List.filled(plan.size, List<Size>())
  for index, candidate in candidates {
    invariant every at, group in groups { group == members_of(candidates[..index], plan[at].name) }

    frame.check_candidate(candidate.plain(), index) catch reason { fail :bad_candidate(reason) }
    if candidate.weight > 0.0 {
      at = positions.get(candidate.stratum) else fail :unknown_stratum(index)
      groups[at].push(index)
    }
  }

  groups
}
