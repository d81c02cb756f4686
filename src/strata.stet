// Checks a survey's plan and candidates, and sorts the candidates into their strata.

import ./frame { Candidate, DrawError }
import ./keeping { KeepError }

// A candidate, and the name of its stratum. With a weight of 0, that needn't be in the plan.
pub data SurveyCandidate { stratum: Text, x: F64, y: F64, weight: F64 = 1.0 }

// How many main sites and reserves a stratum is to have.
pub data StratumPlan { name: Text, size: Int, reserves: Int }

// Why a survey can't be drawn. An index is a position in the whole list of candidates.
pub type SurveyError =
  | empty_plan
  | repeated_stratum(Text)
  | bad_candidate(DrawError)
  | unknown_stratum(Size)  // This holds the index of a candidate that has a positive weight.
  | bad_stratum(Text, DrawError)

SurveyError is Shown {
  fn text(self) -> Text {
    match self {
      :empty_plan => "the plan has no strata"
      :repeated_stratum(name) => "the stratum \"{name}\" is in the plan twice"
      :bad_candidate(reason) => "{reason}"
      :unknown_stratum(index) =>
        "the candidate at index {index} has a stratum that isn't in the plan"
      :bad_stratum(name, reason) => "in the stratum \"{name}\", {reason}"
    }
  }
}

pub fn SurveyCandidate.plain(self) -> Candidate { Candidate { x: @x, y: @y, weight: @weight } }

pub spec fn SurveyCandidate.is_member(self, stratum: Str) -> Bool {
  @weight > 0.0 and @stratum == stratum
}

pub spec fn member_count(candidates: [SurveyCandidate], stratum: Str) -> Int {
  candidates.count(candidate => candidate.is_member(stratum))
}

// The indexes of the stratum's candidates that have a positive weight, in order.
pub spec fn members_of(candidates: [SurveyCandidate], stratum: Str) -> [Int] {
  claim result.size == member_count(candidates, stratum) and result.all_distinct(index => index)
  claim every index in result {
    0 <= index < candidates.size and candidates[index].is_member(stratum)
  }

  claim every index, each in candidates {
    if each.is_member(stratum) { result.has(index) }
  }

  last = candidates.last() else return []
  earlier = candidates[..candidates.size - 1]
  members_of(earlier, stratum) + if last.is_member(stratum) { [earlier.size] } else { [] }
}

// There's no reason to refuse the survey.
pub spec fn can_be_drawn(candidates: [SurveyCandidate], plan: [StratumPlan]) -> Bool {
  plan.size > 0
    and plan.all_distinct(stratum => stratum.name)
    and (every each in candidates {
      frame.is_usable(Candidate { x: each.x, y: each.y, weight: each.weight })
        and if each.weight > 0.0 { plan.any(stratum => stratum.name == each.stratum) }
    })
    and every stratum in plan {
      stratum.size >= 1
        and stratum.reserves >= 0
        and stratum.size + stratum.reserves <= member_count(candidates, stratum.name)
    }
}

// There's no reason to refuse the kept plots.
pub spec fn can_be_kept(candidates: [SurveyCandidate], plan: [StratumPlan], keep: [Int]) -> Bool {
  (every index in keep {
    0 <= index < candidates.size and candidates[index].weight > 0.0
  }) and every stratum in plan { leaves_room(candidates, stratum, keep) }
}

spec fn leaves_room(candidates: [SurveyCandidate], stratum: StratumPlan, keep: [Int]) -> Bool {
  kept = members_of(candidates, stratum.name).count(index => keep.has(index))
  kept <= stratum.size and if kept < member_count(candidates, stratum.name) { kept < stratum.size }
}

// The candidates that one stratum is drawn from. `members` are their indexes in the whole list, and
// `kept` are the positions in `members` of its kept plots.
pub data Group { members: List<Size>, kept: List<Int> }

// Candidates with no weight don't affect a draw, so a stratum's needs only its members.
pub fn Group.own(self, candidates: [SurveyCandidate]) -> List<Candidate> {
  @members.map(index => candidates[index].plain())
}

// The group has all of the stratum's members, and lists each of them that's kept.
pub spec fn Group.is_for(self, stratum: Str, candidates: [SurveyCandidate], keep: [Int]) -> Bool {
  @members == members_of(candidates, stratum) and has_all_kept(@kept, @members, keep)
}

spec fn has_all_kept(positions: [Int], members: [Size], keep: [Int]) -> Bool {
  every member, index in members {
    if keep.has(index) { positions.has(member) }
  }
}

// Returns a group for each stratum in the plan. This makes all of a survey's refusals, so that none
// comes after a random number has been used.
pub fn groups(candidates: [SurveyCandidate], plan: [StratumPlan], keep: [Int]) -> List<Group>
    fails SurveyError | KeepError {
  claim succeeds == (can_be_drawn(candidates, plan) and can_be_kept(candidates, plan, keep))
  claim if succeeds {
    result.size == plan.size
      and every at, group in result { group.is_for(plan[at].name, candidates, keep) }
  }

  by_stratum = checked_members(candidates, plan)
  keeping.check_plots(keep, candidates.map(candidate => candidate.weight))

  is_kept = keeping.flags(keep, candidates.size)
  var found = List<Group>()
  found.reserve(plan.size)
  for at, members in take by_stratum {
    invariant found.size == at and every done, group in found {
      group.is_for(plan[done].name, candidates, keep) and leaves_room(candidates, plan[done], keep)
    }

    var kept = List<Int>()
    for member, index in members {
      invariant kept.size == members[..member].count(each => keep.has(each))
      invariant has_all_kept(kept, members[..member], keep)

      if is_kept[index] { kept.push(member) }
    }

    if not keeping.has_room(kept.size, plan[at].size, eligible: members.size) {
      fail KeepError.too_many_kept_in(plan[at].name, kept.size)
    }

    found.push(Group { members, kept })
  }

  found
}

// Returns each stratum's members, and makes the refusals that aren't about kept plots.
fn checked_members(candidates: [SurveyCandidate], plan: [StratumPlan]) -> List<List<Size>>
    fails SurveyError {
  claim succeeds == can_be_drawn(candidates, plan)
  claim if succeeds {
    result.size == plan.size
      and every at, members in result { members == members_of(candidates, plan[at].name) }
  }

  claim if succeeds {
    every index, each in candidates {
      if each.weight > 0.0 {
        any members in result { members.has(index) }
      }
    }
  }

  by_stratum = sorted_into_strata(candidates, plan)
  for at, stratum in plan {
    frame.check_counts(stratum.size, stratum.reserves, eligible: by_stratum[at].size) catch reason {
      fail :bad_stratum(stratum.name, reason)
    }
  }

  by_stratum
}

fn positions_by_name(plan: [StratumPlan]) -> Map<Text, Size> fails SurveyError {
  claim succeeds == (plan.size > 0 and plan.all_distinct(stratum => stratum.name))
  claim if succeeds {
    every at, stratum in plan { result.get(stratum.name) == at }
  }

  claim if succeeds {
    every name, at in result { at < plan.size and plan[at].name == name }
  }

  if plan.is_empty() { fail :empty_plan }

  var positions = Map<Text, Size>()
  for at, stratum in plan {
    invariant every name, earlier in positions { earlier < at and plan[earlier].name == name }

    if positions.has(stratum.name) { fail :repeated_stratum(stratum.name) }
    positions[stratum.name] = at
  }

  positions
}

fn sorted_into_strata(candidates: [SurveyCandidate], plan: [StratumPlan]) -> List<List<Size>>
    fails SurveyError {
  positions = positions_by_name(plan)
  var by_stratum = List.filled(plan.size, List<Size>())
  for index, candidate in candidates {
    invariant every at, members in by_stratum {
      members == members_of(candidates[..index], plan[at].name)
    }

    frame.check_candidate(candidate.plain(), index) catch reason { fail :bad_candidate(reason) }
    if candidate.weight > 0.0 {
      at = positions.get(candidate.stratum) else fail :unknown_stratum(index)
      by_stratum[at].push(index)
    }
  }

  by_stratum
}
