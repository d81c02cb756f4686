// What's proved about a whole season's work with a sample or a survey, which takes several calls.

import ./sitesample { Candidate, Fraction, Sample, StratumPlan, Survey, SurveyCandidate }
import ./src/frame
import ./src/strata

// Draws a sample from any random numbers, and then takes any reports of inaccessible sites, even
// mistaken ones. The crew still has a full list of different sites, none of them with zero weight.
pub fn sample_after_reports(
  candidates: [Candidate],
  size: Int,
  reserves: Int,
  numbers: [Fraction],
  reports: [Int],
) -> Sample {
  // Only the draw can be refused, and not for anything in the reports.
  claim succeeds
    == (size >= 1
      and reserves >= 0
      and size + reserves <= candidates.count(each => each.weight > 0.0)
      and every each in candidates { frame.is_usable(each) })
  claim if succeeds {
    every site in result.sites {
      identical(site.chance, sitesample.inclusion_chances(candidates, size)[site.index])
    }
  }

  claim if succeeds {
    result.sites.size == size
      and result.sites.all_distinct(site => site.index)
      and every site in result.sites { candidates[site.index].weight > 0.0 }
  }

  var used = 0
  var sample = sitesample.draw(candidates, size, reserves, () => {
    used += 1
    numbers[used - 1]
  })

  for index in reports {
    invariant every site in sample.sites + sample.reserves {
      site.index < candidates.size
        and candidates[site.index].weight > 0.0
        and identical(site.chance, sitesample.inclusion_chances(candidates, size)[site.index])
    }

    _ = sample.replace(index) catch _ { continue }
  }

  sample
}

// The same for a survey in strata. Each stratum still has a full list of its own sites, and its
// share of the visiting order wherever the crew stops.
pub fn survey_after_reports(
  candidates: [SurveyCandidate],
  plan: [StratumPlan],
  numbers: [Fraction],
  reports: [Int],
) -> Survey {
  claim succeeds == strata.can_be_drawn(candidates, plan)
  claim if succeeds {
    result.strata.size == plan.size and every at, stratum in result.strata {
      stratum.meets(plan[at], candidates) and stratum.sites.all_distinct(site => site.index)
    }
  }

  claim if succeeds { sitesample.is_fair_order(result.sites, plan) }

  var used = 0
  var drawn = sitesample.draw_survey(candidates, plan, () => {
    used += 1
    numbers[used - 1]
  })

  for index in reports {
    _ = drawn.replace(index) catch _ { continue }
  }

  drawn
}

// Returns how many random numbers a survey used, if it was refused.
pub fn numbers_wasted(
  candidates: [SurveyCandidate],
  plan: [StratumPlan],
  numbers: [Fraction],
) -> Int {
  claim result == 0

  var used = 0
  _ = sitesample.draw_survey(candidates, plan, () => {
    used += 1
    numbers[used - 1]
  }) catch _ {
    return used
  }

  0
}

// Whatever the random numbers, either every kept plot is a main site, or the draw is refused before
// it has used any.
pub fn sample_keeps_its_plots(
  candidates: [Candidate],
  size: Int,
  reserves: Int,
  keep: [Int],
  numbers: [Fraction],
) -> Bool {
  claim result

  var used = 0
  sample = sitesample.draw_keeping(candidates, size, reserves, keep, () => {
    used += 1
    numbers[used - 1]
  }) catch _ {
    return used == 0
  }

  keep.all(index => sample.sites.any(site => site.index == index))
}

// The same for a survey in strata.
pub fn survey_keeps_its_plots(
  candidates: [SurveyCandidate],
  plan: [StratumPlan],
  keep: [Int],
  numbers: [Fraction],
) -> Bool {
  claim result

  var used = 0
  drawn = sitesample.draw_survey_keeping(candidates, plan, keep, () => {
    used += 1
    numbers[used - 1]
  }) catch _ {
    return used == 0
  }

  keep.all(index => drawn.sites.any(site => site.index == index))
}
